// Logs with stray bytes between the fields of a record.

import weatherlog { Damage }
import ./logs { Mishap, Record, Row, mangled_log, parse_both, rows_for, rows_in, write }

const whole: Row = [100, -215, 101_325, 340]

test "a stray byte between two fields doesn't split their record" {
  readings = parse_both("@00000100 ?T-0215,P101325;W00340\n")
  expect rows_in(readings) == [whole]
  expect readings.damage.is_empty() and readings.cut_off_at is none
}

test "nor do six, or a field's own letter" {
  readings = parse_both("@00000100 T-0215,??????P101325;WW00340\r\n@0")
  expect rows_in(readings) == [whole] and readings.damage.is_empty()
  expect readings.cut_off_at == 40 and readings.is_settled()
}

test "seven are a damaged field, and do" {
  readings = parse_both("@00000100 ???????T-0215,P101325;W00340\n")
  halves: List<Row> = [[100, none, none, none], [none, -215, 101_325, 340]]
  expect rows_in(readings) == halves and readings.cut_off_at is none
  expect readings.damage == [
    Damage { row: 0, field: :temperature, offset: 10 },
    Damage { row: 0, field: :pressure, offset: 17 },
    Damage { row: 0, field: :wind, offset: 17 },
    Damage { row: 1, field: :time, offset: 17 },
  ]
}

test "a byte beside a damaged field is part of that field" {
  readings = parse_both("@00000100 T-0x15,?P101325;W00340\n")
  row: Row = [100, none, 101_325, 340]
  expect rows_in(readings) == [row] and readings.cut_off_at is none
  expect readings.damage == [Damage { row: 0, field: :temperature, offset: 13 }]
}

// A record, how its line ends, and the bytes before each of its three readings.
data Line { record: Record, has_return: Bool, before: [List<u8>; 3] }

// Most stray bytes are ones that mean something to the parser.
fn stray_run(drawn: [u8]) -> List<u8> {
  telling = "\r\n@TPW ,;-0"
  drawn[..drawn.size % 7].map(byte => if byte < 192 { telling[byte % telling.size] } else { byte })
}

fn add_line(edit log: List<u8>, line: Line) {
  sound = write([line.record])
  log.extend(sound[..10])
  for k, (from, to) in [(10, 17), (17, 25), (25, 31)] {
    log.extend(stray_run(line.before[k]))
    log.extend(sound[from..to])
  }

  log.extend(if line.has_return { "\r\n" } else { "\n" })
}

test "up to six stray bytes between any fields cost nothing" (lines: List<Line>) {
  var log = List<u8>()
  for line in lines { add_line(edit log, line) }
  readings = parse_both(log)
  expect rows_in(readings) == rows_for(lines.map(line => line.record))
  expect readings.damage.is_empty() and readings.cut_off_at is none
}

test "whatever has happened to the log before them" (mishaps: List<Mishap>, cut: u8, line: Line) {
  var log = mangled_log(mishaps)
  log.truncate(max(log.size - cut, 0))
  add_line(edit log, line)
  readings = parse_both(log)
  expect rows_in(readings).last() == rows_for([line.record])[0] and readings.is_settled()
}
