// Logs with stray bytes between their fields.

import weatherlog { Damage, Stray }
import ./helpers/logs { Mishap, Record, Row, mangled_log, parse_both, rows_for, rows_in, write }

const whole: Row = [100, -215, 101_325, 340]

test "a stray byte between two fields doesn't split their record" {
  readings = parse_both("@00000100 ?T-0215,P101325;W00340\n")
  expect rows_in(readings) == [whole] and readings.strays == [Stray { row: 0, offset: 10 }]
  expect readings.damage.is_empty() and readings.cut_off_at is none
}

test "nor do six, or a field's own letter" {
  readings = parse_both("@00000100 T-0215,??????P101325;WW00340\r\n@0")
  expect rows_in(readings) == [whole] and readings.damage.is_empty()
  expect readings.strays == [Stray { row: 0, offset: 17 }, Stray { row: 0, offset: 31 }]
  expect readings.cut_off_at == 40 and readings.is_settled()
}

test "seven are a damaged field, and do" {
  readings = parse_both("@00000100 ???????T-0215,P101325;W00340\n")
  halves: List<Row> = [[100, none, none, none], [none, -215, 101_325, 340]]
  expect rows_in(readings) == halves and readings.strays.is_empty() and readings.cut_off_at is none
  expect readings.damage == [
    Damage { row: 0, field: :temperature, offset: 10 },
    Damage { row: 0, field: :pressure, offset: 17 },
    Damage { row: 0, field: :wind, offset: 17 },
    Damage { row: 1, field: :time, offset: 17 },
  ]
}

test "a byte beside a damaged field is part of that field" {
  readings = parse_both("@00000100 T-0x15,?P101325;W00340\n")
  row: Row = [100, none, 101_325, 340]
  expect rows_in(readings) == [row] and readings.strays.is_empty() and readings.cut_off_at is none
  expect readings.damage == [Damage { row: 0, field: :temperature, offset: 13 }]
}

// A record, how its line ends, and the bytes before each of its three readings.
data Line { record: Record, has_return: Bool, before: [List<u8>; 3] }

// Most stray bytes are ones that mean something to the parser.
fn stray_run(drawn: [u8]) -> List<u8> {
  telling = "\r\n@TPW ,;-0"
  drawn[..drawn.size % 7].map(byte => if byte < 192 { telling[byte % telling.size] } else { byte })
}

// Returns the reports that the line should get, if it's in this row.
fn add_line(edit log: List<u8>, line: Line, row: Size) -> List<Stray> {
  sound = write([line.record])
  var strays = List<Stray>()
  log.extend(sound[..10])
  for k, (from, to) in [(10, 17), (17, 25), (25, 31)] {
    run = stray_run(line.before[k])
    if not run.is_empty() { strays.push(Stray { row, offset: log.size }) }
    log.extend(run + sound[from..to])
  }

  log.extend(if line.has_return { "\r\n" } else { "\n" })
  strays
}

test "up to six stray bytes between any fields cost nothing, and are reported" (lines: List<Line>) {
  var log = List<u8>(), strays = List<Stray>()
  for row, line in lines { strays.append(add_line(edit log, line, row)) }
  readings = parse_both(log)
  expect rows_in(readings) == rows_for(lines.map(line => line.record)) and readings.strays == strays
  expect readings.damage.is_empty() and readings.cut_off_at is none
}

test "whatever has happened to the log before them" (mishaps: List<Mishap>, cut: u8, line: Line) {
  var log = mangled_log(mishaps)
  log.truncate(max(log.size - cut, 0))

  // If a few bytes follow the last sound line end, they become stray too.
  before = parse_both(log)
  has_line_end = before.column(:wind).last() != weatherlog.missing
  var strays = List<Stray>()
  if has_line_end
      and before.cut_off_at is some(offset)
      and log.size - offset <= 6
      and log[offset] != '@' {
    strays.push(Stray { row: 0, offset })
  }

  strays.append(add_line(edit log, line, 0))
  readings = parse_both(log)
  expect rows_in(readings).last() == rows_for([line.record])[0] and readings.is_settled()

  row = readings.row_count() - 1
  expect readings.strays.filter(stray => stray.row == row)
    == strays.map(stray => Stray { ..stray, row })
}

// A run that's between records can't begin with @.
fn run_between(drawn: [u8]) -> List<u8> {
  run = stray_run(drawn)
  if run.first() == '@' { [] } else { run }
}

test "up to six bytes between records, or at either end, make no row" (
  lines: List<(List<u8>, Line)>,
  last: List<u8>,
) {
  var log = List<u8>(), strays = List<Stray>()
  for row, (before, line) in lines {
    if not run_between(before).is_empty() { strays.push(Stray { row, offset: log.size }) }
    log.extend(run_between(before))
    strays.append(add_line(edit log, line, row))
  }

  readings = parse_both(log + run_between(last))
  expect rows_in(readings) == rows_for(lines.map(((_, line)) => line.record))
  expect readings.strays == strays and readings.damage.is_empty()
  expect readings.cut_off_at == if run_between(last).is_empty() { none } else { log.size }
}

test "a loss across records can pass for stray bytes, and put later readings under an earlier time" {
  log = "@00000100 T-0215,P101325;W00340\n@00000101 T-0214,P101326;W00341\n"
  readings = parse_both(log[..14] + log[42..])
  row: Row = [100, -214, 101_326, 341]
  expect rows_in(readings) == [row] and readings.damage.is_empty()
  expect readings.strays == [Stray { row: 0, offset: 10 }]
}

test "stray bytes count toward the 32 that make a row of a record that's cut off" {
  log = "@00000100 ?T-0215,P101325;W00340\r\n"
  expect parse_both(log[..31]).cut_off_at == 0 and parse_both(log[..31]).strays.is_empty()

  readings = parse_both(log[..each(32, 33)])
  row: Row = [100, -215, 101_325, none]
  expect rows_in(readings) == [row] and not readings.is_settled()
  expect readings.strays == [Stray { row: 0, offset: 10 }]
}

test "bytes that are added inside a field can pass for stray ones, and change its value" {
  (field, value, offset) = each(("T+T-0562,", -562, 10), ("T+0599,62,", 599, 17))
  readings = parse_both("@29980800 {field}P101325;W00340\n")
  row: Row = [29_980_800, value, 101_325, 340]
  expect rows_in(readings) == [row] and readings.damage.is_empty()
  expect readings.strays == [Stray { row: 0, offset }]
}
