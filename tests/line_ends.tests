// Logs whose lines end in a carriage return and a line feed, or in a mix of that and a line feed.

import weatherlog { Damage }
import ./helpers/lines { Line, noise_byte, write_line }
import ./helpers/logs { Row, field_at, parse_both, rows_for, rows_in }
import ./helpers/samples { record_a, record_b, record_c, row_c }

const first: Row = [100, -215, 101_325, 340]
const second: Row = [101, -214, 101_326, 341]
const windless: Row = [100, -215, 101_325, none]

test "a line may end either way, in one log" {
  readings = parse_both("@00000100 T-0215,P101325;W00340\r\n@00000101 T-0214,P101326;W00341\n")
  expect rows_in(readings) == [first, second]
  expect readings.damage.is_empty() and readings.cut_off_at is none
}

test "a record that's cut between its carriage return and its line feed is cut off" {
  readings = parse_both("@00000100 T-0215,P101325;W00340\r\n@00000101 T-0214,P101326;W00341\r")
  expect rows_in(readings) == [first] and readings.damage.is_empty()
  expect readings.cut_off_at == 33 and readings.is_settled()
}

test "a damaged wind speed takes in both bytes of its line end" {
  readings = parse_both("@00000100 T-0215,P101325;W-----\r\n@000x0101 T-0214,P101326;W00341\r\n")
  timeless: Row = [none, -214, 101_326, 341]
  expect rows_in(readings) == [windless, timeless] and readings.cut_off_at is none
  expect readings.damage
    == [Damage { row: 0, field: :wind, offset: 26 }, Damage { row: 1, field: :time, offset: 37 }]
}

test "a carriage return with no line feed is a wrong byte" {
  readings = parse_both("@00000100 T-0215,P101325;W00340\r@00000101 T-0214,P101326;W00341\n")
  expect rows_in(readings) == [windless, second] and readings.cut_off_at is none
  expect readings.damage == [Damage { row: 0, field: :wind, offset: 31 }]
}

test "a space or a second carriage return before the line feed costs the wind speed" {
  readings = parse_both(record_a.replace("\n", " \n") + record_b.replace("\n", "\r\r\n") + record_c)
  expected: List<Row> = [[29_980_800, -215, 101_325, none], [29_980_801, 500, 101_324, none], row_c]
  expect rows_in(readings) == expected
    and readings.strays.is_empty()
    and readings.cut_off_at is none
  expect readings.damage
    == [Damage { row: 0, field: :wind, offset: 31 }, Damage { row: 1, field: :wind, offset: 64 }]
}

// A line, and which of its digits are garbled into what.
data GarbledLine { line: Line, garbles: List<(u8, u16)> }

const digit_columns = List
  .filled_by(32, column => column)
  .filter(column => "@00000000 T+0000,P000000;W00000\n"[column] == '0')

fn wrong_digit(column: Int, drawn: u16) -> u8 {
  byte = noise_byte(drawn)

  // Only a time's first two digits have room after them to spell a field.
  if byte.is_digit() or (column <= 2 and "TPW".bytes.has(byte)) { '?' } else { byte }
}

// Returns a line's bytes, and the columns that were garbled, in order.
fn garble(garbled: GarbledLine) -> (List<u8>, List<Int>) {
  var bytes = write_line(garbled.line), columns = List<Int>()
  for (place, drawn) in garbled.garbles {
    column = digit_columns[place % digit_columns.size]
    bytes[column] = wrong_digit(column, drawn)
    columns.push(column)
  }

  (bytes, columns.sorted())
}

fn without_return(garbled: GarbledLine) -> GarbledLine {
  GarbledLine { ..garbled, line: Line { ..garbled.line, has_return: false } }
}

fn log_of(lines: [GarbledLine]) -> List<u8> { lines.flat_map(line => garble(line).0) }

test "however its lines end, a garbled log loses just its garbled fields" (
  lines: List<GarbledLine>,
) {
  var log = List<u8>()
  var expected = rows_for(lines.map(garbled => garbled.line.record))
  var damage = List<Damage>()
  for row, line in lines {
    (bytes, columns) = garble(line)
    for column in columns {
      field = field_at(column)
      if expected[row][Int(field)] is none { continue }
      expected[row][Int(field)] = none
      damage.push(Damage { row, field, offset: log.size + column })
    }

    log.extend(bytes)
  }

  readings = parse_both(log)
  expect rows_in(readings) == expected
  expect readings.damage == damage and readings.cut_off_at is none
}

test "line ends change no row of a garbled log, wherever its last record is cut off" (
  lines: List<GarbledLine>,
  last: GarbledLine,
) {
  ended = log_of(lines)
  plain = log_of(lines.map(without_return))
  (cut, _) = garble(last)
  for size in 0..cut.size {
    expect rows_in(parse_both(ended + cut[..size]))
      == rows_in(parse_both(plain + cut[..min(size, 31)]))
  }
}
