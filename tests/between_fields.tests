// Logs with stray bytes between their fields.

import weatherlog { Damage, Stray }
import ./helpers/lines { LineWithStrays, add_line }
import ./helpers/logs {
  Mishap, Row, bounds, mangled_log, parse_both, rows_for, rows_in, some_records, write,
}

const whole: Row = [100, -215, 101_325, 340]

test "a stray byte between two fields doesn't split their record" {
  readings = parse_both("@00000100 ?T-0215,P101325;W00340\n")
  expect rows_in(readings) == [whole] and readings.strays == [Stray { row: 0, offset: 10 }]
  expect readings.damage.is_empty() and readings.cut_off_at is none
}

test "six stray bytes, or a field's own letter, don't split a record" {
  readings = parse_both("@00000100 T-0215,??????P101325;WW00340\r\n@0")
  expect rows_in(readings) == [whole] and readings.damage.is_empty()
  expect readings.strays == [Stray { row: 0, offset: 17 }, Stray { row: 0, offset: 31 }]
  expect readings.cut_off_at == 40 and readings.is_settled()
}

test "seven bytes between two fields are reported as a damaged field, and split their record" {
  readings = parse_both("@00000100 ???????T-0215,P101325;W00340\n")
  halves: List<Row> = [[100, none, none, none], [none, -215, 101_325, 340]]
  expect rows_in(readings) == halves and readings.strays.is_empty() and readings.cut_off_at is none
  expect readings.damage == [
    Damage { row: 0, field: :temperature, offset: 10 },
    Damage { row: 0, field: :pressure, offset: 17 },
    Damage { row: 0, field: :wind, offset: 17 },
    Damage { row: 1, field: :time, offset: 17 },
  ]
}

test "seven stray bytes between two fields split their record over two rows" {
  records = some_records(3)
  sound = write(records)
  index = each(1..4)
  at = 32 + bounds[index]
  var expected = rows_for(records)
  expected.insert(1, copy expected[1])
  expected[1][index..].fill(none)
  expected[2][..index].fill(none)
  readings = parse_both(concat([sound[..at], "???????", sound[at..]]))
  expect rows_in(readings) == expected and readings.damage.size == 4
}

test "a byte beside a damaged field is part of that field" {
  readings = parse_both("@00000100 T-0x15,?P101325;W00340\n")
  row: Row = [100, none, 101_325, 340]
  expect rows_in(readings) == [row] and readings.strays.is_empty() and readings.cut_off_at is none
  expect readings.damage == [Damage { row: 0, field: :temperature, offset: 13 }]
}

test "up to six stray bytes between any fields cost nothing, and are reported" (
  lines: List<LineWithStrays>,
) {
  var log = List<u8>(), strays = List<Stray>()
  for row, drawn in lines { strays.append(add_line(edit log, drawn, row)) }
  readings = parse_both(log)
  expect rows_in(readings) == rows_for(lines.map(drawn => drawn.line.record))
    and readings.strays == strays
  expect readings.damage.is_empty() and readings.cut_off_at is none
}

test "stray bytes cost a record nothing, whatever has happened to the log before it" (
  mishaps: List<Mishap>,
  cut: u8,
  drawn: LineWithStrays,
) {
  var log = mangled_log(mishaps)
  log.truncate(max(log.size - cut, 0))

  // If a few bytes follow the last sound line end, they become stray too.
  before = parse_both(log)
  has_line_end = before.column(:wind).last() != weatherlog.missing
  var strays = List<Stray>()
  if has_line_end
      and before.cut_off_at is some(offset)
      and log.size - offset <= 6
      and log[offset] != '@' {
    strays.push(Stray { row: 0, offset })
  }

  strays.append(add_line(edit log, drawn, 0))
  readings = parse_both(log)
  expect rows_in(readings).last() == rows_for([drawn.line.record])[0] and readings.is_settled()

  row = readings.row_count() - 1
  expect readings.strays.filter(stray => stray.row == row)
    == strays.map(stray => Stray { ..stray, row })
}

test "a loss across records can pass for stray bytes, and put later readings under an earlier time" {
  log = "@00000100 T-0215,P101325;W00340\n@00000101 T-0214,P101326;W00341\n"
  readings = parse_both(log[..14] + log[42..])
  row: Row = [100, -214, 101_326, 341]
  expect rows_in(readings) == [row] and readings.damage.is_empty()
  expect readings.strays == [Stray { row: 0, offset: 10 }]
}

test "stray bytes count toward the 32 that make a row of a record that's cut off" {
  log = "@00000100 ?T-0215,P101325;W00340\r\n"
  expect parse_both(log[..31]).cut_off_at == 0 and parse_both(log[..31]).strays.is_empty()

  readings = parse_both(log[..each(32, 33)])
  row: Row = [100, -215, 101_325, none]
  expect rows_in(readings) == [row] and not readings.is_settled()
  expect readings.strays == [Stray { row: 0, offset: 10 }]
}

test "bytes that are added inside a field can pass for stray ones, and change its value" {
  (field, value, offset) = each(("T+T-0562,", -562, 10), ("T+0599,62,", 599, 17))
  readings = parse_both("@29980800 {field}P101325;W00340\n")
  row: Row = [29_980_800, value, 101_325, 340]
  expect rows_in(readings) == [row] and readings.damage.is_empty()
  expect readings.strays == [Stray { row: 0, offset }]
}
