// Logs with stray bytes between the fields of a record.

import weatherlog { Damage }
import ./logs { Row, parse_both, rows_in }

const whole: Row = [100, -215, 101_325, 340]

test "a stray byte between two fields doesn't split their record" {
  readings = parse_both("@00000100 ?T-0215,P101325;W00340\n")
  expect rows_in(readings) == [whole]
  expect readings.damage.is_empty() and readings.cut_off_at is none
}

test "nor do six, or a field's own letter" {
  readings = parse_both("@00000100 T-0215,??????P101325;WW00340\r\n@0")
  expect rows_in(readings) == [whole] and readings.damage.is_empty()
  expect readings.cut_off_at == 40 and readings.is_settled()
}

test "seven are a damaged field, and do" {
  readings = parse_both("@00000100 ???????T-0215,P101325;W00340\n")
  halves: List<Row> = [[100, none, none, none], [none, -215, 101_325, 340]]
  expect rows_in(readings) == halves and readings.cut_off_at is none
  expect readings.damage == [
    Damage { row: 0, field: :temperature, offset: 10 },
    Damage { row: 0, field: :pressure, offset: 17 },
    Damage { row: 0, field: :wind, offset: 17 },
    Damage { row: 1, field: :time, offset: 17 },
  ]
}

test "a byte beside a damaged field is part of that field" {
  readings = parse_both("@00000100 T-0x15,?P101325;W00340\n")
  row: Row = [100, none, 101_325, 340]
  expect rows_in(readings) == [row] and readings.cut_off_at is none
  expect readings.damage == [Damage { row: 0, field: :temperature, offset: 13 }]
}
