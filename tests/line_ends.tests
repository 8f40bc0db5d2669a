// Logs whose lines end in a carriage return and a line feed, or in a mix of that and a line feed.

import weatherlog { Damage }
import ./logs { Row, parse_both, rows_in }

const first: Row = [100, -215, 101_325, 340]
const second: Row = [101, -214, 101_326, 341]
const windless: Row = [100, -215, 101_325, none]

test "a line may end either way, in one log" {
  readings = parse_both("@00000100 T-0215,P101325;W00340\r\n@00000101 T-0214,P101326;W00341\n")
  expect rows_in(readings) == [first, second]
  expect readings.damage.is_empty() and readings.cut_off_at is none
}

test "a record that's cut between its carriage return and its line feed is cut off" {
  readings = parse_both("@00000100 T-0215,P101325;W00340\r\n@00000101 T-0214,P101326;W00341\r")
  expect rows_in(readings) == [first] and readings.damage.is_empty()
  expect readings.cut_off_at == 33 and readings.is_settled()
}

test "a damaged wind speed takes in both bytes of its line end" {
  readings = parse_both("@00000100 T-0215,P101325;W-----\r\n@000x0101 T-0214,P101326;W00341\r\n")
  timeless: Row = [none, -214, 101_326, 341]
  expect rows_in(readings) == [windless, timeless] and readings.cut_off_at is none
  expect readings.damage
    == [Damage { row: 0, field: :wind, offset: 26 }, Damage { row: 1, field: :time, offset: 37 }]
}

test "a carriage return with no line feed is a wrong byte" {
  readings = parse_both("@00000100 T-0215,P101325;W00340\r@00000101 T-0214,P101326;W00341\n")
  expect rows_in(readings) == [windless, second] and readings.cut_off_at is none
  expect readings.damage == [Damage { row: 0, field: :wind, offset: 31 }]
}
