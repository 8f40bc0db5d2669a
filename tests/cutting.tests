// Logs that are cut off just after other damage.

import weatherlog { Damage }
import ./logs { Row, parse_both, rows_in }

test "a record that lost bytes is still read if the next one is cut off" {
  short = "@29980800 T-0215,P13;W00340\n"
  readings = parse_both(short + "@29980801 T+0003,P101324;W01200"[..each(1..32)])
  row: Row = [29_980_800, -215, none, 340]
  expect rows_in(readings) == [row]
  expect readings.damage == [Damage { row: 0, field: :pressure, offset: 20 }]
  expect readings.cut_off_at == short.size
}

test "so are the readings that a stray byte put in a row of their own" {
  readings = parse_both("@29980800 ?T-0215,P101325;W00340\n@2998")
  expect rows_in(readings).flat_map(row => row.filter_map(value => value))
    == [29_980_800, -215, 101_325, 340]
  expect readings.cut_off_at == 33
}
