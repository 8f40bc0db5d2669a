// Logs that are cut off just after other damage.

import weatherlog { Damage }
import ./helpers/logs { Mishap, Row, mangled_log, parse_both, rows_in, some_records, write }

test "a record that lost bytes is still read if the next one is cut off" {
  short = "@29980800 T-0215,P13;W00340\n"
  readings = parse_both(short + "@29980801 T+0003,P101324;W01200"[..each(1..32)])
  row: Row = [29_980_800, -215, none, 340]
  expect rows_in(readings) == [row]
  expect readings.damage == [Damage { row: 0, field: :pressure, offset: 20 }]
  expect readings.cut_off_at == short.size
}

test "a record that seven stray bytes split is still read if the next one is cut off" {
  readings = parse_both("@29980800 ???????T-0215,P101325;W00340\n@2998")
  expect rows_in(readings).flat_map(row => row.filter_map(value => value))
    == [29_980_800, -215, 101_325, 340]
  expect readings.cut_off_at == 39
}

fn rows_with_values(log: [u8]) -> List<Row> {
  rows_in(parse_both(log)).filter(row => row.any(value => value is not none))
}

// Cuts off one more record, at every length, after lines that have all ended.
fn check_cutting(lines: [u8]) {
  expected = rows_with_values(lines)
  next = write(some_records(1))

  // Stray bytes at the end of those lines count toward the next record's 32.
  strays = lines.size - (parse_both(lines).cut_off_at else lines.size)
  windless: Row = [12_345_678, -9999, 987_654, none]
  for size in 1..32 {
    expect rows_with_values(lines + next[..size])
      == if strays + size < 32 { expected } else { expected + [windless] }
  }
}

test "a cut-off changes no reading of a mangled log's earlier lines" (
  mishaps: List<Mishap>,
  cut: u8,
) {
  log = mangled_log(mishaps)
  check_cutting(log[..max(log.size - cut, 0)] + "\n".bytes)
}

test "a cut-off changes no reading of an earlier line that lost any part of itself" {
  sound = write(some_records(2))
  from = each(32..63)
  for to in from..64 { check_cutting(sound[..from] + sound[to..]) }
}

test "a line feed that's left over from a wind speed that gained bytes makes no row" {
  added = each(1..=7)
  readings = parse_both(concat(["@29980800 T-0215,P101325;W00340", "?".repeat(added), "\n@2998"]))
  expect readings.row_count() == if added <= 6 { 1 } else { 2 }
}

test "a line feed in a cut-off record makes a row of it, unless it's in the first six bytes" {
  var log = write(some_records(2))
  log.truncate(32 + 20)
  column = each(0..19)
  log[32 + column] = '\n'
  readings = parse_both(log)
  expect readings.row_count() == if column < 6 { 1 } else { 2 }
  expect readings.cut_off_at == if column < 6 { 32 } else { none }
}

test "a damaged last field can take in the first bytes of a cut-off record" {
  log = "@29980800 T-0215,P101325;W00\n@2998"
  for size in 30..=log.size {
    readings = parse_both(log[..size])
    expect readings.column(:pressure) == [101_325] and not readings.is_settled()
    expect readings.cut_off_at == if size <= 32 { none } else { 32 }
  }
}

test "a torn record is part of the cut-off if fewer than 32 bytes are left" {
  log = "@29980800 T-0215,P1@29980801 T+0"
  expect parse_both(log[..31]).row_count() == 0 and parse_both(log[..31]).cut_off_at == 0
  expect parse_both(log).row_count() == 1 and parse_both(log).cut_off_at == 19
}
