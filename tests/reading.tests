// Logs that are whole, garbled in place or cut off.

import weatherlog { Damage, missing }
import ./helpers/logs {
  Record, field_at, is_same_kind, parse_both, rows_for, rows_in, some_records, write,
}

test "a log becomes columns, with a gap and a report for a damaged field" {
  readings =
    parse_both("@29980800 T-0215,P101325;W00340\n@29980801 T+0003,P10x324;W12000\n@29980802 T+00")

  expect readings.column(:time) == [29_980_800, 29_980_801]
  expect readings.column(:temperature) == [-215, 3]
  expect readings.column(:pressure) == [101_325, missing]
  expect readings.column(:wind) == [340, 12_000]
  expect readings.get(1, :pressure) is none
  expect readings.damage == [Damage { row: 1, field: :pressure, offset: 52 }]
  expect readings.cut_off_at == 64
}

test "what was written is read back" (records: List<Record>) {
  readings = parse_both(write(records))
  expect rows_in(readings) == rows_for(records)
  expect readings.damage.is_empty() and readings.cut_off_at is none
}

test "the smallest and largest values are read back" {
  records = [
    Record { time: 0, temperature: -9999, pressure: 0, wind: 0 },
    Record { time: 99_999_999, temperature: 9999, pressure: 999_999, wind: 99_999 },
  ].repeat(9)

  expect rows_in(parse_both(write(records))) == rows_for(records)
}

test "any wrong byte, anywhere in a record, costs only its own field" {
  records = some_records(9)
  sound = write(records)
  for column in 0..32 {
    // Over the columns, the damage falls in every row.
    row = column % 9
    offset = row * 32 + column
    field = field_at(column)
    var expected = rows_for(records)
    expected[row][Int(field)] = none
    for byte in 0..256 {
      if is_same_kind(u8(byte), sound[offset]) { continue }
      var log = copy sound
      log[offset] = u8(byte)
      readings = parse_both(log)
      expect rows_in(readings) == expected
      expect readings.damage == [Damage { row, field, offset }]
    }
  }
}

test "several wrong bytes in a row cost only the fields that they touch" (
  start: u16,
  length: u8,
  byte: u8,
) {
  records = some_records(24)
  var log = write(records), expected = rows_for(records), damage = List<Damage>()

  // Digits or signs can leave a well-formed field with another value.
  if byte.is_digit() or byte == '+' or byte == '-' { return }
  first = start % 512
  for offset in first..first + length {
    (row, field) = (offset / 32, field_at(offset % 32))
    if log[offset] != byte and expected[row][Int(field)] is not none {
      expected[row][Int(field)] = none
      damage.push(Damage { row, field, offset })
    }

    log[offset] = byte
  }

  readings = parse_both(log)
  expect rows_in(readings) == expected
  expect readings.damage == damage
}

test "a log that's cut off anywhere yields its complete records" {
  records = some_records(18)
  log = write(records)
  for size in 0..=log.size {
    readings = parse_both(log[..size])
    expect rows_in(readings) == rows_for(records[..size / 32])
    expect readings.damage.is_empty()
    expect readings.cut_off_at == if size % 32 == 0 { none } else { size / 32 * 32 }
  }
}
