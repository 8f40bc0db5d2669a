// Logs that have lost bytes, or gained them inside a field, which moves everything after them.

import weatherlog { Damage, Field, Readings, Stray }
import ./helpers/logs { Row, bounds, field_at, parse_both, rows_for, rows_in, some_records, write }

fn values_in(readings: Readings, field: Field) -> List<Int> {
  rows_in(readings).filter_map(row => row[Int(field)])
}

test "a lost byte costs only its own field" {
  records = some_records(18)
  sound = write(records)

  // A log that loses its very last byte is cut off.
  for offset in 0..sound.size - 1 {
    (row, field) = (offset / 32, field_at(offset % 32))
    var expected = rows_for(records)
    expected[row][Int(field)] = none
    readings = parse_both(sound[..offset] + sound[offset + 1..])

    expect readings.cut_off_at is none
    expect rows_in(readings) == expected
    expect readings.damage.map(damage => (damage.row, damage.field)) == [(row, field)]
  }
}

test "up to six bytes added inside a field cost only that field" {
  records = some_records(18)
  sound = write(records)
  added = each("7", "\r", "@", "123456")
  for offset in 0..sound.size {
    if bounds.has(offset % 32) { continue }
    (row, field) = (offset / 32, field_at(offset % 32))
    var expected = rows_for(records)
    var damaged = [field].list()
    if added == "@" and offset % 32 == 1 {
      // "@@" is the same as a torn record before a sound record.
      expected.insert(row, [none, none, none, none])
      damaged = copy Field.all
    } else if added == "\r" and offset % 32 == 31 {
      // That's just the other line end.
      damaged = []
    } else {
      expected[row][Int(field)] = none
    }

    readings = parse_both(concat([sound[..offset], added, sound[offset..]]))
    expect rows_in(readings) == expected
    expect readings.damage.map(damage => (Int(damage.row), damage.field))
      == damaged.map(lost => (row, lost))
  }
}

test "a record that was torn by a power cut doesn't spoil the next one" {
  records = some_records(18)
  sound = write(records)
  kept = each(1..32)
  var expected = rows_for(records)
  for index in 0..4 {
    if kept < bounds[index + 1] { expected[3][index] = none }
  }

  readings = parse_both(sound[..3 * 32 + kept] + sound[4 * 32..])
  expect rows_in(readings) == expected

  // Each field that was lost is reported where the next record breaks in.
  lost = Field.all.filter(field => expected[3][Int(field)] is none)
  expect readings.damage == lost.map(field => Damage { row: 3, field, offset: 3 * 32 + kept })
}

test "lost bytes cost the fields that they touch, leave the rest and invent none" {
  records = some_records(6)
  sound = write(records)
  first = each(32..64)
  for length in 1..70 {
    // Losing that many leaves a well-formed log, with nothing to show for it.
    if length % 32 == 0 { continue }
    readings = parse_both(sound[..first] + sound[first + length..])

    // A few bytes that are left on the two sides of a field's start pass for stray ones.
    (left, right) = (first % 32, (first + length) % 32)
    if bounds[1..4].first_where(at => right <= at <= left and left - right <= 6) is some(at) {
      expect readings.damage.is_empty() and readings.strays == [Stray { row: 1, offset: 32 + at }]
    } else if left == 0 and right >= 26 {
      // So do a record's last few bytes, if they're all that's left of it.
      expect readings.damage.is_empty() and readings.strays == [Stray { row: 1, offset: 32 }]
    } else {
      expect not readings.damage.is_empty()
    }

    for index, field in Field.all {
      var expected = List<Int>()
      for row, values in rows_for(records) {
        (start, end) = (row * 32 + bounds[index], row * 32 + bounds[index + 1])
        if end <= first or start >= first + length {
          expected.push(values[index] else panic("a record has every field"))
        }
      }

      expect values_in(readings, field) == expected
    }
  }
}

test "a damaged field takes in a last line feed that's at most six bytes past its usual end" {
  added = each(1..=7)
  sound = write(some_records(2))
  readings = parse_both(concat([sound[..63], "?".repeat(added), "\n"]))
  var expected = rows_for(some_records(2))
  expected[1][3] = none
  if added == 7 { expected.push([none, none, none, none]) }
  expect rows_in(readings) == expected and readings.cut_off_at is none
  expect readings.damage[0] == Damage { row: 1, field: :wind, offset: 63 }
}

test "the fields after one that took in the last line feed are reported at the log's end" {
  readings = parse_both("@29980800 T-02??????\n")
  expect readings.damage == [
    Damage { row: 0, field: :temperature, offset: 14 },
    Damage { row: 0, field: :pressure, offset: 21 },
    Damage { row: 0, field: :wind, offset: 21 },
  ]
}

test "a line feed that isn't the log's last byte doesn't end a damaged field" {
  expect parse_both("@29980800 T-0215,P101325;W00340x\n").cut_off_at is none
  expect parse_both("@29980800 T-0215,P101325;W00340x\n@").cut_off_at == 32
}

test "after lost bytes, a report can point at the next sound field" {
  readings = parse_both("@29980800 T-021,P10132;W00340\n")
  row: Row = [29_980_800, none, none, 340]
  expect rows_in(readings) == [row]
  expect readings.damage == [
    Damage { row: 0, field: :temperature, offset: 15 },
    Damage { row: 0, field: :pressure, offset: 23 },
  ]
}
