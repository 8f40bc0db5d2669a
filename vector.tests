// Vector code that gave up on everything would still get the right answers, by way of the plain
// parser. These tests see that it does the work itself.

const record = "@29980800 T-0215,P101325;W00340\n"

test "the vector code reads every whole block of a sound log, wherever it starts" {
  (skipped, count) = (each(0, 1, 31), each(0, 7, 8, 9, 24))
  log = "?".repeat(skipped) + record.repeat(count)
  var readings = Readings.with_room_for(0)
  expect readings.add_sound_records(log, skipped) == skipped + count / 8 * 256
  expect readings.column(:temperature) == List.filled(count / 8 * 8, i32(-215))
}

test "the vector code stops at a damaged record, whichever of its bytes is wrong" {
  offset = each(256..512)
  var log = record.repeat(24).into_bytes(), readings = Readings.with_room_for(0)
  log[offset] = 0xff
  expect readings.add_sound_records(log, 0) == offset / 32 * 32
  expect readings.row_count() == offset / 32
}
