// Block code that gave up on everything would still get the right answers, a record at a time.
// These tests see that it does the work itself.

const sound_line = "@29980800 T-0215,P101325;W00340\n"

test "a block of sound records passes the check, and is merged" {
  block = sound_line.repeat(8)
  expect is_sound_block(block) and count_sound_records(block) == 8
  expect merge_block(block) == [[29_980_800; 8], [-215; 8], [101_325; 8], [340; 8]]
}

test "a block is read up to a damaged record, whichever of its bytes is wrong" {
  offset = each(0..256)
  var block = sound_line.repeat(8).into_bytes()
  block[offset] = 0xff
  expect not is_sound_block(block) and count_sound_records(block) == offset / 32
}
