import ./tests/helpers/logs { some_records, write }

// Writes `text` at one place in each of some rows.
fn stuck_log(column: Int, text: Str, first_row: Int, count: Int) -> List<u8> {
  var log = write(some_records(32))
  for row in first_row..first_row + count { log[row * 32 + column..][..text.size].copy_from(text) }
  log
}

test "a dead sensor's records make one streak, and pass the check for a block of them" {
  log = stuck_log(26, "-----", 3, 20)
  var section = Section { start: 0, end: log.size, room: 32 }
  var a = [i32(0); 32], b = copy a, c = copy a, d = copy a
  section.read_into(log, edit a, edit b, edit c, edit d)
  expect section.findings.streaks == [
    Streak { row: 3, start: 96, count: 20, size: 32, wrong_at: [nowhere, nowhere, nowhere, 26] },
  ]
  expect is_repeated(log, 96) and all_have_faults(log[128..416], faults_of(digits_at(log, 96)))
}

test "the same damage in many records reads as it does in one" {
  text = each("-----", "\r\n", "\0".repeat(32), "W", "@", "T+0001,", "W00003\n")
  for column in 0..32 {
    log = stuck_log(column, text, 1, 20)
    expect parse(log) == parse_plain(log)
  }
}

test "a field that slips in just after a dead sensor's record changes where that record ends" {
  (count, stray) = (each(7..20), each(0, 1, 6, 7))
  dead = stuck_log(26, "-----", 0, 31)
  log = concat([dead[..count * 32], "?".repeat(stray), dead[count * 32 + each(0, 10)..]])
  expect parse(log) == parse_plain(log)
}

// `is_repeated` and `all_have_faults` rely on this.
test "a byte that has the same fault as a misplaced letter is that letter" {
  for letter in letters {
    faults = faults_of(digits_at([letter; 32], 0))
    for byte in 0..256 {
      if byte == letter { continue }
      others = faults_of(digits_at([u8(byte); 32], 0))
      for k in 0..32 { expect others[k] != faults[k] }
    }
  }
}

test "a dead sensor's records are read rightly where their lines start to end in CRLF" {
  dead = stuck_log(each(0, 26), "-----", 0, 32)
  at = each(1..24) * 32
  log = dead[..at] + dead[at..].replace("\n", "\r\n")
  expect parse(log) == parse_plain(log) and parse(log).row_count() == 32
}
