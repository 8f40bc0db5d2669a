import ./tests/helpers/logs { some_records, uneven_records, write }

// Keeps just the first few bytes of each of these rows.
fn torn_log(records: [logs.Record], tears: [(Int, Int)]) -> List<u8> {
  var log = write(records)
  for (row, kept) in reverse tears { log.remove_range(row * 32 + kept, row * 32 + 32) }
  log
}

test "the rows are guessed rightly in a log with tears that are far apart, or a cut-off end" {
  (kept, cut) = (each(1..32), each(0, 13))
  log = torn_log(each(some_records(100), uneven_records(100)), [(20, kept), (70, 32 - kept)])
  expect guess_rows(log[..log.size - cut], 0, log.size - cut, 8) == if cut == 0 { 100 } else { 99 }
}

test "the rows are guessed rightly in a log with a blank line anywhere" {
  (sound, at) = (write(some_records(100)), each(0..=100) * 32)
  log = concat([sound[..at], "\n", sound[at..]])
  expect guess_rows(log, 0, log.size, 8) == 100
  expect survey(log, Sizes { section: 500, leap: 8 }).sum(section => section.room) == 100
}

test "a log is read rightly even if two tears hide each other from the survey" {
  log = torn_log(uneven_records(100), [(20, 12), (21, 20)])
  expect guess_rows(log, 0, log.size, 16) == 99
  expect parse_with(log, Sizes { leap: 16 }) == parse_plain(log)
  expect parse_plain(log).row_count() == 100
}

test "a log is read rightly even if added bytes pass for a record" {
  var log = write(uneven_records(100))
  for row in reverse 14..22 {
    log.replace_range(row * 32 + 5, row * 32 + 5, copy "????".bytes)
  }

  expect guess_rows(log, 0, log.size, 16) == 101
  expect parse_with(log, Sizes { leap: 16 }) == parse_plain(log)
  expect parse_plain(log).row_count() == 100
}

test "a steady clock gives away tears that hide each other" {
  log = torn_log(some_records(100), [(5, 5), (20, 12), (21, 20), (40, 5), (60, 12), (61, 20)])
  expect guess_rows(log, 0, log.size, each(8, 16)) == 100
}

test "a log is read rightly even if its clock agrees with a wrong guess" {
  sound = write(some_records(70))
  log = concat([sound[..20 * 32 + 12], sound[20 * 32..20 * 32 + 20], sound[21 * 32..]])
  expect guess_rows(log, 0, log.size, 8) == 70
  expect parse_with(log, Sizes { leap: 8 }) == parse_plain(log)
  expect parse_plain(log).row_count() == 71
}
