import ./tests/helpers/logs { Mishap, mangled_log, some_records, uneven_records, write }

test "a mangled log reads the same however it's divided" (
  mishaps: List<Mishap>,
  cut: u8,
  section: u16,
  leap: u8,
) {
  whole = mangled_log(mishaps)
  log = whole[..max(whole.size - cut, 0)]
  expect parse_with(log, Sizes { section: 1 + section % 700, leap: 1 + leap % 20 })
    == parse_plain(log)
}

test "a section can begin at any distance from a tear, from noise and from a cut-off record" {
  sound = write(some_records(12))
  log = concat([
    sound[..75],
    sound[96..200],
    "@".repeat(70),
    sound[200..],
    sound[..each(0, 9, 10, 31)],
  ])
  expected = parse_plain(log)
  for section in 1..=log.size {
    expect parse_with(log, Sizes { section, leap: 2 }) == expected
  }
}

test "a section can begin at any distance from bytes between records" {
  between = each("\n", "??????", "???????", "@", "?@")
  log = concat([between, write(some_records(6)).replace("\n", "\n{between}")])
  expected = parse_plain(log)
  for section in 1..=log.size {
    expect parse_with(log, Sizes { section, leap: 2 }) == expected
  }
}

test "wrong guesses at sections' rows are noticed even if they add up to the right total" {
  var log = write(uneven_records(100))
  for row in reverse 70..78 {
    log.replace_range(row * 32 + 5, row * 32 + 5, copy "????".bytes)
  }

  log.remove_range(21 * 32 + 20, 22 * 32)
  log.remove_range(20 * 32 + 12, 21 * 32)

  sizes = Sizes { section: 50 * 32, leap: 16 }
  expect survey(log, sizes).map(section => section.room) == [51, 49]
  expect parse_with(log, sizes) == parse_plain(log) and parse_plain(log).row_count() == 100
}

test "a log with more sections than halving can separate is read rightly" {
  sound = write(some_records(3 << max_halvings))
  log = concat([sound[..75], sound[96..50_000], "???", sound[50_000..]])
  sizes = Sizes { section: 32 }
  expect survey(log, sizes).size > 2 << max_halvings
  expect parse_with(log, sizes) == parse_plain(log)
}

test "no section begins at a record that's cut off after its carriage return" {
  log = write(some_records(3)).replace("\n", "\r\n")[..98]
  for section in 1..=log.size {
    expect parse_with(log, Sizes { section, leap: 2 }) == parse_plain(log)
  }
}
