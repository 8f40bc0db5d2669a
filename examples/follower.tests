import ../tests/helpers/logs { Mishap, mangled_log }
import ../tests/helpers/samples { record_a, record_b, record_c }

const unsettled = "@29980800 T-0215,P101325;W-----\n"

fn rows_shown(files: [Text]) -> List<Size> {
  var follower = Follower()
  files.map(file => follower.look(file).rows)
}

test rows_shown {
  [record_a, record_b + record_c, record_a, record_a + record_b] => [1, 3, 4, 5]
  [unsettled, record_b]                 => [1, 2]
  [record_a[..20], record_a]            => [0, 1]
  [record_a + record_b, record_a]       => [2, 3]
  [record_a + record_b[..20], record_a] => [1, 2]
  [record_a, "", record_a]              => [1, 1, 2]
  [record_a, record_a, record_a]        => [1, 1, 1]
}

test "a file is new if any of its first 32 bytes changes, even one that came after the first look" {
  at = each(0..=32)
  changed = (record_a + record_b)[..at] + "?" + (record_a + record_b)[at + 1..]
  expect rows_shown([record_a[..20], record_a + record_b, changed])
    == [0, 2, if at < 32 { 4 } else { 2 }]
}

// Scraps of records, and how many of their bytes have been written at each look.
data File { scraps: List<(u8, u8)>, growth: List<u8> }

test "a follower shows all that each file had at its last look" (files: List<File>) {
  var follower = Follower(), earlier = weatherlog.parse("").summarize(:months)
  for number, file in files {
    // Each file begins with a time of its own, so it can be told from the one before.
    rest = file.scraps.flat_map(
      ((from, count)) => copy (record_b + record_c).bytes[from % 64..].first_items(count)
    )
    log = concat(["@{number.zero_pad(8)}", record_a[9..], rest])
    var size = 9, shown = earlier
    for step in file.growth {
      size = min(size + step, log.size)
      shown = follower.look(log[..size])
      expect shown == earlier.combine(weatherlog.parse(log[..size]).summarize(:months))
    }

    earlier = shown
  }
}

test "a follower counts a blank line's stray byte once, and keeps it when the file is replaced" {
  var follower = Follower()
  files: List<Text> = [record_a, record_a + "\n", record_a + "\n" + record_b, record_c]
  shown = files.map(file => follower.look(file))
  expect shown.map(summary => summary.rows) == [1, 1, 2, 3]
  expect shown.map(summary => summary.periods.sum(period => period.rows_with_strays))
    == [0, 0, 1, 1]
}

test "a growing log's summary counts no row twice" (mishaps: List<Mishap>, steps: List<u8>) {
  log = mangled_log(mishaps)
  var follower = Follower(), size = 0
  for step in steps {
    size = min(size + step, log.size)
    expect follower.look(log[..size]) == weatherlog.parse(log[..size]).summarize(:months)
  }
}
