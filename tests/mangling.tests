// Logs with many kinds of damage at once.

import weatherlog { Field }
import ./helpers/logs { Mishap, mangled_log, parse_both, some_records, write }

data WellFormed { at: Int, value: Int }

// Finds every well-formed field of one kind, at any offset, with no thought for records.
fn well_formed(log: [u8], field: Field) -> List<WellFormed> {
  (first, width, last): (u8, Int, u8) = match field {
    :time => ('@', 8, ' ')
    :temperature => ('T', 5, ',')
    :pressure => ('P', 6, ';')
    :wind => ('W', 5, '\n')
  }

  var found = List<WellFormed>()
  for at in 0..log.size - width - 1 {
    end = log[at + width + 1..]
    if log[at] != first or not (end[0] == last or (field == :wind and end.starts_with("\r\n"))) {
      continue
    }

    text = log[at + 1..at + width + 1]
    is_signed = text[0] == '+' or text[0] == '-'
    if is_signed == (field == :temperature) and text.to_int() is some(value) {
      found.push(WellFormed { at, value })
    }
  }

  found
}

// Finds every run of one to six bytes between a well-formed field and one of the next kind. Before
// a time, it may be at the log's start instead, and can't begin with @.
fn stray_runs(log: [u8]) -> List<Int> {
  var offsets = List<Int>()
  for k in 0..3 {
    next = well_formed(log, Field.all[k + 1])
    for field in well_formed(log, Field.all[k]) {
      end = field.at + Field.all[k].pattern.size
      if next.any(other => 1 <= other.at - end <= 6) { offsets.push(end) }
    }
  }

  times = well_formed(log, :time)
  line_ends = well_formed(log, :wind).map(wind => wind.at + log[wind.at..].find_or_end('\n') + 1)
  for end in [0] + line_ends {
    if times.any(time => 1 <= time.at - end <= 6) and log[end] != '@' { offsets.push(end) }
  }

  offsets.sorted()
}

fn check(log: [u8]) {
  readings = parse_both(log)
  var gaps = List<(Size, Field)>()
  for row in 0..readings.row_count() {
    for field in Field.all {
      if readings.get(row, field) is none { gaps.push((row, field)) }
    }
  }

  // There's one report for each gap, and they go through the log in order.
  expect readings.damage.map(damage => (damage.row, damage.field)) == gaps
  expect readings.damage.is_sorted_by(damage => damage.offset)

  // Up to a cut-off record, no field is lost and none is invented.
  end = readings.cut_off_at else log.size
  expect log.size - end < 32 or (log.size - end == 32 and log.last() == '\r')
  for field in Field.all {
    values = readings.column(field).filter(value => value != weatherlog.missing)
    expect values.map(value => Int(value))
      == well_formed(log[..end], field).map(found => found.value)
  }

  expect readings.strays.map(stray => Int(stray.offset)) == stray_runs(log[..end])
}

test "a mangled log yields just its well-formed fields" (mishaps: List<Mishap>, cut: u8) {
  log = mangled_log(mishaps)
  check(log)
  check(log[..max(log.size - cut, 0)])
}

test "any bytes at all yield just their well-formed fields" (log: List<u8>) { check(log) }

// Short scraps put sound fields, and the beginnings of fields, at every distance from a damaged one
// and from both ends of the log.
test "a log of scraps of records yields just its well-formed fields" (scraps: List<(u8, u8)>) {
  sound = write(some_records(10)).replace("\n", each("\n", "\r\n"))
  log = scraps.flat_map(((from, count)) => copy sound[from..].first_items(count % 20))
  check(log)
  check(log + "\n".bytes)
}
