// Which reports a section's streaks and stray bytes stand for.

part of weatherlog

spec fn place_reports(wrong_at: u8, row: Int, start: Int, field: Field) -> [Damage] {
  if wrong_at == nowhere { [] } else { [report(row, field, start + wrong_at)] }
}

// The reports on the first `fields` fields of the record at `start`.
spec fn record_reports(wrong_at: [u8; 4], row: Int, start: Int, fields: Int) -> [Damage] {
  require 0 <= fields <= 4
  decreases fields
  claim result.size == wrong_at[..fields].count(at => at != nowhere)

  if fields == 0 { return [] }
  record_reports(wrong_at, row, start, fields - 1)
    + place_reports(wrong_at[fields - 1], row, start, nth_field(fields - 1))
}

// The reports on a streak's first `count` records, if its section begins at row `first`.
spec fn streak_reports(streak: Streak, first: Int, count: Int) -> [Damage] {
  decreases max(count, 0)
  claim result.size == max(count, 0) * streak.wrong_at.count(at => at != nowhere)

  if count <= 0 { return [] }
  k = count - 1
  streak_reports(streak, first, k)
    + record_reports(streak.wrong_at, first + streak.row + k, streak.start + k * streak.size, 4)
}

spec fn reports_in(streaks: [Streak], first: Int) -> [Damage] {
  opaque

  claim result.size
    == streaks.sum(streak => streak.count * streak.wrong_at.count(at => at != nowhere))

  last = streaks.last() else return []
  reports_in(streaks[..streaks.size - 1], first) + streak_reports(last, first, last.count)
}

// The streaks have just the damage in `rows` rows, from row `first` on.
spec fn lists_damage(streaks: [Streak], log: [u8], first: Int, rows: Int) -> Bool {
  opaque
  reports_in(streaks, first) == reports(log, first, first + rows) and every streak in streaks {
    streak.row + streak.count <= rows
      and streak.start + streak.count * streak.size
        == row_start(log, first + streak.row + streak.count)
  }
}

// Each row in `from..to` has this size, and is wrong in these places.
spec fn are_rows_like(log: [u8], from: Int, to: Int, size: Int, wrong_at: [u8; 4]) -> Bool {
  every row in from..to { is_row_like(log, row, size, wrong_at) }
}

spec fn is_row_like(log: [u8], row: Int, size: Int, wrong_at: [u8; 4]) -> Bool {
  row_start(log, row + 1) == row_start(log, row) + size
    and row_reports(log, row) == record_reports(wrong_at, row, row_start(log, row), 4)
}

proof fn record_is_row(record: Record, log: [u8], row: Int) {
  require 0 <= row, has_row(log, row), is_record_at(record, log, row_start(log, row))
  claim is_row_like(log, row, record.size, record.wrong_at)
  claim every field: Field { record.cells[Int(field)] == cell(log, row, field) }
  claim if record.wrong_at == [nowhere; 4] { reports(log, row, row + 1) == [] }

  unfold record_reports(record.wrong_at, row, row_start(log, row), 4) 5
}

proof fn sound_rows_need_no_streak(
  streaks: [Streak],
  log: [u8],
  first: Int,
  rows: Int,
  count: Int,
) {
  require 0 <= rows, 0 <= count, lists_damage(streaks, log, first, rows)
  require reports(log, first + rows, first + rows + count) == []
  claim lists_damage(streaks, log, first, rows + count)
}

// `after` is `before` with `count` more records in its last streak.
spec fn is_lengthened(before: [Streak], after: [Streak], count: Int) -> Bool {
  last = before.size - 1
  0 <= last
    and after.size == before.size
    and after[..last] == before[..last]
    and after[last].count == before[last].count + count
    and after[last] == Streak { ..before[last], count: after[last].count }
}

// The last streak ends just before `row`, and has records like this one.
spec fn ends_with_streak_of(streaks: [Streak], record: Record, row: Int) -> Bool {
  streaks.last() is some(streak)
    and streak.row + streak.count == row
    and streak.size == record.size
    and streak.wrong_at == record.wrong_at
}

// What `add_to_streaks` does.
spec fn is_added(before: [Streak], after: [Streak], record: Record, row: Int, start: Int) -> Bool {
  streak = after.last() else return false
  if ends_with_streak_of(before, record, row) { return is_lengthened(before, after, 1) }
  after == before + [streak] and streak.row == row and streak.start == start and streak.count == 1
}

proof fn streak_is_lengthened(
  before: [Streak],
  after: [Streak],
  record: Record,
  log: [u8],
  first: Int,
  rows: Int,
  count: Int,
) {
  require 0 <= count,
    lists_damage(before, log, first, rows),
    ends_with_streak_of(before, record, rows)
  require is_lengthened(before, after, count)
  require are_rows_like(log, first + rows, first + rows + count, record.size, record.wrong_at)
  claim lists_damage(after, log, first, rows + count)

  unfold lists_damage(before, log, first, rows)
  unfold lists_damage(after, log, first, rows + count)
  (short, long) = (before[before.size - 1], after[after.size - 1])
  streak_goes_on(long, log, first, short.count, count)
  reports_join(log, first, first + rows, first + rows + count)
}

proof fn streak_goes_on(streak: Streak, log: [u8], first: Int, done: Int, count: Int) {
  row = first + streak.row + done

  require 0 <= done, 0 <= count, streak.start + done * streak.size == row_start(log, row)
  require are_rows_like(log, row, row + count, streak.size, streak.wrong_at)
  decreases count

  claim streak.start + (done + count) * streak.size == row_start(log, row + count)
  claim streak_reports(streak, first, done + count)
    == streak_reports(streak, first, done) + reports(log, row, row + count)

  if count > 0 { streak_goes_on(streak, log, first, done, count - 1) }
}

proof fn record_is_added(
  before: [Streak],
  after: [Streak],
  record: Record,
  log: [u8],
  first: Int,
  rows: Int,
) {
  require 0 <= rows, lists_damage(before, log, first, rows)
  require is_row_like(log, first + rows, record.size, record.wrong_at)
  require is_added(before, after, record, rows, row_start(log, first + rows))
  require ends_with_streak_of(after, record, rows + 1)
  claim lists_damage(after, log, first, rows + 1)

  if ends_with_streak_of(before, record, rows) {
    streak_is_lengthened(before, after, record, log, first, rows, 1)
  } else {
    streak_goes_on(after[before.size], log, first, 0, 1)
  }
}

proof fn reports_in_grow(streaks: [Streak], first: Int, count: Int) {
  require 0 <= count <= streaks.size
  decreases streaks.size
  claim reports_in(streaks[..count], first).size <= reports_in(streaks, first).size

  if count < streaks.size { reports_in_grow(streaks[..streaks.size - 1], first, count) }
}

// No row or offset of these streaks is too large for a report.
spec fn are_in_range(streaks: [Streak], first: Int) -> Bool {
  every streak in streaks {
    first + streak.row + streak.count <= 1 << 48
      and streak.start + streak.count * streak.size <= 1 << 48
  }
}

// These are just the reports on stray bytes in `rows` rows, which they count from row `first`.
spec fn lists_strays(strays: [Stray], log: [u8], first: Int, rows: Int) -> Bool {
  opaque
  strays.map(stray => moved_stray(stray, first, 0)) == strays_in(log, first, first + rows)
    and every stray in strays { stray.row < rows }
}

spec fn place_strays(stray_at: u8, row: Int, start: Int) -> [Stray] {
  if stray_at == nowhere { [] } else { [stray_report(row, start + stray_at)] }
}

// The reports on the stray bytes of the record at `start`.
spec fn record_strays(stray_at: [u8; 4], row: Int, start: Int) -> [Stray] {
  place_strays(stray_at[0], row, start)
    + place_strays(stray_at[1], row, start)
    + place_strays(stray_at[2], row, start)
    + place_strays(stray_at[3], row, start)
}

proof fn strays_are_added(
  before: [Stray],
  after: [Stray],
  record: Record,
  log: [u8],
  first: Int,
  rows: Int,
) {
  start = row_start(log, first + rows)

  require 0 <= first, 0 <= rows <= 1 << 48, lists_strays(before, log, first, rows)
  require is_record_at(record, log, start)
  require after == before + record_strays(record.stray_at, rows, start)

  claim lists_strays(after, log, first, rows + 1)

  prove row_strays(log, first + rows) == record_strays(record.stray_at, first + rows, start) by {
    unfold row_strays(log, first + rows)
  }

  prove record_strays(record.stray_at, rows, start).map(stray => moved_stray(stray, first, 0))
    == record_strays(record.stray_at, first + rows, start)
  unfold lists_strays(before, log, first, rows)
  unfold lists_strays(after, log, first, rows + 1)
}

proof fn rows_add_no_strays(strays: [Stray], log: [u8], first: Int, rows: Int, count: Int) {
  require 0 <= rows, 0 <= count, lists_strays(strays, log, first, rows)
  require strays_in(log, first + rows, first + rows + count) == []
  claim lists_strays(strays, log, first, rows + count)
}

proof fn sound_rows_add_nothing(findings: Findings, log: [u8], first: Int, from: Int, to: Int) {
  require 0 <= from <= to, findings.are_of(log, first, from)
  require reports(log, first + from, first + to) == [],
    strays_in(log, first + from, first + to) == []
  claim findings.are_of(log, first, to)

  sound_rows_need_no_streak(findings.streaks, log, first, from, to - from)
  rows_add_no_strays(findings.strays, log, first, from, to - from)
}
