// Keeps the damage and the stray bytes that a section's records have, until they can be reported.

part of weatherlog

// Consecutive damaged records that have the same size and are wrong in the same places. `row`
// counts from the start of the section. A dead sensor makes just one of these.
type Streak { row: Size, start: Size, count: Size, size: u8, wrong_at: [u8; 4] }

// The rows of these count from the start of the section too. They're kept apart from the cursor,
// since a record with a growing list in it can't stay in registers.
type Findings { streaks: List<Streak> = [], strays: List<Stray> = [] }

// They're just those of `rows` rows, from row `first` on.
spec fn Findings.are_of(self, log: [u8], first: Int, rows: Int) -> Bool {
  lists_damage(@streaks, log, first, rows) and lists_strays(@strays, log, first, rows)
}

// Adds whatever is wrong with the record at the cursor.
inline fn Findings.add_record(edit self, record: Record, cursor: Cursor, _log: [u8]) {
  spec first = rows_before(_log, cursor.start)
  proved require cursor.is_at_row(_log) and makes_row(_log, cursor.at)
  proved require is_record_at(record, _log, cursor.at) and record.size <= 57
  proved require @are_of(_log, first, cursor.rows)
  claim @are_of(_log, first, cursor.rows + 1)
  claim if record.is_damaged() { ends_with_streak_of(@streaks, record, cursor.rows + 1) }

  proof rows_come_first(_log, first + cursor.rows)
  proof record_is_row(record, _log, first + cursor.rows)
  add_strays(edit @strays, record, cursor.rows, cursor.at)
  proof strays_are_added(old @strays, @strays, record, _log, first, cursor.rows)
  if record.is_damaged() {
    add_to_streaks(edit @streaks, record, cursor.rows, cursor.at)
    proof record_is_added(old @streaks, @streaks, record, _log, first, cursor.rows)
  }
}

// Adds the rest of an outage, as far as the cursor. Its first record has been added.
inline fn Findings.add_outage(edit self, outage: Outage, cursor: Cursor, _log: [u8]) {
  spec first = rows_before(_log, cursor.start)
  spec from = outage.row + 1
  proved require cursor.is_in_outage(outage, _log)
  proved require @are_of(_log, first, from) and ends_with_streak_of(@streaks, outage.record, from)
  claim @are_of(_log, first, cursor.rows)

  count = cursor.rows - (outage.row + 1)
  @streaks[@streaks.size - 1].count += count
  proof streak_is_lengthened(old @streaks, @streaks, outage.record, _log, first, from, count)
  proof rows_add_no_strays(@strays, _log, first, from, count)
}

inline fn add_to_streaks(edit streaks: List<Streak>, record: Record, row: Size, start: Size) {
  proved require record.size <= 57 and row < 1 << 48
  claim is_added(old streaks, streaks, record, row, start)
    and ends_with_streak_of(streaks, record, row + 1)

  if edit streaks.last() is some(streak)
      and streak.row + streak.count == row
      and streak.size == record.size
      and streak.wrong_at == record.wrong_at {
    streak.count += 1
    return
  }

  streaks.push(Streak { row, start, count: 1, size: u8(record.size), wrong_at: record.wrong_at })
}

inline fn add_strays(edit strays: List<Stray>, record: Record, row: Size, start: Size) {
  proved require row < 1 << 48 and start < 1 << 48
  claim strays == old strays + record_strays(record.stray_at, row, start)

  if not record.has_strays() { return }

  for field in 0..4 {
    distance = record.stray_at[field]
    if distance != nowhere { strays.push(Stray { row, offset: start + distance }) }
  }
}

fn Findings.damage_count(self) -> Int {
  proved require reports_in(@streaks, 0).size <= 1 << 50
  claim result == reports_in(@streaks, 0).size
  claim never panics

  var total = 0
  for _done, streak in @streaks {
    invariant total == reports_in(@streaks[.._done], 0).size

    total += streak.count * streak.wrong_at.count(at => at != nowhere)
  }

  total
}

// Writes a report for each damaged field, given the row at which the section begins.
fn Findings.write_damage(self, first_row: Size, edit damage: [Damage]) {
  proved require are_in_range(@streaks, first_row)
    and damage.size == reports_in(@streaks, first_row).size
  claim damage == reports_in(@streaks, first_row)

  var written: Size = 0
  for _done, streak in @streaks {
    // The earlier streaks' reports have been written.
    invariant written <= damage.size
      and damage[..written] == reports_in(@streaks[.._done], first_row)

    spec earlier = reports_in(@streaks[.._done], first_row)
    proof reports_in_grow(@streaks, first_row, _done + 1)
    for k in 0..streak.count {
      invariant written <= damage.size
        and damage[..written] == earlier + streak_reports(streak, first_row, k)

      (row, start) = (first_row + streak.row + k, streak.start + k * streak.size)
      spec so_far = earlier + streak_reports(streak, first_row, k)
      for index, field in Field.all {
        invariant written <= damage.size
          and damage[..written] == so_far + record_reports(streak.wrong_at, row, start, index)

        if streak.wrong_at[index] == nowhere { continue }
        damage[written] = Damage { row, field, offset: start + streak.wrong_at[index] }
        written += 1
      }
    }
  }
}
