// What the parsers promise about a whole log, in the words that their claims use. A program that
// imports the package can use these in its own claims.

part of weatherlog

// `parse` and `parse_plain` both claim this, for any bytes at all.
pub spec fn keeps_promises(readings: Readings, log: [u8]) -> Bool {
  // Whatever has happened to the log, no value is invented and none is lost.
  has_true_values = has_just_sound_values(readings, log)
    and keeps_records_whole(readings, log)
    and keeps_ended_lines(readings, log)
    and if readings.cut_off_at is some(end) { counted_size(log) - 32 < end < log.size }

  // Each gap is reported once, at its first wrong byte and in the log's order.
  has_true_reports = reports_just_gaps(readings)
    and reports_first_wrong_bytes(readings, log)
    and are_in_order(readings.damage)

  // So is each run of stray bytes.
  has_true_strays = reports_just_strays(readings, log)
    and has_strays_in_their_rows(readings, log)
    and makes_no_row_of_strays(readings, log)

  // If it's only been garbled and cut off, every complete record has its own row.
  is_in_place = has_rows_in_place(readings, log)
    and has_reports_in_place(readings, log)
    and has_cut_off_in_place(readings, log)

  has_true_values and has_true_reports and has_true_strays and if is_in_step(log) { is_in_place }
}

proof fn reading_keeps_promises(readings: Readings, log: [u8]) {
  require is_reading_of(readings, log), log.size <= 1 << 48
  claim keeps_promises(readings, log)

  reading_has_just_sound_values(readings, log)
  reading_keeps_records_whole(readings, log)
  reading_reports_just_gaps(readings, log)
  reports_are_true(log, total_rows(log))
  reports_are_in_order(log, total_rows(log))
  reading_reports_just_strays(readings, log)
  reading_makes_no_row_of_strays(readings, log)
  if is_in_step(log) { reading_is_in_place(readings, log) }
}

// The numbers of all the sound fields of one kind that begin before `end`, at any offset.
pub spec fn sound_values(log: [u8], end: Int, field: Field) -> [Int] {
  decreases max(end, 0)

  if end <= 0 { return [] }
  earlier = sound_values(log, end - 1, field)
  if is_sound(log, end - 1, field) { earlier + [spelled(log, end - 1, field)] } else { earlier }
}

// Apart from their gaps, the columns hold just the sound fields before a cut-off record, in order.
pub spec fn has_just_sound_values(readings: Readings, log: [u8]) -> Bool {
  every field: Field {
    readings.column(field).filter(value => value != missing)
      == sound_values(log, readings.cut_off_at else log.size, field)
  }
}

// A cut-off costs no sound field of a line that reached its line feed, however short that line is.
pub spec fn keeps_ended_lines(readings: Readings, log: [u8]) -> Bool {
  every at in (readings.cut_off_at else log.size)..log.size {
    every field: Field {
      if is_sound(log, at, field) { not log[at..].has('\n') }
    }
  }
}

// Each gap in a column has one report, and nothing else has any.
pub spec fn reports_just_gaps(readings: Readings) -> Bool {
  every field: Field {
    column = readings.column(field)
    every row: Int {
      is_gap = 0 <= row < column.size and column[row] == missing
      readings.damage.count(damage => damage.row == row and damage.field == field) == Int(is_gap)
    }
  }
}

// Each report's offset is the first wrong byte from where its field begins, or else the log's end.
pub spec fn reports_first_wrong_bytes(readings: Readings, log: [u8]) -> Bool {
  every damage in readings.damage {
    damage.offset == first_wrong(log, cell_start(log, damage.row, damage.field), damage.field)
      and damage.offset <= log.size
  }
}

// The reports go by row and then by field, and never back in the log.
pub spec fn are_in_order(damage: [Damage]) -> Bool {
  every j in 0..damage.size {
    every i in 0..j { comes_before(damage[i], damage[j]) }
  }
}

pub spec fn comes_before(a: Damage, b: Damage) -> Bool {
  a.offset <= b.offset and (a.row < b.row or (a.row == b.row and Int(a.field) < Int(b.field)))
}

// A sound `field` begins at `at`, and then one to six bytes come before a sound `next`.
pub spec fn has_strays_after(log: [u8], at: Int, field: Field, next: Field) -> Bool {
  end = at + width(field)
  is_sound(log, at, field) and any later in end + 1..end + 7 { is_sound(log, later, next) }
}

// One to six bytes that don't begin with @ come before a sound time.
pub spec fn has_strays_before_time(log: [u8], at: Int) -> Bool {
  log.get(at) != '@' and any later in at + 1..at + 7 { is_sound(log, later, :time) }
}

// Where the stray bytes after a sound field at `at` begin, if there are any.
pub spec fn stray_run_after(log: [u8], at: Int) -> [Int] {
  if has_strays_after(log, at, :time, :temperature) { return [at + 10] }
  if has_strays_after(log, at, :temperature, :pressure) { return [at + 7] }
  if has_strays_after(log, at, :pressure, :wind) { return [at + 8] }
  line_end = at + usual_width(log, at, :wind)
  if is_sound(log, at, :wind) and has_strays_before_time(log, line_end) { [line_end] } else { [] }
}

// The same for the log's start, and for all the sound fields that begin before `end`, at any
// offset.
pub spec fn stray_runs(log: [u8], end: Int) -> [Int] {
  decreases max(end, 0)

  if end > 0 {
    return stray_runs(log, end - 1) + stray_run_after(log, end - 1)
  }

  if has_strays_before_time(log, 0) { [0] } else { [] }
}

// Each run before a cut-off record is reported once, at its first byte and in the log's order, and
// nothing else is reported as stray.
pub spec fn reports_just_strays(readings: Readings, log: [u8]) -> Bool {
  end = readings.cut_off_at else log.size
  readings.strays.map(stray => Int(stray.offset)) == stray_runs(log, end).filter(at => at < end)
}

// Each of those reports has the row whose fields the bytes lie between, or whose time they're
// just before.
pub spec fn has_strays_in_their_rows(readings: Readings, log: [u8]) -> Bool {
  every stray in readings.strays {
    stray.row < readings.row_count() and is_in_its_row(stray, log)
  }
}

pub spec fn is_in_its_row(stray: Stray, log: [u8]) -> Bool {
  time = cell_start(log, stray.row, :time)
  time < stray.offset < cell_start(log, stray.row, :wind)
    or (time - 6 <= stray.offset < time and is_sound(log, time, :time))
}

// Where the four fields of a record begin.
pub spec data Starts { time: Int, temperature: Int, pressure: Int, wind: Int }

pub spec fn start_of(record: Starts, field: Field) -> Int {
  match field {
    :time => record.time
    :temperature => record.temperature
    :pressure => record.pressure
    :wind => record.wind
  }
}

// All four fields are sound, with at most six bytes between each and the next.
pub spec fn is_whole_record(log: [u8], record: Starts) -> Bool {
  (every field: Field { is_sound(log, start_of(record, field), field) })
    and 0 <= record.temperature - (record.time + 10) <= 6
    and 0 <= record.pressure - (record.temperature + 7) <= 6
    and 0 <= record.wind - (record.pressure + 8) <= 6
}

// A whole record has its four values in one row, at whatever offset it begins, and that row has a
// report for any bytes between them.
pub spec fn keeps_records_whole(readings: Readings, log: [u8]) -> Bool {
  every record: Starts {
    if is_whole_record(log, record) {
      any row in 0..readings.row_count() { is_row_of(readings, row, log, record) }
    }
  }
}

// The row has the record's values. It comes after just the earlier times, so it isn't the row of
// another record that's spelled the same.
pub spec fn is_row_of(readings: Readings, row: Int, log: [u8], record: Starts) -> Bool {
  0 <= row < readings.row_count()
    and readings.column(:time)[..row].filter(time => time != missing)
      == sound_values(log, record.time, :time)
    and every field: Field {
      readings.column(field)[row] == spelled(log, start_of(record, field), field)
    }
    and reports_between(readings, row, record.time + 10, record.temperature)
    and reports_between(readings, row, record.temperature + 7, record.pressure)
    and reports_between(readings, row, record.pressure + 8, record.wind)
}

pub spec fn reports_between(readings: Readings, row: Int, from: Int, to: Int) -> Bool {
  from == to or readings.strays.has(stray_report(row, from))
}

// At the log's start and after each whole record, a few bytes that don't begin with @ make no row.
pub spec fn makes_no_row_of_strays(readings: Readings, log: [u8]) -> Bool {
  opaque
  passes_strays_at(readings, 0, log, 0) and every record: Starts {
    if is_whole_record(log, record) {
      end = record.wind + usual_width(log, record.wind, :wind)
      any row in 0..readings.row_count() {
        is_row_of(readings, row, log, record) and passes_strays_at(readings, row + 1, log, end)
      }
    }
  }
}

// The record for `row` should begin at `due`. If a whole one begins one to six bytes later, it has
// that very row, with a report of those bytes. If the log ends that soon, they're its cut-off.
pub spec fn passes_strays_at(readings: Readings, row: Int, log: [u8], due: Int) -> Bool {
  is_reported = every record: Starts {
    if is_whole_record(log, record) and due < record.time <= due + 6 {
      is_row_of(readings, row, log, record) and readings.strays.has(stray_report(row, due))
    }
  }

  is_cut_off = readings.row_count() == row and readings.cut_off_at == due
  log.get(due) == '@' or (is_reported and if due < log.size <= due + 6 { is_cut_off })
}

// Where a line begins, if the log has lost or gained no bytes. Each has 32, or 33 with a CRLF.
pub spec fn line_start(log: [u8], line: Int) -> Int {
  decreases max(line, 0)
  claim 32 * max(line, 0) <= result <= 33 * max(line, 0)

  if line <= 0 { return 0 }
  previous = line_start(log, line - 1)
  previous + if has_crlf(log, previous + 31) { 33 } else { 32 }
}

pub spec fn is_complete(log: [u8], line: Int) -> Bool {
  line_start(log, line) + 32 <= counted_size(log)
}

// No sound field is out of its place. That's so of a log that's been garbled but has lost or gained
// no bytes, unless the noise itself spells a field, or makes or breaks a CRLF at a line's end.
pub spec fn is_in_step(log: [u8]) -> Bool {
  every line in 0..log.size {
    every at in line_start(log, line)..line_start(log, line + 1) {
      every field: Field {
        if is_sound(log, at, field) { at == line_start(log, line) + place(field) }
      }
    }
  }
}

// That asks nothing that an undamaged log doesn't meet.
pub proof fn a_sound_log_is_in_step(log: [u8]) {
  require every line in 0..log.size {
    line_start(log, line) >= log.size or is_sound_record(log, line_start(log, line))
  }

  claim is_in_step(log)
}

// Every complete record has its own row, where each cell depends only on the bytes in its own
// place.
pub spec fn has_rows_in_place(readings: Readings, log: [u8]) -> Bool {
  every row in 0..log.size {
    if is_complete(log, row) {
      row < readings.row_count() and every field: Field {
        readings.column(field)[row] == cell_at(log, line_start(log, row) + place(field), field)
      }
    }
  }
}

// Each report on a complete record points inside its own field, at the first wrong byte there.
pub spec fn has_reports_in_place(readings: Readings, log: [u8]) -> Bool {
  every damage in readings.damage {
    start = line_start(log, damage.row) + place(damage.field)
    not is_complete(log, damage.row)
      or (start <= damage.offset < start + width(damage.field)
        and damage.offset == first_wrong(log, start, damage.field))
  }
}

// If the log ends partway through a record that has no line feed, that's where it's cut off.
pub spec fn has_cut_off_in_place(readings: Readings, log: [u8]) -> Bool {
  every line in 0..log.size {
    start = line_start(log, line)
    if start < log.size and not is_complete(log, line) and not log[start..].has('\n') {
      readings.cut_off_at == start
    }
  }
}

// Two logs that are in step, and differ only in how their complete lines end, have the same rows
// of values and gaps. Each may then be cut off in a record that has no line feed.
pub proof fn line_ends_make_no_difference(a: [u8], b: [u8], lines: Size) {
  require is_in_step(a), has_ended_lines(a, lines)
  require is_in_step(b), has_ended_lines(b, lines)
  require every line in 0..lines { are_lines_alike(a, b, line) }

  claim every field: Field { parse(a).column(field) == parse(b).column(field) } by {
    readings_are_alike(parse(a), parse(b), a, b, lines)
  }
}

// The log has this many lines that end either way, and then at most a record that's cut off.
pub spec fn has_ended_lines(log: [u8], lines: Int) -> Bool {
  end = line_start(log, lines)
  end <= log.size
    and not is_complete(log, lines)
    and not log[end..].has('\n')
    and every line in 0..lines { log.get(line_start(log, line + 1) - 1) == '\n' }
}

// A line has the same bytes in both logs, up to its line end.
pub spec fn are_lines_alike(a: [u8], b: [u8], line: Int) -> Bool {
  every k in 0..31 {
    a.get(line_start(a, line) + k) == b.get(line_start(b, line) + k)
  }
}

// If a log's first `size` bytes are settled, then going on from where they were cut off gives just
// what one parse of the whole log gives, whatever the rest of it holds.
pub proof fn going_on_gives_the_same(log: [u8], size: Size) {
  require size <= log.size

  early = parse(log[..size])
  from = early.cut_off_at else size
  claim if early.is_settled() { is_joined_from(parse(log), early, parse(log[from..]), from) } by {
    readings_join(parse(log), early, parse(log[from..]), log, size)
  }
}

// `whole` has what `early` has, and then what `later` has, which was read from offset `from` on.
pub spec fn is_joined_from(whole: Readings, early: Readings, later: Readings, from: Int) -> Bool {
  (every field: Field {
    whole.column(field) == early.column(field) + later.column(field)
  })
    and whole.damage
      == early.damage + later.damage.map(damage => moved(damage, early.row_count(), from))
    and whole.strays
      == early.strays + later.strays.map(stray => moved_stray(stray, early.row_count(), from))
    and if later.cut_off_at is some(end) {
      whole.cut_off_at == from + end
    } else {
      whole.cut_off_at is none
    }
}

pub spec fn moved(damage: Damage, rows: Int, bytes: Int) -> Damage {
  report(damage.row + rows, damage.field, damage.offset + bytes)
}

pub spec fn moved_stray(stray: Stray, rows: Int, bytes: Int) -> Stray {
  stray_report(stray.row + rows, stray.offset + bytes)
}

// The row's time is sound, and is no later than the nearest sound time before it.
pub spec fn fails_to_go_forward(times: [i32], row: Int) -> Bool {
  0 <= row < times.size and times[row] != missing and any earlier in 0..row {
    times[earlier] != missing
      and times[row] <= times[earlier]
      and every between in earlier + 1..row { times[between] == missing }
  }
}

// `rows` has just those of the first `count` rows, each once and in order.
pub spec fn lists_rows_not_going_forward(rows: [Size], times: [i32], count: Int) -> Bool {
  (every row in rows { row < count and fails_to_go_forward(times, row) })
    and (every row in 0..count {
      if fails_to_go_forward(times, row) { rows.has(row) }
    })
    and every j in 0..rows.size {
      every i in 0..j { rows[i] < rows[j] }
    }
}
