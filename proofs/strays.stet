// Why a log's reading has a true report for each run of stray bytes, in order, and why those
// between records make no row.

part of weatherlog

proof fn reading_reports_just_strays(readings: Readings, log: [u8]) {
  require is_reading_of(readings, log), log.size <= 1 << 48
  claim reports_just_strays(readings, log) and has_strays_in_their_rows(readings, log)

  strays_are_true(log, total_rows(log))
}

proof fn strays_are_true(log: [u8], rows: Int) {
  require 0 <= rows <= total_rows(log), log.size <= 1 << 48
  decreases rows

  end = row_start(log, rows)
  claim strays_in(log, 0, rows).map(stray => Int(stray.offset)) + stray_run_at(log, end, :time)
    == stray_runs(log, end)
  claim every stray in strays_in(log, 0, rows) {
    stray.row < rows and stray.offset < end and is_in_its_row(stray, log)
  }

  if rows > 0 {
    strays_are_true(log, rows - 1)
    row_strays_are_true(log, rows - 1)
    record_passes_stray_runs(log, row_start(log, rows - 1))
    unfold stray_runs_in_record(log, row_start(log, rows - 1))
  }
}

// The offsets of the stray runs in the record at `start`.
spec fn stray_runs_in_record(log: [u8], start: Int) -> [Int] {
  opaque
  stray_run_at(log, start, :time)
    + stray_run_at(log, field_due(log, start, :temperature), :temperature)
    + stray_run_at(log, field_due(log, start, :pressure), :pressure)
    + stray_run_at(log, field_due(log, start, :wind), :wind)
}

// The runs after each of its fields. The last is the next record's.
spec fn stray_runs_after_fields(log: [u8], start: Int) -> [Int] {
  stray_run_at(log, field_due(log, start, :temperature), :temperature)
    + stray_run_at(log, field_due(log, start, :pressure), :pressure)
    + stray_run_at(log, field_due(log, start, :wind), :wind)
    + stray_run_at(log, record_end(log, start), :time)
}

spec fn stray_run_at(log: [u8], due: Int, field: Field) -> [Int] {
  if past_strays(log, due, field) == due { [] } else { [due] }
}

proof fn row_strays_are_true(log: [u8], row: Int) {
  require 0 <= row <= log.size <= 1 << 48
  claim row_strays(log, row).map(stray => Int(stray.offset))
    == stray_runs_in_record(log, row_start(log, row))
  claim every stray in row_strays(log, row) {
    stray.row == row
      and stray.offset < record_end(log, row_start(log, row))
      and is_in_its_row(stray, log)
  }
}

proof fn record_passes_stray_runs(log: [u8], start: Int) {
  require 0 <= start <= log.size
  claim stray_runs(log, record_end(log, start))
    == stray_runs(log, start) + stray_runs_after_fields(log, start)

  field_passes_stray_run(log, start, :time)
  field_passes_stray_run(log, field_due(log, start, :temperature), :temperature)
  field_passes_stray_run(log, field_due(log, start, :pressure), :pressure)
  field_passes_stray_run(log, field_due(log, start, :wind), :wind)
}

spec fn field_after(field: Field) -> Field { nth_field((Int(field) + 1) % 4) }

// Stepping over a field passes just the run that follows it, if there is one.
proof fn field_passes_stray_run(log: [u8], due: Int, field: Field) {
  require 0 <= due <= log.size

  start = past_strays(log, due, field)
  end = field_end(log, start, field)
  claim stray_runs(log, end) == stray_runs(log, due) + stray_run_at(log, end, field_after(field))

  // A damaged field takes in any bytes that would otherwise be stray after it.
  prove is_sound(log, start, field) or past_strays(log, end, field_after(field)) == end by {
    unfold field_end(log, start, field)
  }

  no_stray_runs_between(log, due, start)
  if is_sound(log, start, field) {
    no_stray_runs_between(log, start + 1, end)
  } else {
    no_stray_runs_between(log, start, end)
  }
}

proof fn no_stray_runs_between(log: [u8], start: Int, end: Int) {
  require 0 <= start <= end, every at in start..end { not is_any_sound(log, at) }
  claim stray_runs(log, end) == stray_runs(log, start)
}

proof fn row_strays_are_listed(log: [u8], row: Int, rows: Int) {
  require 0 <= row < rows
  claim every stray in row_strays(log, row) { strays_in(log, 0, rows).has(stray) }
}

proof fn reading_makes_no_row_of_strays(readings: Readings, log: [u8]) {
  require is_reading_of(readings, log), log.size <= 1 << 48
  claim makes_no_row_of_strays(readings, log)

  row_passes_strays(readings, log, 0)
  prove every record: Starts {
    if is_whole_record(log, record) {
      row = row_of_time(log, record.time)
      end = record.wind + usual_width(log, record.wind, :wind)
      is_row_of(readings, row, log, record) and passes_strays_at(readings, row + 1, log, end)
    }
  } by {
    record_has_its_row(readings, log, record)
    sound_time_has_row(log, record.time)
    row_passes_strays(readings, log, row_of_time(log, record.time) + 1)
  }

  unfold makes_no_row_of_strays(readings, log)
}

proof fn row_passes_strays(readings: Readings, log: [u8], row: Int) {
  require is_reading_of(readings, log), log.size <= 1 << 48, 0 <= row <= total_rows(log)

  due = row_start(log, row)
  claim passes_strays_at(readings, row, log, due)

  prove every record: Starts {
    if log.get(due) != '@' and is_whole_record(log, record) and due < record.time <= due + 6 {
      is_row_of(readings, row, log, record) and readings.strays.has(stray_report(row, due))
    }
  } by {
    record_follows_strays(readings, log, row, record)
  }
}

proof fn record_follows_strays(readings: Readings, log: [u8], row: Int, record: Starts) {
  due = row_start(log, row)

  require is_reading_of(readings, log), 0 <= row, is_whole_record(log, record)
  require log.get(due) != '@', due < record.time <= due + 6

  claim is_row_of(readings, row, log, record) and readings.strays.has(stray_report(row, due))

  prove has_row(log, row) and record.time < row_start(log, row + 1)
  rows_before_means(log, row, record.time + 1)
  rows_before_means(log, row + 1, record.time + 1)
  rows_come_first(log, row)
  record_has_its_row(readings, log, record)
  row_strays_are_listed(log, row, total_rows(log))
  prove row_strays(log, row).has(stray_report(row, due)) by { unfold row_strays(log, row) }
}
