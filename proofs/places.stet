// Why records keep their rows.

part of weatherlog

proof fn reading_is_in_place(readings: Readings, log: [u8]) {
  require is_reading_of(readings, log), is_in_step(log), log.size <= 1 << 48
  claim has_rows_in_place(readings, log)
  claim has_reports_in_place(readings, log)
  claim has_cut_off_in_place(readings, log)

  prove every row in 0..log.size {
    if is_complete(log, row) {
      row < total_rows(log) and every field: Field {
        cell_start(log, row, field) == line_start(log, row) + place(field)
          and cell(log, row, field) == cell_at(log, line_start(log, row) + place(field), field)
      }
    }
  } by {
    line_has_its_row(log, row)
  }

  reports_are_true(log, total_rows(log))
  prove every damage in readings.damage {
    start = line_start(log, damage.row) + place(damage.field)
    not is_complete(log, damage.row) or start <= damage.offset < start + width(damage.field)
  } by {
    damaged_means_wrong(log, line_start(log, damage.row) + place(damage.field), damage.field)
  }

  // The rows end where the first incomplete line begins.
  prove every line in 0..log.size {
    start = line_start(log, line)
    if start < log.size and not is_complete(log, line) and not log[start..].has('\n') {
      row_start(log, total_rows(log)) == start
    }
  } by {
    // Every earlier line has its row, and this one makes none.
    rows_end_with_lines(log, line)
  }
}

proof fn line_has_its_row(log: [u8], row: Int) {
  require is_in_step(log), 0 <= row, is_complete(log, row)
  claim row < total_rows(log)
  claim every field: Field {
    cell_start(log, row, field) == line_start(log, row) + place(field)
  }

  row_is_in_place(log, row)
  record_is_in_place(log, row)
}

// What follows the last complete line makes no row, if it has no line feed.
proof fn rows_end_with_lines(log: [u8], lines: Int) {
  start = line_start(log, lines)

  require is_in_step(log),
    0 <= lines,
    start < log.size or (start == log.size and log.last() != '\r')
  require not is_complete(log, lines), not log[start..].has('\n')

  claim row_start(log, total_rows(log)) == start and total_rows(log) <= lines

  row_is_in_place(log, lines)
  if total_rows(log) < lines { rows_are_in_order(log, total_rows(log), lines) }
}

// A damaged field that usually ends here won't take in the log's last line feed.
spec fn is_clear_of_end(log: [u8], at: Int) -> Bool {
  at + 6 < log.size or at == log.size or (at < log.size and log.last() != '\n')
}

proof fn row_is_in_place(log: [u8], row: Int) {
  require is_in_step(log), 0 <= row, is_clear_of_end(log, line_start(log, row))
  require line_start(log, row) < log.size or log.last() != '\r'
  decreases row
  claim row_start(log, row) == line_start(log, row)

  if row > 0 {
    row_is_in_place(log, row - 1)
    record_is_in_place(log, row - 1)
  }
}

proof fn record_is_in_place(log: [u8], row: Int) {
  start = line_start(log, row)

  require is_in_step(log), 0 <= row, start + 32 <= log.size

  claim every field: Field { field_start(log, start, field) == start + place(field) }
  claim if is_clear_of_end(log, line_start(log, row + 1)) {
    record_end(log, start) == line_start(log, row + 1)
  }

  field_is_in_place(log, row, :time)
  field_is_in_place(log, row, :temperature)
  field_is_in_place(log, row, :pressure)
  field_is_in_place(log, row, :wind)
}

proof fn field_is_in_place(log: [u8], row: Int, field: Field) {
  require is_in_step(log), 0 <= row, line_start(log, row) + 32 <= log.size

  start = line_start(log, row) + place(field)
  end = start + usual_width(log, start, field)
  claim past_strays(log, start, field) == start
  claim if is_clear_of_end(log, end) { field_end(log, start, field) == end }

  // The only sound fields within reach are this one and the next, each in its place.
  prove every at in start..end + 7 {
    every other: Field {
      if is_sound(log, at, other) { at == end or (at == start and other == field) }
    }
  } by {
    // That reach is in this line or the next.
    prove line_start(log, row + 1) + 32 <= line_start(log, row + 2)
    cases at < line_start(log, row + 1)
  }
}

proof fn readings_are_alike(first: Readings, second: Readings, a: [u8], b: [u8], lines: Int) {
  require 0 <= lines, is_reading_of(first, a), is_reading_of(second, b)
  require is_in_step(a), has_ended_lines(a, lines), is_in_step(b), has_ended_lines(b, lines)
  require every line in 0..lines { are_lines_alike(a, b, line) }
  claim every field: Field { first.column(field) == second.column(field) }

  ended_lines_are_rows(a, lines)
  ended_lines_are_rows(b, lines)
  prove every row in 0..lines {
    every field: Field { cell(a, row, field) == cell(b, row, field) }
  } by {
    alike_lines_read_alike(a, b, row, field)
  }
}

proof fn ended_lines_are_rows(log: [u8], lines: Int) {
  require 0 <= lines, is_in_step(log), has_ended_lines(log, lines)
  claim total_rows(log) == lines
  claim every row in 0..lines { is_complete(log, row) and has_line_end(log, row) }

  rows_end_with_lines(log, lines)
  if lines > 0 { line_has_its_row(log, lines - 1) }
}

spec fn has_line_end(log: [u8], line: Int) -> Bool {
  at = line_start(log, line) + 31
  log.get(at) == '\n' or has_crlf(log, at)
}

proof fn alike_lines_read_alike(a: [u8], b: [u8], row: Int, field: Field) {
  require 0 <= row, are_lines_alike(a, b, row)
  require is_in_step(a), is_complete(a, row), has_line_end(a, row)
  require is_in_step(b), is_complete(b, row), has_line_end(b, row)
  claim cell(a, row, field) == cell(b, row, field)

  line_has_its_row(a, row)
  line_has_its_row(b, row)
  (from, to) = (line_start(a, row), line_start(b, row))
  prove cell_at(a, from + place(field), field) == cell_at(b, to + place(field), field)
}

proof fn reading_keeps_records_whole(readings: Readings, log: [u8]) {
  require is_reading_of(readings, log)
  claim keeps_records_whole(readings, log)

  prove every record: Starts {
    if is_whole_record(log, record) {
      is_row_of(readings, row_of_time(log, record.time), log, record)
    }
  } by {
    record_has_its_row(readings, log, record)
  }
}

proof fn record_has_its_row(readings: Readings, log: [u8], record: Starts) {
  require is_reading_of(readings, log), is_whole_record(log, record)

  at = record.time
  row = row_of_time(log, at)
  claim is_row_of(readings, row, log, record)

  sound_time_has_row(log, at)
  values_in_rows(readings.column(:time), :time, log, row)
  no_values_between(log, row_start(log, row), at, :time)
  prove every field: Field { cell_start(log, row, field) == start_of(record, field) }
  prove every stray in row_strays(log, row) { readings.strays.has(stray) } by {
    row_strays_are_listed(log, row, total_rows(log))
  }

  unfold row_strays(log, row)
}

// The last row that begins at or before a time.
spec fn row_of_time(log: [u8], at: Int) -> Int { rows_before(log, at + 1) - 1 }

// Whatever came before it, a sound time is a row's time, unless its record is cut off.
proof fn sound_time_has_row(log: [u8], at: Int) {
  require is_sound(log, at, :time), makes_row(log, at)

  row = row_of_time(log, at)
  claim 0 <= row < total_rows(log) and cell_start(log, row, :time) == at
  claim row_start(log, row + 1) == record_end(log, at)

  if cell_start(log, row, :time) != at { record_stops_at_time(log, row_start(log, row), at) }
}

// No field steps over a sound one, and those that are left when it comes are absent.
proof fn record_stops_at_time(log: [u8], start: Int, at: Int) {
  require 0 <= start < at, is_sound(log, at, :time), past_strays(log, start, :time) != at
  claim record_end(log, start) <= at
}
