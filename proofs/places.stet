// Why records keep their rows.

part of weatherlog

proof fn reading_is_in_place(readings: Readings, log: [u8]) {
  require is_reading_of(readings, log), is_in_step(log), log.size <= 1 << 48
  claim has_rows_in_place(readings, log)
  claim has_reports_in_place(readings, log)
  claim if log.size % 32 != 0 and not log[log.size / 32 * 32..].has('\n') {
    readings.cut_off_at == log.size / 32 * 32
  }

  count = log.size / 32
  prove every row in 0..count {
    row < total_rows(log)
      and every field: Field { cell_start(log, row, field) == 32 * row + place(field) }
  } by {
    record_is_in_place(log, row)
  }

  reports_are_true(log, total_rows(log))
  prove every damage in readings.damage {
    start = 32 * damage.row + place(damage.field)
    damage.row >= count or start <= damage.offset < start + width(damage.field)
  } by {
    sound_means_right(log, 32 * damage.row + place(damage.field), damage.field)
  }

  if log.last() != '\n' { row_is_in_place(log, count) }
}

proof fn row_is_in_place(log: [u8], row: Int) {
  require is_in_step(log), 0 <= row
  require 32 * row + 32 <= log.size or (32 * row <= log.size and log.last() != '\n')
  decreases row
  claim row_start(log, row) == 32 * row

  if row > 0 {
    row_is_in_place(log, row - 1)
    record_is_in_place(log, row - 1)
  }
}

proof fn record_is_in_place(log: [u8], row: Int) {
  require is_in_step(log), 0 <= 32 * row <= log.size - 32
  claim every field: Field { field_start(log, 32 * row, field) == 32 * row + place(field) }
  claim if 32 * row + 38 < log.size or log.last() != '\n' {
    record_end(log, 32 * row) == 32 * row + 32
  }

  field_is_in_place(log, row, :time)
  field_is_in_place(log, row, :temperature)
  field_is_in_place(log, row, :pressure)
  field_is_in_place(log, row, :wind)
}

proof fn field_is_in_place(log: [u8], row: Int, field: Field) {
  require is_in_step(log), 0 <= 32 * row <= log.size - 32

  start = 32 * row + place(field)
  claim if start + width(field) + 6 < log.size or log.last() != '\n' {
    field_end(log, start, field) == start + width(field)
  }
}

proof fn reading_keeps_records_whole(readings: Readings, log: [u8]) {
  require is_reading_of(readings, log)
  claim keeps_records_whole(readings, log)

  prove every record: Starts {
    if is_whole_record(log, record) {
      is_row_of(readings, rows_before(log, record.time), log, record)
    }
  } by {
    record_has_its_row(readings, log, record)
  }
}

proof fn record_has_its_row(readings: Readings, log: [u8], record: Starts) {
  require is_reading_of(readings, log), is_whole_record(log, record)

  at = record.time
  row = rows_before(log, at)
  claim is_row_of(readings, row, log, record)

  sound_time_begins_row(log, at)
  values_in_rows(readings.column(:time), :time, log, row)
  prove every field: Field { cell_start(log, row, field) == start_of(record, field) }
}

// Whatever came before it, a sound time begins a row, unless its record is cut off.
proof fn sound_time_begins_row(log: [u8], at: Int) {
  require is_sound(log, at, :time), makes_row(log, at)

  row = rows_before(log, at)
  claim row_start(log, row) == at

  if row > 0 { record_stops_at_time(log, row_start(log, row - 1), at) }
}

// No field steps over a sound one, and those that are left when it comes are absent.
proof fn record_stops_at_time(log: [u8], start: Int, at: Int) {
  require 0 <= start < at, is_sound(log, at, :time)
  claim record_end(log, start) <= at
}
