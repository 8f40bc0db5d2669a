// Why records keep their rows.

part of weatherlog

proof fn reading_is_in_place(readings: Readings, log: [u8]) {
  require is_reading_of(readings, log), is_in_step(log), log.size <= 1 << 48
  claim has_rows_in_place(readings, log)
  claim has_reports_in_place(readings, log)
  claim if log.size % 32 != 0 and log[log.size - 1] != '\n' {
    readings.cut_off_at == log.size / 32 * 32
  }

  count = log.size / 32
  prove every row in 0..count {
    row < total_rows(log)
      and every field: Field { cell_start(log, row, field) == 32 * row + place(field) }
  } by {
    row_is_in_place(log, row)
    record_is_in_place(log, row)
    rows_come_first(log, row)
  }

  prove count <= total_rows(log) by {
    if count > 0 {
      row_is_in_place(log, count - 1)
      rows_come_first(log, count - 1)
    }
  }

  prove every field: Field {
    every row in 0..count {
      cell(log, row, field) == cell_at(log, 32 * row + place(field), field)
    }
  } by {
    unfold cell(log, row, field)
  }

  reports_are_true(log, total_rows(log))
  prove every damage in readings.damage {
    start = 32 * damage.row + place(damage.field)
    damage.row >= count or start <= damage.offset < start + width(damage.field)
  } by {
    sound_means_right(log, 32 * damage.row + place(damage.field), damage.field)
  }

  if log.last() != '\n' {
    row_is_in_place(log, count)
    rows_come_first(log, count)
  }
}

proof fn row_is_in_place(log: [u8], row: Int) {
  require is_in_step(log), 0 <= row
  require 32 * row + 32 <= log.size or (32 * row <= log.size and log.last() != '\n')
  decreases row
  claim row_start(log, row) == 32 * row

  if row > 0 {
    row_is_in_place(log, row - 1)
    record_is_in_place(log, row - 1)
  }
}

proof fn record_is_in_place(log: [u8], row: Int) {
  require is_in_step(log), 0 <= 32 * row <= log.size - 32
  claim every field: Field { field_start(log, 32 * row, field) == 32 * row + place(field) }
  claim if 32 * row + 38 < log.size or log.last() != '\n' {
    record_end(log, 32 * row) == 32 * row + 32
  }

  field_is_in_place(log, row, :time)
  field_is_in_place(log, row, :temperature)
  field_is_in_place(log, row, :pressure)
  field_is_in_place(log, row, :wind)
}

proof fn field_is_in_place(log: [u8], row: Int, field: Field) {
  require is_in_step(log), 0 <= 32 * row <= log.size - 32

  start = 32 * row + place(field)
  claim if start + width(field) + 6 < log.size or log.last() != '\n' {
    field_end(log, start, field) == start + width(field)
  }

  unfold field_end(log, start, field)
}
