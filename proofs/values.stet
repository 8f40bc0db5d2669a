// Why a log's reading has just its sound values.

part of weatherlog

proof fn reading_has_just_sound_values(readings: Readings, log: [u8]) {
  require is_reading_of(readings, log)
  claim has_just_sound_values(readings, log)

  prove every field: Field {
    readings.column(field).filter(value => value != missing)
      == sound_values(log, row_start(log, total_rows(log)), field)
  } by {
    values_in_rows(readings.column(field), field, log, total_rows(log))
  }
}

proof fn values_in_rows(column: [i32], field: Field, log: [u8], rows: Int) {
  require 0 <= rows <= total_rows(log), holds_cells(column, field, log, 0, rows)
  decreases rows
  claim column[..rows].filter(value => value != missing)
    == sound_values(log, row_start(log, rows), field)

  if rows > 0 {
    values_in_rows(column, field, log, rows - 1)
    values_in_record(log, row_start(log, rows - 1), field)
    prove column[rows - 1] == cell_at(log, cell_start(log, rows - 1, field), field)
  }
}

spec fn value_at(log: [u8], at: Int, field: Field) -> [Int] {
  if is_sound(log, at, field) { [spelled(log, at, field)] } else { [] }
}

proof fn values_in_record(log: [u8], start: Int, field: Field) {
  require 0 <= start <= log.size
  claim sound_values(log, record_end(log, start), field)
    == sound_values(log, start, field) + value_at(log, field_start(log, start, field), field)

  values_in_field(log, start, :time, field)
  values_in_field(log, field_due(log, start, :temperature), :temperature, field)
  values_in_field(log, field_due(log, start, :pressure), :pressure, field)
  values_in_field(log, field_due(log, start, :wind), :wind, field)
}

// Stepping over a field passes just its own value, if it has one.
proof fn values_in_field(log: [u8], due: Int, field: Field, kind: Field) {
  require 0 <= due <= log.size

  start = past_strays(log, due, field)
  claim sound_values(log, field_end(log, start, field), kind)
    == sound_values(log, due, kind) + if kind == field { value_at(log, start, field) } else { [] }

  // There are no values before the field, and none after its first byte.
  step_passes_one_field(log, due, field)
  no_values_between(log, due, start, kind)
  if is_sound(log, start, field) {
    no_values_between(log, start + 1, field_end(log, start, field), kind)
  } else {
    no_values_between(log, start, field_end(log, start, field), kind)
  }
}

// No other sound field begins among a field's bytes, or the stray ones before it.
proof fn step_passes_one_field(log: [u8], due: Int, field: Field) {
  start = past_strays(log, due, field)
  claim every at in due..field_end(log, start, field) {
    every other: Field {
      if is_sound(log, at, other) { at == start and other == field }
    }
  }
}

proof fn no_values_between(log: [u8], start: Int, end: Int, field: Field) {
  require 0 <= start <= end, every at in start..end { not is_sound(log, at, field) }
  claim sound_values(log, end, field) == sound_values(log, start, field)
}
