// Why a log's reading has just its sound values, and a report for each gap.

part of weatherlog

proof fn reading_has_just_sound_values(readings: Readings, log: [u8]) {
  require is_reading_of(readings, log)
  claim has_just_sound_values(readings, log)

  prove every field: Field {
    readings.column(field).filter(value => value != missing)
      == sound_values(log, row_start(log, total_rows(log)), field)
  } by {
    values_in_rows(readings.column(field), field, log, total_rows(log))
  }
}

proof fn values_in_rows(column: [i32], field: Field, log: [u8], rows: Int) {
  require 0 <= rows <= total_rows(log), holds_cells(column, field, log, 0, rows)
  decreases rows
  claim column[..rows].filter(value => value != missing)
    == sound_values(log, row_start(log, rows), field)

  if rows > 0 {
    values_in_rows(column, field, log, rows - 1)
    values_in_record(log, row_start(log, rows - 1), field)
    prove column[rows - 1] == cell_at(log, cell_start(log, rows - 1, field), field)
    prove column[..rows] == column[..rows - 1] + [column[rows - 1]]
  }
}

spec fn value_at(log: [u8], at: Int, field: Field) -> [Int] {
  if is_sound(log, at, field) { [spelled(log, at, field)] } else { [] }
}

proof fn values_in_record(log: [u8], start: Int, field: Field) {
  require 0 <= start <= log.size
  claim sound_values(log, record_end(log, start), field)
    == sound_values(log, start, field) + value_at(log, field_start(log, start, field), field)

  values_in_field(log, start, :time, field)
  values_in_field(log, field_start(log, start, :temperature), :temperature, field)
  values_in_field(log, field_start(log, start, :pressure), :pressure, field)
  values_in_field(log, field_start(log, start, :wind), :wind, field)
}

// Stepping over a field passes just its own value, if it has one.
proof fn values_in_field(log: [u8], start: Int, field: Field, kind: Field) {
  require 0 <= start <= log.size
  claim sound_values(log, field_end(log, start, field), kind)
    == sound_values(log, start, kind) + if kind == field { value_at(log, start, field) } else { [] }

  nothing_sound_inside(log, start, field)
  if is_sound(log, start, field) {
    no_values_between(log, start + 1, start + width(field), kind)
  } else {
    no_values_between(log, start, field_end(log, start, field), kind)
  }
}

// No sound field is stepped over.
proof fn nothing_sound_inside(log: [u8], start: Int, field: Field) {
  claim every at in start..field_end(log, start, field) {
    every other: Field {
      if is_sound(log, at, other) { at == start and other == field }
    }
  }

  unfold field_end(log, start, field)
}

proof fn no_values_between(log: [u8], start: Int, end: Int, field: Field) {
  require 0 <= start <= end, every at in start..end { not is_sound(log, at, field) }
  claim sound_values(log, end, field) == sound_values(log, start, field)
}

proof fn reading_reports_just_gaps(readings: Readings, log: [u8]) {
  require is_reading_of(readings, log)
  claim reports_just_gaps(readings)

  prove every field: Field {
    every row: Int {
      readings.damage.count(damage => damage.row == row and damage.field == field)
        == Int(0 <= row < total_rows(log) and cell(log, row, field) == missing)
    }
  } by {
    count_reports(log, total_rows(log), row, field)
  }
}

proof fn count_reports(log: [u8], rows: Int, row: Int, field: Field) {
  require 0 <= rows <= 1 << 56
  decreases rows
  claim reports(log, 0, rows).count(damage => damage.row == row and damage.field == field)
    == Int(0 <= row < rows and cell(log, row, field) == missing)

  if rows > 0 {
    count_reports(log, rows - 1, row, field)
    count_row_reports(log, rows - 1, row, field)
  }
}

proof fn count_row_reports(log: [u8], own_row: Int, row: Int, field: Field) {
  require 0 <= own_row <= 1 << 56
  claim row_reports(log, own_row).count(damage => damage.row == row and damage.field == field)
    == Int(row == own_row and cell(log, row, field) == missing)

  unfold row_reports(log, own_row)
  missing_means_damaged(log, row, field)
}

// No sound field spells `missing`.
proof fn missing_means_damaged(log: [u8], row: Int, field: Field) {
  claim (cell(log, row, field) == missing) == not is_sound(log, cell_start(log, row, field), field)

  unfold cell(log, row, field)
}

// A report is on a damaged field of one of the first `rows` rows, at that field's first wrong byte.
spec fn is_true_report(damage: Damage, log: [u8], rows: Int) -> Bool {
  start = cell_start(log, damage.row, damage.field)
  damage.row < rows
    and not is_sound(log, start, damage.field)
    and damage.offset == first_wrong(log, start, damage.field)
}

proof fn reports_are_true(log: [u8], rows: Int) {
  require 0 <= rows <= log.size <= 1 << 48
  decreases rows
  claim every damage in reports(log, 0, rows) { is_true_report(damage, log, rows) }

  if rows > 0 {
    reports_are_true(log, rows - 1)
    row_reports_are_true(log, rows - 1)
  }
}

proof fn row_reports_are_true(log: [u8], row: Int) {
  require 0 <= row <= log.size <= 1 << 48
  claim every damage in row_reports(log, row) {
    damage.row == row and is_true_report(damage, log, row + 1)
  }

  unfold row_reports(log, row)
}

proof fn sound_means_right(log: [u8], start: Int, field: Field) {
  claim is_sound(log, start, field) == (first_wrong(log, start, field) == start + width(field))
}
