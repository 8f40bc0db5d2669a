// Why a log's reading has a true report for each gap, in order.

part of weatherlog

proof fn reading_reports_just_gaps(readings: Readings, log: [u8]) {
  require is_reading_of(readings, log)
  claim reports_just_gaps(readings)

  prove every field: Field {
    every row: Int {
      readings.damage.count(damage => damage.row == row and damage.field == field)
        == Int(0 <= row < total_rows(log) and cell(log, row, field) == missing)
    }
  } by {
    count_reports(log, total_rows(log), row, field)
  }
}

proof fn count_reports(log: [u8], rows: Int, row: Int, field: Field) {
  require 0 <= rows <= 1 << 56
  decreases rows
  claim reports(log, 0, rows).count(damage => damage.row == row and damage.field == field)
    == Int(0 <= row < rows and cell(log, row, field) == missing)

  if rows > 0 {
    count_reports(log, rows - 1, row, field)
    count_row_reports(log, rows - 1, row, field)
  }
}

proof fn count_row_reports(log: [u8], own_row: Int, row: Int, field: Field) {
  require 0 <= own_row <= 1 << 56
  claim row_reports(log, own_row).count(damage => damage.row == row and damage.field == field)
    == Int(row == own_row and cell(log, row, field) == missing)
}

// A report is on a damaged field of one of the first `rows` rows, at that field's first wrong byte.
spec fn is_true_report(damage: Damage, log: [u8], rows: Int) -> Bool {
  start = cell_start(log, damage.row, damage.field)
  damage.row < rows
    and not is_sound(log, start, damage.field)
    and damage.offset == first_wrong(log, start, damage.field)
    and damage.offset <= log.size
}

proof fn reports_are_true(log: [u8], rows: Int) {
  require 0 <= rows <= log.size <= 1 << 48
  decreases rows
  claim every damage in reports(log, 0, rows) { is_true_report(damage, log, rows) }

  if rows > 0 { reports_are_true(log, rows - 1) }
}

proof fn damaged_means_wrong(log: [u8], start: Int, field: Field) {
  claim is_sound(log, start, field) or first_wrong(log, start, field) < start + width(field)
}

proof fn reports_are_in_order(log: [u8], rows: Int) {
  require 0 <= rows <= total_rows(log), log.size <= 1 << 48
  decreases rows
  claim are_in_order(reports(log, 0, rows))
  claim every damage in reports(log, 0, rows) {
    damage.row < rows and damage.offset <= row_start(log, rows)
  }

  if rows > 0 {
    reports_are_in_order(log, rows - 1)
    row_reports_are_in_order(log, rows - 1)
  }
}

proof fn row_reports_are_in_order(log: [u8], row: Int) {
  require 0 <= row <= log.size <= 1 << 48

  start = row_start(log, row)
  claim are_in_order(row_reports(log, row))
  claim every damage in row_reports(log, row) {
    damage.row == row and start <= damage.offset <= record_end(log, start)
  }

  // Each field's first wrong byte comes no later than the next field's start.
  wrong_byte_is_inside(log, cell_start(log, row, :time), :time)
  wrong_byte_is_inside(log, cell_start(log, row, :temperature), :temperature)
  wrong_byte_is_inside(log, cell_start(log, row, :pressure), :pressure)
  wrong_byte_is_inside(log, cell_start(log, row, :wind), :wind)
}

// A field can't end before its first wrong byte, since the next one's letter would be wrong in it.
proof fn wrong_byte_is_inside(log: [u8], start: Int, field: Field) {
  require 0 <= start <= log.size
  claim start <= first_wrong(log, start, field) <= field_end(log, start, field)
}
