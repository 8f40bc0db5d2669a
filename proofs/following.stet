// Why a growing log can be read a piece at a time.

part of weatherlog

proof fn readings_join(whole: Readings, early: Readings, later: Readings, log: [u8], size: Int) {
  require 0 <= size <= log.size <= 1 << 48

  from = early.cut_off_at else size

  require is_reading_of(whole, log), is_reading_of(early, log[..size])
  require is_reading_of(later, log[from..]), early.is_settled()

  claim is_joined_from(whole, early, later, from)

  (head, tail) = (log[..size], log[from..])
  (rows, more) = (total_rows(head), total_rows(tail))
  if rows > 0 { settled_means_sound(early, head) }
  early_rows_stay(log, size, rows)
  later_rows_move(log, rows, more)
  prove total_rows(log) == rows + more by { rows_come_first(log, rows + more) }

  reports_join(log, 0, rows, rows + more)
  strays_join(log, 0, rows, rows + more)
  prove every field: Field {
    whole.column(field) == early.column(field) + later.column(field)
  }
}

proof fn settled_means_sound(readings: Readings, log: [u8]) {
  row = total_rows(log) - 1

  require is_reading_of(readings, log), readings.is_settled(), 0 <= row

  claim has_sound_fields(log, row_start(log, row))
}

spec fn has_sound_fields(log: [u8], start: Int) -> Bool {
  every field: Field { is_sound(log, field_start(log, start, field), field) }
}

// A field reads the same in two logs, where the second is `shift` bytes further on.
spec fn is_field_moved(a: [u8], b: [u8], start: Int, shift: Int, field: Field) -> Bool {
  is_sound(b, start + shift, field) == is_sound(a, start, field)
    and cell_at(b, start + shift, field) == cell_at(a, start, field)
    and first_wrong(b, start + shift, field) == first_wrong(a, start, field) + shift
    and field_end(b, start + shift, field) == field_end(a, start, field) + shift
}

// Reading a damaged field looks at most 26 bytes ahead, and a sound one at just its own.
proof fn early_field_stays(log: [u8], size: Int, start: Int, field: Field) {
  require 0 <= start <= size <= log.size

  head = log[..size]

  require start + 26 <= size or is_sound(head, start, field)

  claim is_field_moved(head, log, start, 0, field)

  if is_sound(head, start, field) {} else {
    prove every at in start..start + 17 { is_any_sound(head, at) == is_any_sound(log, at) }
  }
}

proof fn early_strays_stay(log: [u8], size: Int, due: Int, field: Field) {
  require 0 <= due <= size <= log.size

  head = log[..size]

  require due + 26 <= size or is_sound(head, past_strays(head, due, field), field)

  claim past_strays(log, due, field) == past_strays(head, due, field)
}

proof fn early_row_stays(log: [u8], size: Int, row: Int) {
  require 0 <= size <= log.size

  head = log[..size]
  start = row_start(head, row)

  require start == row_start(log, row)
  require record_end(head, start) + 26 <= size or has_sound_fields(head, start)

  claim record_end(log, start) == record_end(head, start)
  claim every field: Field { cell(log, row, field) == cell(head, row, field) }
  claim row_reports(log, row) == row_reports(head, row)
  claim row_strays(log, row) == row_strays(head, row)

  early_strays_stay(log, size, start, :time)
  early_field_stays(log, size, field_start(head, start, :time), :time)
  early_strays_stay(log, size, field_due(head, start, :temperature), :temperature)
  early_field_stays(log, size, field_start(head, start, :temperature), :temperature)
  early_strays_stay(log, size, field_due(head, start, :pressure), :pressure)
  early_field_stays(log, size, field_start(head, start, :pressure), :pressure)
  early_strays_stay(log, size, field_due(head, start, :wind), :wind)
  early_field_stays(log, size, field_start(head, start, :wind), :wind)
  prove every field: Field {
    field_due(log, start, field) == field_due(head, start, field)
      and field_start(log, start, field) == field_start(head, start, field)
  }

  unfold row_reports(head, row)
  unfold row_strays(head, row)
  unfold row_strays(log, row)
}

// If its last row's fields are sound, more bytes change none of a log's rows.
proof fn early_rows_stay(log: [u8], size: Int, rows: Int) {
  require 0 <= size <= log.size

  head = log[..size]
  last = total_rows(head) - 1

  require 0 <= rows <= last + 1, rows == 0 or has_sound_fields(head, row_start(head, last))
  decreases rows

  claim row_start(log, rows) == row_start(head, rows) and (rows == 0 or has_row(log, rows - 1))
  claim every row in 0..rows {
    every field: Field { cell(log, row, field) == cell(head, row, field) }
  }

  claim reports(log, 0, rows) == reports(head, 0, rows)
  claim strays_in(log, 0, rows) == strays_in(head, 0, rows)

  if rows > 0 {
    early_rows_stay(log, size, rows - 1)
    if rows - 1 < last { rows_are_in_order(head, rows - 1, last) }
    early_row_stays(log, size, rows - 1)
  }
}

// Reading a field never looks back.
proof fn later_field_moves(log: [u8], from: Int, start: Int, field: Field) {
  require 0 <= from < log.size, 0 <= start

  tail = log[from..]
  claim is_field_moved(tail, log, start, from, field)

  usual = usual_width(tail, start, field)
  prove usual_width(log, start + from, field) == usual
  (near, far) = (
    next_sound(tail, start, start + usual + 7),
    next_sound(log, start + from, start + from + usual + 7),
  )
  prove far == near + from
}

proof fn later_strays_move(log: [u8], from: Int, due: Int, field: Field) {
  require 0 <= from < log.size, 0 <= due
  claim past_strays(log, due + from, field) == past_strays(log[from..], due, field) + from
}

proof fn later_row_moves(log: [u8], first: Int, row: Int) {
  from = row_start(log, first)
  tail = log[from..]
  start = row_start(tail, row)

  require 0 <= first <= log.size <= 1 << 48, 0 <= row <= log.size, has_row(tail, row)
  require row_start(log, first + row) == start + from

  claim record_end(log, start + from) == record_end(tail, start) + from
  claim every field: Field { cell(log, first + row, field) == cell(tail, row, field) }
  claim row_reports(log, first + row)
    == row_reports(tail, row).map(damage => moved(damage, first, from))
  claim row_strays(log, first + row)
    == row_strays(tail, row).map(stray => moved_stray(stray, first, from))

  later_strays_move(log, from, start, :time)
  later_field_moves(log, from, field_start(tail, start, :time), :time)
  later_strays_move(log, from, field_due(tail, start, :temperature), :temperature)
  later_field_moves(log, from, field_start(tail, start, :temperature), :temperature)
  later_strays_move(log, from, field_due(tail, start, :pressure), :pressure)
  later_field_moves(log, from, field_start(tail, start, :pressure), :pressure)
  later_strays_move(log, from, field_due(tail, start, :wind), :wind)
  later_field_moves(log, from, field_start(tail, start, :wind), :wind)
  prove every field: Field {
    field_due(log, start + from, field) == field_due(tail, start, field) + from
      and field_start(log, start + from, field) == field_start(tail, start, field) + from
  }

  prove every field: Field {
    field_strays(log, field_due(log, start + from, field), first + row, field)
      == field_strays(tail, field_due(tail, start, field), row, field)
        .map(stray => moved_stray(stray, first, from))
  }

  prove every field: Field {
    field_reports(log, cell_start(log, first + row, field), first + row, field)
      == field_reports(tail, cell_start(tail, row, field), row, field)
        .map(damage => moved(damage, first, from))
  }

  unfold row_reports(log, first + row)
  unfold row_reports(tail, row)
  unfold row_strays(log, first + row)
  unfold row_strays(tail, row)
}

// From the start of any row, the rest of a log reads as it does in the whole.
proof fn later_rows_move(log: [u8], first: Int, rows: Int) {
  from = row_start(log, first)
  tail = log[from..]

  require 0 <= first <= log.size <= 1 << 48, 0 <= rows <= total_rows(tail)
  decreases rows

  claim row_start(log, first + rows) == row_start(tail, rows) + from
  claim rows == 0 or has_row(log, first + rows - 1)
  claim every row in 0..rows {
    every field: Field { cell(log, first + row, field) == cell(tail, row, field) }
  }

  claim reports(log, first, first + rows)
    == reports(tail, 0, rows).map(damage => moved(damage, first, from))
  claim strays_in(log, first, first + rows)
    == strays_in(tail, 0, rows).map(stray => moved_stray(stray, first, from))

  if rows > 0 {
    later_rows_move(log, first, rows - 1)
    later_row_moves(log, first, rows - 1)
  }
}
