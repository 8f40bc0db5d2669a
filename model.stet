// The one result that a log has, for the claims. Each parser is proved to give it. This is written
// apart from both, and is never compiled.

part of weatherlog

// Whether the byte that's `column` bytes into a record at `origin` is what a record has there.
spec fn is_right(log: [u8], origin: Int, column: Int) -> Bool {
  0 <= origin + column < log.size and suits(log[origin + column], column)
}

spec fn suits(byte: u8, column: Int) -> Bool {
  match column {
    0 => byte == '@'
    9 => byte == ' '
    10 => byte == 'T'
    11 => byte == '+' or byte == '-'
    16 => byte == ','
    17 => byte == 'P'
    24 => byte == ';'
    25 => byte == 'W'
    31 => byte == '\n'
    else => '0' <= byte <= '9'
  }
}

// The first wrong column in `from..to` of a record at `origin`, or `to` if there's none.
spec fn first_wrong_column(log: [u8], origin: Int, from: Int, to: Int) -> Int {
  require from <= to
  decreases to - from
  claim from <= result <= to
  claim every column in from..result { is_right(log, origin, column) }
  claim result == to or not is_right(log, origin, result)

  if from == to or not is_right(log, origin, from) { return from }
  first_wrong_column(log, origin, from + 1, to)
}

// The offset of the first wrong byte of a damaged field that should begin at `start`.
pub spec fn first_wrong(log: [u8], start: Int, field: Field) -> Int {
  origin = start - place(field)
  origin + first_wrong_column(log, origin, place(field), place(field) + width(field))
}

spec fn is_any_sound(log: [u8], at: Int) -> Bool {
  any field: Field { is_sound(log, at, field) }
}

// The first offset in `from..to` at which a sound field begins, or `to` if there's none.
spec fn next_sound(log: [u8], from: Int, to: Int) -> Int {
  require from <= to
  decreases to - from
  claim from <= result <= to
  claim every at in from..result { not is_any_sound(log, at) }
  claim result == to or is_any_sound(log, result)

  if from == to or is_any_sound(log, from) { from } else { next_sound(log, from + 1, to) }
}

// Where a field that begins at `start` ends.
spec fn field_end(log: [u8], start: Int, field: Field) -> Int {
  opaque

  claim if start <= log.size { start <= result <= log.size }
  claim result <= start + usual_width(log, start, field) + 6
  claim if is_sound(log, start, field) { result == start + usual_width(log, start, field) }
  claim if result == start < log.size { is_any_sound(log, start) }

  usual_end = start + usual_width(log, start, field)
  if is_sound(log, start, field) { return usual_end }
  next = next_sound(log, start, usual_end + 7)
  if next <= usual_end + 6 { return next }
  if log.size <= usual_end + 6 and log.last() == '\n' { log.size } else { min(usual_end, log.size) }
}

// Bytes where a record should begin are a torn one if they begin with @, so they aren't stray.
spec fn may_be_stray(log: [u8], due: Int, field: Field) -> Bool {
  field != :time or byte_at(log, due) != '@'
}

// Where a field begins that should begin at `due`. Any bytes between the two are stray.
spec fn past_strays(log: [u8], due: Int, field: Field) -> Int {
  opaque

  claim result == due
    or (may_be_stray(log, due, field) and due < result <= due + 6 and is_sound(log, result, field))
  claim every at in due..due + 7 {
    if may_be_stray(log, due, field) and is_sound(log, at, field) { result == at }
  }

  next = next_sound(log, due, due + 7)
  if may_be_stray(log, due, field) and next <= due + 6 and is_sound(log, next, field) {
    next
  } else {
    due
  }
}

// Where a field of the record at `start` should begin, which is where the one before it ends.
spec fn field_due(log: [u8], start: Int, field: Field) -> Int {
  temperature = field_end(log, past_strays(log, start, :time), :time)
  pressure = field_end(log, past_strays(log, temperature, :temperature), :temperature)
  match field {
    :time => start
    :temperature => temperature
    :pressure => pressure
    :wind => field_end(log, past_strays(log, pressure, :pressure), :pressure)
  }
}

// Where it does begin.
spec fn field_start(log: [u8], start: Int, field: Field) -> Int {
  past_strays(log, field_due(log, start, field), field)
}

spec fn record_end(log: [u8], start: Int) -> Int {
  claim if start < log.size { start < result <= log.size }

  field_end(log, field_start(log, start, :wind), :wind)
}

// Whether what's left of the log from `start` makes a row. If not, it's nothing or it's cut off.
spec fn makes_row(log: [u8], start: Int) -> Bool {
  start < log.size
    and (start + 32 <= counted_size(log)
      or (byte_at(log, start) == '@' and log.last() == '\n')
      or has_line_feed_from(log, start + 6))
}

spec fn has_line_feed_from(log: [u8], from: Int) -> Bool {
  any at in max(from, 0)..log.size { log[at] == '\n' }
}

// Where a row's record begins. Past the last row, it's where that one ends.
spec fn row_start(log: [u8], row: Int) -> Int {
  decreases max(row, 0)
  claim 0 <= result <= log.size

  if row <= 0 { return 0 }
  previous = row_start(log, row - 1)
  if makes_row(log, previous) { record_end(log, previous) } else { previous }
}

spec fn has_row(log: [u8], row: Int) -> Bool { makes_row(log, row_start(log, row)) }

// How many rows begin before `offset`.
spec fn rows_before(log: [u8], offset: Int) -> Int {
  decreases max(offset, 0)
  claim 0 <= result <= max(offset, 0)
  claim every row in 0..result { has_row(log, row) and row_start(log, row) < offset }
  claim not has_row(log, result) or row_start(log, result) >= offset

  if offset <= 0 { return 0 }
  rows = rows_before(log, offset - 1)
  if has_row(log, rows) and row_start(log, rows) < offset { rows + 1 } else { rows }
}

spec fn total_rows(log: [u8]) -> Int { rows_before(log, log.size) }

// Where one field of one row begins.
pub spec fn cell_start(log: [u8], row: Int, field: Field) -> Int {
  field_start(log, row_start(log, row), field)
}

spec fn cell(log: [u8], row: Int, field: Field) -> Int {
  opaque
  cell_at(log, cell_start(log, row, field), field)
}

// Any row or offset of a real log fits, so the limits here change nothing.
spec fn report(row: Int, field: Field, offset: Int) -> Damage {
  Damage { row: min(max(row, 0), 1 << 56), field, offset: min(max(offset, 0), 1 << 56) }
}

// The report on a field that should begin at `start`, or none if it's sound.
spec fn field_reports(log: [u8], start: Int, row: Int, field: Field) -> [Damage] {
  if is_sound(log, start, field) {
    []
  } else {
    [report(row, field, first_wrong(log, start, field))]
  }
}

spec fn row_reports(log: [u8], row: Int) -> [Damage] {
  opaque

  claim result.size <= 4

  field_reports(log, cell_start(log, row, :time), row, :time)
    + field_reports(log, cell_start(log, row, :temperature), row, :temperature)
    + field_reports(log, cell_start(log, row, :pressure), row, :pressure)
    + field_reports(log, cell_start(log, row, :wind), row, :wind)
}

// The reports on the rows in `from..to`.
spec fn reports(log: [u8], from: Int, to: Int) -> [Damage] {
  decreases max(to - from, 0)
  claim result.size <= 4 * max(to - from, 0)

  if to <= from { [] } else { reports(log, from, to - 1) + row_reports(log, to - 1) }
}

spec fn stray_report(row: Int, offset: Int) -> Stray {
  Stray { row: min(max(row, 0), 1 << 56), offset: min(max(offset, 0), 1 << 56) }
}

// The report on the stray bytes before a field that should begin at `due`, if there are any.
spec fn field_strays(log: [u8], due: Int, row: Int, field: Field) -> [Stray] {
  if past_strays(log, due, field) == due { [] } else { [stray_report(row, due)] }
}

spec fn row_strays(log: [u8], row: Int) -> [Stray] {
  opaque

  start = row_start(log, row)
  field_strays(log, start, row, :time)
    + field_strays(log, field_due(log, start, :temperature), row, :temperature)
    + field_strays(log, field_due(log, start, :pressure), row, :pressure)
    + field_strays(log, field_due(log, start, :wind), row, :wind)
}

// The reports on the stray bytes of the rows in `from..to`.
spec fn strays_in(log: [u8], from: Int, to: Int) -> [Stray] {
  decreases max(to - from, 0)

  if to <= from { [] } else { strays_in(log, from, to - 1) + row_strays(log, to - 1) }
}

// A column starts with the cells of `count` rows, from row `first` on.
spec fn holds_cells(column: [i32], field: Field, log: [u8], first: Int, count: Int) -> Bool {
  count <= column.size and every row in 0..count { column[row] == cell(log, first + row, field) }
}

spec fn is_reading_of(readings: Readings, log: [u8]) -> Bool {
  rows = total_rows(log)
  readings.row_count() == rows
    and (every field: Field { holds_cells(readings.column(field), field, log, 0, rows) })
    and readings.damage == reports(log, 0, rows)
    and readings.strays == strays_in(log, 0, rows)
    and (readings.cut_off_at is none) == (row_start(log, rows) == log.size)
    and (readings.cut_off_at else log.size) == row_start(log, rows)
}

proof fn rows_are_in_order(log: [u8], earlier: Int, later: Int) {
  require 0 <= earlier < later
  claim row_start(log, earlier + 1) <= row_start(log, later)
  claim if has_row(log, earlier) { row_start(log, earlier) < row_start(log, later) }
  claim if not has_row(log, earlier) { row_start(log, earlier) == row_start(log, later) }
}

// A row is in the result if it begins before the log's end, and isn't cut off.
proof fn rows_come_first(log: [u8], row: Int) {
  require 0 <= row
  claim has_row(log, row) == (row < total_rows(log))
}
