// What a parser makes of a log.

part of weatherlog

// Stands in a column for a damaged field, which is called a gap. No field is wide enough to spell
// it.
pub const missing: i32 = -2_147_483_648

// A damaged field. `row` is its index in the columns, and `offset` is where its first wrong byte
// is in the log. Both count from 0.
pub data Damage { row: Size, field: Field, offset: Size }

// A run of one to six stray bytes before a sound field of a row. `offset` is where its first byte
// is in the log. Losing the end of one record and the start of another can leave the same bytes,
// and then the readings after them can be later than the row's time.
pub data Stray { row: Size, offset: Size }

// A log's numbers, with a row for each record and a column for each field.
pub type Readings {
  // A margin, and then the four columns. The system fills one large list faster than four.
  cells: List<i32>,
  rows: Size,

  // The damaged fields, in the order that they come in the log.
  pub readonly damage: List<Damage> = [],

  // The runs of stray bytes, in the order that they come in the log. They leave no gap.
  pub readonly strays: List<Stray> = [],

  // If the log ends partway through a record, or in a few bytes that may be stray before one, the
  // offset at which those bytes begin. They have no row, so a program that follows a growing log
  // can go on from here, if `is_settled()`. If not, the last row's end is a guess, so this can be a
  // few bytes out, or none.
  pub readonly cut_off_at: Size? = none,
} where 4 * rows <= cells.size
  claim every stray in @strays { stray.row < @rows }

pub Readings is Equal

pub fn Readings.row_count(self) -> Size { @rows }

// Returns one field of one record, or none if that field was damaged.
pub fn Readings.get(self, row: Size, field: Field) -> i32? {
  require row < @row_count()
  claim (result is none) == (@column(field)[row] == missing)
  claim if result is some(number) { number == @column(field)[row] }

  value = @cells[@column_start(field) + row]
  if value == missing { none } else { value }
}

// Returns one field of every record, with no copying. It has `missing` wherever the field was
// damaged, so leave those out of a chart or an average.
pub fn Readings.column(self, field: Field) -> [i32] {
  claim result.size == @row_count()

  start = @column_start(field)
  @cells[start..start + @rows]
}

// Whether these rows will stay as they are when the log grows. If so, go on from `cut_off_at`, or
// else from the log's end. If not, the last row is damaged, and where it ends can depend on bytes
// that are yet to come. So parse from the same place as before, and replace these rows.
pub fn Readings.is_settled(self) -> Bool {
  claim result == (@row_count() == 0 or every field: Field { @column(field).last() != missing })

  @rows == 0 or Field.all.all(field => @get(@rows - 1, field) is not none)
}

// Returns the rows whose sound time is no later than the nearest sound time before it, in order.
// The clock may have been reset or stuck there, or it may be the earlier time that's wrong.
pub fn Readings.rows_not_going_forward(self) -> List<Size> {
  claim lists_rows_not_going_forward(result, @column(:time), @row_count())
  claim never panics

  times = @column(:time)
  var rows = List<Size>(), previous = missing
  spec var previous_row = -1
  for row, time in times {
    // The earlier rows have been listed.
    invariant lists_rows_not_going_forward(rows, times, row)

    // `previous` is the nearest sound time so far, if there is one.
    invariant -1 <= previous_row < row and every k in previous_row + 1..row { times[k] == missing }
    invariant previous == (times.get(previous_row) else missing)
    invariant previous_row < 0 or previous != missing

    if time == missing { continue }
    if time <= previous { rows.push(row) }  // `missing` is below every time.
    previous = time
    spec previous_row = row
  }

  rows
}

fn Readings.column_start(self, field: Field) -> Int { @cells.size - (4 - Int(field)) * @rows }

// How many unused cells come before the columns. Stet gives a large list huge pages only after its
// first 2 MB, and the small ones are slow to fill. Left alone, they take neither time nor memory.
fn margin_for(rows: Size) -> Size {
  if rows >= 1 << 21 { 1 << 19 } else { 0 }
}

spec fn has_blank_margin(readings: Readings) -> Bool {
  margin = margin_for(readings.rows)
  readings.cells.size == margin + 4 * readings.rows
    and every k in 0..margin { readings.cells[k] == 0 }
}
