// Reads a section of the log straight into its place in the columns.

part of weatherlog

// A piece of the log that begins where a record does, and ends where one does or at the log's end.
type Section {
  start: Size,
  end: Size,

  // How many rows of the columns are set aside for it. At first that's a guess.
  room: Size,

  // What reading it found. `rows` is exact even if they didn't all fit, and `rows_end` is where the
  // last of them ends.
  rows: Size = 0,
  rows_end: Size = 0,
  findings: Findings = Findings {},
}

// The section lies in the log, and begins where a row does.
spec fn is_placed_in(section: Section, log: [u8]) -> Bool {
  section.start <= section.end <= log.size and begins_row(log, section.start)
}

// The section has its true count of rows, and their damage and stray bytes if they all had room.
spec fn is_read(section: Section, log: [u8], room: Int) -> Bool {
  (first, last) = (rows_before(log, section.start), rows_before(log, section.end))
  section.rows == last - first
    and section.rows_end == row_start(log, last)
    and if section.rows <= room { section.findings.are_of(log, first, section.rows) }
}

// Four columns, in a record's order, start with the cells of `count` rows from row `first` on.
spec fn has_cells(columns: [[i32]; 4], log: [u8], first: Int, count: Int) -> Bool {
  holds_cells(columns[0], :time, log, first, count)
    and holds_cells(columns[1], :temperature, log, first, count)
    and holds_cells(columns[2], :pressure, log, first, count)
    and holds_cells(columns[3], :wind, log, first, count)
}

// Reads as many records as there's room for, and counts the rest. It takes sound blocks while it
// can, then one record whatever it's like, and then blocks of the same if a sensor is dead. Those
// three steps return their cells to be stored here, so that the columns needn't go any further.
simd fn Section.read_into(
  edit self,
  log: [u8],
  edit times: [i32],
  edit temperatures: [i32],
  edit pressures: [i32],
  edit winds: [i32],
) {
  require @end <= log.size
  require temperatures.size == times.size, pressures.size == times.size, winds.size == times.size
  spec first = rows_before(log, old @start)
  spec last = rows_before(log, old @end)
  spec room = old times.size
  proved require is_placed_in(self, log)
  claim @start == old @start
    and @end == old @end
    and @room == old @room
    and is_read(self, log, room)
  claim has_cells([times, temperatures, pressures, winds], log, first, min(@rows, room))

  var cursor = Cursor { start: @start, end: @end, at: @start }, findings = Findings {}
  loop {
    invariant cursor.is_in(self, log) and findings.are_of(log, first, cursor.rows)
    invariant has_cells([times, temperatures, pressures, winds], log, first, cursor.rows)
    decreases last - cursor.rows

    while cursor.has_block() and cursor.rows + block_records <= times.size {
      invariant cursor.is_in(self, log) and findings.are_of(log, first, cursor.rows)
      invariant has_cells([times, temperatures, pressures, winds], log, first, cursor.rows)
      decreases @end - cursor.at + Int(not cursor.is_near_damage)

      // Whatever is written for a damaged record, or for those after it, is written again later.
      (row, cells) = (cursor.rows, merge_block(cursor.block(log)))
      store_block(cells, row, edit times, edit temperatures, edit pressures, edit winds)
      cursor.pass_block(log)
      proof sound_rows_add_nothing(findings, log, first, row, cursor.rows)
    }

    if cursor.rows >= times.size or not cursor.has_record(log) { break }
    before = cursor
    record = cursor.read_record(log)
    (times[before.rows], temperatures[before.rows]) = (record.cells[0], record.cells[1])
    (pressures[before.rows], winds[before.rows]) = (record.cells[2], record.cells[3])
    findings.add_record(record, before, log)

    outage = before.find_outage(record, log) else continue
    while cursor.rows + block_records <= times.size and cursor.has_block_of(outage, log) {
      invariant cursor.is_in(self, log) and cursor.is_in_outage(outage, log)
      invariant has_cells([times, temperatures, pressures, winds], log, first, cursor.rows)
      decreases @end - cursor.at

      (row, cells) = (cursor.rows, cursor.read_block_of(outage, log))
      store_block(cells, row, edit times, edit temperatures, edit pressures, edit winds)
    }

    findings.add_outage(outage, cursor, log)
  }

  proof rows_before_a_row(log, first + cursor.rows, @end)
  (rows_left, rows_end) = count_rows(log, cursor.at, @end)
  (@rows, @rows_end, @findings) = (cursor.rows + rows_left, rows_end, findings)
}

inline fn store_block(
  columns: [Numbers; 4],
  row: Size,
  edit times: [i32],
  edit temperatures: [i32],
  edit pressures: [i32],
  edit winds: [i32],
) {
  times[row..row + block_records].copy_from(columns[0])
  temperatures[row..row + block_records].copy_from(columns[1])
  pressures[row..row + block_records].copy_from(columns[2])
  winds[row..row + block_records].copy_from(columns[3])
}
