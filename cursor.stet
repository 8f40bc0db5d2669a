// Steps through a log's records, by the block where they're sound and one at a time elsewhere.
// Counting rows and reading them both go this way.

part of weatherlog

// A place on the way from `start` to `end`. Each of its methods is inline, so that a loop keeps it
// in registers.
type Cursor {
  start: Size,
  end: Size,

  // Where the next record begins, and how many have been passed.
  at: Size,
  rows: Size = 0,

  // A block couldn't hold this record, or the one before, so it isn't worth trying one here.
  is_near_damage: Bool = false,
}

// The number in the whole log of the row that comes next.
spec fn Cursor.next_row(self, log: [u8]) -> Int { rows_before(log, @start) + @rows }

// The cursor has kept in step with the model's rows.
spec fn Cursor.is_at_row(self, log: [u8]) -> Bool {
  @at == row_start(log, @next_row(log)) and @next_row(log) <= rows_before(log, @end)
}

spec fn Cursor.is_in(self, section: Section, log: [u8]) -> Bool {
  @start == section.start and @end == section.end and @is_at_row(log)
}

inline fn Cursor.advance(edit self, rows: Size, bytes: Size) {
  (@rows, @at) = (@rows + rows, @at + bytes)
}

inline fn Cursor.has_block(self) -> Bool { not @is_near_damage and @at + block_size <= @end }

inline fn Cursor.block(self, log: [u8]) -> [u8] {
  from log

  log[@at..@at + block_size]
}

// Passes the next block's records, as far as the first that's damaged or isn't just 32 bytes.
inline fn Cursor.pass_block(edit self, log: [u8]) {
  proved require @has_block() and @end <= log.size

  prefetch_block(log, @at)
  block = @block(log)
  if is_sound_block(block) {
    proof if @is_at_row(log) { sound_block(log, @next_row(log), block_records, @end) }
    @advance(block_records, block_size)
  } else {
    count = count_sound_records(block)
    proof if @is_at_row(log) { sound_block(log, @next_row(log), count, @end) }
    @advance(count, count * record_size)
    @is_near_damage = true
  }
}

inline fn Cursor.has_record(self, log: [u8]) -> Bool { @at < @end and has_row_at(log, @at) }

// Passes one record, whatever has happened to it, and returns it.
inline fn Cursor.read_record(edit self, log: [u8]) -> Record {
  log.prefetch(@at + prefetch_distance)
  record = read_record(log, @at)
  @advance(1, record.size)
  @is_near_damage = record.is_damaged() or record.size != record_size
  record
}

// Counts the records that begin from `start` up to `end`, and says where the last one ends. A
// record has to begin at `start`.
simd fn count_rows(log: [u8], start: Size, end: Size) -> (Size, Size) {
  require end <= log.size
  spec first = rows_before(log, start)
  spec last = rows_before(log, end)
  spec starts_at_row = begins_row(log, start) and first <= last
  claim if starts_at_row {
    first + result.0 == last and result.1 == row_start(log, last)
  }

  claim result.0 <= max(end - start, 0)

  var cursor = Cursor { start, end, at: start }
  loop {
    invariant cursor.rows <= cursor.at - start and cursor.rows <= max(end - start, 0)
    invariant if starts_at_row { cursor.is_at_row(log) }
    decreases max(end - cursor.at, 0)

    while cursor.has_block() {
      invariant if starts_at_row { cursor.is_at_row(log) }
      decreases end - cursor.at + Int(not cursor.is_near_damage)

      cursor.pass_block(log)
    }

    if not cursor.has_record(log) { return (cursor.rows, cursor.at) }
    _ = cursor.read_record(log)
  }
}
