// Reads a stretch of the log straight into its place in the columns.

part of weatherlog

// A stretch of the log that begins where a record does, and ends where one does or at the log's
// end.
type Section {
  start: Size,
  end: Size,

  // How many rows of the columns are set aside for it. At first that's a guess.
  room: Size,

  // What reading it found. `rows` is exact even if they didn't all fit, and `rows_end` is where the
  // last of them ends.
  rows: Size = 0,
  rows_end: Size = 0,
  runs: List<Run> = [],
}

// Damaged records in a row that have the same size and are wrong in the same places. `row` counts
// from the start of the section. A dead sensor makes just one of these.
type Run { row: Size, start: Size, count: Size, size: u8, wrong_at: [u8; 4] }

// Reads as many records as there's room for, and counts the rest.
simd fn Section.read_into(
  edit self,
  log: [u8],
  edit times: [i32],
  edit temperatures: [i32],
  edit pressures: [i32],
  edit winds: [i32],
) {
  require @end <= log.size
  require temperatures.size == times.size, pressures.size == times.size, winds.size == times.size

  end = @end
  var at = @start, row: Size = 0, runs = List<Run>(), is_after_damage = false
  loop {
    while not is_after_damage and at + block_size <= end and row + block_records <= times.size {
      prefetch_block(log, at)
      block = log[at..at + block_size]

      // Whatever is written for a damaged record, or for those after it, is written again later.
      store_block(
        merge_block(block),
        row,
        edit times,
        edit temperatures,
        edit pressures,
        edit winds,
      )
      if not is_sound_block(block) {
        count = count_sound_records(block)
        (at, row) = (at + count * record_size, row + count)
        break
      }

      (at, row) = (at + block_size, row + block_records)
    }

    if at >= end or row >= times.size or is_cut_off(log, at) { break }
    log.prefetch(at + prefetch_distance)
    record = read_record(log, at)
    times[row] = record.cells[0]
    temperatures[row] = record.cells[1]
    pressures[row] = record.cells[2]
    winds[row] = record.cells[3]
    is_after_damage = record.is_damaged()
    if is_after_damage { add_to_runs(edit runs, record, row, at) }
    (at, row) = (at + record.size, row + 1)
    if not is_after_damage or record.size != record_size or not is_repeated(log, at - record_size) {
      continue
    }

    // A dead sensor spoils every record in the same way, and those can be read by the block too.
    faults = faults_of(digits_at(log, at - record_size))
    first_row = row
    while at + block_size + record_size <= end and row + block_records <= times.size {
      if not all_have_faults(log[at..at + block_size + record_size], faults) { break }
      prefetch_block(log, at)
      var columns = merge_block(log[at..at + block_size])
      for field in 0..4 {
        for k in 0..8 {
          columns[field][k] = if record.wrong_at[field] == nowhere {
            columns[field][k]
          } else {
            missing
          }
        }
      }

      store_block(columns, row, edit times, edit temperatures, edit pressures, edit winds)
      (at, row) = (at + block_size, row + block_records)
    }

    runs[runs.size - 1].count += row - first_row
  }

  (rows_left, rows_end) = count_rows(log, at, end)
  (@rows, @rows_end, @runs) = (row + rows_left, rows_end, runs)
}

inline fn store_block(
  columns: [Numbers; 4],
  row: Size,
  edit times: [i32],
  edit temperatures: [i32],
  edit pressures: [i32],
  edit winds: [i32],
) {
  times[row..row + block_records].copy_from(columns[0])
  temperatures[row..row + block_records].copy_from(columns[1])
  pressures[row..row + block_records].copy_from(columns[2])
  winds[row..row + block_records].copy_from(columns[3])
}

// Whether the next record has the same wrong bytes as the one at `start`, and none of them is a
// field's letter. Where that goes on, no field can begin out of its place, so each record but the
// last is damaged just as the first is.
inline fn is_repeated(log: [u8], start: Size) -> Bool {
  bytes = bytes_at(log, start)
  digits = digits_at(log, start)
  have_same_faults =
    is_all_zero(difference(faults_of(digits), faults_of(digits_at(log, start + record_size))))
  have_same_faults and masks.bitmask_x32(k => is_letter(bytes[k])) & wrong_bytes(digits) == 0
}

inline fn all_have_faults(records: [u8], faults: Bytes32) -> Bool {
  require records.size == block_size + record_size

  var differences = [u8(0); 32]
  for record in 0..block_records + 1 {
    differences =
      union(differences, difference(faults, faults_of(digits_at(records, record * record_size))))
  }

  is_all_zero(differences)
}

inline fn difference(a: Bytes32, b: Bytes32) -> Bytes32 {
  var bits = [u8(0); 32]
  for k in 0..32 { bits[k] = a[k] ^ b[k] }
  bits
}

inline fn add_to_runs(edit runs: List<Run>, record: Record, row: Size, start: Size) {
  if edit runs.last() is some(run)
      and run.row + run.count == row
      and run.size == record.size
      and run.wrong_at == record.wrong_at {
    run.count += 1
    return
  }

  runs.push(Run { row, start, count: 1, size: u8(record.size), wrong_at: record.wrong_at })
}

// Counts the records that begin from `start` up to `end`, and says where the last one ends. A
// record has to begin at `start`.
simd fn count_rows(log: [u8], start: Size, end: Size) -> (Size, Size) {
  require end <= log.size
  spec first = rows_before(log, start)
  spec last = rows_before(log, end)
  spec is_at_row = begins_row(log, start) and first <= last
  claim if is_at_row {
    first + result.0 == last and result.1 == row_start(log, last)
  }

  claim result.0 <= max(end - start, 0)

  var at = start, rows: Size = 0, is_after_damage = false
  loop {
    invariant rows <= at - start and rows <= max(end - start, 0)
    invariant if is_at_row { at == row_start(log, first + rows) and first + rows <= last }
    decreases max(end - at, 0)

    spec before = at
    while not is_after_damage and at + block_size <= end {
      invariant rows <= at - start and rows <= max(end - start, 0) and before <= at
      invariant if is_at_row { at == row_start(log, first + rows) and first + rows <= last }

      prefetch_block(log, at)
      block = log[at..at + block_size]
      if not is_sound_block(block) {
        count = count_sound_records(block)
        proof if is_at_row { sound_block(log, first + rows, count, end) }
        (at, rows) = (at + count * record_size, rows + count)
        break
      }

      proof if is_at_row { sound_block(log, first + rows, block_records, end) }
      (at, rows) = (at + block_size, rows + block_records)
    }

    proof rows_before_means(log, first + rows, end)
    if at >= end or is_cut_off(log, at) { return (rows, at) }
    log.prefetch(at + prefetch_distance)
    record = read_record(log, at)
    is_after_damage = record.is_damaged()
    (at, rows) = (at + record.size, rows + 1)
  }
}

fn Section.damage_count(self) -> Int {
  @runs.sum(run => run.count * run.wrong_at.count(at => at != nowhere))
}

// Writes a report for each damaged field, given the row at which the section begins.
fn Section.write_damage(self, first_row: Size, edit damage: [Damage]) {
  var written: Size = 0
  for run in @runs {
    for k in 0..run.count {
      (row, start) = (first_row + run.row + k, run.start + k * run.size)
      for index, field in Field.all {
        if run.wrong_at[index] == nowhere { continue }
        damage[written] = Damage { row, field, offset: start + run.wrong_at[index] }
        written += 1
      }
    }
  }
}
