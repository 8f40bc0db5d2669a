// Reads a stretch of the log straight into its place in the columns.

part of weatherlog

// A stretch of the log that begins where a record does, and ends where one does or at the log's
// end.
type Section {
  start: Size,
  end: Size,

  // How many rows of the columns are set aside for it. At first that's a guess.
  room: Size,

  // What reading it found. `rows` is exact even if they didn't all fit, and `rows_end` is where the
  // last of them ends.
  rows: Size = 0,
  rows_end: Size = 0,
  runs: List<Run> = [],

  // Their rows count from the start of the section.
  strays: List<Stray> = [],
}

// Damaged records in a row that have the same size and are wrong in the same places. `row` counts
// from the start of the section. A dead sensor makes just one of these.
type Run { row: Size, start: Size, count: Size, size: u8, wrong_at: [u8; 4] }

// The section lies in the log, and begins where a row does.
spec fn is_stretch_of(section: Section, log: [u8]) -> Bool {
  section.start <= section.end <= log.size and begins_row(log, section.start)
}

// The section has its true count of rows, and their damage and stray bytes if they all had room.
spec fn is_read(section: Section, log: [u8], room: Int) -> Bool {
  (first, last) = (rows_before(log, section.start), rows_before(log, section.end))
  section.rows == last - first
    and section.rows_end == row_start(log, last)
    and if section.rows <= room {
      lists_damage(section.runs, log, first, section.rows)
        and lists_strays(section.strays, log, first, section.rows)
    }
}

spec fn has_cells(
  times: [i32],
  temperatures: [i32],
  pressures: [i32],
  winds: [i32],
  log: [u8],
  first: Int,
  count: Int,
) -> Bool {
  holds_cells(times, :time, log, first, count)
    and holds_cells(temperatures, :temperature, log, first, count)
    and holds_cells(pressures, :pressure, log, first, count)
    and holds_cells(winds, :wind, log, first, count)
}

// Reads as many records as there's room for, and counts the rest.
simd fn Section.read_into(
  edit self,
  log: [u8],
  edit times: [i32],
  edit temperatures: [i32],
  edit pressures: [i32],
  edit winds: [i32],
) {
  require @end <= log.size
  require temperatures.size == times.size, pressures.size == times.size, winds.size == times.size
  spec first = rows_before(log, old @start)
  spec last = rows_before(log, old @end)
  spec room = old times.size
  proved require is_stretch_of(self, log)
  claim @start == old @start
    and @end == old @end
    and @room == old @room
    and is_read(self, log, room)
  claim has_cells(times, temperatures, pressures, winds, log, first, min(@rows, room))

  end = @end
  var at = @start, row: Size = 0, is_after_unusual = false
  var runs = List<Run>(), strays = List<Stray>()
  proof rows_before_grows(log, at, end)
  proof no_runs_yet(log, first)
  loop {
    invariant at == row_start(log, first + row) and first + row <= last
    invariant has_cells(times, temperatures, pressures, winds, log, first, row)
    invariant lists_damage(runs, log, first, row) and lists_strays(strays, log, first, row)
    decreases last - row

    spec row_before = row
    while not is_after_unusual and at + block_size <= end and row + block_records <= times.size {
      invariant at == row_start(log, first + row) and first + row <= last and row_before <= row
      invariant has_cells(times, temperatures, pressures, winds, log, first, row)
      invariant lists_damage(runs, log, first, row) and lists_strays(strays, log, first, row)

      prefetch_block(log, at)
      block = log[at..at + block_size]

      // Whatever is written for a damaged record, or for those after it, is written again later.
      store_block(
        merge_block(block),
        row,
        edit times,
        edit temperatures,
        edit pressures,
        edit winds,
      )
      if not is_sound_block(block) {
        count = count_sound_records(block)
        proof sound_block(log, first + row, count, end)
        proof sound_rows_need_no_run(runs, log, first, row, count)
        proof rows_add_no_strays(strays, log, first, row, count)
        prove has_cells(times, temperatures, pressures, winds, log, first, row + count)
        (at, row) = (at + count * record_size, row + count)
        break
      }

      proof sound_block(log, first + row, block_records, end)
      proof sound_rows_need_no_run(runs, log, first, row, block_records)
      proof rows_add_no_strays(strays, log, first, row, block_records)
      (at, row) = (at + block_size, row + block_records)
    }

    proof rows_before_means(log, first + row, end)
    if at >= end or row >= times.size or is_cut_off(log, at) { break }
    log.prefetch(at + prefetch_distance)
    record = read_record(log, at)
    proof record_is_row(record, log, first + row)
    times[row] = record.cells[0]
    temperatures[row] = record.cells[1]
    pressures[row] = record.cells[2]
    winds[row] = record.cells[3]
    prove has_cells(times, temperatures, pressures, winds, log, first, row + 1)
    spec earlier_strays = strays
    add_strays(edit strays, record, row, at)
    proof strays_are_added(earlier_strays, strays, record, log, first, row)
    is_damaged = record.is_damaged()

    // If a block couldn't have held this record, it isn't worth trying one for the next.
    is_after_unusual = is_damaged or record.size != record_size
    spec earlier_runs = runs
    if is_damaged {
      add_to_runs(edit runs, record, row, at)
      proof record_is_added(earlier_runs, runs, record, log, first, row)
    } else {
      proof sound_rows_need_no_run(runs, log, first, row, 1)
    }

    (at, row) = (at + record.size, row + 1)
    if not is_damaged or record.size != record_size or not is_repeated(log, at - record_size) {
      continue
    }

    // A dead sensor spoils every record in the same way, and those can be read by the block too.
    faults = faults_of(digits_at(log, at - record_size))
    first_row = row
    spec sample = at - record_size
    while at + block_size + record_size <= end and row + block_records <= times.size {
      invariant at == row_start(log, first + row)
        and first + row <= last
        and first_row <= row
        and sample < at
      invariant has_cells(times, temperatures, pressures, winds, log, first, row)
      invariant are_rows_like(log, first + first_row, first + row, record_size, record.wrong_at)
      invariant lists_strays(strays, log, first, row)

      if not all_have_faults(log[at..at + block_size + record_size], faults) { break }
      prefetch_block(log, at)
      columns = with_gaps(merge_block(log[at..at + block_size]), record.wrong_at)
      proof repeated_block(record, faults, columns, log, sample, first + row, end)
      proof rows_add_no_strays(strays, log, first, row, block_records)
      store_block(columns, row, edit times, edit temperatures, edit pressures, edit winds)
      (at, row) = (at + block_size, row + block_records)
    }

    spec short_runs = runs
    runs[runs.size - 1].count += row - first_row
    proof run_is_lengthened(short_runs, runs, record, log, first, first_row, row - first_row)
  }

  proof rows_before_a_row(log, first + row, end)
  (rows_left, rows_end) = count_rows(log, at, end)
  (@rows, @rows_end, @runs, @strays) = (row + rows_left, rows_end, runs, strays)
}

// Puts `missing` in the columns of the damaged fields.
inline fn with_gaps(numbers: [Numbers; 4], wrong_at: [u8; 4]) -> [Numbers; 4] {
  claim every field in 0..4 {
    every k in 0..8 {
      result[field][k] == if wrong_at[field] == nowhere { numbers[field][k] } else { missing }
    }
  }

  var columns = [[i32(0); 8]; 4]
  for field in 0..4 {
    for k in 0..8 {
      columns[field][k] = if wrong_at[field] == nowhere { numbers[field][k] } else { missing }
    }
  }

  columns
}

inline fn store_block(
  columns: [Numbers; 4],
  row: Size,
  edit times: [i32],
  edit temperatures: [i32],
  edit pressures: [i32],
  edit winds: [i32],
) {
  times[row..row + block_records].copy_from(columns[0])
  temperatures[row..row + block_records].copy_from(columns[1])
  pressures[row..row + block_records].copy_from(columns[2])
  winds[row..row + block_records].copy_from(columns[3])
}

// Whether the next record has the same wrong bytes as the one at `start`, and none of them is a
// field's letter. Where that goes on, no field can begin out of its place, so each record but the
// last is damaged just as the first is.
inline fn is_repeated(log: [u8], start: Size) -> Bool {
  claim if result {
    has_letters_in_place(log, start) and are_faulted_alike(log, start, start + 32)
  }

  bytes = bytes_at(log, start)
  digits = digits_at(log, start)
  have_same_faults =
    is_all_zero(difference(faults_of(digits), faults_of(digits_at(log, start + record_size))))
  proof faults_mark_wrong_bytes(digits, log, start)
  have_same_faults and masks.bitmask_x32(k => is_letter(bytes[k])) & wrong_bytes(digits) == 0
}

inline fn all_have_faults(records: [u8], faults: Bytes32) -> Bool {
  require records.size == block_size + record_size
  claim if result {
    every record in 0..block_records + 1 { are_faults_at(faults, records, 32 * record) }
  }

  var differences = [u8(0); 32]
  for record in 0..block_records + 1 {
    invariant if every k in 0..32 { differences[k] == 0 } {
      every earlier in 0..record { are_faults_at(faults, records, 32 * earlier) }
    }

    differences =
      union(differences, difference(faults, faults_of(digits_at(records, record * record_size))))
  }

  is_all_zero(differences)
}

inline fn difference(a: Bytes32, b: Bytes32) -> Bytes32 {
  claim every k in 0..32 { (result[k] == 0) == (a[k] == b[k]) }

  var bits = [u8(0); 32]
  for k in 0..32 { bits[k] = a[k] ^ b[k] }
  bits
}

inline fn add_to_runs(edit runs: List<Run>, record: Record, row: Size, start: Size) {
  proved require record.size <= 57 and row < 1 << 48
  claim is_added(old runs, runs, record, row, start) and ends_with_run_of(runs, record, row + 1)

  if edit runs.last() is some(run)
      and run.row + run.count == row
      and run.size == record.size
      and run.wrong_at == record.wrong_at {
    run.count += 1
    return
  }

  runs.push(Run { row, start, count: 1, size: u8(record.size), wrong_at: record.wrong_at })
}

inline fn add_strays(edit strays: List<Stray>, record: Record, row: Size, start: Size) {
  proved require row < 1 << 48 and start < 1 << 48
  claim strays == old strays + record_strays(record.stray_at, row, start)

  if record.stray_at == [nowhere; 4] { return }

  for field in 0..4 {
    distance = record.stray_at[field]
    if distance != nowhere { strays.push(Stray { row, offset: start + distance }) }
  }
}

// Counts the records that begin from `start` up to `end`, and says where the last one ends. A
// record has to begin at `start`.
simd fn count_rows(log: [u8], start: Size, end: Size) -> (Size, Size) {
  require end <= log.size
  spec first = rows_before(log, start)
  spec last = rows_before(log, end)
  spec is_at_row = begins_row(log, start) and first <= last
  claim if is_at_row {
    first + result.0 == last and result.1 == row_start(log, last)
  }

  claim result.0 <= max(end - start, 0)

  var at = start, rows: Size = 0, is_after_unusual = false
  loop {
    invariant rows <= at - start and rows <= max(end - start, 0)

    // Counting keeps in step with the model's rows.
    invariant if is_at_row { at == row_start(log, first + rows) and first + rows <= last }
    decreases max(end - at, 0)

    while not is_after_unusual and at + block_size <= end {
      invariant if is_at_row { at == row_start(log, first + rows) and first + rows <= last }

      prefetch_block(log, at)
      block = log[at..at + block_size]
      if not is_sound_block(block) {
        count = count_sound_records(block)
        proof if is_at_row { sound_block(log, first + rows, count, end) }
        (at, rows) = (at + count * record_size, rows + count)
        break
      }

      proof if is_at_row { sound_block(log, first + rows, block_records, end) }
      (at, rows) = (at + block_size, rows + block_records)
    }

    if at >= end or is_cut_off(log, at) { return (rows, at) }
    log.prefetch(at + prefetch_distance)
    record = read_record(log, at)
    is_after_unusual = record.is_damaged() or record.size != record_size
    (at, rows) = (at + record.size, rows + 1)
  }
}

fn Section.damage_count(self) -> Int {
  proved require reports_in(@runs, 0).size <= 1 << 50
  claim result == reports_in(@runs, 0).size
  claim never panics

  var total = 0
  for _done, run in @runs {
    invariant total == reports_in(@runs[.._done], 0).size

    total += run.count * run.wrong_at.count(at => at != nowhere)
  }

  total
}

// Writes a report for each damaged field, given the row at which the section begins.
fn Section.write_damage(self, first_row: Size, edit damage: [Damage]) {
  proved require are_in_range(@runs, first_row) and damage.size == reports_in(@runs, first_row).size
  claim damage == reports_in(@runs, first_row)

  var written: Size = 0
  for _done, run in @runs {
    // The earlier runs' reports have been written.
    invariant written <= damage.size and damage[..written] == reports_in(@runs[.._done], first_row)

    spec earlier = reports_in(@runs[.._done], first_row)
    proof reports_in_grow(@runs, first_row, _done + 1)
    for k in 0..run.count {
      invariant written <= damage.size
        and damage[..written] == earlier + run_reports(run, first_row, k)

      (row, start) = (first_row + run.row + k, run.start + k * run.size)
      spec so_far = earlier + run_reports(run, first_row, k)
      for index, field in Field.all {
        invariant written <= damage.size
          and damage[..written] == so_far + record_reports(run.wrong_at, row, start, index)

        if run.wrong_at[index] == nowhere { continue }
        damage[written] = Damage { row, field, offset: start + run.wrong_at[index] }
        written += 1
      }
    }
  }
}
