// A dead sensor spoils every record in the same way, so those can be read by the block too.

part of weatherlog

// A damaged record that the next one is like. Its row counts from the cursor's start.
type Outage { record: Record, row: Size, start: Size, faults: Bytes32 }

spec fn Outage.is_in(self, log: [u8]) -> Bool {
  is_sample(@record, log, @start) and are_faults_at(@faults, log, @start)
}

// The cursor has passed the outage's first record, and since then only records that are like it.
spec fn Cursor.is_in_outage(self, outage: Outage, log: [u8]) -> Bool {
  opaque

  claim if result { outage.row < @rows }

  (from, to) = (rows_before(log, @start) + outage.row + 1, @next_row(log))
  outage.is_in(log)
    and outage.row < @rows
    and outage.start < @at
    and are_rows_like(log, from, to, record_size, outage.record.wrong_at)
    and strays_in(log, from, to) == []
}

// Returns the outage that begins with the record at the cursor, if one does.
inline fn Cursor.find_outage(self, record: Record, log: [u8]) -> Outage? {
  proved require is_record_at(record, log, @at)
  claim if result is some(outage) {
    outage == Outage { ..outage, record, row: @rows, start: @at }
      and record.is_damaged()
      and outage.is_in(log)
  }

  if not record.is_damaged() or record.size != record_size or not is_repeated(log, @at) {
    return none
  }

  Outage { record, row: @rows, start: @at, faults: faults_of(digits_at(log, @at)) }
}

// Whether the outage lasts through the next block, and the record after that.
inline fn Cursor.has_block_of(self, outage: Outage, log: [u8]) -> Bool {
  end = @at + block_size + record_size
  end <= @end and all_have_faults(log[@at..end], outage.faults)
}

// Passes such a block, and returns its cells.
inline fn Cursor.read_block_of(edit self, outage: Outage, log: [u8]) -> [Numbers; 4] {
  spec row = (old self).next_row(log)
  proved require @end <= log.size and @is_at_row(log)
  proved require @is_in_outage(outage, log) and @has_block_of(outage, log)
  claim @is_at_row(log) and @is_in_outage(outage, log) and @rows == old @rows + block_records
  claim every k in 0..block_records {
    every field: Field { result[Int(field)][k] == cell(log, row + k, field) }
  }

  prefetch_block(log, @at)
  cells = with_gaps(merge_block(@block(log)), outage.record.wrong_at)
  proof repeated_block(outage.record, outage.faults, cells, log, outage.start, row, @end)
  proof strays_join(log, rows_before(log, @start) + outage.row + 1, row, row + block_records)
  @advance(block_records, block_size)
  cells
}

// Puts `missing` in the columns of the damaged fields.
inline fn with_gaps(numbers: [Numbers; 4], wrong_at: [u8; 4]) -> [Numbers; 4] {
  claim every field in 0..4 {
    every k in 0..8 {
      result[field][k] == if wrong_at[field] == nowhere { numbers[field][k] } else { missing }
    }
  }

  var columns = [[i32(0); 8]; 4]
  for field in 0..4 {
    for k in 0..8 {
      columns[field][k] = if wrong_at[field] == nowhere { numbers[field][k] } else { missing }
    }
  }

  columns
}

// Whether the next record has the same wrong bytes as the one at `start`, and none of them is a
// field's letter. Where that goes on, no field can begin out of its place, so each record but the
// last is damaged just as the first is.
inline fn is_repeated(log: [u8], start: Size) -> Bool {
  claim if result {
    has_letters_in_place(log, start) and are_faulted_alike(log, start, start + 32)
  }

  bytes = bytes_at(log, start)
  digits = digits_at(log, start)
  have_same_faults =
    is_all_zero(difference(faults_of(digits), faults_of(digits_at(log, start + record_size))))
  proof faults_mark_wrong_bytes(digits, log, start)
  have_same_faults and masks.bitmask_x32(k => is_letter(bytes[k])) & wrong_bytes(digits) == 0
}

inline fn all_have_faults(records: [u8], faults: Bytes32) -> Bool {
  require records.size == block_size + record_size
  claim if result {
    every record in 0..block_records + 1 { are_faults_at(faults, records, 32 * record) }
  }

  var differences = [u8(0); 32]
  for record in 0..block_records + 1 {
    invariant if every k in 0..32 { differences[k] == 0 } {
      every earlier in 0..record { are_faults_at(faults, records, 32 * earlier) }
    }

    differences =
      union(differences, difference(faults, faults_of(digits_at(records, record * record_size))))
  }

  is_all_zero(differences)
}

inline fn difference(a: Bytes32, b: Bytes32) -> Bytes32 {
  claim every k in 0..32 { (result[k] == 0) == (a[k] == b[k]) }

  var bits = [u8(0); 32]
  for k in 0..32 { bits[k] = a[k] ^ b[k] }
  bits
}
