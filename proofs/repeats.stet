// Why a dead sensor's records can be read by the block.

part of weatherlog

spec fn fault_at(log: [u8], origin: Int, column: Int) -> u8 {
  require 0 <= column < 32

  fault(byte_at(log, origin + column) -% lowest[column], column)
}

spec fn are_faults_at(faults: Bytes32, log: [u8], origin: Int) -> Bool {
  every k in 0..32 { faults[k] == fault_at(log, origin, k) }
}

spec fn are_faulted_alike(log: [u8], a: Int, b: Int) -> Bool {
  every k in 0..32 { fault_at(log, a, k) == fault_at(log, b, k) }
}

// None of a record's wrong bytes is a field's letter.
spec fn has_letters_in_place(log: [u8], origin: Int) -> Bool {
  every k in 0..32 {
    if is_field_letter(byte_at(log, origin + k)) { is_right(log, origin, k) }
  }
}

proof fn fault_gives_letter_away(letter: u8, byte: u8, column: Int) {
  require 0 <= column < 32, is_field_letter(letter)
  require fault(letter -% lowest[column], column) == fault(byte -% lowest[column], column)
  claim byte == letter
}

proof fn same_faults_same_form(log: [u8], a: Int, b: Int) {
  require are_faulted_alike(log, a, b), has_letters_in_place(log, a)
  claim every k in 0..32 { is_right(log, a, k) == is_right(log, b, k) }

  claim every k in 0..32 {
    if is_field_letter(byte_at(log, b + k)) { is_right(log, b, k) }
  } by {
    fault_gives_letter_away(byte_at(log, b + k), byte_at(log, a + k), k)
  }
}

// With no letter out of place, here or in the next record, each field has its usual place.
proof fn letters_keep_record_in_place(log: [u8], start: Int) {
  require 0 <= start <= log.size - 64
  require has_letters_in_place(log, start), has_letters_in_place(log, start + 32)
  claim every field: Field {
    field_due(log, start, field) == start + place(field) == field_start(log, start, field)
  }

  claim record_end(log, start) == start + 25 + usual_width(log, start + 25, :wind)

  prove every at in start..start + 40 {
    if is_any_sound(log, at) { at - start is 0 | 10 | 17 | 25 | 32 }
  }

  prove every field: Field {
    at = start + place(field)
    field_end(log, at, field) == at + usual_width(log, at, field)
  }
}

// A CRLF is the last byte of one record and the first of the next.
proof fn same_faults_same_line_end(log: [u8], a: Int, b: Int) {
  require are_faulted_alike(log, a, b), are_faulted_alike(log, a + 32, b + 32)
  claim has_crlf(log, a + 31) == has_crlf(log, b + 31)
}

// A record is damaged just as `sample` is, if it and the next have the same faults.
proof fn repeated_row(record: Record, log: [u8], sample: Int, row: Int) {
  start = row_start(log, row)

  require is_sample(record, log, sample), 0 <= row, sample < start <= log.size - 64
  require are_faulted_alike(log, sample, start), are_faulted_alike(log, sample, start + 32)

  claim is_row_like(log, row, 32, record.wrong_at) and row_strays(log, row) == []
  claim not has_crlf(log, start + 31)
  claim every field: Field {
    cell(log, row, field) == cell_at(log, start + place(field), field)
      and is_sound(log, start + place(field), field) == (record.wrong_at[Int(field)] == nowhere)
  }

  same_faults_same_form(log, sample, sample + 32)
  same_faults_same_form(log, sample, start)
  same_faults_same_form(log, sample, start + 32)
  letters_keep_record_in_place(log, sample)
  letters_keep_record_in_place(log, start)
  same_faults_same_line_end(log, sample, start)
  prove not has_crlf(log, sample + 31) and not has_crlf(log, start + 31)
  prove every field: Field {
    at = start + place(field)
    record.wrong_at[Int(field)] == wrong_place(log, start, at, field)
      and (record.wrong_at[Int(field)] == nowhere) == is_sound(log, at, field)
  } by {
    same_first_wrong(log, sample, start, field)
  }

  unfold row_strays(log, row)
  unfold row_reports(log, row)
  unfold record_reports(record.wrong_at, row, start, 4) 5
}

proof fn same_first_wrong(log: [u8], a: Int, b: Int, field: Field) {
  require every k in 0..32 { is_right(log, a, k) == is_right(log, b, k) }
  require not has_crlf(log, a + 31), not has_crlf(log, b + 31)
  claim first_wrong(log, a + place(field), field) - a
    == first_wrong(log, b + place(field), field) - b
  claim is_sound(log, a + place(field), field) == is_sound(log, b + place(field), field)
}

// The record at `sample` passed `is_repeated`.
spec fn is_sample(record: Record, log: [u8], sample: Int) -> Bool {
  0 <= sample
    and is_record_at(record, log, sample)
    and record.size == 32
    and has_letters_in_place(log, sample)
    and are_faulted_alike(log, sample, sample + 32)
}

proof fn repeated_rows(record: Record, log: [u8], sample: Int, row: Int, count: Int, end: Int) {
  start = row_start(log, row)

  require is_sample(record, log, sample), 0 <= row <= rows_before(log, end), 0 <= count
  require sample < start, start + 32 * count + 32 <= end <= log.size
  require every k in 0..count + 1 { are_faulted_alike(log, sample, start + 32 * k) }
  decreases count

  claim row_start(log, row + count) == start + 32 * count and row + count <= rows_before(log, end)
  claim are_rows_like(log, row, row + count, 32, record.wrong_at)
  claim strays_in(log, row, row + count) == []
  claim every k in 0..count { not has_crlf(log, start + 32 * k + 31) }
  claim every k in 0..count {
    every field: Field {
      at = start + 32 * k + place(field)
      cell(log, row + k, field) == cell_at(log, at, field)
        and is_sound(log, at, field) == (record.wrong_at[Int(field)] == nowhere)
    }
  }

  if count > 0 {
    repeated_rows(record, log, sample, row, count - 1, end)
    prove are_faulted_alike(log, sample, start + 32 * (count - 1))
    prove are_faulted_alike(log, sample, start + 32 * count)
    repeated_row(record, log, sample, row + count - 1)
  }
}

// A block that passed `all_have_faults` has a row for each record, with the sample's gaps.
proof fn repeated_block(
  record: Record,
  faults: Bytes32,
  columns: [Numbers; 4],
  log: [u8],
  sample: Int,
  row: Int,
  end: Int,
) {
  start = row_start(log, row)

  require is_sample(record, log, sample), are_faults_at(faults, log, sample)
  require 0 <= row <= rows_before(log, end),
    sample < start,
    start + block_size + 32 <= end <= log.size

  block = log[start..start + block_size]

  require every k in 0..block_records + 1 {
    are_faults_at(faults, log[start..start + block_size + 32], 32 * k)
  }

  require every k in 0..block_records {
    every field: Field {
      if record.wrong_at[Int(field)] != nowhere {
        columns[Int(field)][k] == missing
      } else {
        not is_sound(block, k * 32 + place(field), field)
          or columns[Int(field)][k] == spelled_in_record(block, k * 32, field)
      }
    }
  }

  claim row_start(log, row + block_records) == start + block_size
    and row + block_records <= rows_before(log, end)
  claim are_rows_like(log, row, row + block_records, 32, record.wrong_at)
  claim strays_in(log, row, row + block_records) == []
  claim every k in 0..block_records {
    every field: Field { columns[Int(field)][k] == cell(log, row + k, field) }
  } by {
    block_is_in_log(log, start, k)
  }

  prove every k in 0..block_records + 1 { are_faulted_alike(log, sample, start + 32 * k) } by {
    prove are_faults_at(faults, log[start..start + block_size + 32], 32 * k)
  }

  repeated_rows(record, log, sample, row, block_records, end)
}
