// Why records can be read by the block.

part of weatherlog

spec fn begins_row(log: [u8], at: Int) -> Bool { row_start(log, rows_before(log, at)) == at }

proof fn rows_before_means(log: [u8], row: Int, end: Int) {
  require 0 <= row
  claim (row < rows_before(log, end)) == (has_row(log, row) and row_start(log, row) < end)
}

proof fn rows_before_a_row(log: [u8], row: Int, end: Int) {
  require 0 <= row <= rows_before(log, end)
  claim rows_before(log, row_start(log, row)) == row
}

proof fn reports_join(log: [u8], from: Int, middle: Int, to: Int) {
  require from <= middle <= to
  claim reports(log, from, to) == reports(log, from, middle) + reports(log, middle, to)
}

proof fn strays_join(log: [u8], from: Int, middle: Int, to: Int) {
  require from <= middle <= to
  claim strays_in(log, from, to) == strays_in(log, from, middle) + strays_in(log, middle, to)
}

// A field of a block is what it is in the log.
proof fn block_is_in_log(log: [u8], start: Int, record: Int) {
  require 0 <= start <= log.size - block_size, 0 <= record < block_records

  block = log[start..start + block_size]
  claim is_block_record(block, record * 32) == is_block_record(log, start + 32 * record)
  claim every field: Field {
    if is_sound(log, start + 32 * record + place(field), field)
        and not has_crlf(log, start + 32 * record + 31) {
      is_sound(block, record * 32 + place(field), field)
        and spelled_in_record(block, record * 32, field)
          == spelled_in_record(log, start + 32 * record, field)
    }
  }
}

// Sound records from the start of a row on have a row each.
proof fn sound_rows(log: [u8], row: Int, count: Int, end: Int) {
  start = row_start(log, row)

  require 0 <= row <= rows_before(log, end), 0 <= count, start + 32 * count <= end
  require every record in 0..count { is_block_record(log, start + 32 * record) }
  decreases count

  claim row_start(log, row + count) == start + 32 * count and row + count <= rows_before(log, end)
  claim reports(log, row, row + count) == [] and strays_in(log, row, row + count) == []
  claim every k in 0..count {
    every field: Field {
      cell(log, row + k, field) == spelled_in_record(log, start + 32 * k, field)
    }
  }

  if count > 0 {
    sound_rows(log, row, count - 1, end)
    sound_row(log, row + count - 1)
  }
}

proof fn sound_row(log: [u8], row: Int) {
  start = row_start(log, row)

  require 0 <= row, is_block_record(log, start)

  claim has_row(log, row) and row_start(log, row + 1) == start + 32
  claim every field: Field {
    cell(log, row, field) == spelled_in_record(log, start, field)
  }

  claim row_reports(log, row) == [] and row_strays(log, row) == []

  prove every field: Field {
    field_due(log, start, field) == start + place(field) == field_start(log, start, field)
  }
}

// The same, for the first `count` records of a block.
proof fn sound_block(log: [u8], row: Int, count: Int, end: Int) {
  start = row_start(log, row)

  require 0 <= row <= rows_before(log, end), 0 <= count <= block_records
  require start + block_size <= end <= log.size

  block = log[start..start + block_size]

  require every record in 0..count { is_block_record(block, record * 32) }

  claim row_start(log, row + count) == start + 32 * count and row + count <= rows_before(log, end)
  claim reports(log, row, row + count) == [] and strays_in(log, row, row + count) == []
  claim every k in 0..count {
    every field: Field {
      is_sound(block, k * 32 + place(field), field)
        and cell(log, row + k, field) == spelled_in_record(block, k * 32, field)
    }
  } by {
    block_is_in_log(log, start, k)
  }

  sound_rows(log, row, count, end)
}
