// The steps of the proof that `parse` agrees with `parse_plain`. Both add the same rows for a run
// of sound records, and they share the code for everything else.

part of weatherlog

// Whether `count` sound records begin at `start`, and `after` is `before` with their rows added.
spec fn has_sound_rows_added(
  after: Readings,
  before: Readings,
  log: [u8],
  start: Int,
  count: Int,
) -> Bool {
  if count < 0 or not are_sound_records(log, start, count) { return false }
  if after.damage != before.damage or after.cut_off_at != before.cut_off_at { return false }
  every field: Field {
    (now, was) = (after.columns[Int(field)], before.columns[Int(field)])
    now.size == was.size + count and now[..was.size] == was and every row in was.size..now.size {
      now[row] == spelled_in_record(log, start + 32 * (row - was.size), field)
    }
  }
}

proof fn block_reads_as_log(log: [u8], start: Int) {
  require 0 <= start, start + block_size <= log.size

  spec block = log[start..start + block_size]
  claim every record in 0..block_records {
    is_sound_record(block, record * record_size) == is_sound_record(log, start + 32 * record)
  }

  claim every record in 0..block_records {
    every field: Field {
      spelled_in_record(block, record * record_size, field)
        == spelled_in_record(log, start + 32 * record, field)
    }
  }
}

proof fn added_rows_add_up(
  last: Readings,
  middle: Readings,
  first: Readings,
  log: [u8],
  start: Int,
  count: Int,
  more: Int,
) {
  require has_sound_rows_added(middle, first, log, start, count)
  require has_sound_rows_added(last, middle, log, start + 32 * count, more)
  claim has_sound_rows_added(last, first, log, start, count + more)
}
