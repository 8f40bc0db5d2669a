// Turns a weather logger's fixed-width text into columns of integers, and reports the fields that
// were damaged.

pub module

import masks

part layout, meaning, promises, readings, plain, vector, agreement

// Reads a log. It never fails, since whatever is wrong with the log is reported in the result.
pub fn parse(log: [u8]) -> Readings {
  claim same as parse_plain

  var readings = Readings.with_room_for(log.size), at: Size = 0
  spec var passes = 0
  while at < log.size {
    invariant at == parse_plain.after(passes).at
    invariant identical(readings, parse_plain.after(passes).readings)
    decreases log.size - at

    spec before = readings
    end = readings.add_sound_records(log, at)

    // The plain parser reads the same records, in a pass each.
    spec count = (end - at) / record_size
    prove every pass in passes..passes + count + 1 {
      parse_plain.after(pass).at == at + (pass - passes) * record_size
    }

    proof plain_reads_sound_records(log, passes, at, count)
    proof added_rows_are_unique(
      readings,
      parse_plain.after(passes + count).readings,
      before,
      log,
      at,
      count,
    )
    spec passes += count
    at = end
    if at == log.size { break }

    // What stopped the vector code is a damaged record, or one of the last few.
    at = readings.add_record(log, at)
    spec passes += 1
  }

  readings
}
