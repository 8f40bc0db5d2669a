// Turns a weather logger's fixed-width text into columns of integers, and reports the fields that
// were damaged.

pub module

import arrays
import hint
import masks

part layout, meaning, promises, readings, plain, vector, record, agreement

// Reads a log. It never fails, since whatever is wrong with the log is reported in the result.
pub fn parse(log: [u8]) -> Readings {
  tested claim same as parse_plain

  var readings = Readings.with_room_for(log.size), at: Size = 0
  while at < log.size {
    at = readings.add_sound_records(log, at)
    at = readings.add_damaged_records(log, at)
  }

  readings
}
