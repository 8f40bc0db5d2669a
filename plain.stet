// The plain parser, which reads one character at a time, and defines what a log means.

part of weatherlog

// Reads a log one character at a time.
pub fn parse_plain(log: [u8]) -> Readings {
  var readings = Readings.with_room_for(log.size), at: Size = 0
  while at < log.size { at = readings.add_record(log, at) }
  readings
}

// Reads the record that begins at `start`, and returns where the next one begins.
fn Readings.add_record(edit self, log: [u8], start: Size) -> Size {
  require start < log.size

  if log.size - start < record_size {
    @cut_off_at = start
    return log.size
  }

  row = @row_count()
  var at = start
  for field in Field.all {
    match read_field(log, at, field) {
      :number(value) => @columns[Int(field)].push(value)
      :wrong_at(offset) => {
        @columns[Int(field)].push(missing)
        @damage.push(Damage { row, field, offset })
      }
    }

    at += field.pattern.size
  }

  at
}
