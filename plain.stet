// The plain parser, which reads one character at a time, and defines what a log means.

part of weatherlog

// Reads a log one character at a time.
pub fn parse_plain(log: [u8]) -> Readings {
  claim never panics
  claim terminates

  var readings = Readings.with_room_for(log.size), at: Size = 0
  while at < log.size {
    invariant every field in 0..4 { readings.columns[field].size <= at }
    invariant readings.damage.size <= 4 * at
    decreases log.size - at

    at = readings.add_record(log, at)
  }

  readings
}

// Reads the record that begins at `start`, and returns where the next one begins.
fn Readings.add_record(edit self, log: [u8], start: Size) -> Size {
  require start < log.size
  claim start < result <= log.size
  claim if is_sound_record(log, start) {
    result == start + record_size and has_sound_rows_added(self, old self, log, start, 1)
  }

  // A short last record that still ends its line has lost bytes, but wasn't cut off.
  if log.size - start < record_size and not ends_its_line(log) {
    @cut_off_at = start
    return log.size
  }

  row = @row_count()
  var at = @add_field(log, start, row, :time)
  at = @add_field(log, at, row, :temperature)
  at = @add_field(log, at, row, :pressure)
  @add_field(log, at, row, :wind)
}

// Reads the field that should begin at `start`, and returns where the next one begins.
fn Readings.add_field(edit self, log: [u8], start: Size, row: Size, field: Field) -> Size {
  require start <= log.size

  match read_field(log, start, field) {
    :number(value) => {
      @columns[Int(field)].push(value)
      start + field.pattern.size
    }
    :wrong_at(offset) => {
      @columns[Int(field)].push(missing)
      @damage.push(Damage { row, field, offset })
      end_of_damage(log, start, field)
    }
  }
}

// The most bytes that a damaged field can have gained. It's less than the narrowest field, or two
// neighbors that were garbled in place would look like one long field.
const max_added_bytes = 6

// Returns where a damaged field ends. It may have lost or gained bytes, so it ends where a sound
// field of any kind begins, or at its usual width if none is near. That's `start` itself if the
// field is absent, as when the logger lost power and began a new record.
fn end_of_damage(log: [u8], start: Size, field: Field) -> Size {
  require start <= log.size
  claim start <= result <= log.size
  claim if result == start < log.size {
    any other: Field { is_sound(log, start, other) }
  }

  claim every at in start..result {
    every other: Field { not is_sound(log, at, other) }
  }

  usual_end = start + field.pattern.size
  latest_end = usual_end + max_added_bytes
  for at in start..min(latest_end + 1, log.size) {
    if begins_sound_field(log, at) { return at }
  }

  if log.size <= latest_end and ends_its_line(log) { log.size } else { min(usual_end, log.size) }
}

fn ends_its_line(log: [u8]) -> Bool { log.last() == '\n' }

fn begins_sound_field(log: [u8], at: Size) -> Bool {
  require at < log.size
  claim result == any field: Field { is_sound(log, at, field) }

  // The first test only saves time.
  Field.all.any(field => log[at] == field.pattern[0] and read_field(log, at, field) is :number(_))
}
