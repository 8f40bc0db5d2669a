// Writes logs for the tests, and says what they should read as. That part uses nothing of the
// parser's.

import weatherlog { Field, Readings, parse, parse_plain }

pub data Record {
  time: Int where 0 <= it <= 99_999_999,
  temperature: Int where -9999 <= it <= 9999,
  pressure: Int where 0 <= it <= 999_999,
  wind: Int where 0 <= it <= 99_999,
}

// A record's four values, with none for one that's damaged.
pub type Row = List<Int?>

pub fn write(records: [Record]) -> List<u8> {
  var text = ""
  for record in records {
    sign = if record.temperature < 0 { "-" } else { "+" }
    text.add("@{record.time.zero_pad(8)} T{sign}{record.temperature.abs().zero_pad(4)},")
    text.add("P{record.pressure.zero_pad(6)};W{record.wind.zero_pad(5)}\n")
  }

  text.into_bytes()
}

// Returns records that differ in every field.
pub fn some_records(count: Size) -> List<Record> {
  List.filled_by(count, n => Record {
    time: 12_345_678 + n * 1_010_101 % 80_000_000,
    temperature: n * 7919 % 19_999 - 9999,
    pressure: (987_654 + n * 104_729) % 1_000_000,
    wind: (54_321 + n * 12_347) % 100_000,
  })
}

// Returns records whose clock doesn't keep a steady pace.
pub fn uneven_records(count: Size) -> List<Record> {
  var records = some_records(count)
  for n, edit record in records { record.time = n * 3 / 2 }
  records
}

pub fn rows_for(records: [Record]) -> List<Row> {
  records.map(record => {
    row: Row = [record.time, record.temperature, record.pressure, record.wind]
    row
  })
}

// Parses a log with the vector parser and the plain one, which have to agree.
pub fn parse_both(log: [u8]) -> Readings {
  readings = parse(log)
  expect readings == parse_plain(log)
  readings
}

pub fn rows_in(readings: Readings) -> List<Row> {
  List.filled_by(readings.row_count(), row => {
    Field.all.map(field => readings.get(row, field).map(value => Int(value)))
  })
}

// Where each field of a record begins, and then where the record ends.
pub const bounds = [0, 10, 17, 25, 32]

// The field that a byte of an undamaged log belongs to.
pub table field_at(column: Int) -> Field {
  0..=9   => :time
  10..=16 => :temperature
  17..=24 => :pressure
  else    => :wind
}

// Whether putting one byte in place of another leaves a well-formed field.
pub fn is_same_kind(a: u8, b: u8) -> Bool {
  a == b or ["0123456789", "+-"].any(kind => kind.bytes.has(a) and kind.bytes.has(b))
}

pub type Mishap =
  | garble(at: u16, byte: u8)
  | borrow(at: u16, from: u16)
  | lose(at: u16, count: u8)
  | repeat(at: u16, from: u16, count: u8)
  | add_returns(from: u16)
  | stray(near: u16, count: u8, byte: u8)

pub fn mangled_log(mishaps: [Mishap]) -> List<u8> {
  sound = write(some_records(40))
  var log = copy sound
  for mishap in mishaps {
    if log.is_empty() { break }
    match mishap {
      :garble(at, byte) => log[at % log.size] = byte
      :borrow(at, from) => log[at % log.size] = sound[from % sound.size]
      :lose(at, count) => log.remove_range(at % log.size, min(at % log.size + count, log.size))
      :add_returns(from) => {
        at = from % log.size
        log = log[..at] + log[at..].replace("\r\n", "\n").replace("\n", "\r\n")
      }
      :stray(near, count, byte) => {
        from = near % log.size
        at = from + (log[from..].find_in(ascii_set("@TPW")) else 0)
        log.replace_range(at, at, List.filled(1 + count % 7, byte))
      }
      :repeat(at, from, count) => {
        log.replace_range(
          at % log.size,
          at % log.size,
          copy sound[from % sound.size..].first_items(count),
        )
      }
    }
  }

  log
}
