// Makes up a log for trials, and says what a parser should find in it.

pub module

import math { tau }
import random
import ./weatherlog { Damage, Field, record_size }

// The first record's time, which is the start of 2008. There's one record a minute.
const first_minute = 19_985_760
const minutes_per_day = 1440.0

// Any more, and the last record's time would need a ninth digit.
pub const max_records = 100_000_000 - first_minute
pub type RecordCount = Int where 0 <= it <= max_records

// A log, and the fields that were garbled in it, in order.
pub data Sample { log: List<u8>, garbled: List<Damage> }

// Makes up a log in which `garbled_count` records each have one wrong byte. The seed picks which.
pub fn make(record_count: RecordCount, garbled_count: Size, seed: Int = 0) -> Sample {
  require garbled_count <= record_count

  var log = List<u8>(), garbled = List<Damage>(), rng = random.new(seed)
  log.reserve(record_count * record_size)
  for row in 0..record_count {
    for field in Field.all { write_field(edit log, field, true_value(row, field)) }
  }

  // Each equal share of the log gets one, so that no record is picked twice.
  for share in 0..garbled_count {
    first_row = share * record_count / garbled_count
    row = first_row + rng.below((share + 1) * record_count / garbled_count - first_row)
    column = rng.below(record_size)
    offset = row * record_size + column
    log[offset] = wrong_byte(edit rng, log[offset])
    garbled.push(Damage { row, field: field_by_column[column], offset })
  }

  Sample { log, garbled }
}

// Returns what `make` writes in a field, before any garbling. The weather has seasons, days and
// nights, and a front that passes every few days.
pub fn true_value(row: RecordCount, field: Field) -> Int {
  match field {
    :time => first_minute + row
    :temperature => 900 - wave(row, 365.25, 1200) - wave(row, 1.0, 450) + wave(row, 4.3, 300)
    :pressure => 101_325 + wave(row, 4.3, 1400) + wave(row, 11.7, 900)
    :wind => 1900 - wave(row, 4.3, 1100) - wave(row, 1.0, 400) + wave(row, 0.013, 350)
  }
}

fn wave(minute: Int, period_in_days: F64, height: Int) -> Int {
  angle = tau * F64(minute) / (period_in_days * minutes_per_day)
  (F64(height) * angle.cos()).to_int(-height, height) else panic("a cosine is from -1 to 1")
}

const field_by_column = Field.all.flat_map(field => List.filled(field.pattern.size, field))

fn write_field(edit log: List<u8>, field: Field, value: Int) {
  start = log.size
  log.extend(field.pattern)

  var rest = value.abs()
  for edit byte in reverse log[start..] {
    if byte == '~' {
      byte = if value < 0 { '-' } else { '+' }
    }

    if byte == '#' { (byte, rest) = ('0' + u8(rest % 10), rest / 10) }
  }
}

// It's never a digit or a sign, which could leave the field well formed. Nor is it a carriage
// return in place of the line feed, which could pass for half of a line end.
fn wrong_byte(edit rng: random.Rng, original: u8) -> u8 {
  choices = List.filled_by(256, n => u8(n)).filter(byte => {
    byte != original
      and not byte.is_digit()
      and byte != '+'
      and byte != '-'
      and not (original == '\n' and byte == '\r')
  })

  choices[rng.below(choices.size)]
}
