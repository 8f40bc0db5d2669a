// What a sound field is and what it says, for the claims. This is written apart from the patterns
// and from both parsers, and is never compiled.

part of weatherlog

// A byte of the log, or 0 outside it.
spec fn byte_at(log: [u8], at: Int) -> u8 {
  if 0 <= at < log.size { log[at] } else { 0 }
}

// The field that has this place in a record's order, counting from 0.
spec fn nth_field(index: Int) -> Field {
  match index {
    0 => :time
    1 => :temperature
    2 => :pressure
    else => :wind
  }
}

// How wide a field is if its line ends in a line feed alone.
pub spec fn width(field: Field) -> Int {
  match field {
    :time => 10
    :temperature | :wind => 7
    :pressure => 8
  }
}

pub spec fn has_crlf(log: [u8], at: Int) -> Bool {
  0 <= at and at + 2 <= log.size and log[at] == '\r' and log[at + 1] == '\n'
}

// How wide the field at `at` is, sound or damaged, unless it has lost or gained bytes.
pub spec fn usual_width(log: [u8], at: Int, field: Field) -> Int {
  if field == :wind and has_crlf(log, at + 6) { 8 } else { width(field) }
}

// How many of a log's bytes count toward the 32 that make a row. A carriage return at its end may
// be half of a line end.
pub spec fn counted_size(log: [u8]) -> Int {
  if log.last() == '\r' { log.size - 1 } else { log.size }
}

spec fn are_digits(log: [u8], from: Int, to: Int) -> Bool {
  require 0 <= from, to <= log.size

  every at in from..to { '0' <= log[at] <= '9' }
}

pub spec fn is_sound(log: [u8], at: Int, field: Field) -> Bool {
  if at < 0 or at + width(field) > log.size { return false }
  match field {
    :time => log[at] == '@' and are_digits(log, at + 1, at + 9) and log[at + 9] == ' '
    :temperature => log[at] == 'T'
      and (log[at + 1] == '+' or log[at + 1] == '-')
      and are_digits(log, at + 2, at + 6)
      and log[at + 6] == ','
    :pressure => log[at] == 'P' and are_digits(log, at + 1, at + 7) and log[at + 7] == ';'
    :wind => log[at] == 'W'
      and are_digits(log, at + 1, at + 6)
      and (log[at + 6] == '\n' or has_crlf(log, at + 6))
  }
}

spec fn digit(log: [u8], at: Int) -> Int {
  if 0 <= at < log.size { Int(log[at]) - 48 } else { 0 }
}

spec fn four_digits(log: [u8], at: Int) -> Int {
  1000 * digit(log, at) + 100 * digit(log, at + 1) + 10 * digit(log, at + 2) + digit(log, at + 3)
}

// The number that a sound field spells.
pub spec fn spelled(log: [u8], at: Int, field: Field) -> Int {
  match field {
    :time => 10_000 * four_digits(log, at + 1) + four_digits(log, at + 5)
    :temperature => if log.get(at + 1) == '-' {
      -four_digits(log, at + 2)
    } else {
      four_digits(log, at + 2)
    }
    :pressure =>
      100_000 * digit(log, at + 1) + 10_000 * digit(log, at + 2) + four_digits(log, at + 3)
    :wind => 10_000 * digit(log, at + 1) + four_digits(log, at + 2)
  }
}

// What a column should have for a field that begins here.
pub spec fn cell_at(log: [u8], at: Int, field: Field) -> Int {
  if is_sound(log, at, field) { spelled(log, at, field) } else { missing }
}

spec fn first_digit(field: Field) -> Int {
  if field == :temperature { 2 } else { 1 }
}

// The number that `count` digits spell, as `read_field`'s loop builds it up.
spec fn digits_so_far(log: [u8], at: Int, count: Int) -> Int {
  decreases max(count, 0)

  if count <= 0 {
    0
  } else {
    10 * digits_so_far(log, at, count - 1) + digit(log, at + count - 1)
  }
}

// Where a field begins in its record.
pub spec fn place(field: Field) -> Int {
  match field {
    :time => 0
    :temperature => 10
    :pressure => 17
    :wind => 25
  }
}

pub spec fn is_sound_record(log: [u8], at: Int) -> Bool {
  is_sound(log, at, :time)
    and is_sound(log, at + 10, :temperature)
    and is_sound(log, at + 17, :pressure)
    and is_sound(log, at + 25, :wind)
}

spec fn spelled_in_record(log: [u8], at: Int, field: Field) -> Int {
  spelled(log, at + place(field), field)
}

// A sound record of just 32 bytes, which is what the code for blocks reads.
spec fn is_block_record(log: [u8], at: Int) -> Bool {
  is_sound_record(log, at) and log[at + 31] == '\n'
}
