// The layout of a record, and how one field is read a character at a time.
//
//     @29980800 T-0215,P101325;W00340
//
// Each field has its own first and last character. So a field that has slipped out of place can't
// be taken for another, and the front of one can't join up with the end of another.

part of weatherlog

// The size of a record in bytes, with its line feed. A carriage return before that adds one.
pub const record_size = 32

// The most bytes that a damaged field can have gained, or that can be stray before a sound one.
// It's less than the narrowest field, or two neighbors that were garbled in place would look like
// one long field.
const max_added_bytes = 6

// A record's fields, in the order that they're written. In a pattern, # stands for a digit, ~ for
// a plus or a minus, and any other character for itself. The line feed may have a carriage return
// before it. A field's value is in its `unit` once the decimal point is moved left by
// `decimal_places`.
pub table Field | pattern: Str | decimal_places: Int | unit: Str {
  time          | "@######## " | 0                   | "minutes since 1970 UTC"
  temperature   | "T~####,"    | 2                   | "°C"
  pressure      | "P######;"   | 2                   | "hPa"
  wind          | "W#####\n"   | 2                   | "km/h"
}

// What a field holds: a number, or else the offset in the log of its first wrong byte.
type Content = number(i32) | wrong_at(Size)

fn fits(byte: u8, wanted: u8) -> Bool {
  match wanted {
    '#' => byte.is_digit()
    '~' => byte == '+' or byte == '-'
    else => byte == wanted
  }
}

inline fn is_crlf_at(log: [u8], at: Int) -> Bool {
  claim result == has_crlf(log, at)

  0 <= at < log.size - 1 and log[at] == '\r' and log[at + 1] == '\n'
}

// Where a field that begins at `start` ends, unless it has lost or gained bytes.
fn usual_end_of(log: [u8], start: Size, field: Field) -> Int {
  claim result == start + usual_width(log, start, field)

  end = start + field.pattern.size
  if field == :wind and is_crlf_at(log, end - 1) { end + 1 } else { end }
}

// Reads the field that should begin at `start`. If the log ends inside it, the end is what's wrong.
inline fn read_field(log: [u8], start: Size, field: Field) -> Content {
  require start <= log.size
  claim never panics
  claim match result {
    :number(value) => is_sound(log, start, field) and value == spelled(log, start, field)
    :wrong_at(at) => not is_sound(log, start, field)
      and start <= at < start + width(field)
      and at == first_wrong(log, start, field)
  }

  var magnitude = 0, is_negative = false
  for index, wanted in field.pattern.bytes {
    invariant start + index <= log.size
    invariant every k in 0..index { fits(log[start + k], field.pattern[k]) }
    invariant magnitude == digits_so_far(
      log,
      start + first_digit(field),
      min(index, width(field) - 1) - first_digit(field),
    )
    invariant is_negative == (field == :temperature and index > 1 and log[start + 1] == '-')

    at = start + index
    if at == log.size or not fits(log[at], wanted) {
      if wanted == '\n' and is_crlf_at(log, at) { break }
      return :wrong_at(at)
    }

    if wanted == '#' { magnitude = magnitude * 10 + Int(log[at] - '0') }
    if wanted == '~' { is_negative = log[at] == '-' }
  }

  :number(i32(if is_negative { -magnitude } else { magnitude }))
}
