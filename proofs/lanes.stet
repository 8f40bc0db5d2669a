// What the vector code's lanes and bits say about the log.

part of weatherlog

spec fn is_field_letter(byte: u8) -> Bool {
  byte == '@' or byte == 'T' or byte == 'P' or byte == 'W'
}

spec fn are_digits_at(digits: Bytes32, log: [u8], origin: Int) -> Bool {
  every k in 0..32 { digits[k] == byte_at(log, origin + k) -% lowest[k] }
}

// One lane of `faults_of`.
spec fn fault(digit: u8, column: Int) -> u8 {
  require 0 <= column < 32

  digit.saturating_sub(headroom[column]) | (digit & forbidden_bits[column])
}

spec fn marks_wrong_bytes(mask: u32, log: [u8], origin: Int) -> Bool {
  every k in 0..32 { has_bit(mask, k) == not is_right(log, origin, k) }
}

proof fn faults_mark_wrong_bytes(digits: Bytes32, log: [u8], origin: Int) {
  require are_digits_at(digits, log, origin)
  claim every k in 0..32 { (fault(digits[k], k) == 0) == is_right(log, origin, k) }
}

// Neither the highest bytes of some records nor the bits that they set are out of range.
spec fn shows_no_fault(highest: Bytes32, bits: Bytes32) -> Bool {
  opaque
  every k in 0..32 {
    highest[k] <= headroom[k] and bits[k] & forbidden_bits[k] == 0
  }
}

proof fn faults_add_up(
  highest: Bytes32,
  bits: Bytes32,
  digits: Bytes32,
  new_highest: Bytes32,
  new_bits: Bytes32,
) {
  require every k in 0..32 {
    new_highest[k] == max(highest[k], digits[k]) and new_bits[k] == bits[k] | digits[k]
  }

  claim shows_no_fault(new_highest, new_bits)
    == (shows_no_fault(highest, bits) and shows_no_fault(digits, digits))
}

proof fn faults_decide(digits: Bytes32, log: [u8], origin: Int) {
  require are_digits_at(digits, log, origin)
  claim shows_no_fault(digits, digits) == is_block_record(log, origin)
}

// A field's share of a record's wrong bytes says whether it's sound, and where it first goes wrong.
proof fn field_bits_decide(mask: u32, log: [u8], origin: Int, field: Field) {
  require marks_wrong_bytes(mask, log, origin)

  wrong = mask & field_bits[Int(field)]
  has_return = field == :wind and has_crlf(log, origin + 31)
  claim is_sound(log, origin + place(field), field)
    == (wrong == if has_return { 1 << 31 } else { 0 })
  claim if has_return { wrong != 0 }
  claim if wrong != 0 {
    origin + wrong.trailing_zeros() == first_wrong(log, origin + place(field), field)
  }

  first_bit_of_field(mask, field)
}

proof fn first_bit_of_field(mask: u32, field: Field) {
  (from, to) = (place(field), place(field) + width(field))
  wrong = mask & field_bits[Int(field)]
  claim wrong == 0
    or (from <= wrong.trailing_zeros() < to and has_bit(mask, wrong.trailing_zeros()))

  claim (wrong == 1 << 31) == (wrong != 0 and wrong.trailing_zeros() == 31)
  claim every k in 0..32 {
    if from <= k < to and has_bit(mask, k) { wrong != 0 and wrong.trailing_zeros() <= k }
  }
}

// The record at `origin` has these numbers in those of its fields that are sound.
spec fn are_numbers_at(numbers: [i32; 4], log: [u8], origin: Int) -> Bool {
  every field: Field {
    if is_sound(log, origin + place(field), field) {
      numbers[Int(field)] == spelled_in_record(log, origin, field)
    }
  }
}

spec fn is_frame_of(frame: Frame, log: [u8]) -> Bool {
  marks_wrong_bytes(frame.wrong_bytes, log, frame.origin)
    and are_numbers_at(frame.numbers, log, frame.origin)
}

// What a Record's `wrong_at` has for a field that begins at `at`.
spec fn wrong_place(log: [u8], start: Int, at: Int, field: Field) -> Int {
  if is_sound(log, at, field) { nowhere } else { first_wrong(log, at, field) - start }
}

// What its `stray_at` has for a field that should begin at `due`.
spec fn stray_place(log: [u8], start: Int, due: Int, field: Field) -> Int {
  if past_strays(log, due, field) == due { nowhere } else { due - start }
}

spec fn is_record_at(record: Record, log: [u8], start: Int) -> Bool {
  record.size == record_end(log, start) - start and every field: Field {
    at = field_start(log, start, field)
    record.cells[Int(field)] == cell_at(log, at, field)
      and record.wrong_at[Int(field)] == wrong_place(log, start, at, field)
      and (record.wrong_at[Int(field)] == nowhere) == is_sound(log, at, field)
      and record.stray_at[Int(field)]
        == stray_place(log, start, field_due(log, start, field), field)
  }
}

// What `merge_digits` makes of four of a record's digits.
spec fn group(digits: Bytes32, k: Int) -> Int {
  require 0 <= k < 8

  1000 * Int(digits[Int(digit_order[4 * k])])
    + 100 * Int(digits[Int(digit_order[4 * k + 1])])
    + 10 * Int(digits[Int(digit_order[4 * k + 2])])
    + Int(digits[Int(digit_order[4 * k + 3])])
}

// What merging makes of one field's digits, whether or not it's sound.
spec fn merged(digits: Bytes32, field: Field) -> Int {
  (high, low) = (group(digits, 2 * Int(field)), group(digits, 2 * Int(field) + 1))
  number = 10_000 * min(high, 32_767) + min(low, 32_767)
  if field == :temperature and number >= minus_mark { minus_mark - number } else { number }
}

proof fn merged_digits_spell(digits: Bytes32, log: [u8], origin: Int) {
  require are_digits_at(digits, log, origin)
  claim every field: Field {
    if is_sound(log, origin + place(field), field) {
      merged(digits, field) == spelled_in_record(log, origin, field)
    }
  }
}
