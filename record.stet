// Reads one record with vector instructions, whatever has happened to it. It follows the plain
// parser's rules, and has its own code for them, so that one slip can't change both. The two share
// only the widths and line ends in layout.stet.

part of weatherlog

// A record as it was found. For a damaged field, `cells` has `missing`, and `wrong_at` has the
// distance from the record's start to its first wrong byte. A sound field has `nowhere` there.
// Likewise, `stray_at` has the distance to any stray bytes before a field.
type Record { cells: [i32; 4], wrong_at: [u8; 4], stray_at: [u8; 4], size: Size }

// One field's share of a Record, and where that field ends.
type Found { cell: i32, end: Int, wrong_at: u8 = nowhere, stray_at: u8 = nowhere }

// A record that has gained all the bytes that it can is still much shorter than this.
const nowhere: u8 = 255

// Where each field begins in a sound record, and then where the record ends.
const places = array_of<5, Int>(count => Field.all[..count].sum(field => field.pattern.size))

// Which of a record's 32 bytes belong to each field.
const field_bits = array_of<4, u32>(field => u32((1 << places[field + 1]) - (1 << places[field])))

const letters = array_of<4, u8>(field => Field.all[field].pattern[0])

inline fn Field.letter(self) -> u8 { letters[Int(self)] }

inline fn Field.bits(self) -> u32 { field_bits[Int(self)] }

// Where the field begins in a sound record of 32 bytes, and where it ends.
inline fn Field.start(self) -> Int { places[Int(self)] }

inline fn Field.end(self) -> Int { places[Int(self) + 1] }

fn array_of<n, T: Plain>(item: fn(Int) -> T) -> [T; n] {
  var items = [item(0); n]
  for k in 1..n { items[k] = item(k) }
  items
}

inline fn Record.is_damaged(self) -> Bool { is_anywhere(@wrong_at) }

inline fn Record.has_strays(self) -> Bool { is_anywhere(@stray_at) }

// `nowhere` has every bit set. Comparing whole arrays would send them through memory, which is
// slow.
inline fn is_anywhere(distances: [u8; 4]) -> Bool {
  claim result == (distances != [nowhere; 4])

  distances[0] & distances[1] & distances[2] & distances[3] != nowhere
}

// Whether the bytes from `start` make a row. If not, they're the log's cut-off.
inline fn has_row_at(log: [u8], start: Size) -> Bool {
  require start < log.size
  claim result == makes_row(log, start)

  fits_record(log, start) or is_short_line(log[start..])
}

// Whether a whole record fits from `start`, without a carriage return that ends the log.
inline fn fits_record(log: [u8], start: Size) -> Bool {
  claim result == (start + 32 <= counted_size(log))

  end = start + record_size
  end < log.size or (end == log.size and log[end - 1] != '\r')
}

// The log's last few bytes make a row if they have a line feed that's too far in to be stray, or if
// they're a torn record that ends in one.
fn is_short_line(rest: [u8]) -> Bool {
  line_feed = rest.find_last('\n') else return false
  line_feed >= max_added_bytes or (rest[0] == Field.time.letter() and line_feed == rest.size - 1)
}

// 32 bytes of the log, checked and merged as if a record began at `origin`.
type Frame { origin: Int, wrong_bytes: u32, numbers: [i32; 4] }

inline fn Frame.at(log: [u8], origin: Int) -> Frame {
  proved require -32 <= origin <= log.size
  claim result.origin == origin and is_frame_of(result, log)

  digits = digits_at(log, origin)
  proof faults_mark_wrong_bytes(digits, log, origin)
  proof merged_digits_spell(digits, log, origin)
  Frame { origin, wrong_bytes: wrong_bytes(digits), numbers: merge_record(digits) }
}

inline fn read_record(log: [u8], start: Size) -> Record {
  require start < log.size
  claim is_record_at(result, log, start)
  claim 0 < result.size <= 57

  // A loop here wouldn't be unrolled, and would keep the fields in memory.
  var frame = Frame.at(log, start)
  time = frame.take_field(log, start, :time)
  temperature = frame.take_field(log, start, :temperature)
  pressure = frame.take_field(log, start, :pressure)
  wind = frame.take_field(log, start, :wind)
  Record {
    cells: [time.cell, temperature.cell, pressure.cell, wind.cell],
    wrong_at: [time.wrong_at, temperature.wrong_at, pressure.wrong_at, wind.wrong_at],
    stray_at: [time.stray_at, temperature.stray_at, pressure.stray_at, wind.stray_at],
    size: wind.end - start,
  }
}

// Reads a field of the record at `start`. If stray bytes come first, the frame moves so as to have
// this field in its place. If the field has lost or gained bytes, it moves so as to have the next.
inline fn Frame.take_field(edit self, log: [u8], start: Size, field: Field) -> Found {
  spec due = old @origin + place(field)
  spec at = past_strays(log, due, field)
  proved require is_frame_of(self, log)
  proved require start <= due <= min(start + 16 * Int(field), log.size)
  claim is_frame_of(self, log) and result.end == field_end(log, at, field)
  claim field == :wind or @origin + place(field) + width(field) == result.end
  claim result.cell == cell_at(log, at, field)
    and result.wrong_at == wrong_place(log, start, at, field)
  claim (result.wrong_at == nowhere) == is_sound(log, at, field)
  claim result.stray_at == stray_place(log, start, due, field)

  // Each usual end is returned from a branch of its own. If it were worked out from the bytes, the
  // next record would have to wait for them.
  proof field_bits_decide(@wrong_bytes, log, @origin, field)
  wrong = @wrong_bytes & field.bits()
  if wrong == 0 {
    return Found { cell: @numbers[Int(field)], end: @origin + field.end() }
  }

  if is_just_return(wrong, log, @origin, field) {
    return Found { cell: @numbers[Int(field)], end: @origin + record_size + 1 }
  }

  wrong_at = u8(@origin + wrong.trailing_zeros() - start)
  from = @origin + field.start()
  end = find_end_of_damage(log, from, field)
  if end == @origin + field.end() { return Found { cell: missing, end, wrong_at } }

  if are_stray(log, from, end, field) {
    self = Frame.at(log, end - field.start())
    sound_end = usual_end_of(log, end, field)
    return Found { cell: @numbers[Int(field)], end: sound_end, stray_at: u8(from - start) }
  }

  self = Frame.at(log, end - field.end())
  Found { cell: missing, end, wrong_at }
}

// Whether the bytes in `from..to`, which were taken for a damaged `field`, are stray ones before a
// sound one.
inline fn are_stray(log: [u8], from: Int, to: Int, field: Field) -> Bool {
  // Damage only ends this soon at the log's end, or at a sound field, whose letter gives its kind.
  is_before_field = to - from <= max_added_bytes and log.get(to) == field.letter()

  // Bytes that begin as a record does are a torn one, however few they are.
  is_before_field and not (field == :time and log.get(from) == Field.time.letter())
}

// Does what `end_of_damage` does, but only looks where one of the fields' letters is.
inline fn find_end_of_damage(log: [u8], start: Int, field: Field) -> Int {
  proved require 0 <= start <= log.size and not is_sound(log, start, field)
  claim result == field_end(log, start, field)

  bytes = bytes_at(log, start)
  plain_width = field.end() - field.start()
  has_return = field == :wind and bytes[plain_width - 1] == '\r' and bytes[plain_width] == '\n'
  width = plain_width + Int(has_return)
  var candidates = u64(masks.bitmask_x32(k => is_letter(bytes[k])))
  candidates &= (u64(2) << (width + max_added_bytes)) - 1

  // The field itself is known to be damaged.
  candidates &= ~u64(bytes[0] == field.letter())

  prove every k in 0..64 {
    has_bit(candidates, k)
      == (k <= width + 6
        and is_field_letter(byte_at(log, start + k))
        and not (k == 0 and byte_at(log, start) == field.letter()))
  }

  prove every at in start..start + width + 7 {
    if is_any_sound(log, at) { has_bit(candidates, at - start) }
  }

  spec next = next_sound(log, start, start + width + 7)
  prove next > start + width + 6 or has_bit(candidates, next - start)

  // It makes no difference whether a field that begins at the usual end is sound. Two `if`s take
  // fewer instructions here than an `and`.
  if not has_return and candidates & ~(u64(1) << plain_width) == 0 {
    if start + plain_width + max_added_bytes < log.size { return start + plain_width }
  }

  while candidates != 0 {
    invariant every k in 0..64 {
      if has_bit(candidates, k) { k <= width + 6 and is_field_letter(byte_at(log, start + k)) }
    }

    invariant next > start + width + 6 or has_bit(candidates, next - start)
    decreases candidates

    at = start + masks.first_set_bit(candidates)
    other = field_of_letter(log[at])
    if is_sound_at(log, at, other) { return at }
    candidates = masks.clear_first_set_bit(candidates)
  }

  is_near_end = log.size <= start + width + max_added_bytes
  if is_near_end and log.last() == '\n' { log.size } else { min(start + width, log.size) }
}

inline fn is_sound_at(log: [u8], at: Int, field: Field) -> Bool {
  proved require 0 <= at <= log.size
  claim result == is_sound(log, at, field)

  origin = at - field.start()
  digits = digits_at(log, origin)
  mask = wrong_bytes(digits)
  proof faults_mark_wrong_bytes(digits, log, origin)
  proof field_bits_decide(mask, log, origin, field)
  wrong = mask & field.bits()
  wrong == 0 or is_just_return(wrong, log, origin, field)
}

// Whether a field of the record at `origin` is a sound wind speed, whose one `wrong` byte is the
// carriage return of a CRLF.
inline fn is_just_return(wrong: u32, log: [u8], origin: Int, field: Field) -> Bool {
  last = record_size - 1

  // In noise, `field` is anyone's guess, so the test that nearly always fails comes first.
  wrong == u32(1) << last and field == :wind and is_crlf_at(log, origin + last)
}

// These two have no branches, so that one runs in a vector's lanes, and noise can't slow the other.
inline fn is_letter(byte: u8) -> Bool {
  (byte == letters[0]) | (byte == letters[1]) | (byte == letters[2]) | (byte == letters[3])
}

inline fn field_of_letter(letter: u8) -> Field {
  Field.all[
    Int(letter == letters[1]) + 2 * Int(letter == letters[2]) + 3 * Int(letter == letters[3])
  ]
}

// Returns 32 bytes of the log. Any that lie outside it are 0, which is wrong in every field.
inline fn bytes_at(log: [u8], start: Int) -> Bytes32 {
  claim every k in 0..32 { result[k] == byte_at(log, start + k) }

  var bytes = [u8(0); 32]
  if 0 <= start <= log.size - 32 {
    for k in 0..32 { bytes[k] = log[start + k] }
  } else {
    bytes = padded_bytes_at(log, start)
  }

  bytes
}

fn padded_bytes_at(log: [u8], start: Int) -> Bytes32 {
  claim every k in 0..32 { result[k] == byte_at(log, start + k) }

  var bytes = [u8(0); 32]
  for at in max(start, 0)..min(start + 32, log.size) { bytes[at - start] = log[at] }
  bytes
}

inline fn digits_at(log: [u8], start: Int) -> Bytes32 {
  claim are_digits_at(result, log, start)

  bytes = bytes_at(log, start)
  var digits = [u8(0); 32]
  for k in 0..32 { digits[k] = bytes[k] -% lowest[k] }
  digits
}

// Returns a bit for each wrong byte of a record that should end in a line feed alone.
inline fn wrong_bytes(digits: Bytes32) -> u32 {
  claim every k in 0..32 { has_bit(result, k) == (fault(digits[k], k) != 0) }

  faults = faults_of(digits)
  masks.bitmask_x32(k => faults[k] != 0)
}

// Returns a record's numbers. That of a damaged field means nothing.
inline fn merge_record(digits: Bytes32) -> [i32; 4] {
  claim every field: Field { result[Int(field)] == merged(digits, field) }

  groups = merge_digits(digits)
  numbers = merge_groups(groups, groups)
  temperature = number_of(numbers, :temperature)
  [
    number_of(numbers, :time),
    if temperature >= minus_mark { minus_mark - temperature } else { temperature },
    number_of(numbers, :pressure),
    number_of(numbers, :wind),
  ]
}

inline fn number_of(lanes: Numbers, field: Field) -> i32 { lanes[lane_of(Int(field), 0)] }
