// Checks and merges blocks of eight records. A record fills one 32-byte vector, and a block's
// numbers fill one vector for each column. A record that's damaged, or isn't just 32 bytes, is left
// to record.stet.
//
// Each loop over an array here becomes one or a few instructions. Their exact form matters to the
// compiler, so look at the machine code after changing one.

part of weatherlog

const block_records = 8
const block_size = block_records * record_size

// How far ahead to ask for the log. On a log that's too large for the cache, this saves a third of
// the time.
const prefetch_distance = 4096

type Bytes32 = [u8; 32]
type Numbers = [i32; 8]

// For each byte of a record, the least that it can be and how much more it can be. Subtracting
// `lowest` leaves a digit's value, 0 for a plus, 2 for a minus, and 0 for every other byte.
const lowest = by_pattern(wanted => match wanted {
  '#' => '0'
  '~' => '+'
  else => wanted
})

const headroom = by_pattern(wanted => match wanted {
  '#' => 9
  '~' => 2
  else => 0
})

// A comma lies between a plus and a minus, so the sign's lowest bit has to be clear too.
const forbidden_bits = by_pattern(wanted => if wanted == '~' { 1 } else { 0 })

// Gives each field eight digits, padded on the left with its own letter, which is 0 if the field is
// sound. So a field's number doesn't depend on the fields beside it.
const digit_order: Bytes32 = [
  1, 2, 3, 4, 5, 6, 7, 8,
  10, 10, 10, 11, 12, 13, 14, 15,
  17, 17, 18, 19, 20, 21, 22, 23,
  25, 25, 25, 26, 27, 28, 29, 30,
]

// The sign is merged as a temperature's fifth digit, so a minus adds this much.
const minus_mark = 20_000

const tens_and_ones: [i8; 32] = [
  10, 1, 10, 1, 10, 1, 10, 1, 10, 1, 10, 1, 10, 1, 10, 1,
  10, 1, 10, 1, 10, 1, 10, 1, 10, 1, 10, 1, 10, 1, 10, 1,
]

fn by_pattern(choose: fn(u8) -> u8) -> Bytes32 {
  patterns = Field.all.flat_map(field => copy field.pattern.bytes)
  var bytes = [u8(0); 32]
  for k in 0..32 { bytes[k] = choose(patterns[k]) }
  bytes
}

inline fn prefetch_block(log: [u8], at: Size) {
  for line in 0..4 { log.prefetch(at + prefetch_distance + 64 * line) }
}

// Subtracts `lowest` from a record. A byte that's too low wraps around, and so comes out too high.
inline fn digits_of(block: [u8], record: Size) -> Bytes32 {
  require block.size == block_size, record < block_records
  claim every k in 0..32 { result[k] == block[record * record_size + k] -% lowest[k] }

  var digits = [u8(0); 32]
  for k in 0..32 { digits[k] = block[record * record_size + k] -% lowest[k] }
  digits
}

// Returns a vector that's nonzero wherever the record has a wrong byte.
inline fn faults_in(block: [u8], record: Size) -> Bytes32 {
  require block.size == block_size, record < block_records
  claim (every k in 0..32 { result[k] == 0 }) == is_block_record(block, record * record_size)

  faults_of(digits_of(block, record))
}

inline fn faults_of(digits: Bytes32) -> Bytes32 {
  claim every k in 0..32 { result[k] == fault(digits[k], k) }

  var faults = [u8(0); 32]
  for k in 0..32 {
    faults[k] = digits[k].saturating_sub(headroom[k]) | (digits[k] & forbidden_bits[k])
  }

  faults
}

inline fn is_all_zero(bytes: Bytes32) -> Bool {
  claim result == every k in 0..32 { bytes[k] == 0 }

  masks.bitmask_x32(k => bytes[k] != 0) == 0
}

inline fn union(a: Bytes32, b: Bytes32) -> Bytes32 {
  claim every k in 0..32 { (result[k] == 0) == (a[k] == 0 and b[k] == 0) }

  var both = [u8(0); 32]
  for k in 0..32 { both[k] = a[k] | b[k] }
  both
}

// Checks all of a block's 256 bytes together, with one branch.
inline fn is_sound_block(block: [u8]) -> Bool {
  require block.size == block_size
  claim result == every record in 0..block_records { is_block_record(block, record * record_size) }

  // It's enough to know the highest byte at each place, and which bits are ever set there.
  var highest = [u8(0); 32], bits = [u8(0); 32]
  for record in 0..block_records {
    // An importer proves this again without proofs/found, so it mustn't need a long search.
    invariant shows_no_fault(highest, bits)
      == every earlier in 0..record { is_block_record(block, earlier * record_size) }

    digits = digits_of(block, record)
    spec (highest_before, bits_before) = (highest, bits)
    for k in 0..32 { highest[k] = max(highest[k], digits[k]) }
    for k in 0..32 { bits[k] |= digits[k] }
    proof faults_add_up(highest_before, bits_before, digits, highest, bits)
    proof faults_decide(digits, block, record * record_size)
  }

  var faults = [u8(0); 32]
  for k in 0..32 {
    faults[k] = highest[k].saturating_sub(headroom[k]) | (bits[k] & forbidden_bits[k])
  }

  is_all_zero(faults)
}

// Counts the records before the first that's damaged, or isn't just 32 bytes.
inline fn count_sound_records(block: [u8]) -> Size {
  require block.size == block_size
  claim result <= block_records
  claim every record in 0..result { is_block_record(block, record * record_size) }

  for record in 0..block_records {
    if not is_all_zero(faults_in(block, record)) { return record }
  }

  block_records
}

// Merges digits by ten and then by a hundred, which leaves each field as two groups of four.
inline fn merge_digits(digits: Bytes32) -> Numbers {
  claim every k in 0..8 {
    result[k]
      == 1000 * Int(digits[Int(digit_order[4 * k])])
        + 100 * Int(digits[Int(digit_order[4 * k + 1])])
        + 10 * Int(digits[Int(digit_order[4 * k + 2])])
        + Int(digits[Int(digit_order[4 * k + 3])])
  }

  var ordered = [u8(0); 32], pairs = [i16(0); 16], groups = [i32(0); 8]
  for k in 0..32 { ordered[k] = digits[Int(digit_order[k])] }

  // The sum always fits. The clamp is there because it's what x86's vpmaddubsw does.
  for k in 0..16 {
    tens = i32(ordered[2 * k]) * i32(tens_and_ones[2 * k])
    ones = i32(ordered[2 * k + 1]) * i32(tens_and_ones[2 * k + 1])
    pairs[k] = i16((tens + ones).clamp(-32_768, 32_767))
  }

  for k in 0..8 { groups[k] = i32(pairs[2 * k]) * 100 + i32(pairs[2 * k + 1]) }
  groups
}

// Merges the groups of two records by ten thousand. The lanes come out in the order that AVX2 packs
// them: the time and temperature of each record, and then the pressure and wind of each.
inline fn merge_groups(first: Numbers, second: Numbers) -> Numbers {
  claim every field in 0..4 {
    result[lane_of(field, 0)]
      == 10_000 * Int(narrow(first[2 * field])) + narrow(first[2 * field + 1])
  }

  claim every field in 0..4 {
    result[lane_of(field, 1)]
      == 10_000 * Int(narrow(second[2 * field])) + narrow(second[2 * field + 1])
  }

  var packed = [i16(0); 16], numbers = [i32(0); 8]

  // The clamp is what x86's vpackssdw does. Only a damaged field's group can be out of range.
  for k in 0..16 {
    group = k / 8 * 4 + k % 4
    packed[k] = narrow(if k % 8 < 4 { first[group] } else { second[group] })
  }

  for k in 0..8 {
    numbers[k] = i32(packed[2 * k]) * 10_000 + i32(packed[2 * k + 1])
  }

  numbers
}

inline fn narrow(group: i32) -> i16 { i16(group.clamp(-32_768, 32_767)) }

// The lane of `merge_groups` that has a field of its first record (0) or its second (1).
inline fn lane_of(field: Int, record: Int) -> Int { field / 2 * 4 + record * 2 + field % 2 }

// A field's number as it's first merged, before `with_signs` has been applied.
spec fn marked(block: [u8], record: Int, field: Field) -> Int {
  at = record * record_size
  if field == :temperature and block.get(at + 11) == '-' {
    minus_mark + four_digits(block, at + 12)
  } else {
    spelled_in_record(block, at, field)
  }
}

// Each sound field's two groups of four digits make up its number.
spec fn are_groups_of(groups: Numbers, block: [u8], record: Int) -> Bool {
  every field: Field {
    (high, low) = (groups[2 * Int(field)], groups[2 * Int(field) + 1])
    if is_sound(block, record * record_size + place(field), field) {
      0 <= high <= 9999 and 0 <= low <= 9999 and 10_000 * high + low == marked(block, record, field)
    }
  }
}

inline fn groups_of(block: [u8], record: Size) -> Numbers {
  require block.size == block_size, record < block_records
  claim are_groups_of(result, block, record)

  merge_digits(digits_of(block, record))
}

// Turns vectors that each hold two records into vectors that each hold one field.
inline fn transpose(couples: [Numbers; 4]) -> [Numbers; 4] {
  claim every field in 0..4 {
    every k in 0..8 { result[field][k] == couples[k / 2][lane_of(field, k % 2)] }
  }

  var columns = [[i32(0); 8]; 4]
  for field in 0..4 {
    for k in 0..8 { columns[field][k] = couples[k / 2][lane_of(field, k % 2)] }
  }

  columns
}

// Returns a block's numbers, by field and then by record. That of a damaged field means nothing.
inline fn merge_block(block: [u8]) -> [Numbers; 4] {
  require block.size == block_size
  claim every record in 0..block_records {
    every field: Field {
      if is_sound(block, record * record_size + place(field), field) {
        result[Int(field)][record] == spelled_in_record(block, record * record_size, field)
      }
    }
  }

  var couples = [[i32(0); 8]; 4]
  for couple in 0..4 {
    invariant every record in 0..2 * couple {
      every field: Field {
        if is_sound(block, record * record_size + place(field), field) {
          couples[record / 2][lane_of(Int(field), record % 2)] == marked(block, record, field)
        }
      }
    }

    couples[couple] = merge_groups(groups_of(block, 2 * couple), groups_of(block, 2 * couple + 1))
  }

  var columns = transpose(couples)
  columns[Int(Field.temperature)] = with_signs(columns[Int(Field.temperature)])
  columns
}

inline fn with_signs(numbers: Numbers) -> Numbers {
  claim every k in 0..8 {
    result[k] == if numbers[k] >= minus_mark { minus_mark - numbers[k] } else { numbers[k] }
  }

  var signed = [i32(0); 8]
  for k in 0..8 {
    signed[k] = if numbers[k] >= minus_mark { minus_mark - numbers[k] } else { numbers[k] }
  }

  signed
}
