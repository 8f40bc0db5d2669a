// Divides a log into sections, and guesses how many rows each has without reading most of it. That
// tells a core where its rows go before the earlier ones are read. A wrong guess only costs time.

part of weatherlog

// Once more than one in this many of a section's leaps have met slipped bytes, two slips are too
// likely to hide each other, and it's quicker to count.
const leaps_per_slip = 32

// Returns at least one section. Each stretch of `sizes.section` bytes begins one at its first
// record, or is part of an earlier one if there's no telling where its records begin.
fn survey(log: [u8], sizes: Sizes) -> List<Section> {
  size = sizes.section
  var sections = parallel.filled_by(max(log.size.ceil_div(size), 1), k => {
    end_of_stretch = min((k + 1) * size, log.size)
    start = if k == 0 { 0 } else { find_record(log, k * size, end_of_stretch) }
    end = if k > 0 and start == end_of_stretch {
      start
    } else {
      find_record(log, end_of_stretch, log.size)
    }

    Section { start, end, room: guess_rows(log, start, end, sizes.leap) }
  })

  if not log.is_empty() { sections.retain(section => section.start < section.end) }
  sections
}

// Returns the first place from `start` at which a record surely begins, or `end` if there's none.
simd fn find_record(log: [u8], start: Size, end: Size) -> Size {
  require start <= end <= log.size

  var at = start
  while at < end {
    at += log[at..end].find_or_end(letters[0])
    if at == end or begins_record(log, at) { break }
    at += 1
  }

  at
}

// Guesses the rows of a section. If a record begins a whole number of records ahead, it supposes
// that no bytes were lost or added on the way. Otherwise it counts the records in between.
simd fn guess_rows(log: [u8], start: Size, end: Size, leap: Size) -> Size {
  require end <= log.size, leap > 0

  var at = start, rows: Size = 0
  var slips_left = (end - start) / record_size / leap / leaps_per_slip + 2
  while at < end {
    // The log's end isn't where a record begins, so its last leap falls one short.
    count = min(leap, (min(end, log.size - record_size) - at) / record_size)
    if count > 0 and begins_record(log, at + count * record_size) {
      (at, rows) = (at + count * record_size, rows + count)
      continue
    }

    if slips_left == 0 { return count_rows(log, start, end).0 }
    (counted, counted_end) = count_rows(log, at, min(at + leap * record_size, end))
    if counted == 0 { break }
    (at, rows, slips_left) = (counted_end, rows + counted, slips_left - 1)
  }

  rows
}

// Whether a sound time begins here, and not in a cut-off record. The plain parser never steps over
// a sound field, so whatever came before, it begins a record here.
inline fn begins_record(log: [u8], at: Size) -> Bool {
  at + record_size <= log.size and wrong_bytes(digits_at(log, at)) & field_bits[0] == 0
}
