// Divides a log into sections, and guesses how many rows each has without reading most of it. That
// tells a core where its rows go before the earlier ones are read. A wrong guess only costs time.

part of weatherlog

// Returns at least one section. Each piece of `sizes.section` bytes begins one after its first
// record with a sound time, or is part of an earlier one if it has none.
fn survey(log: [u8], sizes: Sizes) -> List<Section> {
  claim cover(result, log, log.size)
  claim never panics
  claim terminates

  size = sizes.section
  if log.size <= size {
    return [Section { start: 0, end: log.size, room: guess_rows(log, 0, log.size, sizes.leap) }]
  }

  var sections = parallel.filled_by(log.size.ceil_div(size), k => {
    end_of_piece = min((k + 1) * size, log.size)
    time = if k == 0 { 0 } else { find_time(log, k * size, end_of_piece) }
    if k > 0 and time == end_of_piece { return Section { start: time, end: time, room: 0 } }

    start = if k == 0 { 0 } else { end_of_record(log, time) }
    end = end_of_record(log, find_time(log, end_of_piece, log.size))
    proof if k > 0 {
      records_end_in_order(log, time, next_sure_time(log, end_of_piece))
    }

    Section { start, end, room: guess_rows(log, start, end, sizes.leap) }
  })

  proof sections_cover(sections, log, size, sections.size)
  sections.retain(section => section.start < section.end)
  sections
}

// Returns the first place from `start` at which a row's time surely begins, or else `end`.
simd fn find_time(log: [u8], start: Size, end: Size) -> Size {
  require start <= end <= log.size
  claim start <= result <= end
  claim result == min(next_sure_time(log, start), end)

  var at = start
  while at < end {
    at += log[at..end].find_or_end(Field.time.letter())
    if at == end or time_at(log, at) is not none { break }
    at += 1
  }

  at
}

// Returns where the record ends whose time is at `time`, and so where the next one begins. Its own
// start isn't known from there, since stray bytes may come before its time.
simd fn end_of_record(log: [u8], time: Size) -> Size {
  require time <= log.size
  claim result == end_after(log, time) and time <= result <= log.size

  if time == log.size { time } else { time + read_record(log, time).size }
}

// Guesses the rows of a section, from the pace of the logger's clock in its first few records.
simd fn guess_rows(log: [u8], start: Size, end: Size, leap: Size) -> Size {
  require start <= end <= log.size, leap > 0
  claim result <= end - start

  if (end - start) / record_size <= leap { return count_rows(log, start, end).0 }
  var times = [0; 4]
  for k in 0..4 {
    times[k] = time_at(log, start + k * record_size) else return count_rows(log, start, end).0
  }

  pace = times[1] - times[0]
  is_steady = pace > 0 and times[2] - times[1] == pace and times[3] - times[2] == pace
  guess_by_halves(log, start, end, leap, if is_steady { pace } else { none })
}

// Halves a piece until each part has likely lost no bytes, or is short enough to count. It's a
// loop, since a recursion can't be proved not to panic.
inline fn guess_by_halves(log: [u8], start: Size, end: Size, leap: Size, pace: Int?) -> Size {
  require start <= end <= log.size, leap > 0
  claim result <= end - start

  var rows: Size = 0, from = start, to = end, later_ends = List<Size>()
  loop {
    invariant rows <= from - start and from <= to <= end
    invariant from < to or later_ends.is_empty()
    invariant every k in 0..later_ends.size {
      to < later_ends[k] <= end and every earlier in 0..k { later_ends[k] < later_ends[earlier] }
    }

    decreases (end - from, to - from)

    count = (to - from) / record_size
    if is_likely_whole(log, from, to, leap, pace) {
      rows += count
    } else {
      // The record before the middle gives its place.
      middle = if count <= leap {
        to
      } else {
        end_of_record(log, find_time(log, from + (count / 2 - 1) * record_size, to))
      }

      if middle < to {
        later_ends.push(to)
        to = middle
        continue
      }

      rows += count_rows(log, from, to).0
    }

    from = to
    to = later_ends.pop() else return rows
  }
}

// A piece that's a whole number of records long has probably lost no bytes, but two tears can add
// up to a record. So a steady clock has to agree too, and with no steady `pace`, the piece has to
// be short.
inline fn is_likely_whole(log: [u8], start: Size, end: Size, leap: Size, pace: Int?) -> Bool {
  if (end - start) % record_size != 0 { return false }
  first = time_at(log, start) else return false
  last = time_at(log, end) else return false
  count = (end - start) / record_size
  if pace is some(minutes) { i128(count) * minutes == last - first } else { count <= leap }
}

// Returns the time that begins here, if it's sound and not in a cut-off record. The plain parser
// never steps over a sound field, so whatever came before, this is then a row's time.
inline fn time_at(log: [u8], at: Size) -> Int? {
  claim (result is not none) == has_sure_time(log, at)
  claim if result is some(time) { 0 <= time <= 99_999_999 }

  if not fits_record(log, at) { return none }
  frame = Frame.at(log, at)
  if frame.wrong_bytes & Field.time.bits() == 0 { frame.numbers[Int(Field.time)] } else { none }
}
