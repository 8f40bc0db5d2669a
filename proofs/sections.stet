// Why the sections cover the log, and their rows fit together.

part of weatherlog

spec fn has_sure_time(log: [u8], at: Int) -> Bool {
  is_sound(log, at, :time) and at + 32 <= counted_size(log)
}

// The first place from `start` at which a row's time surely begins, or else the log's end.
spec fn next_sure_time(log: [u8], start: Int) -> Int {
  decreases max(log.size - start, 0)
  claim min(start, log.size) <= result <= log.size
  claim result == log.size or has_sure_time(log, result)
  claim every at in start..result { not has_sure_time(log, at) }

  if start >= log.size { return log.size }
  if has_sure_time(log, start) { start } else { next_sure_time(log, start + 1) }
}

spec fn end_after(log: [u8], time: Int) -> Int {
  if time >= log.size { log.size } else { record_end(log, time) }
}

proof fn records_end_in_order(log: [u8], time: Int, later: Int) {
  require has_sure_time(log, time), time < later <= log.size
  require later == log.size or has_sure_time(log, later)
  claim end_after(log, time) <= end_after(log, later)

  if later < log.size { record_stops_at_time(log, time, later) }
}

// The sections follow each other with no byte left out or shared, and none has more room than
// bytes.
spec fn are_adjacent(sections: [Section], log: [u8]) -> Bool {
  (every section in sections {
    is_placed_in(section, log) and section.room <= section.end - section.start
  }) and every k in 1..sections.size { sections[k - 1].end == sections[k].start }
}

// They go from the log's start up to `end`.
spec fn cover(sections: [Section], log: [u8], end: Int) -> Bool {
  sections.size > 0
    and sections[0].start == 0
    and sections[sections.size - 1].end == end
    and are_adjacent(sections, log)
}

// What the survey makes of the bytes in `from..to`. It's empty if no time surely begins there.
spec fn is_section_for(section: Section, log: [u8], from: Int, to: Int) -> Bool {
  time = next_sure_time(log, from)
  if from > 0 and time >= to { return section.start == section.end }
  section.start == (if from == 0 { 0 } else { end_after(log, time) })
    and section.start <= section.end == end_after(log, next_sure_time(log, to))
    and section.room <= section.end - section.start
}

proof fn sections_cover(sections: [Section], log: [u8], size: Int, count: Int) {
  require 0 < size, 0 < log.size, 0 < count <= sections.size
  require every k in 0..count {
    is_section_for(sections[k], log, k * size, min((k + 1) * size, log.size))
  }

  decreases count
  claim cover(
    sections[..count].filter(section => section.start < section.end),
    log,
    end_after(log, next_sure_time(log, min(count * size, log.size))),
  )

  section = sections[count - 1]
  if count > 1 {
    sections_cover(sections, log, size, count - 1)
    if section.start < section.end {
      record_ends_at_row(log, next_sure_time(log, (count - 1) * size))
    }
  }
}

proof fn record_ends_at_row(log: [u8], time: Int) {
  require has_sure_time(log, time)
  claim begins_row(log, record_end(log, time))

  sound_time_has_row(log, time)
}

spec fn total_room(sections: [Section]) -> Int { sections.sum(section => section.room) }

// Each section has room for just its rows.
spec fn have_exact_room(sections: [Section], log: [u8]) -> Bool {
  every section in sections {
    section.room == rows_before(log, section.end) - rows_before(log, section.start)
  }
}

// The sections are as they were, and have been read.
spec fn are_read(before: [Section], after: [Section], log: [u8]) -> Bool {
  after.size == before.size and every k in 0..after.size {
    after[k].start == before[k].start
      and after[k].end == before[k].end
      and after[k].room == before[k].room
      and is_read(after[k], log, after[k].room)
  }
}

// What `read_sections` needs.
spec fn can_read(sections: [Section], log: [u8], columns: [[i32]; 4]) -> Bool {
  sections.size > 0
    and are_adjacent(sections, log)
    and columns[0].size
      == columns[1].size
      == columns[2].size
      == columns[3].size
      == total_room(sections)
}

// If the guesses were right, the columns have the sections' rows.
spec fn are_filled(sections: [Section], log: [u8], columns: [[i32]; 4]) -> Bool {
  if sections.size > 0 and have_exact_room(sections, log) {
    has_cells(columns, log, rows_before(log, sections[0].start), columns[0].size)
  }
}

proof fn rooms_add_up(sections: [Section], log: [u8], count: Int) {
  require 0 < count <= sections.size, are_adjacent(sections, log)

  (start, end) = (sections[0].start, sections[count - 1].end)

  decreases count

  claim total_room(sections[..count]) <= end - start
  claim if have_exact_room(sections, log) {
    total_room(sections[..count]) == rows_before(log, end) - rows_before(log, start)
  }

  if count > 1 { rooms_add_up(sections, log, count - 1) }
}

proof fn rows_take_bytes(log: [u8], start: Int, end: Int) {
  require start <= end
  claim rows_before(log, end) - rows_before(log, start) <= end - start
}

// The streaks stand for the reports in `from..to` of the whole list.
spec fn is_part_of(whole: [Damage], from: Int, to: Int, streaks: [Streak], first: Int) -> Bool {
  0 <= from <= to <= whole.size
    and whole[from..to] == reports_in(streaks, first)
    and are_in_range(streaks, first)
}

// For each of the first `count` sections and then for their end, how many reports and rows come
// before.
spec fn are_edges(
  bounds: [Int],
  first_rows: [Int],
  sections: [Section],
  log: [u8],
  count: Int,
) -> Bool {
  bounds.size == first_rows.size == count + 1 and every k in 0..count + 1 {
    bounds[k] == reports_before(log, edge(sections, k)).size
      and first_rows[k] == rows_before(log, edge(sections, k))
  }
}

// What `list_damage` needs to know of one section.
proof fn damage_is_listed(sections: [Section], log: [u8], k: Int) {
  require cover(sections, log, log.size), 0 <= k < sections.size, log.size <= 1 << 48

  section = sections[k]

  require is_read(section, log, section.rows)

  (first, last) = (rows_before(log, edge(sections, k)), rows_before(log, edge(sections, k + 1)))
  (from, to) = (reports(log, 0, first).size, reports(log, 0, last).size)
  claim first + section.rows == last and from + reports_in(section.findings.streaks, 0).size == to
  claim is_part_of(reports_before(log, log.size), from, to, section.findings.streaks, first)

  reports_join(log, 0, first, last)
  reports_join(log, 0, last, total_rows(log))
}

// What `list_strays` needs to know of one section.
proof fn strays_are_listed(sections: [Section], log: [u8], k: Int) {
  require cover(sections, log, log.size), 0 <= k < sections.size, log.size <= 1 << 48

  section = sections[k]

  require is_read(section, log, section.rows)

  (first, last) = (rows_before(log, edge(sections, k)), rows_before(log, edge(sections, k + 1)))
  claim first + section.rows == last <= 1 << 48
  claim every stray in section.findings.strays { stray.row < section.rows }
  claim strays_in(log, 0, last)
    == strays_in(log, 0, first) + section.findings.strays.map(stray => moved_stray(stray, first, 0))

  strays_join(log, 0, first, last)
}

proof fn no_streaks_no_damage(sections: [Section], log: [u8], count: Int) {
  require cover(sections, log, log.size), 0 <= count <= sections.size, log.size <= 1 << 48
  require every section in sections {
    is_read(section, log, section.rows) and section.findings.streaks.is_empty()
  }

  decreases count
  claim reports_before(log, edge(sections, count)).size == 0

  if count > 0 {
    no_streaks_no_damage(sections, log, count - 1)
    damage_is_listed(sections, log, count - 1)
  }
}

// Where the first `count` sections end.
spec fn edge(sections: [Section], count: Int) -> Int {
  if 0 < count <= sections.size { sections[count - 1].end } else { 0 }
}

spec fn reports_before(log: [u8], offset: Int) -> [Damage] {
  reports(log, 0, rows_before(log, offset))
}

// A log has just one reading.
proof fn readings_are_identical(a: Readings, b: Readings, log: [u8]) {
  require is_reading_of(a, log), is_reading_of(b, log), has_blank_margin(a), has_blank_margin(b)
  claim identical(a, b)
}
