// Why the sections cover the log, and their rows fit together.

part of weatherlog

spec fn has_sure_start(log: [u8], at: Int) -> Bool {
  is_sound(log, at, :time) and at + 32 <= log.size
}

// The first place from `start` at which a record surely begins, or else the log's end.
spec fn next_sure_start(log: [u8], start: Int) -> Int {
  decreases max(log.size - start, 0)
  claim min(start, log.size) <= result <= log.size
  claim result == log.size or has_sure_start(log, result)
  claim every at in start..result { not has_sure_start(log, at) }

  if start >= log.size { return log.size }
  if has_sure_start(log, start) { start } else { next_sure_start(log, start + 1) }
}

// The sections follow each other with no gap or overlap, and none has more room than bytes.
spec fn are_adjacent(sections: [Section], log: [u8]) -> Bool {
  (every section in sections {
    is_stretch_of(section, log) and section.room <= section.end - section.start
  }) and every k in 1..sections.size { sections[k - 1].end == sections[k].start }
}

// They go from the log's start up to `end`.
spec fn cover(sections: [Section], log: [u8], end: Int) -> Bool {
  sections.size > 0
    and sections[0].start == 0
    and sections[sections.size - 1].end == end
    and are_adjacent(sections, log)
}

// What the survey makes of the stretch `from..to`. It's empty if no record surely begins there.
spec fn is_section_for(section: Section, log: [u8], from: Int, to: Int) -> Bool {
  start = if from == 0 { 0 } else { next_sure_start(log, from) }
  if start >= to { return section.start == section.end }
  section.start == start
    and section.end == next_sure_start(log, to)
    and section.room <= section.end - section.start
}

proof fn sections_cover(sections: [Section], log: [u8], size: Int, count: Int) {
  require 0 < size, 0 < log.size, 0 < count <= sections.size
  require every k in 0..count {
    is_section_for(sections[k], log, k * size, min((k + 1) * size, log.size))
  }

  decreases count
  claim cover(
    sections[..count].filter(section => section.start < section.end),
    log,
    next_sure_start(log, min(count * size, log.size)),
  )

  section = sections[count - 1]
  prove is_section_for(section, log, (count - 1) * size, min(count * size, log.size))
  prove sections[..count] == sections[..count - 1] + [section]
  if count > 1 {
    sections_cover(sections, log, size, count - 1)
    if section.start < section.end { sound_time_begins_row(log, section.start) }
  }
}
