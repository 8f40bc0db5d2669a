// What the parsers promise about a whole log, in the words that `draft_plainly`'s claims use.

part of weatherlog

// What a caller sees of the readings is just what's in the draft.
spec fn holds_draft(readings: Readings, draft: Draft) -> Bool {
  readings.row_count() == draft.row_count()
    and readings.damage == draft.damage
    and readings.cut_off_at == draft.cut_off_at
    and every field: Field { readings.column(field) == draft.columns[Int(field)] }
}

// The numbers of all the sound fields of one kind that begin before `end`, at any offset.
spec fn sound_values(log: [u8], end: Int, field: Field) -> [Int] {
  decreases max(end, 0)

  if end <= 0 { return [] }
  earlier = sound_values(log, end - 1, field)
  if is_sound(log, end - 1, field) { earlier + [spelled(log, end - 1, field)] } else { earlier }
}

// Apart from their gaps, the columns hold just the sound fields that begin before `end`, in order.
spec fn has_just_sound_values(draft: Draft, log: [u8], end: Int) -> Bool {
  every field: Field {
    draft.columns[Int(field)].filter(value => value != missing) == sound_values(log, end, field)
  }
}

// Each gap in a column has one report, and nothing else has any.
spec fn reports_just_gaps(draft: Draft) -> Bool {
  every field: Field {
    column = draft.columns[Int(field)]
    every row: Int {
      is_gap = 0 <= row < column.size and column[row] == missing
      draft.damage.count(damage => damage.row == row and damage.field == field) == Int(is_gap)
    }
  }
}

spec fn has_rows(draft: Draft, count: Int) -> Bool {
  every field: Field { draft.columns[Int(field)].size == count }
}

// No sound field is out of its place. That's so of a log that's been garbled but has lost or gained
// no bytes, unless the noise itself spells a field.
spec fn is_in_step(log: [u8]) -> Bool {
  every at in 0..log.size {
    every field: Field {
      if is_sound(log, at, field) { at % 32 == place(field) }
    }
  }
}

// That asks nothing that an undamaged log doesn't meet.
pub proof fn a_sound_log_is_in_step(log: [u8]) {
  require log.size % 32 == 0, are_sound_records(log, 0, log.size / 32)
  claim is_in_step(log)
}

// In the first `count` rows, each cell depends only on the bytes in its own place.
spec fn has_rows_in_place(draft: Draft, log: [u8], count: Int) -> Bool {
  every field: Field {
    column = draft.columns[Int(field)]
    count <= column.size
      and every row in 0..count { column[row] == cell_at(log, 32 * row + place(field), field) }
  }
}

// Each report on the first `count` rows points inside its own field.
spec fn has_reports_in_place(draft: Draft, count: Int) -> Bool {
  every damage in draft.damage {
    start = 32 * damage.row + place(damage.field)
    damage.row >= count or start <= damage.offset < start + width(damage.field)
  }
}

// In a log that's in step, a field ends where it should, unless it runs into the end of the log.
spec fn ends_in_place(log: [u8], usual_end: Int, end: Int) -> Bool {
  end == min(usual_end, log.size) or (end == log.size <= usual_end + 6 and log.last() == '\n')
}

// What's known of a log that's in step, once it has been read up to `at`.
spec fn is_read_in_place(draft: Draft, log: [u8], at: Int) -> Bool {
  if not has_rows_in_place(draft, log, at / 32) or not has_reports_in_place(draft, log.size / 32) {
    return false
  }

  if at < log.size { return at == 32 * draft.columns[0].size }
  log.size % 32 == 0 or log.last() == '\n' or draft.cut_off_at == log.size / 32 * 32
}

proof fn no_values_between(log: [u8], start: Int, end: Int) {
  require 0 <= start <= end,
    every at in start..end {
      every field: Field { not is_sound(log, at, field) }
    }

  claim every field: Field {
    sound_values(log, end, field) == sound_values(log, start, field)
  }
}

// No other field begins inside a sound one, so stepping over it passes just its own value.
proof fn one_value_in(log: [u8], start: Int, field: Field) {
  require is_sound(log, start, field)
  claim every other: Field {
    sound_values(log, start + width(field), other)
      == sound_values(log, start, other)
        + if other == field { [spelled(log, start, field)] } else { [] }
  }
}
