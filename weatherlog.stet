// Turns a weather logger's fixed-width text into columns of integers, and reports the fields that
// were damaged.

pub module

import arrays
import hint
import masks

part layout, meaning, promises, readings, plain, vector, record, section, survey

// Reads a log. It never fails, since whatever is wrong with the log is reported in the result.
pub fn parse(log: [u8]) -> Readings {
  tested claim same as parse_plain

  parse_with(log, leap_records)
}

// Tests pass a short leap, so that a small log takes the same paths as a large one.
fn parse_with(log: [u8], leap: Size) -> Readings {
  require leap > 0

  var section = Section { start: 0, end: log.size, room: guess_rows(log, 0, log.size, leap) }

  // If the guess was wrong, the first pass finds the right count for a second.
  loop {
    rows = section.room
    var cells = List.filled(4 * rows, i32(0))
    cells.edit_split(2 * rows, (edit front, edit back) => {
      section.read_into(
        log,
        edit front[..rows],
        edit front[rows..],
        edit back[..rows],
        edit back[rows..],
      )
    })

    if section.rows == section.room {
      var damage = List.filled(section.damage_count(), Damage { row: 0, field: :time, offset: 0 })
      section.write_damage(0, edit damage)
      cut_off_at: Size? = if section.rows_end < log.size { section.rows_end } else { none }
      return Readings { cells, damage, cut_off_at }
    }

    section.room = section.rows
  }
}
