// Reads a log's sections on all cores, and puts what they find together.

part of weatherlog

// How a log is divided up. Tests pass small sizes, so that a short log takes a long one's paths.
data Sizes {
  // About how many bytes a core reads at a time.
  section: Size where it > 0 = 1 << 20,

  // The survey counts a stretch of up to this many records, if it's in doubt, and halves a longer
  // one.
  leap: Size where it > 0 = 128,
}

fn parse_with(log: [u8], sizes: Sizes) -> Readings {
  var sections = survey(log, sizes)

  // If a guess was wrong, the first pass finds the right counts for a second.
  loop {
    rows = room_for(sections)
    margin = margin_for(rows)
    var cells = List.filled(margin + 4 * rows, i32(0))
    cells[margin..].edit_split(2 * rows, (edit front, edit back) => {
      read_sections<max_halvings>(
        log,
        edit sections,
        edit front[..rows],
        edit front[rows..],
        edit back[..rows],
        edit back[rows..],
      )
    })

    if sections.all(section => section.rows == section.room) {
      end = sections[sections.size - 1].rows_end
      cut_off_at: Size? = if end < log.size { end } else { none }
      return Readings { cells, rows, damage: list_damage(sections), cut_off_at }
    }

    for edit section in sections { section.room = section.rows }
  }
}

fn room_for(sections: [Section]) -> Size { sections.sum(section => section.room) }

// That makes up to 1,024 shares of the work, which is plenty for any number of cores.
const max_halvings = 10

// Reads the sections on all cores. Halving them keeps each core in one part of the columns for as
// long as it can be, so that two seldom wait for the same new page of memory. Each number of
// `halvings` is built as a function of its own, since a recursion can't be proved not to panic.
fn read_sections<halvings>(
  log: [u8],
  edit sections: [Section],
  edit times: [i32],
  edit temperatures: [i32],
  edit pressures: [i32],
  edit winds: [i32],
) {
  if halvings > 0 {
    if sections.size > 1 {
      half = sections.size / 2
      rows = room_for(sections[..half])
      read_halves<halvings - 1>(
        log,
        edit sections[..half],
        edit times[..rows],
        edit temperatures[..rows],
        edit pressures[..rows],
        edit winds[..rows],
        edit sections[half..],
        edit times[rows..],
        edit temperatures[rows..],
        edit pressures[rows..],
        edit winds[rows..],
      )
      return
    }
  }

  var row: Size = 0
  for edit section in sections {
    end = row + section.room
    section.read_into(
      log,
      edit times[row..end],
      edit temperatures[row..end],
      edit pressures[row..end],
      edit winds[row..end],
    )
    row = end
  }
}

// Two closures can't edit parts of one slice, so each part needs a name of its own.
fn read_halves<halvings>(
  log: [u8],
  edit sections: [Section],
  edit times: [i32],
  edit temperatures: [i32],
  edit pressures: [i32],
  edit winds: [i32],
  edit later_sections: [Section],
  edit later_times: [i32],
  edit later_temperatures: [i32],
  edit later_pressures: [i32],
  edit later_winds: [i32],
) {
  _ = parallel.both_complete(
    () => read_sections<halvings>(
      log,
      edit sections,
      edit times,
      edit temperatures,
      edit pressures,
      edit winds,
    ),
    () => read_sections<halvings>(
      log,
      edit later_sections,
      edit later_times,
      edit later_temperatures,
      edit later_pressures,
      edit later_winds,
    ),
  )
}

fn list_damage(sections: [Section]) -> List<Damage> {
  if sections.all(section => section.runs.is_empty()) { return [] }

  var bounds: List<Int> = [0], first_rows: List<Size> = [0]
  for k, section in sections {
    bounds.push(bounds[k] + section.damage_count())
    first_rows.push(first_rows[k] + section.rows)
  }

  var damage = List.filled(bounds[sections.size], Damage { row: 0, field: :time, offset: 0 })
  parallel.parts(
    edit damage,
    bounds,
    (k, edit part) => sections[k].write_damage(first_rows[k], edit part),
  )
  damage
}
