// Reads a log's sections on all cores, and puts what they find together.

part of weatherlog

// How a log is divided up. Tests pass small sizes, so that a short log takes a long one's paths.
data Sizes {
  // About how many bytes a core reads at a time.
  section: Size where it > 0 = 1 << 20,

  // The survey counts a piece of up to this many records, if it's in doubt, and halves a longer
  // one.
  leap: Size where it > 0 = 128,
}

fn parse_with(log: [u8], sizes: Sizes) -> Readings {
  claim is_reading_of(result, log) and has_blank_margin(result)
  claim never panics
  claim terminates

  var sections = survey(log, sizes)

  // If a guess was wrong, the first pass finds the right counts for a second.
  loop {
    invariant cover(sections, log, log.size)

    // Once the counts are right, the next pass is the last.
    decreases Int(not have_exact_room(sections, log))

    spec guessed = sections
    proof rooms_add_up(sections, log, sections.size)
    rows = room_for(sections)
    margin = margin_for(rows)
    var cells = List.filled(margin + 4 * rows, i32(0))
    cells[margin..].edit_split(2 * rows, (edit front, edit back) => {
      read_sections<max_halvings>(
        log,
        edit sections,
        edit front[..rows],
        edit front[rows..],
        edit back[..rows],
        edit back[rows..],
      )
    })

    prove have_exact_room(guessed, log) == sections.all(section => section.rows == section.room)
    if sections.all(section => section.rows == section.room) {
      end = sections[sections.size - 1].rows_end
      cut_off_at: Size? = if end < log.size { end } else { none }
      (damage, strays) = (list_damage(sections, log), list_strays(sections, log))
      proof strays_are_true(log, total_rows(log))
      return Readings { cells, rows, damage, strays, cut_off_at }
    }

    prove every section in sections { section.rows <= section.end - section.start } by {
      rows_take_bytes(log, section.start, section.end)
    }

    for edit section in sections { section.room = section.rows }
    prove have_exact_room(sections, log)
  }
}

fn room_for(sections: [Section]) -> Size {
  proved require total_room(sections) <= 1 << 48
  claim result == total_room(sections)
  claim never panics

  sections.sum(section => section.room)
}

// That makes up to 1,024 shares of the work, which is plenty for any number of cores.
const max_halvings = 10

// Reads the sections on all cores. Halving them keeps each core in one part of the columns for as
// long as it can be, so that two seldom wait for the same new page of memory. Each number of
// `halvings` is built as a function of its own, since a recursion can't be proved not to panic.
//
// The columns go as four parameters from here on. Each core edits its own part of all four, and a
// record can't hold an `edit` slice. Rows that a section kept to itself would have to be copied.
fn read_sections<halvings>(
  log: [u8],
  edit sections: [Section],
  edit times: [i32],
  edit temperatures: [i32],
  edit pressures: [i32],
  edit winds: [i32],
) {
  spec before = old sections
  proved require can_read(sections, log, [times, temperatures, pressures, winds])
  claim are_read(before, sections, log)
  claim are_filled(before, log, [times, temperatures, pressures, winds])

  spec first = rows_before(log, before[0].start)
  if halvings > 0 {
    if sections.size > 1 {
      half = sections.size / 2
      proof rooms_add_up(sections, log, half)
      rows = room_for(sections[..half])
      read_halves<halvings - 1>(
        log,
        edit sections[..half],
        edit times[..rows],
        edit temperatures[..rows],
        edit pressures[..rows],
        edit winds[..rows],
        edit sections[half..],
        edit times[rows..],
        edit temperatures[rows..],
        edit pressures[rows..],
        edit winds[rows..],
      )
      return
    }
  }

  var row: Size = 0
  for _done, edit section in sections {
    invariant row == total_room(before[.._done]) and sections[_done..] == before[_done..]
    invariant if have_exact_room(before, log) {
      has_cells([times, temperatures, pressures, winds], log, first, row)
    }

    proof rooms_add_up(before, log, _done + 1)
    end = row + section.room
    section.read_into(
      log,
      edit times[row..end],
      edit temperatures[row..end],
      edit pressures[row..end],
      edit winds[row..end],
    )

    row = end
  }
}

// Reads two sets of sections at once. Two closures can't edit parts of one slice, so this is only
// here to give each part a name of its own.
fn read_halves<halvings>(
  log: [u8],
  edit sections: [Section],
  edit times: [i32],
  edit temperatures: [i32],
  edit pressures: [i32],
  edit winds: [i32],
  edit later_sections: [Section],
  edit later_times: [i32],
  edit later_temperatures: [i32],
  edit later_pressures: [i32],
  edit later_winds: [i32],
) {
  proved require can_read(sections, log, [times, temperatures, pressures, winds])
  proved require can_read(later_sections, log, [
    later_times,
    later_temperatures,
    later_pressures,
    later_winds,
  ])
  claim are_read(old sections, sections, log) and are_read(old later_sections, later_sections, log)
  claim are_filled(old sections, log, [times, temperatures, pressures, winds])
  claim are_filled(old later_sections, log, [
    later_times,
    later_temperatures,
    later_pressures,
    later_winds,
  ])

  _ = parallel.both_complete(
    () => read_sections<halvings>(
      log,
      edit sections,
      edit times,
      edit temperatures,
      edit pressures,
      edit winds,
    ),
    () => read_sections<halvings>(
      log,
      edit later_sections,
      edit later_times,
      edit later_temperatures,
      edit later_pressures,
      edit later_winds,
    ),
  )
}

fn list_damage(sections: [Section], _log: [u8]) -> List<Damage> {
  proved require cover(sections, _log, _log.size)
  proved require every section in sections { is_read(section, _log, section.rows) }
  claim result == reports_before(_log, _log.size)

  if sections.all(section => section.findings.streaks.is_empty()) {
    proof no_streaks_no_damage(sections, _log, sections.size)
    return []
  }

  var bounds: List<Int> = [0], first_rows: List<Size> = [0]
  for k, section in sections {
    invariant are_edges(bounds, first_rows, sections, _log, k)

    proof damage_is_listed(sections, _log, k)
    bounds.push(bounds[k] + section.findings.damage_count())
    first_rows.push(first_rows[k] + section.rows)
  }

  spec whole = reports_before(_log, _log.size)
  prove every k in 0..sections.size {
    is_part_of(whole, bounds[k], bounds[k + 1], sections[k].findings.streaks, first_rows[k])
  } by {
    damage_is_listed(sections, _log, k)
  }

  write_all_damage(sections, bounds, first_rows, proof_only(whole))
}

// Writes each section's reports between its two `bounds`, on all cores.
fn write_all_damage(
  sections: [Section],
  bounds: [Int],
  first_rows: [Size],
  whole: ProofOnly<List<Damage>>,
) -> List<Damage> {
  proved require bounds.size == first_rows.size == sections.size + 1
  proved require bounds[0] == 0 and bounds[sections.size] == whole.size
  proved require every k in 0..sections.size {
    is_part_of(whole, bounds[k], bounds[k + 1], sections[k].findings.streaks, first_rows[k])
  }

  claim result == whole
  claim never panics

  var damage = List.filled(bounds[sections.size], Damage { row: 0, field: :time, offset: 0 })
  parallel.parts(edit damage, bounds, (k, edit part) => {
    // The earlier sections have written theirs.
    invariant damage.size == whole.size and damage[..bounds[k]] == whole[..bounds[k]]

    sections[k].findings.write_damage(first_rows[k], edit part)
  })

  damage
}

fn list_strays(sections: [Section], _log: [u8]) -> List<Stray> {
  proved require cover(sections, _log, _log.size)
  proved require every section in sections { is_read(section, _log, section.rows) }
  claim result == strays_in(_log, 0, total_rows(_log))

  var strays = List<Stray>(), first_row: Size = 0
  for _done, section in sections {
    invariant first_row == rows_before(_log, edge(sections, _done))
    invariant strays == strays_in(_log, 0, first_row)

    proof strays_are_listed(sections, _log, _done)
    spec earlier = strays
    for _count, stray in section.findings.strays {
      invariant strays
        == earlier + section.findings.strays[.._count].map(own => moved_stray(own, first_row, 0))

      strays.push(Stray { ..stray, row: first_row + stray.row })
    }

    first_row += section.rows
  }

  strays
}
