// The plain parser, which reads one character at a time, and defines what a log means.

part of weatherlog

// Reads a log one character at a time. `parse` gives the same result.
pub fn parse_plain(log: [u8]) -> Readings {
  claim never panics
  claim terminates
  claim is_reading_of(result, log) and has_blank_margin(result)
  claim keeps_promises(result, log) by { reading_keeps_promises(result, log) }

  proof strays_are_true(log, total_rows(log))
  draft_plainly(log).finish()
}

// Readings that are still growing, so that each column needs a list of its own.
type Draft {
  columns: [List<i32>; 4],
  damage: List<Damage> = [],
  strays: List<Stray> = [],
  cut_off_at: Size? = none,
}

// The draft has just the log's first `rows` rows, and their reports.
spec fn is_draft_of(draft: Draft, log: [u8], rows: Int) -> Bool {
  draft.damage == reports(log, 0, rows)
    and draft.strays == strays_in(log, 0, rows)
    and every field: Field {
      column = draft.columns[Int(field)]
      column.size == rows and holds_cells(column, field, log, 0, rows)
    }
}

// Returns empty columns, with room for the records of a log of this many bytes.
fn Draft.with_room_for(log_size: Size) -> Draft {
  var draft = Draft { columns: [[], [], [], []] }
  for edit column in draft.columns { column.reserve(log_size / record_size) }
  draft
}

fn Draft.row_count(self) -> Size { @columns[0].size }

fn Draft.finish(take self) -> Readings {
  // As a `proved require`, this would stop an importer's claims from naming `parse_plain`.
  require every stray in @strays { stray.row < @row_count() }
  claim result.row_count() == @row_count()
  claim result.damage == @damage and result.strays == @strays and result.cut_off_at == @cut_off_at
  claim if every field: Field { @columns[Int(field)].size == @row_count() } {
    has_blank_margin(result) and every field: Field { result.column(field) == @columns[Int(field)] }
  }

  rows = @row_count()
  var cells = List.filled(margin_for(rows), i32(0))
  cells.reserve_exact(4 * rows)

  // Each column is freed as soon as it's been copied.
  Draft { columns, damage, strays, cut_off_at } = take self
  var rest = columns
  cells.append(rest[0].take())
  cells.append(rest[1].take())
  cells.append(rest[2].take())
  cells.append(rest[3].take())
  Readings { cells, rows, damage, strays, cut_off_at }
}

fn draft_plainly(log: [u8]) -> Draft {
  claim is_draft_of(result, log, total_rows(log))
  claim (result.cut_off_at is none) == (row_start(log, total_rows(log)) == log.size)
  claim (result.cut_off_at else log.size) == row_start(log, total_rows(log))

  var draft = Draft.with_room_for(log.size), at: Size = 0
  while at < log.size {
    spec rows = draft.columns[0].size

    invariant is_draft_of(draft, log, rows) and rows <= total_rows(log)
    invariant if draft.cut_off_at is some(end) {
      end == row_start(log, rows) and not has_row(log, rows) and end < at == log.size
    } else {
      at == row_start(log, rows)
    }

    decreases log.size - at

    at = draft.add_record(log, at)
  }

  draft
}

// Reads the record that begins at `start`, and returns where the next one begins.
fn Draft.add_record(edit self, log: [u8], start: Size) -> Size {
  require start < log.size
  claim start < result <= log.size

  spec rows = (old @columns)[0].size
  claim if makes_row(log, start) {
    result == record_end(log, start) and @cut_off_at == old @cut_off_at
  } else {
    result == log.size and @cut_off_at == start
  }

  claim if is_draft_of(old self, log, rows) and start == row_start(log, rows) {
    is_draft_of(self, log, rows + Int(makes_row(log, start)))
  }

  if is_cut_off(log, start) {
    @cut_off_at = start
    return log.size
  }

  row = @row_count()
  var at = @add_field(log, start, row, :time)
  at = @add_field(log, at, row, :temperature)
  at = @add_field(log, at, row, :pressure)
  at = @add_field(log, at, row, :wind)
  prove every field: Field {
    @columns[Int(field)]
      == (old @columns)[Int(field)] + [cell_at(log, field_start(log, start, field), field)]
  }

  prove if start == row_start(log, row) { @damage == old @damage + row_reports(log, row) }
  prove if start == row_start(log, row) { @strays == old @strays + row_strays(log, row) }

  prove if start == row_start(log, row) {
    every field: Field {
      @columns[Int(field)] == (old @columns)[Int(field)] + [cell(log, row, field)]
    }
  }

  at
}

// Reads the field that should begin at `due`, and returns where the next one should. It's inline,
// as `read_field` is, so that each call is built for its own field's pattern.
inline fn Draft.add_field(edit self, log: [u8], due: Size, row: Size, field: Field) -> Size {
  spec start = past_strays(log, due, field)
  require due <= log.size
  claim due <= result <= log.size and @cut_off_at == old @cut_off_at
  claim result == field_end(log, start, field)
  claim @damage == old @damage + field_reports(log, start, row, field)
  claim @strays == old @strays + field_strays(log, due, row, field)
  claim every other: Field {
    @columns[Int(other)]
      == (old @columns)[Int(other)] + if other == field { [cell_at(log, start, field)] } else { [] }
  }

  match read_field(log, due, field) {
    :number(value) => {
      @columns[Int(field)].push(value)
      usual_end_of(log, due, field)
    }
    :wrong_at(offset) => {
      end = end_of_damage(log, due, field)
      if can_be_stray(log[due..end], field) and read_field(log, end, field) is :number(value) {
        @columns[Int(field)].push(value)
        @strays.push(Stray { row, offset: due })
        return usual_end_of(log, end, field)
      }

      @columns[Int(field)].push(missing)
      @damage.push(Damage { row, field, offset })
      end
    }
  }
}

// Whether these bytes are stray, and not a damaged field, if a sound `field` follows them.
fn can_be_stray(bytes: [u8], field: Field) -> Bool {
  bytes.size <= max_added_bytes and not (field == :time and is_torn_record(bytes))
}

// Bytes that come where a record should, and aren't a whole one, are a torn record if they begin as
// one does. That's so however few they are.
fn is_torn_record(bytes: [u8]) -> Bool { bytes.first() == '@' }

// Returns where a damaged field ends. It may have lost or gained bytes, so it ends where a sound
// field of any kind begins, or at its usual width if none is near. That's `start` itself if the
// field is absent, as when the logger lost power and began a new record. A line feed that's the
// log's last byte ends it too, if that's as near, since no field can follow to mark the end.
fn end_of_damage(log: [u8], start: Size, field: Field) -> Size {
  require start <= log.size
  claim start <= result <= log.size
  claim if not is_sound(log, start, field) { result == field_end(log, start, field) }

  usual_end = usual_end_of(log, start, field)
  latest_end = usual_end + max_added_bytes
  for at in start..min(latest_end + 1, log.size) {
    // An importer proves this again without proofs/found, so it mustn't need a long search.
    invariant at <= next_sound(log, start, latest_end + 1)

    if begins_sound_field(log, at) { return at }
  }

  if log.size <= latest_end and ends_its_line(log) { log.size } else { min(usual_end, log.size) }
}

// Whether the rest of the log, from `start`, may be a record that's still being written. If so, it
// makes no row.
inline fn is_cut_off(log: [u8], start: Size) -> Bool {
  require start < log.size
  claim result == not makes_row(log, start)

  rest = log[start..]
  if has_record_size(rest) or has_own_line_feed(rest) { return false }
  not (is_torn_record(rest) and ends_its_line(rest))
}

// Whether these are a record's worth of bytes. A carriage return at the log's end doesn't count,
// since its line feed may be yet to come.
inline fn has_record_size(rest: [u8]) -> Bool {
  claim result == (32 <= counted_size(rest))

  rest.size > record_size or (rest.size == record_size and rest.last() != '\r')
}

// A short record that reached its line feed has lost bytes, but wasn't cut off, even if the next
// one was. A line feed in its first few bytes doesn't count. That one may be stray, or left over
// from a field that gained some, and no sound field fits before it.
fn has_own_line_feed(rest: [u8]) -> Bool { rest[min(max_added_bytes, rest.size)..].has('\n') }

fn ends_its_line(bytes: [u8]) -> Bool { bytes.last() == '\n' }

fn begins_sound_field(log: [u8], at: Size) -> Bool {
  require at < log.size
  claim result == any field: Field { is_sound(log, at, field) }

  // The first test only saves time.
  Field.all.any(field => log[at] == field.pattern[0] and read_field(log, at, field) is :number(_))
}
