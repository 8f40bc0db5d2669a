// Logs that are read while they grow. A file that's replaced is left to examples/follower.tests.

import weatherlog { Damage, Stray }
import ./helpers/logs { Mishap, Row, mangled_log, parse_both, rows_in, some_records, write }

// Looks at a log when it has each of these sizes, and goes on from each settled result.
fn check_following(log: [u8], sizes: [Int]) {
  var from = 0, kept_rows = List<Row>(), kept_damage = List<Damage>(), kept_strays = List<Stray>()
  for size in sizes {
    readings = parse_both(log[from..size])
    rows = kept_rows + rows_in(readings)
    damage = kept_damage + readings.damage.map(report => Damage {
      ..report,
      row: kept_rows.size + report.row,
      offset: from + report.offset,
    })

    strays = kept_strays + readings.strays.map(stray => Stray {
      row: kept_rows.size + stray.row,
      offset: from + stray.offset,
    })

    whole = parse_both(log[..size])
    expect rows == rows_in(whole) and damage == whole.damage and strays == whole.strays
    expect readings.cut_off_at.map(offset => from + offset) == whole.cut_off_at
    if readings.is_settled() {
      (kept_rows, kept_damage, kept_strays) = (rows, damage, strays)
      from += readings.cut_off_at else size - from
    }
  }
}

test "following a mangled log gives what one parse does" (mishaps: List<Mishap>, steps: List<u8>) {
  log = mangled_log(mishaps)
  var sizes = List<Int>()
  for step in steps { sizes.push(min((sizes.last() else 0) + step, log.size)) }
  check_following(log, sizes + [log.size])
}

test "following a log past a tear, a stray byte or a carriage return gives what one parse does" {
  sound = write(some_records(5))
  log = concat([sound[..each(32, 45, 59, 63)], each("", "?", "\r\n", "x\n"), sound[64..]])
  check_following(log, List.filled_by(log.size + 1, size => size))
}

test "following a log past stray bytes between fields gives what one parse does" {
  sound = write(some_records(3)).replace("\n", each("\n", "\r\n"))
  log = sound.replace("P", each("?P", "\nP", "PPPPPPP")).replace("W", each("W", "\r\nW"))
  check_following(log, List.filled_by(log.size + 1, size => size))
}

test "following a log past bytes between records, or at either end, gives what one parse does" {
  between = each("\n", "\r\n", "?????\n", "??????\n", "@\n", "?@")
  log = concat([between, write(some_records(3)).replace("\n", "\n{between}")])
  check_following(log, List.filled_by(log.size + 1, size => size))
}

test "a log is settled unless its last row is damaged" {
  sound = write(some_records(3))
  for size in 0..=sound.size { expect parse_both(sound[..size]).is_settled() }
  for offset in 0..sound.size {
    var log = sound + "@2998".bytes
    log[offset] = '?'
    expect parse_both(log).is_settled() == (offset < 64)
  }
}

// These two are why `cut_off_at` isn't enough by itself.
test "going on after a torn record would lose the time that had half arrived" {
  log = "@29980800 T-0215,P101325;W0@29980801 T+0003,P101324;W01200\n"
  early = parse_both(log[..34])
  expect early.cut_off_at == 32 and not early.is_settled()
  expect parse_both(log[32..]).get(0, :time) is none
  expect parse_both(log).get(1, :time) == 29_980_801
}

test "going on after a wind speed that gained bytes would add stray ones, or an empty row" {
  (added, rows, strays) = each(("x", 2, 1), ("x@", 3, 0))
  log = "@29980800 T-0215,P101325;W00340{added}\n@29980801 T+0003,P101324;W01200x\n"
  (early, later) = (parse_both(log[..36]), parse_both(log[32..]))
  expect early.cut_off_at == 32 and not early.is_settled()
  expect early.row_count() + later.row_count() == rows and later.strays.size == strays
  expect parse_both(log).row_count() == 2 and parse_both(log).strays.is_empty()
}
