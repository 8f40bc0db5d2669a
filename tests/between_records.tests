// Logs with bytes between their records, or at either end.

import weatherlog { Damage, Field, Stray }
import ./helpers/lines { LineWithStrays, add_line, stray_run }
import ./helpers/logs { Row, parse_both, rows_for, rows_in, some_records, write }
import ./helpers/samples { record_a, record_b, row_a, row_b }

test "a byte order mark and blank lines make no row" {
  mark: [u8; 3] = [0xef, 0xbb, 0xbf]
  readings = parse_both(concat([mark, record_a, "\r\n", record_b, "\n"]))
  expect rows_in(readings) == [row_a, row_b] and readings.damage.is_empty()
  expect readings.strays == [Stray { row: 0, offset: 0 }, Stray { row: 1, offset: 35 }]
  expect readings.cut_off_at == 69 and readings.is_settled()

  summary = readings.summarize(:months)
  expect summary.periods.map(period => (period.rows, period.rows_with_strays)) == [(2, 2)]
  expect summary.undated.rows == 0
}

// A run that's between records can't begin with @.
fn run_between(drawn: [u16]) -> List<u8> {
  run = stray_run(drawn)
  if run.first() == '@' { [] } else { run }
}

test "up to six bytes between records, or at either end, make no row" (
  lines: List<(List<u16>, LineWithStrays)>,
  last: List<u16>,
) {
  var log = List<u8>(), strays = List<Stray>()
  for row, (before, drawn) in lines {
    if not run_between(before).is_empty() { strays.push(Stray { row, offset: log.size }) }
    log.extend(run_between(before))
    strays.append(add_line(edit log, drawn, row))
  }

  readings = parse_both(log + run_between(last))
  expect rows_in(readings) == rows_for(lines.map(((_, drawn)) => drawn.line.record))
  expect readings.strays == strays and readings.damage.is_empty()
  expect readings.cut_off_at == if run_between(last).is_empty() { none } else { log.size }
}

test "a log of just a line feed is cut off" {
  expect parse_both("\n").row_count() == 0 and parse_both("\n").cut_off_at == 0
}

test "bytes that begin with @ are a torn record, however few they are" {
  readings = parse_both(record_a + "@299" + record_b)
  expect readings.row_count() == 3 and readings.strays.is_empty()
  expect readings.damage == Field.all.map(field => Damage { row: 1, field, offset: 36 })
  expect parse_both(record_a + "@\n").row_count() == 2
    and parse_both(record_a + "@\n").cut_off_at is none
}

test "seven line feeds after a record make a row" {
  readings = parse_both(record_a + "\n".repeat(7) + record_b)
  expect readings.row_count() == 3 and readings.strays.is_empty()
  expect readings.damage == Field.all.map(field => Damage {
    row: 1,
    field,
    offset: if field == :time { 32 } else { 39 },
  })

  expect parse_both(record_a + "\n".repeat(7)).row_count() == 2
}

test "seven or more bytes between records make rows with no values" {
  records = some_records(18)
  sound = write(records)
  count = each(7..80)
  readings = parse_both(sound[..64] + List.filled(count, u8(0)) + sound[64..])
  empty: Row = [none, none, none, none]
  expect rows_in(readings).filter(row => row != empty) == rows_for(records)
  expect readings.damage[0] == Damage { row: 2, field: :time, offset: 64 }
  expect readings.damage.size == 4 * (readings.row_count() - records.size)
}

test "a byte between records is part of a damaged field that's beside it" {
  after_wind = parse_both(record_a.replace("340", "3x0") + "\n" + record_b)
  expect after_wind.row_count() == 2 and after_wind.strays.is_empty()
  expect after_wind.damage == [Damage { row: 0, field: :wind, offset: 29 }]

  before_time = parse_both(record_a + "\n" + record_b.replace("801", "8x1"))
  expect before_time.row_count() == 2 and before_time.strays.is_empty()
  expect before_time.damage == [Damage { row: 1, field: :time, offset: 32 }]
}

test "bytes before a time count toward its record's 32" {
  early = parse_both(record_a + "\n" + record_b[..30])
  expect rows_in(early) == [row_a] and early.strays.is_empty() and early.cut_off_at == 32

  later = parse_both(record_a + "\n" + record_b[..31])
  windless: Row = [29_980_801, 500, 101_324, none]
  expect rows_in(later) == [row_a, windless] and not later.is_settled()
  expect later.strays == [Stray { row: 1, offset: 32 }]
}

test "a # before a record is a stray byte, and the record still counts" {
  readings = parse_both(record_a + "#" + record_b)
  expect rows_in(readings) == [row_a, row_b] and readings.damage.is_empty()
  expect readings.strays == [Stray { row: 1, offset: 32 }]

  january = readings.summarize(:months).periods[0]
  expect january.temperature.count == 2 and january.temperature.sum == 285
  expect january.rows_with_strays == 1
}

test "a header line makes an undated row with no values" {
  readings = parse_both("time,temp,pressure,wind\n" + record_a + record_b)
  empty: Row = [none, none, none, none]
  expect rows_in(readings) == [empty, row_a, row_b] and readings.strays.is_empty()
  expect readings.damage.map(damage => (damage.row, damage.offset))
    == [(0, 0), (0, 10), (0, 17), (0, 24)]

  summary = readings.summarize(:months)
  expect summary.periods.map(period => period.rows) == [2] and summary.undated.rows == 1
}
