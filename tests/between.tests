// Logs with a few bytes between their records, or at either end.

import weatherlog { Damage, Field, Stray }
import ./logs { Row, parse_both, rows_in }

const a = "@29980800 T-0215,P101325;W00340\n"
const b = "@29980801 T+0500,P101324;W01200\n"
const a_row: Row = [29_980_800, -215, 101_325, 340]
const b_row: Row = [29_980_801, 500, 101_324, 1200]

test "a byte order mark and blank lines make no row" {
  mark: [u8; 3] = [0xef, 0xbb, 0xbf]
  readings = parse_both(concat([mark, a, "\r\n", b, "\n"]))
  expect rows_in(readings) == [a_row, b_row] and readings.damage.is_empty()
  expect readings.strays == [Stray { row: 0, offset: 0 }, Stray { row: 1, offset: 35 }]
  expect readings.cut_off_at == 69 and readings.is_settled()

  summary = readings.summarize(:months)
  expect summary.periods.map(period => (period.rows, period.rows_with_strays)) == [(2, 2)]
  expect summary.undated.rows == 0
}

test "a log of just a line feed is cut off" {
  expect parse_both("\n").row_count() == 0 and parse_both("\n").cut_off_at == 0
}

test "bytes that begin with @ are a torn record, however few they are" {
  readings = parse_both(a + "@299" + b)
  expect readings.row_count() == 3 and readings.strays.is_empty()
  expect readings.damage == Field.all.map(field => Damage { row: 1, field, offset: 36 })
  expect parse_both(a + "@\n").row_count() == 2 and parse_both(a + "@\n").cut_off_at is none
}

test "seven line feeds make a row" {
  readings = parse_both(a + "\n".repeat(7) + b)
  expect readings.row_count() == 3 and readings.strays.is_empty()
  expect readings.damage == Field.all.map(field => Damage {
    row: 1,
    field,
    offset: if field == :time { 32 } else { 39 },
  })

  expect parse_both(a + "\n".repeat(7)).row_count() == 2
}

test "a byte between records is part of a damaged field that's beside it" {
  after_wind = parse_both(a.replace("340", "3x0") + "\n" + b)
  expect after_wind.row_count() == 2 and after_wind.strays.is_empty()
  expect after_wind.damage == [Damage { row: 0, field: :wind, offset: 29 }]

  before_time = parse_both(a + "\n" + b.replace("801", "8x1"))
  expect before_time.row_count() == 2 and before_time.strays.is_empty()
  expect before_time.damage == [Damage { row: 1, field: :time, offset: 32 }]
}

test "bytes before a time count toward its record's 32" {
  early = parse_both(a + "\n" + b[..30])
  expect rows_in(early) == [a_row] and early.strays.is_empty() and early.cut_off_at == 32

  later = parse_both(a + "\n" + b[..31])
  windless: Row = [29_980_801, 500, 101_324, none]
  expect rows_in(later) == [a_row, windless] and not later.is_settled()
  expect later.strays == [Stray { row: 1, offset: 32 }]
}
