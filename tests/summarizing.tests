// Summaries of one log.

import weatherlog { Range, Ranges, Undated, parse }
import ./helpers/logs { Mishap, mangled_log }
import ./helpers/summaries {
  Jotting, Length, Picks, PlainFigures, Shift, check_summary, jotted_log, log_at, outline,
  period_length, picked_ranges, plain,
}

test "a day has the figures of its own rows, in whatever order they come" {
  log = concat([
    "@29982239 T-0215,P101325;W00001\n@29980801 T-0010,P101325;W00002\n",
    "@29980800 T-0215,P101320;W00002\n@29982240 T+0100,P101300;W00000\n",
  ])

  summary = parse(log).summarize(:minutes(1440))
  expect outline(summary) == [(29_980_800, 29_982_240, 3), (29_982_240, 29_983_680, 1)]
  expect summary.undated == Undated {}

  day = summary.periods[0]
  expect plain(day.temperature) == PlainFigures {
    count: 3,
    gaps: 0,
    sum: -440,
    mean: -147,
    low: (-215, 29_980_800),
    high: (-10, 29_980_801),
  }

  expect plain(day.pressure) == PlainFigures {
    count: 3,
    gaps: 0,
    sum: 303_970,
    mean: 101_323,
    low: (101_320, 29_980_800),
    high: (101_325, 29_980_801),
  }

  expect plain(day.wind) == PlainFigures {
    count: 3,
    gaps: 0,
    sum: 5,
    mean: 2,
    low: (1, 29_982_239),
    high: (2, 29_980_800),
  }
}

test "damaged fields are gaps, a damaged time is undated, and a cut-off record counts nowhere" {
  log = concat([
    "@00000060 T-0001,P101325;W-----\r\n@0000006x T-9000,P10x325;W00500\n",
    "@00000062 ?T-0002,P101326;W-----\n@00000063 T+9x00,P1x1325;W-----\n@00000064 T+5000,P10",
  ])

  summary = parse(log).summarize(:minutes(60))
  expect outline(summary) == [(60, 120, 3)]
  expect summary.undated == Undated { rows: 1, temperatures: 1, pressures: 0, winds: 1 }

  hour = summary.periods[0]
  expect plain(hour.temperature)
    == PlainFigures { count: 2, gaps: 1, sum: -3, mean: -2, low: (-2, 62), high: (-1, 60) }
  expect plain(hour.pressure) == PlainFigures {
    count: 2,
    gaps: 1,
    sum: 202_651,
    mean: 101_326,
    low: (101_325, 60),
    high: (101_326, 62),
  }

  expect plain(hour.wind)
    == PlainFigures { count: 0, gaps: 3, sum: 0, mean: none, low: none, high: none }
}

test "days follow local time, and come earliest first after the clock resets" {
  summary = parse(log_at([29_981_099, 29_981_100, 0, 0])).summarize(:minutes(1440), shift: -300)
  expect outline(summary)
    == [(-1140, 300, 2), (29_979_660, 29_981_100, 1), (29_981_100, 29_982_540, 1)]
}

test "months and years follow local time and leap years" {
  readings = parse(log_at([30_591_299, 30_591_300]))
  expect outline(readings.summarize(:months, shift: 60))
    == [(30_549_540, 30_591_300, 1), (30_591_300, 30_635_940, 1)]
  expect outline(readings.summarize(:years, shift: 60)) == [(30_504_900, 31_031_940, 2)]
  expect outline(parse(log_at([68_450_000])).summarize(:months)) == [(68_418_720, 68_459_040, 1)]
}

test "a sum can be too large for a column" {
  summary = parse("@99999999 T-9999,P999999;W99999\n".repeat(3000)).summarize(:minutes(1_000_000))
  expect outline(summary) == [(99_000_000, 100_000_000, 3000)]

  pressure = summary.periods[0].pressure
  expect pressure.count == 3000 and pressure.sum == 2_999_997_000 and pressure.mean() == 999_999
}

test "an empty log has no periods" {
  summary = parse("").summarize(each(:minutes(1), :months, :years), each(-1440, 0, 1440))
  expect summary.periods.is_empty() and summary.undated == Undated {} and summary.rows == 0
}

test "a length or a shift that's out of range is refused, even for an empty log" {
  readings = parse(log_at(List.filled(each(0, 1), 5)))
  expect readings.summarize(:minutes(each(0, 1_000_001))) fails :bad_length
  expect readings.summarize(each(:minutes(60), :years), each(1441, -1441)) fails :bad_shift
}

fn check(log: [u8], length: Length, shift: Shift, ranges: Ranges) {
  readings = parse(log)
  summary = readings.summarize(period_length(length), shift, ranges)
  check_summary(summary, [readings], period_length(length), shift, ranges)
}

test "a summary is what the slow model says" (
  jottings: List<Jotting>,
  length: Length,
  shift: Shift,
  picks: Picks,
) {
  check(jotted_log(jottings), length, shift, each(Ranges {}, picked_ranges(picks)))
}

test "a mangled log's summary is what the slow model says" (
  mishaps: List<Mishap>,
  length: Length,
  shift: Shift,
  picks: Picks,
) {
  check(mangled_log(mishaps), length, shift, each(Ranges {}, picked_ranges(picks)))
}

test "a period with too many rows for one stretch is summarized as the slow model says" {
  jottings = List.filled_by(9000, n => Jotting {
    near: 2,
    minutes: u8(200 - n / 50),
    values: (u8(n % 5), u8(n % 7), u8(n / 4096)),
    damaged: if n % 1000 == 999 { 0b1111_1100 } else { 0 },
    strays: if n % 3 == 0 { 0b11_1111 } else { 0 },
  })

  range = each(Range {}, Range { lowest: 0, highest: 1 })
  check(jotted_log(jottings), :years, 0, Ranges {
    temperature: range,
    pressure: range,
    wind: range,
  })
}

test "a period that the cores share is summarized as the slow model says" {
  // Two years take turns, so each has a stretch for each of its rows.
  count = each(127, 128, 129, 130, 256, 258, 600)
  jottings = List.filled_by(count, n => Jotting {
    near: u8(2 + n % 2 * 2),
    minutes: u8(200 - n / 3),
    values: (u8(n % 5), u8(n % 7), u8(n / 128)),
    damaged: if n % 11 == 0 { 0b1111_1100 } else { 0 },
    strays: if n % 3 == 0 { 0b11_1111 } else { 0 },
  })

  check(jotted_log(jottings), :years, 0, Ranges { temperature: Range { lowest: -1 } })
}
