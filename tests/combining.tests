// Summaries of several logs.

import weatherlog { PeriodLength, Range, Ranges, Summary, parse }
import ./helpers/summaries {
  Jotting, Length, Picks, PlainFigures, Shift, check_summary, jotted_log, log_at, outline,
  period_length, picked_ranges, plain,
}

fn empty(length: PeriodLength, shift: Int = 0, ranges: Ranges = Ranges {}) -> Summary {
  parse("").summarize(length, shift, ranges)
}

test "two logs that share a period combine the same either way round" {
  a = parse("@00000005 T+0001,P101325;W00340\n@00000006 T+0002,P101325;W00340\n")
  b = parse("@00000003 T+0001,P101325;W00340\n@00000010 T+0009,P101325;W00340\n")
  both = a.summarize(:minutes(10)).combine(b.summarize(:minutes(10)))
  expect both == b.summarize(:minutes(10)).combine(a.summarize(:minutes(10)))
  expect outline(both) == [(0, 10, 3), (10, 20, 1)]
  expect plain(both.periods[0].temperature)
    == PlainFigures { count: 3, gaps: 0, sum: 4, mean: 1, low: (1, 3), high: (2, 6) }
}

test "a row with stray bytes is counted once as such, however its log is divided" {
  first = "@29980800 0000 T+3177,P098761;W01289\n"
  rest = concat([
    "@29980801 ?T+0500,?P101324;W01200\n@29980800 T-0215,P101325;W00340\n",
    "@30240000 T+3177,P098761;W01289\n@2998080x T+0500,?P101324;W01200\n",
  ])

  readings = parse(concat([first, rest]))
  expect readings.strays.map(stray => stray.offset) == [10, 47, 55, 152]

  whole = readings.summarize(:months)
  expect whole.periods.map(period => (period.rows, period.rows_with_strays)) == [(3, 2), (1, 0)]
  expect whole.periods[0].temperature.count == 3 and whole.periods[0].temperature.sum == 3462
  expect whole.undated.rows == 1 and whole.undated.rows_with_strays == 1

  (a, b) = (parse(first).summarize(:months), parse(rest).summarize(:months))
  expect a.combine(b) == whole == b.combine(a)
}

test "combining with an empty log's summary changes nothing" {
  summary = parse(log_at([5, 70]) + "@0000006x T-9000,P10x325;W00500\n".bytes).summarize(:months)
  expect summary.combine(empty(:months)) == summary == empty(:months).combine(summary)
}

test "summaries with different periods or shifts can't be combined, even if they're empty" {
  expect empty(:minutes(60)).combine(empty(:minutes(1440))) fails :different_periods
  expect empty(:months).combine(empty(:years)) fails :different_periods
  expect empty(:minutes(60), 0).combine(empty(:minutes(60), 60)) fails :different_periods
}

test "summaries with different ranges can't be combined, either way round" {
  range = Range { lowest: 0, highest: 9 }
  other = each(
    Range {},
    Range { lowest: 0 },
    Range { lowest: 1, highest: 9 },
    Range { lowest: 0, highest: 8 },
  )
  ranges = Ranges { temperature: range, pressure: range, wind: range }
  changed = each(
    Ranges { ..ranges, temperature: other },
    Ranges { ..ranges, pressure: other },
    Ranges { ..ranges, wind: other },
  )
  (a, b) = (empty(:years, 0, ranges), empty(:years, 0, changed))
  expect a.combine(b) fails :different_ranges
  expect b.combine(a) fails :different_ranges
  expect a.combine(empty(:months, 0, changed)) fails :different_periods
}

test "doubling a summary over and over stays exact, until it's refused" {
  var summary = parse("@99999999 T-9999,P999999;W99999\n").summarize(:years)
  for _ in 0..56 { summary = summary.combine(summary) }

  pressure = summary.periods[0].pressure
  expect pressure.count == 1 << 56 and pressure.sum == i128(1 << 56) * 999_999
  expect pressure.mean() == 999_999
  expect summary.combine(summary) fails :too_many_rows
}

test "doubling a summary's outliers over and over stays exact, until it's refused" {
  ranges = Ranges { wind: Range { highest: 25_000 } }
  var summary = parse("@99999999 T-9999,P999999;W99999\n").summarize(:years, 0, ranges)
  for _ in 0..56 { summary = summary.combine(summary) }

  expect summary.periods[0].wind.outliers == 1 << 56
  expect summary.combine(summary) fails :too_many_rows
}

test "three logs combine to the summary of all their rows, in any order" (
  jottings: (List<Jotting>, List<Jotting>, List<Jotting>),
  length: Length,
  shift: Shift,
  picks: Picks,
) {
  ranges = each(Ranges {}, picked_ranges(picks))
  logs = [jotted_log(jottings.0), jotted_log(jottings.1), jotted_log(jottings.2)]
  parts = logs.map(log => parse(log).summarize(period_length(length), shift, ranges))
  whole = parts[0].combine(parts[1]).combine(parts[2])
  check_summary(whole, logs.map(log => parse(log)), period_length(length), shift, ranges)
  expect whole == parts[2].combine(parts[0].combine(parts[1]))
  expect whole == parts[1].combine(parts[2]).combine(parts[0])
  expect whole == parse(logs[2] + logs[0] + logs[1]).summarize(period_length(length), shift, ranges)
}
