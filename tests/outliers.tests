// Summaries with believable ranges.

import weatherlog { Field, Range, RangeError, Ranges, Undated, parse }
import ./helpers/logs { Record, write }
import ./helpers/samples { glitched_log }
import ./helpers/summaries { PlainFigures, outline, plain }

const earthly = Ranges { temperature: Range { lowest: -4000, highest: 5000 } }

test "an outlier stays out of its field's figures, and the rest of its row counts" {
  summary = parse(glitched_log).summarize(:minutes(60), ranges: earthly)
  expect outline(summary) == [(60, 120, 3)]

  hour = summary.periods[0]
  expect plain(hour.temperature) == PlainFigures {
    count: 2,
    gaps: 0,
    outliers: 1,
    sum: 425,
    mean: 213,
    low: (210, 60),
    high: (215, 62),
  }

  expect hour.pressure.count == 3 and hour.pressure.outliers == 0 and hour.pressure.sum == 303_978
}

test "with no range, every sound reading is believed" {
  summary = parse(glitched_log).summarize(:minutes(60))
  expect plain(summary.periods[0].temperature) == PlainFigures {
    count: 3,
    gaps: 0,
    outliers: 0,
    sum: 8925,
    mean: 2975,
    low: (210, 60),
    high: (8500, 61),
  }
}

test "a range includes both its ends" {
  temperatures = [-4001, -4000, 5000, 5001]
  log = write(List.filled_by(4, time => Record {
    time,
    temperature: temperatures[time],
    pressure: 2,
    wind: 3,
  }))

  summary = parse(log).summarize(:minutes(60), ranges: earthly)
  expect plain(summary.periods[0].temperature) == PlainFigures {
    count: 2,
    gaps: 0,
    outliers: 2,
    sum: 1000,
    mean: 500,
    low: (-4000, 1),
    high: (5000, 2),
  }
}

test "an outlier isn't a gap or damage, and an undated row has none" {
  readings = parse(concat([
    "@00000005 T+0100,P000000;W99999\n@00000006 T+0101,P10x325;W00000\n",
    "@0000000x T+0102,P000000;W99999\n",
  ]))

  ranges = Ranges {
    pressure: Range { lowest: 87_000, highest: 108_500 },
    wind: Range { lowest: 0, highest: 25_000 },
  }

  summary = readings.summarize(:minutes(60), 0, ranges)
  expect outline(summary) == [(0, 60, 2)]
  expect summary.undated == Undated { rows: 1, temperatures: 1, pressures: 1, winds: 1 }
  expect readings.damage.map(damage => Int(damage.offset)) == [52, 72]
  expect readings.get(0, :pressure) == 0 and readings.get(0, :wind) == 99_999

  hour = summary.periods[0]
  expect hour.temperature.count == 2 and hour.temperature.mean() == 101
  expect plain(hour.pressure)
    == PlainFigures { count: 0, gaps: 1, outliers: 1, sum: 0, mean: none, low: none, high: none }
  expect plain(hour.wind)
    == PlainFigures { count: 1, gaps: 0, outliers: 1, sum: 0, mean: 0, low: (0, 6), high: (0, 6) }
}

fn for_every_field(range: Range) -> Ranges {
  Ranges { temperature: range, pressure: range, wind: range }
}

test "a period with nothing but outliers is listed" {
  summary = parse(glitched_log).summarize(:minutes(60), 0, for_every_field(Range { highest: 0 }))
  expect outline(summary) == [(60, 120, 3)]

  hour = summary.periods[0]
  expect plain(each(hour.temperature, hour.pressure, hour.wind))
    == PlainFigures { count: 0, gaps: 0, outliers: 3, sum: 0, mean: none, low: none, high: none }
}

test "a backward range is refused, even for an empty log, and a range of one value isn't" {
  readings = parse(each([], glitched_log))
  backward = Range { lowest: 1, highest: 0 }
  (field, ranges) = each(
    (Field.temperature, Ranges { temperature: backward }),
    (Field.pressure, Ranges { pressure: backward }),
    (Field.wind, Ranges { wind: backward }),
  )

  expect readings.summarize(:minutes(60), 0, ranges) fails RangeError { field }

  summary = readings.summarize(:minutes(60), 0, for_every_field(Range { lowest: 0, highest: 0 }))
  expect summary.rows == readings.row_count()
}

test "of several wrong arguments to summarize, the first is refused" {
  ranges = for_every_field(Range { lowest: 1, highest: 0 })
  expect parse("").summarize(:minutes(0), 0, ranges) fails :bad_length
  expect parse("").summarize(:years, 1441, ranges) fails :bad_shift
  expect parse("").summarize(:years, 0, ranges) fails RangeError { field: :temperature }
}
