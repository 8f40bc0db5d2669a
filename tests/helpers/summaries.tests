// Says what a summary should be, slowly and from the rules alone. That part uses nothing of the
// package's, and takes its dates from std.

import time
import weatherlog { Figures, PeriodLength, Range, Ranges, Readings, Summary }
import ./logs { Record, Row, rows_in, write }

// A low or a high is a value and its time.
pub data PlainFigures {
  count: Int,
  gaps: Int,
  outliers: Int = 0,
  sum: i128,
  mean: Int?,
  low: (Int, Int)?,
  high: (Int, Int)?,
}

pub fn plain(figures: Figures) -> PlainFigures {
  PlainFigures {
    count: figures.count,
    gaps: figures.gaps,
    outliers: figures.outliers,
    sum: figures.sum,
    mean: figures.mean().map(mean => Int(mean)),
    low: figures.low.map(low => (Int(low.value), Int(low.time))),
    high: figures.high.map(high => (Int(high.value), Int(high.time))),
  }
}

// Each period's start, end and number of rows.
pub fn outline(summary: Summary) -> List<(Int, Int, Int)> {
  summary.periods.map(period => (period.start, period.end, Int(period.rows)))
}

pub fn log_at(times: [Int]) -> List<u8> {
  write(times.map(minute => Record { time: minute, temperature: 1, pressure: 2, wind: 3 }))
}

// Expects `summary` to be the summary of the rows of all these readings.
pub fn check_summary(
  summary: Summary,
  parts: [Readings],
  length: PeriodLength,
  shift: Int,
  ranges: Ranges,
) {
  rows = parts.flat_map(rows_in)
  times_with_strays = parts.flat_map(readings => {
    Set.of(readings.strays.map(stray => stray.row)).keys().map(row => readings.get(row, :time))
  })

  var spans = rows.filter_map(row => span_of(try row[0], length, shift)).sorted()
  spans.dedup()
  expect summary.periods.map(period => (period.start, period.end)) == spans
  for period in summary.periods {
    own = rows.filter(row => row[0] is some(minute) and period.start <= minute < period.end)
    expect period.rows == own.size
    expect period.rows_with_strays
      == times_with_strays.count(at => at is some(minute) and period.start <= minute < period.end)
    expect plain(period.temperature) == figures_for(own, 1, ranges.temperature)
    expect plain(period.pressure) == figures_for(own, 2, ranges.pressure)
    expect plain(period.wind) == figures_for(own, 3, ranges.wind)
  }

  undated = rows.filter(row => row[0] is none)
  expect summary.rows == rows.size and summary.undated.rows == undated.size
  expect summary.undated.rows_with_strays == times_with_strays.count(at => at is none)
  expect summary.undated.temperatures == undated.count(row => row[1] is not none)
  expect summary.undated.pressures == undated.count(row => row[2] is not none)
  expect summary.undated.winds == undated.count(row => row[3] is not none)
}

fn span_of(minute: Int, length: PeriodLength, shift: Int) -> (Int, Int) {
  local = minute + shift
  if length is :minutes(count) {
    start = minute - local.floor_mod(count)
    return (start, start + count)
  }

  date = time.Date.from_day_number(local.floor_div(1440))
  first = time.Date {
    year: date.year,
    month: if length is :years { 1 } else { date.month },
    day: 1,
  }

  next = first.plus_months(if length is :years { 12 } else { 1 }) else panic("it's before 2200")
  (first.day_number() * 1440 - shift, next.day_number() * 1440 - shift)
}

fn figures_for(rows: [Row], column: Int, range: Range) -> PlainFigures {
  sound = rows.filter_map(row => (try row[column], try row[0]))
  kept =
    sound.filter(((value, _)) => (range.lowest else value) <= value <= (range.highest else value))
  sum = kept.sum(((value, _)) => value)
  magnitude = if kept.is_empty() { none } else { (2 * sum.abs() + kept.size) / (2 * kept.size) }
  PlainFigures {
    count: kept.size,
    gaps: rows.size - sound.size,
    outliers: sound.size - kept.size,
    sum,
    mean: magnitude.map(mean => sum.sign() * mean),
    low: kept.min_by(((value, minute)) => (value, minute)),
    high: kept.min_by(((value, minute)) => (-value, minute)),
  }
}

pub type Shift = Int where -1440 <= it <= 1440
pub type Minutes = Int where 1 <= it <= 1_000_000
pub type Length = minutes(Minutes) | hours | days | months | years

pub fn period_length(length: Length) -> PeriodLength {
  match length {
    :minutes(count) => :minutes(count)
    :hours => :minutes(60)
    :days => :minutes(1440)
    :months => :months
    :years => :years
  }
}

// Picks each end of each range. An end is absent, or on or beside a value that `jotted_log` writes,
// or beyond all that a column can hold.
pub data Picks { temperature: (u8, u8), pressure: (u8, u8), wind: (u8, u8) }

pub fn picked_ranges(picks: Picks) -> Ranges {
  Ranges {
    temperature: picked_range(picks.temperature),
    pressure: picked_range(picks.pressure),
    wind: picked_range(picks.wind),
  }
}

fn picked_range(picks: (u8, u8)) -> Range {
  ends: List<Int?> = [
    none,
    0,
    1,
    2,
    -1,
    -9999,
    -9998,
    99_998,
    999_999,
    Int.min_value(),
    Int.max_value(),
  ]
  (a, b) = (ends[picks.0 % ends.size], ends[picks.1 % ends.size])
  if a is some(first) and b is some(second) and first > second {
    Range { lowest: b, highest: a }
  } else {
    Range { lowest: a, highest: b }
  }
}

// A record to write. Its time is near the start or the end of time, or of a year or a February,
// and its values are few. So rows share periods, lie across their edges, and tie.
pub data Jotting { near: u8, minutes: u8, values: (u8, u8, u8), damaged: u8, strays: u8 = 0 }

pub fn jotted_log(jottings: [Jotting]) -> List<u8> {
  edges = [0, 1380, 29_979_300, 30_591_300, 68_459_000, 99_999_744]
  jottings.flat_map(jotting => {
    var line = write([
      Record {
        time: edges[jotting.near % edges.size] + jotting.minutes,
        temperature: [-9999, -1, 0, 2][jotting.values.0 % 4],
        pressure: [0, 1, 999_999][jotting.values.1 % 3],
        wind: [0, 1, 99_999][jotting.values.2 % 3],
      },
    ])

    for field, at in [3, 13, 20, 28] {
      if (jotting.damaged >> (2 * field)) % 4 == 3 { line[at] = 'x' }
    }

    for k, at in [25, 17, 10] {
      if (jotting.strays >> (2 * k)) % 4 == 3 { line.insert(at, '?') }
    }

    line
  })
}
