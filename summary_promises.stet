// What summaries promise, in the words that their claims use. This is written apart from the code
// that makes them, and is never compiled. A program that imports the package can use it too.

part of weatherlog

// How many days a month has. Months count from January 1970.
pub spec fn days_in(month: Int) -> Int {
  year = 1970 + month.floor_div(12)
  is_leap = year.floor_mod(4) == 0 and (year.floor_mod(100) != 0 or year.floor_mod(400) == 0)
  match month.floor_mod(12) + 1 {
    2 => if is_leap { 29 } else { 28 }
    4 | 6 | 9 | 11 => 30
    else => 31
  }
}

// The day on which a month begins, counting from 1 January 1970.
pub spec fn month_start(month: Int) -> Int {
  decreases month.abs()

  if month == 0 { return 0 }
  if month > 0 {
    month_start(month - 1) + days_in(month - 1)
  } else {
    month_start(month + 1) - days_in(month)
  }
}

// The UTC time at which a period starts. Period 0 starts when local time reaches 1970.
pub spec fn period_start(length: PeriodLength, shift: Int, number: Int) -> Int {
  match length {
    :minutes(count) => number * count - shift
    :months => 1440 * month_start(number) - shift
    :years => 1440 * month_start(12 * number) - shift
  }
}

// Its lowest isn't above its highest.
pub spec fn is_in_order(range: Range) -> Bool {
  match (range.lowest, range.highest) {
    (some(bottom), some(top)) => bottom <= top
    else => true
  }
}

// One row of the columns, with `missing` for a damaged field, and whether it has stray bytes.
pub spec data Row { time: Int, temperature: Int, pressure: Int, wind: Int, has_strays: Bool }

pub spec fn value_in(row: Row, field: Field) -> Int {
  match field {
    :time => row.time
    :temperature => row.temperature
    :pressure => row.pressure
    :wind => row.wind
  }
}

pub spec fn count_sound(rows: [Row], field: Field) -> Int {
  rows.count(row => value_in(row, field) != missing)
}

pub spec fn sum_sound(rows: [Row], field: Field) -> Int {
  rows.sum(row => if value_in(row, field) == missing { 0 } else { value_in(row, field) })
}

// The count, gaps, sum, low and high are those of one field of just these rows.
pub spec fn are_figures_of(figures: Figures, rows: [Row], field: Field) -> Bool {
  figures.count == count_sound(rows, field)
    and figures.count + figures.gaps == rows.size
    and figures.sum == sum_sound(rows, field)
    and is_extreme_of(figures.low, rows, field, :low)
    and is_extreme_of(figures.high, rows, field, :high)
}

pub spec type End = low | high

// It's a sound reading that no other beats, or none if there's no sound reading.
pub spec fn is_extreme_of(extreme: Extreme?, rows: [Row], field: Field, end: End) -> Bool {
  if extreme is some(best) {
    best.value != missing
      and (any row in rows { value_in(row, field) == best.value and row.time == best.time })
      and every row in rows { not beats(value_in(row, field), row.time, best, end) }
  } else {
    every row in rows { value_in(row, field) == missing }
  }
}

// A sound reading beats another if it's further toward that end, or is the same and earlier.
pub spec fn beats(value: Int, time: Int, best: Extreme, end: End) -> Bool {
  is_further = if end is :low { value < best.value } else { value > best.value }
  value != missing and (is_further or (value == best.value and time < best.time))
}

// It's a sound reading that's below the range's lowest or above its highest.
pub spec fn is_outlier(value: Int, range: Range) -> Bool {
  is_below = range.lowest is some(bottom) and value < bottom
  is_above = range.highest is some(top) and value > top
  value != missing and (is_below or is_above)
}

pub spec fn without_outliers(rows: [Row], field: Field, range: Range) -> [Row] {
  rows.filter(row => not is_outlier(value_in(row, field), range))
}

// The figures count one field's outliers, and are otherwise those of just the other rows.
pub spec fn are_figures_within(figures: Figures, rows: [Row], field: Field, range: Range) -> Bool {
  figures.outliers == rows.count(row => is_outlier(value_in(row, field), range))
    and figures.count + figures.gaps + figures.outliers == rows.size
    and are_figures_of(figures, without_outliers(rows, field, range), field)
}

pub spec fn rows_of(readings: Readings) -> [Row] {
  claim result.size == readings.row_count()

  range_list(0, readings.row_count()).map(row => row_at(readings, row))
}

pub spec fn row_at(readings: Readings, row: Int) -> Row {
  Row {
    time: readings.column(:time).get(row) else missing,
    temperature: readings.column(:temperature).get(row) else missing,
    pressure: readings.column(:pressure).get(row) else missing,
    wind: readings.column(:wind).get(row) else missing,
    has_strays: has_strays_in(readings, row),
  }
}

pub spec fn has_strays_in(readings: Readings, row: Int) -> Bool {
  any stray in readings.strays { stray.row == row }
}

pub spec fn is_between(row: Row, start: Int, end: Int) -> Bool {
  row.time != missing and start <= row.time < end
}

pub spec fn rows_between(rows: [Row], start: Int, end: Int) -> [Row] {
  rows.filter(row => is_between(row, start, end))
}

// The period has the counts and the figures of just these rows.
pub spec fn holds_rows(period: Period, rows: [Row], ranges: Ranges) -> Bool {
  period.rows == rows.size
    and period.rows_with_strays == rows.count(row => row.has_strays)
    and are_figures_within(period.temperature, rows, :temperature, ranges.temperature)
    and are_figures_within(period.pressure, rows, :pressure, ranges.pressure)
    and are_figures_within(period.wind, rows, :wind, ranges.wind)
}

pub spec fn is_on_calendar(period: Period, length: PeriodLength, shift: Int) -> Bool {
  any number: Int {
    period.start == period_start(length, shift, number)
      and period.end == period_start(length, shift, number + 1)
  }
}

// It's one of the periods that were asked for, isn't empty, and holds just the rows of its times.
pub spec fn is_period_of(
  period: Period,
  rows: [Row],
  length: PeriodLength,
  shift: Int,
  ranges: Ranges,
) -> Bool {
  is_on_calendar(period, length, shift)
    and period.rows > 0
    and holds_rows(period, rows_between(rows, period.start, period.end), ranges)
}

// They go earliest first and don't overlap, so no row is in two.
pub spec fn are_apart(periods: [Period]) -> Bool {
  every j in 0..periods.size {
    every i in 0..j { periods[i].end <= periods[j].start }
  }
}

pub spec fn has_every_dated_row(periods: [Period], rows: [Row]) -> Bool {
  every row in rows {
    row.time == missing or any period in periods { period.start <= row.time < period.end }
  }
}

pub spec fn counts_undated(undated: Undated, rows: [Row]) -> Bool {
  undated.rows == rows.count(row => row.time == missing)
    and undated.rows_with_strays == rows.count(row => row.time == missing and row.has_strays)
    and undated.temperatures
      == rows.count(row => row.time == missing and row.temperature != missing)
    and undated.pressures == rows.count(row => row.time == missing and row.pressure != missing)
    and undated.winds == rows.count(row => row.time == missing and row.wind != missing)
}

// `summarize` claims this, for any readings at all.
pub spec fn is_summary_of(
  summary: Summary,
  rows: [Row],
  length: PeriodLength,
  shift: Int,
  ranges: Ranges,
) -> Bool {
  summary.calendar.length == length
    and summary.calendar.shift == shift
    and summary.ranges == ranges
    and summary.rows == rows.size
    and (every period in summary.periods { is_period_of(period, rows, length, shift, ranges) })
    and are_apart(summary.periods)
    and has_every_dated_row(summary.periods, rows)
    and counts_undated(summary.undated, rows)
}

// Combining two summaries gives a summary of all their rows. It can't be refused, short of more
// rows than can be counted.
pub proof fn combining_keeps_every_row(
  a: Summary,
  b: Summary,
  a_rows: [Row],
  b_rows: [Row],
  length: PeriodLength,
  shift: Int,
  ranges: Ranges,
) {
  require is_summary_of(a, a_rows, length, shift, ranges),
    is_summary_of(b, b_rows, length, shift, ranges)
  require a_rows.size + b_rows.size <= 1 << 56
  claim is_summary_of(a.combine(b), a_rows + b_rows, length, shift, ranges) by {
    merging_keeps_rows(
      a.combine(b).periods,
      a.periods,
      b.periods,
      a_rows,
      b_rows,
      a.calendar,
      ranges,
    )
  }
}

// The same rows have just one summary, in whatever order they come. So however summaries are
// combined, the result equals what `summarize` gives for all their rows at once.
pub proof fn same_rows_have_one_summary(
  a: Summary,
  b: Summary,
  a_rows: [Row],
  b_rows: [Row],
  length: PeriodLength,
  shift: Int,
  ranges: Ranges,
) {
  require is_summary_of(a, a_rows, length, shift, ranges),
    is_summary_of(b, b_rows, length, shift, ranges)
  require is_permutation(a_rows, b_rows)
  claim a == b by {
    periods_are_unique(a.periods, b.periods, a_rows, b_rows, a.calendar, ranges)
  }
}

// Whatever the log holds, a low, a high and a mean are believable, and the sum is one that so many
// believable readings could have.
pub proof fn figures_stay_in_range(figures: Figures, rows: [Row], field: Field, range: Range) {
  require are_figures_within(figures, rows, field, range)
  claim if range.lowest is some(bottom) {
    figures.sum >= figures.count * bottom
      and (if figures.low is some(low) { low.value >= bottom })
      and (if figures.high is some(high) { high.value >= bottom })
      and if figures.mean() is some(mean) { mean >= bottom }
  }

  claim if range.highest is some(top) {
    figures.sum <= figures.count * top
      and (if figures.low is some(low) { low.value <= top })
      and (if figures.high is some(high) { high.value <= top })
      and if figures.mean() is some(mean) { mean <= top }
  }

  kept = without_outliers(rows, field, range)
  if range.lowest is some(bottom) { sum_is_bounded(kept, field, bottom) }
  if range.highest is some(top) { sum_is_bounded(kept, field, top) }
}

// Every sound reading from the lowest to the highest is counted, and the gaps are just the damaged
// fields. So neither is ever taken for an outlier.
pub proof fn nothing_else_is_an_outlier(figures: Figures, rows: [Row], field: Field, range: Range) {
  require are_figures_within(figures, rows, field, range)
  claim figures.gaps == rows.count(row => value_in(row, field) == missing)
  claim figures.count == rows.count(row => {
    value = value_in(row, field)
    value != missing and (range.lowest else value) <= value <= (range.highest else value)
  })
}

// With no range, there are no outliers, and the figures are those of all the rows.
pub proof fn no_range_leaves_nothing_out(figures: Figures, rows: [Row], field: Field) {
  require are_figures_within(figures, rows, field, Range {})
  claim figures.outliers == 0 and are_figures_of(figures, rows, field)
}
