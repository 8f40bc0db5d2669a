// Summarizes a log's rows by period.

part of weatherlog

// The rows with a time from `start` up to but not including `end`, in minutes since 1970 UTC.
pub data Period {
  start: Int,
  end: Int,
  rows: Size = 0,

  // How many of those have stray bytes. Their readings count, but may not be the logger's.
  rows_with_strays: Size = 0,
  temperature: Figures = Figures {},
  pressure: Figures = Figures {},
  wind: Figures = Figures {},
}

// Returns the same period, with the rows of both. Shuffled rows each need a call, so it's inline.
inline fn Period.plus(self, other: Period) -> Period {
  proved require has_whole_rows(self) and has_whole_rows(other) and @rows + other.rows <= max_rows
  claim is_sum_of_periods(result, self, other)
  claim never panics

  Period {
    start: @start,
    end: @end,
    rows: @rows + other.rows,
    rows_with_strays: @rows_with_strays + other.rows_with_strays,
    temperature: @temperature.plus(other.temperature),
    pressure: @pressure.plus(other.pressure),
    wind: @wind.plus(other.wind),
  }
}

// How many rows have a damaged time, and so no period, how many of those have stray bytes, and how
// many sound readings they hold.
pub data Undated {
  rows: Size = 0,
  rows_with_strays: Size = 0,
  temperatures: Size = 0,
  pressures: Size = 0,
  winds: Size = 0,
}

// Returns the counts for the rows of both.
fn Undated.plus(self, other: Undated) -> Undated {
  Undated {
    rows: @rows + other.rows,
    rows_with_strays: @rows_with_strays + other.rows_with_strays,
    temperatures: @temperatures + other.temperatures,
    pressures: @pressures + other.pressures,
    winds: @winds + other.winds,
  }
}

// The most rows that a summary can have, which is the most that a `Size` can count.
const max_rows = 1 << 56

pub type Summary {
  calendar: Calendar,
  ranges: Ranges,

  // How many rows were summarized, with the undated ones.
  pub readonly rows: Size,

  // The periods that have a row, each once, earliest first.
  pub readonly periods: List<Period>,
  pub readonly undated: Undated,
}
  claim are_ascending(@periods)

  // If two summaries' rows can be counted together, then so can all else in them.
  claim are_countable(@periods, @rows)
  claim is_countable(@undated, @rows)

pub Summary is Equal

// Summarizes the rows by periods of local time, which is UTC plus `shift` minutes. A sound reading
// outside its field's range is only counted, as an outlier. It fails unless a length in minutes is
// 1 to 1,000,000, the shift is -1,440 to 1,440, and no range's lowest is above its highest.
pub fn Readings.summarize(
  self,
  length: PeriodLength,
  shift: Int = 0,
  ranges: Ranges = Ranges {},
) -> Summary fails PeriodError | RangeError {
  claim succeeds
    == (-1440 <= shift <= 1440
      and (if length is :minutes(count) { 1 <= count <= 1_000_000 })
      and is_in_order(ranges.temperature)
      and is_in_order(ranges.pressure)
      and is_in_order(ranges.wind))
  claim if succeeds { is_summary_of(result, rows_of(self), length, shift, ranges) }
  claim never panics
  claim terminates

  calendar = Calendar(length, shift)
  ranges.check()
  var stretches = @find_stretches(calendar)
  spec found = stretches
  stretches.sort_by_int(stretch => stretch.period)
  groups = stretches.chunks_by(stretch => stretch.period)
  proof chunks_are_groups(stretches)
  prove every group in groups { is_group_of(group, rows_of(self), calendar) } by {
    group_has_its_rows(group, stretches, found, rows_of(self), calendar)
  }

  summarizer = Summarizer(self, calendar, ranges)

  // `parallel.map` would hold the periods twice over, since Figures has a claim.
  var periods = List.filled(groups.size, Period { start: 0, end: 0 })
  periods.parallel_each((k, edit period) => { period = summarizer.summarize_period(groups[k]) })

  proof groups_make_periods(periods, groups, stretches, found, self, calendar, ranges)
  Summary { calendar, ranges, rows: @rows, periods, undated: summarizer.count_undated() }
}

// The rows in `from..to`, which are all in one period. A log in time order has few stretches, so
// there's little to sort.
data Stretch { period: PeriodNumber, from: Size, to: Size }

// Divides the rows that have a sound time into stretches.
fn Readings.find_stretches(self, calendar: Calendar) -> List<Stretch> {
  spec rows = rows_of(self)
  claim are_stretches_of(result, rows, rows.size, calendar)
  claim never panics
  claim terminates

  times = @column(:time)
  var stretches = List<Stretch>(), from: Size = 0
  while from < times.size {
    // The rows so far are each in a stretch of their own period, or undated.
    invariant are_stretches_of(stretches, rows, from, calendar)

    if times[from] == missing {
      proof undated_row_is_passed(stretches, rows, from, calendar)
      from += 1
      continue
    }

    period = calendar.period_at(times[from])
    (start, end) = (calendar.start_of(period), calendar.start_of(period + 1))
    limit = min(from + max_stretch_rows, times.size)
    var to = from + 1
    while to < limit and times[to] != missing and start <= times[to] < end { to += 1 }

    proof stretch_is_added(stretches, Stretch { period, from, to }, rows, calendar)
    stretches.push(Stretch { period, from, to })
    from = to
  }

  stretches
}
