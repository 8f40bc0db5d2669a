// Summarizes a log's rows by period.

part of weatherlog

// The rows with a time from `start` up to but not including `end`, in minutes since 1970 UTC.
pub data Period {
  start: Int,
  end: Int,
  rows: Size = 0,
  temperature: Figures = Figures {},
  pressure: Figures = Figures {},
  wind: Figures = Figures {},
}

// How many rows have a damaged time, and so no period, and how many sound readings they hold.
pub data Undated { rows: Size = 0, temperatures: Size = 0, pressures: Size = 0, winds: Size = 0 }

pub type Summary {
  calendar: Calendar,

  // How many rows were summarized, with the undated ones.
  pub readonly rows: Size,

  // The periods that have a row, each once, earliest first.
  pub readonly periods: List<Period>,
  pub readonly undated: Undated,
}

pub Summary is Equal

// Summarizes the rows by periods of local time, which is UTC plus `shift` minutes. It fails unless
// a length in minutes is 1 to 1,000,000, and the shift is -1,440 to 1,440.
pub fn Readings.summarize(self, length: PeriodLength, shift: Int = 0) -> Summary fails PeriodError {
  calendar = Calendar(length, shift)
  var stretches = find_stretches(@column(:time), calendar)
  stretches.sort_by_int(stretch => stretch.period)
  groups = stretches.chunks_by(stretch => stretch.period)
  periods = parallel.map(groups, group => @summarize_period(group, calendar))
  Summary { calendar, rows: @rows, periods, undated: @count_undated() }
}

// The rows in `from..to`, which are all in one period. A log in time order has few stretches, so
// there's little to sort.
data Stretch { period: PeriodNumber, from: Size, to: Size }

// Divides the rows that have a sound time into stretches.
fn find_stretches(times: [i32], calendar: Calendar) -> List<Stretch> {
  var stretches = List<Stretch>(), from: Size = 0
  while from < times.size {
    if times[from] == missing {
      from += 1
      continue
    }

    period = calendar.period_at(times[from])
    (start, end) = (calendar.start_of(period), calendar.start_of(period + 1))
    limit = min(from + max_stretch_rows, times.size)
    var to = from + 1
    while to < limit and times[to] != missing and start <= times[to] < end { to += 1 }
    stretches.push(Stretch { period, from, to })
    from = to
  }

  stretches
}

// Summarizes one period, given all of its stretches.
fn Readings.summarize_period(self, stretches: [Stretch], calendar: Calendar) -> Period {
  number = stretches[0].period
  var period = Period { start: calendar.start_of(number), end: calendar.start_of(number + 1) }
  for stretch in stretches {
    period = period.plus(Period {
      start: period.start,
      end: period.end,
      rows: stretch.to - stretch.from,
      temperature: @figures_in(stretch, :temperature),
      pressure: @figures_in(stretch, :pressure),
      wind: @figures_in(stretch, :wind),
    })
  }

  period
}

fn Readings.figures_in(self, stretch: Stretch, field: Field) -> Figures {
  Figures.of(@column(field)[stretch.from..stretch.to], @column(:time)[stretch.from..stretch.to])
}

// Returns the same period, with the rows of both.
fn Period.plus(self, other: Period) -> Period {
  Period {
    start: @start,
    end: @end,
    rows: @rows + other.rows,
    temperature: @temperature.plus(other.temperature),
    pressure: @pressure.plus(other.pressure),
    wind: @wind.plus(other.wind),
  }
}

fn Readings.count_undated(self) -> Undated {
  var undated = Undated {}
  for row, time in @column(:time) {
    if time != missing { continue }
    undated.rows += 1
    undated.temperatures += Int(@column(:temperature)[row] != missing)
    undated.pressures += Int(@column(:pressure)[row] != missing)
    undated.winds += Int(@column(:wind)[row] != missing)
  }

  undated
}
