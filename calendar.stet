// Divides time into a summary's periods. Every time here is in minutes since 1970.

part of weatherlog

// How long each period of a summary is. Months and years are Gregorian.
pub type PeriodLength = minutes(Int) | months | years

// Why `summarize` refused the periods that it was asked for.
pub type PeriodError = bad_length | bad_shift

PeriodError is Shown {
  fn text(self) -> LogLine {
    match self {
      :bad_length => "a period has to be 1 to 1,000,000 minutes long"
      :bad_shift => "the shift has to be -1,440 to 1,440 minutes"
    }
  }
}

const minutes_per_day = 1440
const max_period_minutes = 1_000_000

type Shift = Int where -minutes_per_day <= it <= minutes_per_day

// Periods of one length, which follow local time. That's UTC plus the shift. Period 0 begins at
// local midnight starting 1 January 1970, and those before it have negative numbers.
type Calendar { length: PeriodLength, shift: Shift } where is_allowed(length)

Calendar is Equal

// There are no more periods than minutes, and a column's time is an i32.
type PeriodNumber = Int where -(1 << 32) <= it <= 1 << 32

fn is_allowed(length: PeriodLength) -> Bool {
  if length is :minutes(count) { 1 <= count <= max_period_minutes } else { true }
}

fn Calendar.new(length: PeriodLength, shift: Int) -> Calendar fails PeriodError {
  claim never panics

  if not is_allowed(length) { fail :bad_length }
  Calendar { length, shift: Shift.of(shift) else fail :bad_shift }
}

// Returns the number of the period that has this UTC time.
fn Calendar.period_at(self, time: i32) -> PeriodNumber {
  claim period_start(@length, @shift, result) <= time < period_start(@length, @shift, result + 1)
  claim result < 1 << 32
  claim never panics

  local = Int(time) + @shift

  // A year begins no later than each of its months, and ends no earlier.
  spec month = month_with_day(local.floor_div(minutes_per_day))
  proof periods_are_in_order(:months, 0, month, 12 * month.floor_div(12))
  proof periods_are_in_order(:months, 0, 12 * month.floor_div(12) + 12, month + 1)

  match @length {
    :minutes(count) => local.floor_div(count)
    :months => month_with_day(local.floor_div(minutes_per_day))
    :years => month_with_day(local.floor_div(minutes_per_day)).floor_div(12)
  }
}

// Returns the UTC time at which a period starts, and the one before it ends.
fn Calendar.start_of(self, period: PeriodNumber) -> Int {
  claim result == period_start(@length, @shift, period)
  claim never panics

  local = match @length {
    :minutes(count) => period * count
    :months => first_day_of(period) * minutes_per_day
    :years => first_day_of(12 * period) * minutes_per_day
  }

  local - @shift
}

const days_before_month = [0, 31, 59, 90, 120, 151, 181, 212, 243, 273, 304, 334]

// Returns the day on which a month begins. Days and months both count from the start of 1970.
fn first_day_of(month: Int) -> Int {
  require -(1 << 36) <= month <= 1 << 36
  claim result == month_start(month) by { formula_is_right(month) }
  claim never panics

  (year, month_of_year) = (1970 + month.floor_div(12), month.floor_mod(12))
  last_february = if month_of_year < 2 { year - 1 } else { year }
  leap_days = leap_years_through(last_february) - leap_years_through(1969)
  365 * (year - 1970) + days_before_month[month_of_year] + leap_days
}

fn leap_years_through(year: Int) -> Int {
  year.floor_div(4) - year.floor_div(100) + year.floor_div(400)
}

fn month_with_day(day: Int) -> Int {
  require -(1 << 32) <= day <= 1 << 32
  claim month_start(result) <= day < month_start(result + 1)
  claim never panics

  // 400 years have 4,800 months and 146,097 days. Going by that average is at most one month out.
  guess = (day * 4800).floor_div(146_097)
  if day < first_day_of(guess) { return guess - 1 }
  if day < first_day_of(guess + 1) { guess } else { guess + 1 }
}
