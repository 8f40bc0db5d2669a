// What a summary says of one column in one period.

part of weatherlog

// A low or a high, with its time in minutes since 1970 UTC. On a tie, that's the earliest time.
pub data Extreme { value: i32, time: i32 }

// Some temperatures, pressures or winds, in their column's own units.
pub type Figures {
  // How many sound readings there are. Only those enter the sum, the low and the high.
  pub readonly count: Size = 0,
  pub readonly gaps: Size = 0,
  pub readonly sum: i128 = 0,

  // These are none if there's no sound reading.
  pub readonly low: Extreme? = none,
  pub readonly high: Extreme? = none,
}

pub Figures is Equal

// Returns the mean of the sound readings, rounded to the nearest integer with halves away from
// zero, or none if there aren't any.
pub fn Figures.mean(self) -> i32? { i32(try @sum.div_round(@count, :half_up)) }

// Returns the figures for part of a column, given the same part of the times.
fn Figures.of(values: [i32], times: [i32]) -> Figures {
  require values.size == times.size

  var count: Size = 0, sum: i128 = 0, low: Extreme? = none, high: Extreme? = none
  for row, value in values {
    if value == missing { continue }
    count += 1
    sum += value
    low = lower_of(low, Extreme { value, time: times[row] })
    high = higher_of(high, Extreme { value, time: times[row] })
  }

  Figures { count, gaps: values.size - count, sum, low, high }
}

// Returns the figures for the readings of both.
fn Figures.plus(self, other: Figures) -> Figures {
  Figures {
    count: @count + other.count,
    gaps: @gaps + other.gaps,
    sum: @sum + other.sum,
    low: lower_of(@low, other.low),
    high: higher_of(@high, other.high),
  }
}

fn lower_of(first: Extreme?, second: Extreme?) -> Extreme? {
  a = first else return second
  b = second else return first
  if b.value < a.value or (b.value == a.value and b.time < a.time) { b } else { a }
}

fn higher_of(first: Extreme?, second: Extreme?) -> Extreme? {
  a = first else return second
  b = second else return first
  if b.value > a.value or (b.value == a.value and b.time < a.time) { b } else { a }
}
