// What a summary says of one column in one period.

part of weatherlog

// A low or a high, with its time in minutes since 1970 UTC. On a tie, that's the earliest time.
pub data Extreme { value: i32, time: i32 }

// Some temperatures, pressures or winds, in their column's own units.
pub type Figures {
  // How many sound readings there are. Only those enter the sum, the low and the high.
  pub readonly count: Size = 0,
  pub readonly gaps: Size = 0,
  pub readonly sum: i128 = 0,

  // These are none if there's no sound reading.
  pub readonly low: Extreme? = none,
  pub readonly high: Extreme? = none,
}

pub Figures is Equal

// Returns the mean of the sound readings, rounded to the nearest integer with halves away from
// zero, or none if there aren't any.
pub fn Figures.mean(self) -> i32? { i32(try @sum.div_round(@count, :half_up)) }

// The most rows that `Figures.of` takes at once. They stay in the cache between its two passes, and
// their sum fits in a vector's lane.
const max_stretch_rows = 4096

// Returns the figures for part of a column, given the same part of the times. Neither loop has a
// branch, so both become vector instructions. One loop with branches took three times as long.
simd fn Figures.of(values: [i32], times: [i32]) -> Figures {
  require values.size == times.size <= max_stretch_rows

  var count = 0, sum = 0, low = i32.max_value(), high = missing
  for row, value in values {
    invariant 0 <= count <= row and -(row << 31) <= sum <= row << 31

    is_reading = value != missing
    count += Int(is_reading)
    sum += if is_reading { value } else { 0 }
    low = min(low, if is_reading { value } else { i32.max_value() })
    high = max(high, value)  // `missing` is below every reading.
  }

  if count == 0 { return Figures { gaps: values.size } }

  var low_time = i32.max_value(), high_time = i32.max_value()
  for row, value in values {
    time = times[row]
    low_time = min(low_time, if value == low { time } else { i32.max_value() })
    high_time = min(high_time, if value == high { time } else { i32.max_value() })
  }

  Figures {
    count,
    gaps: values.size - count,
    sum,
    low: Extreme { value: low, time: low_time },
    high: Extreme { value: high, time: high_time },
  }
}

// Returns the figures for the readings of both.
fn Figures.plus(self, other: Figures) -> Figures {
  Figures {
    count: @count + other.count,
    gaps: @gaps + other.gaps,
    sum: @sum + other.sum,
    low: lower_of(@low, other.low),
    high: higher_of(@high, other.high),
  }
}

fn lower_of(first: Extreme?, second: Extreme?) -> Extreme? {
  a = first else return second
  b = second else return first
  if b.value < a.value or (b.value == a.value and b.time < a.time) { b } else { a }
}

fn higher_of(first: Extreme?, second: Extreme?) -> Extreme? {
  a = first else return second
  b = second else return first
  if b.value > a.value or (b.value == a.value and b.time < a.time) { b } else { a }
}
