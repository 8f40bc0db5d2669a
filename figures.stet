// What a summary says of one column in one period.

part of weatherlog

// A low or a high, with its time in minutes since 1970 UTC. On a tie, that's the earliest time.
pub data Extreme { value: i32, time: i32 }

// Some temperatures, pressures or winds, in their column's own units.
pub type Figures {
  // How many believable readings there are, which are the sound ones inside their field's range.
  // Only those enter the sum, the low and the high.
  pub readonly count: Size = 0,
  pub readonly gaps: Size = 0,

  // How many sound readings are outside the range.
  pub readonly outliers: Size = 0,
  pub readonly sum: i128 = 0,

  // These are none if there's no believable reading.
  pub readonly low: Extreme? = none,
  pub readonly high: Extreme? = none,
}
  claim @count * i32.min_value() <= @sum <= @count * i32.max_value()

pub Figures is Equal

// Returns the mean of the believable readings, rounded to the nearest integer with halves away from
// zero, or none if there aren't any.
pub fn Figures.mean(self) -> i32? {
  claim (result is none) == (@count == 0)
  claim if result is some(mean) {
    error = 2 * (mean * @count - @sum)
    if @sum < 0 { -@count <= error < @count } else { -@count < error <= @count }
  }

  claim never panics

  i32(try @sum.div_round(@count, :half_up))
}

// The most rows that `Figures.of` takes at once. They stay in the cache between its two passes, and
// their sum fits in a vector's lane.
const max_stretch_rows = 4096

// Returns the figures for part of a column, given the same part of the times. Neither loop has a
// branch, so both become vector instructions. One loop with branches took three times as long.
simd fn Figures.of(values: [i32], times: [i32]) -> Figures {
  require values.size == times.size <= max_stretch_rows
  claim are_column_figures(result, values, times) and result.outliers == 0
  claim never panics

  var count = 0, sum = 0, low = i32.max_value(), high = missing
  for row, value in values {
    // This leaves the sums with no test for overflow, which would keep them out of vectors.
    invariant 0 <= count <= row and count * i32.min_value() <= sum <= count * i32.max_value()

    invariant count == values[..row].count(each => each != missing)
    invariant sum == values[..row].sum(each => if each == missing { 0 } else { Int(each) })
    invariant every k in 0..row {
      values[k] == missing or (count > 0 and low <= values[k] <= high)
    }

    invariant if count == 0 {
      low == i32.max_value() and high == missing
    } else {
      low != missing and values[..row].has(low) and values[..row].has(high)
    }

    is_reading = value != missing
    count += Int(is_reading)
    sum += if is_reading { value } else { 0 }
    low = min(low, if is_reading { value } else { i32.max_value() })
    high = max(high, value)  // `missing` is below every reading.
  }

  if count == 0 { return Figures { gaps: values.size } }

  var low_time = i32.max_value(), high_time = i32.max_value()
  for row, value in values {
    invariant is_earliest(low_time, low, values, times, row)
    invariant is_earliest(high_time, high, values, times, row)

    time = times[row]
    low_time = min(low_time, if value == low { time } else { i32.max_value() })
    high_time = min(high_time, if value == high { time } else { i32.max_value() })
  }

  Figures {
    count,
    gaps: values.size - count,
    sum,
    low: Extreme { value: low, time: low_time },
    high: Extreme { value: high, time: high_time },
  }
}

// Returns those figures with the outliers left out. Most stretches have none, and their low and
// high show that. Testing each value in `Figures.of` made a summary a tenth slower, even with no
// range.
inline fn Figures.within(values: [i32], times: [i32], range: Range) -> Figures {
  require values.size == times.size <= max_stretch_rows
  claim are_column_figures_within(result, values, times, range)
  claim never panics

  sound = Figures.of(values, times)
  (some(low), some(high)) = (sound.low, sound.high) else return sound
  if range.has(low.value) and range.has(high.value) { return sound }

  believed = Figures.of(range.blank_outliers(values), times)
  proof blanking_removes_outliers(values, range)
  Figures { ..believed, gaps: sound.gaps, outliers: sound.count - believed.count }
}

// Returns the figures for the readings of both.
fn Figures.plus(self, other: Figures) -> Figures {
  require @count + @gaps + @outliers + other.count + other.gaps + other.outliers <= max_rows
  claim is_sum_of_figures(result, self, other)
  claim never panics

  Figures {
    count: @count + other.count,
    gaps: @gaps + other.gaps,
    outliers: @outliers + other.outliers,
    sum: @sum + other.sum,
    low: lower_of(@low, other.low),
    high: higher_of(@high, other.high),
  }
}

fn lower_of(first: Extreme?, second: Extreme?) -> Extreme? {
  a = first else return second
  b = second else return first
  if b.value < a.value or (b.value == a.value and b.time < a.time) { b } else { a }
}

fn higher_of(first: Extreme?, second: Extreme?) -> Extreme? {
  a = first else return second
  b = second else return first
  if b.value > a.value or (b.value == a.value and b.time < a.time) { b } else { a }
}
