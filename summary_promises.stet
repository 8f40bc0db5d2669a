// What summaries promise, in the words that their claims use. This is written apart from the code
// that makes them, and is never compiled. A program that imports the package can use it too.

part of weatherlog

// How many days a month has. Months count from January 1970.
pub spec fn days_in(month: Int) -> Int {
  year = 1970 + month.floor_div(12)
  is_leap = year.floor_mod(4) == 0 and (year.floor_mod(100) != 0 or year.floor_mod(400) == 0)
  match month.floor_mod(12) + 1 {
    2 => if is_leap { 29 } else { 28 }
    4 | 6 | 9 | 11 => 30
    else => 31
  }
}

// The day on which a month begins, counting from 1 January 1970.
pub spec fn month_start(month: Int) -> Int {
  decreases month.abs()

  if month == 0 { return 0 }
  if month > 0 {
    month_start(month - 1) + days_in(month - 1)
  } else {
    month_start(month + 1) - days_in(month)
  }
}

// The UTC time at which a period starts. Period 0 starts when local time reaches 1970.
pub spec fn period_start(length: PeriodLength, shift: Int, number: Int) -> Int {
  match length {
    :minutes(count) => number * count - shift
    :months => 1440 * month_start(number) - shift
    :years => 1440 * month_start(12 * number) - shift
  }
}
