import time

fn period_around(minute: i32, length: PeriodLength, shift: Int) -> (Int, Int) {
  calendar = Calendar(length, shift)
  period = calendar.period_at(minute)
  (calendar.start_of(period), calendar.start_of(period + 1))
}

test period_around {
  0, :minutes(1), 0                  => (0, 1)
  59, :minutes(60), 0                => (0, 60)
  60, :minutes(60), 0                => (60, 120)
  0, :minutes(1440), -300            => (-1140, 300)
  0, :minutes(7), 1440               => (-5, 2)
  0, :minutes(1_000_000), -1         => (-999_999, 1)
  99_999_999, :minutes(1_000_000), 0 => (99_000_000, 100_000_000)
  0, :months, -1                     => (-44_639, 1)
  0, :years, -1440                   => (-524_160, 1440)
  30_591_299, :months, 60            => (30_549_540, 30_591_300)
  30_591_300, :months, 60            => (30_591_300, 30_635_940)
  30_591_300, :years, 60             => (30_504_900, 31_031_940)
  68_450_000, :months, 0             => (68_418_720, 68_459_040)
}

test "the months are std's, on every day that a shifted time can fall on" {
  for day in -1..=(99_999_999 + 1440) / 1440 {
    date = time.Date.from_day_number(day)
    month = month_with_day(day)
    expect month == 12 * (date.year - 1970) + date.month - 1
    expect first_day_of(month) == date.with_day(1).day_number()
  }
}

test "a length or a shift that's out of range is refused" {
  expect Calendar(:minutes(each(0, -1, 1_000_001, Int.min_value())), 0) fails :bad_length
  expect Calendar(:months, each(1441, -1441, Int.max_value(), Int.min_value())) fails :bad_shift
}
