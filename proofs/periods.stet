// Why the calendar's arithmetic gives Gregorian months, and why periods never overlap.

part of weatherlog

// `first_day_of`'s formula, for any month at all.
spec fn month_start_by_formula(month: Int) -> Int {
  (year, month_of_year) = (1970 + month.floor_div(12), month.floor_mod(12))
  last = if month_of_year < 2 { year - 1 } else { year }
  leap_days = last.floor_div(4) - last.floor_div(100) + last.floor_div(400) - 477
  365 * (year - 1970) + days_before_month[month_of_year] + leap_days
}

proof fn formula_steps_by_months(month: Int) {
  claim month_start_by_formula(month + 1) == month_start_by_formula(month) + days_in(month)
}

proof fn formula_is_right(month: Int) {
  decreases month.abs()
  claim month_start(month) == month_start_by_formula(month)

  // It's right for January 1970, and so for each month further from there, either way.
  if month > 0 {
    formula_is_right(month - 1)
    formula_steps_by_months(month - 1)
  } else if month < 0 {
    formula_is_right(month + 1)
    formula_steps_by_months(month)
  }
}

// No month begins more than four days from where months of the average length would put it.
proof fn months_stay_near_average(month: Int) {
  claim -4 * 4800 <= 4800 * month_start(month) - 146_097 * month <= 4 * 4800

  formula_is_right(month)
}

proof fn periods_are_in_order(length: PeriodLength, shift: Int, a: Int, b: Int) {
  require if length is :minutes(count) { count >= 1 }
  claim (a < b) == (period_start(length, shift, a) < period_start(length, shift, b))

  // The average month is far longer than two such slips.
  months_stay_near_average(a)
  months_stay_near_average(b)
  months_stay_near_average(12 * a)
  months_stay_near_average(12 * b)
}
