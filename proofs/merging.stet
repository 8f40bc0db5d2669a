// Why merging two summaries' periods gives the only periods that all their rows can have.

part of weatherlog

spec fn are_ascending(periods: [Period]) -> Bool {
  every j in 0..periods.size {
    every i in 0..j { periods[i].start < periods[j].start }
  }
}

spec fn are_countable(periods: [Period], rows: Int) -> Bool {
  every period in periods { has_whole_rows(period) and period.rows <= rows }
}

spec fn is_countable(undated: Undated, rows: Int) -> Bool {
  undated.rows_with_strays <= undated.rows <= rows
    and max(undated.temperatures, max(undated.pressures, undated.winds)) <= undated.rows
}

spec fn has_start(periods: [Period], start: Int) -> Bool {
  any period in periods { period.start == start }
}

// The period is in just one of the lists, or is the sum of one from each.
spec fn is_merged_from(period: Period, a: [Period], b: [Period]) -> Bool {
  (a.has(period) and not has_start(b, period.start))
    or (b.has(period) and not has_start(a, period.start))
    or any x in a {
      any y in b { x.start == y.start and is_sum_of_periods(period, x, y) }
    }
}

spec fn is_merge_of(merged: [Period], a: [Period], b: [Period]) -> Bool {
  are_ascending(merged)
    and (every period in merged { is_merged_from(period, a, b) })
    and (every period in a { has_start(merged, period.start) })
    and every period in b { has_start(merged, period.start) }
}

spec fn Calendar.has(self, period: Period) -> Bool { is_on_calendar(period, @length, @shift) }

spec fn are_periods_of(periods: [Period], rows: [Row], calendar: Calendar, ranges: Ranges) -> Bool {
  (every period in periods {
    is_period_of(period, rows, calendar.length, calendar.shift, ranges)
  })
    and are_apart(periods)
    and has_every_dated_row(periods, rows)
}

proof fn periods_are_same_or_apart(a: Period, b: Period, calendar: Calendar) {
  require calendar.has(a), calendar.has(b)
  claim a.start < a.end and b.start < b.end
  claim (a.start == b.start and a.end == b.end) or a.end <= b.start or b.end <= a.start

  prove every m: Int {
    every n: Int {
      calendar.start(m) < calendar.start(m + 1)
        and (m == n
          or calendar.start(m + 1) <= calendar.start(n)
          or calendar.start(n + 1) <= calendar.start(m))
    }
  } by {
    periods_are_in_order(calendar.length, calendar.shift, m, m + 1)
  }
}

proof fn unlisted_period_is_empty(
  period: Period,
  periods: [Period],
  rows: [Row],
  calendar: Calendar,
  ranges: Ranges,
) {
  require calendar.has(period), are_periods_of(periods, rows, calendar, ranges)
  require not has_start(periods, period.start)
  claim rows_between(rows, period.start, period.end) == []

  prove every other in periods { other.end <= period.start or period.end <= other.start } by {
    periods_are_same_or_apart(period, other, calendar)
  }
}

proof fn merged_period_has_its_rows(
  period: Period,
  a: [Period],
  b: [Period],
  a_rows: [Row],
  b_rows: [Row],
  calendar: Calendar,
  ranges: Ranges,
) {
  require are_periods_of(a, a_rows, calendar, ranges), are_periods_of(b, b_rows, calendar, ranges)
  require is_merged_from(period, a, b)
  claim is_period_of(period, a_rows + b_rows, calendar.length, calendar.shift, ranges)

  front = rows_between(a_rows, period.start, period.end)
  back = rows_between(b_rows, period.start, period.end)
  if a.has(period) and not has_start(b, period.start) {
    unlisted_period_is_empty(period, b, b_rows, calendar, ranges)
  } else if b.has(period) and not has_start(a, period.start) {
    unlisted_period_is_empty(period, a, a_rows, calendar, ranges)
  } else {
    prove every x in a {
      every y in b {
        if x.start == y.start and is_sum_of_periods(period, x, y) {
          calendar.has(period) and period.rows > 0 and holds_rows(period, front + back, ranges)
        }
      }
    } by {
      periods_are_same_or_apart(x, y, calendar)
      periods_join(period, x, y, front, back, ranges)
    }
  }
}

proof fn merging_keeps_rows(
  merged: [Period],
  a: [Period],
  b: [Period],
  a_rows: [Row],
  b_rows: [Row],
  calendar: Calendar,
  ranges: Ranges,
) {
  require are_periods_of(a, a_rows, calendar, ranges), are_periods_of(b, b_rows, calendar, ranges)
  require is_merge_of(merged, a, b)
  claim are_periods_of(merged, a_rows + b_rows, calendar, ranges)

  prove every period in merged {
    is_period_of(period, a_rows + b_rows, calendar.length, calendar.shift, ranges)
  } by {
    merged_period_has_its_rows(period, a, b, a_rows, b_rows, calendar, ranges)
  }

  prove every j in 0..merged.size {
    every i in 0..j { merged[i].end <= merged[j].start }
  } by {
    periods_are_same_or_apart(merged[i], merged[j], calendar)
  }

  rows_keep_a_period(merged, a, a_rows, calendar)
  rows_keep_a_period(merged, b, b_rows, calendar)
}

proof fn rows_keep_a_period(merged: [Period], own: [Period], rows: [Row], calendar: Calendar) {
  require every period in merged { calendar.has(period) }
  require every period in own { calendar.has(period) and has_start(merged, period.start) }
  require has_every_dated_row(own, rows)
  claim has_every_dated_row(merged, rows)

  prove every x in own {
    every y in merged {
      if x.start == y.start { x.end == y.end }
    }
  } by {
    periods_are_same_or_apart(x, y, calendar)
  }
}

proof fn period_is_listed(
  period: Period,
  b: [Period],
  a_rows: [Row],
  b_rows: [Row],
  calendar: Calendar,
  ranges: Ranges,
) {
  require is_period_of(period, a_rows, calendar.length, calendar.shift, ranges)
  require are_periods_of(b, b_rows, calendar, ranges), is_permutation(a_rows, b_rows)
  claim b.has(period)

  own = rows_between(b_rows, period.start, period.end)
  period_ignores_order(period, rows_between(a_rows, period.start, period.end), own, ranges)
  if not has_start(b, period.start) {
    unlisted_period_is_empty(period, b, b_rows, calendar, ranges)
  }

  prove every other in b {
    if other.start == period.start { other == period }
  } by {
    periods_are_same_or_apart(period, other, calendar)
    figures_are_unique(period.temperature, other.temperature, own, :temperature, ranges.temperature)
    figures_are_unique(period.pressure, other.pressure, own, :pressure, ranges.pressure)
    figures_are_unique(period.wind, other.wind, own, :wind, ranges.wind)
  }
}

proof fn periods_are_unique(
  a: [Period],
  b: [Period],
  a_rows: [Row],
  b_rows: [Row],
  calendar: Calendar,
  ranges: Ranges,
) {
  require are_periods_of(a, a_rows, calendar, ranges), are_periods_of(b, b_rows, calendar, ranges)
  require are_ascending(a), are_ascending(b), is_permutation(a_rows, b_rows)
  claim a == b

  prove every period in a { b.has(period) } by {
    period_is_listed(period, b, a_rows, b_rows, calendar, ranges)
  }

  prove every period in b { a.has(period) }
}
