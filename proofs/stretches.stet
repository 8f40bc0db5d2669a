// Why sorting the stretches and grouping them gives each period just its own rows.

part of weatherlog

spec fn lies_within(stretch: Stretch, rows: [Row]) -> Bool {
  stretch.from < stretch.to <= min(stretch.from + max_stretch_rows, rows.size)
    and stretch.period < 1 << 32
}

spec fn own_rows(stretch: Stretch, rows: [Row]) -> [Row] {
  if stretch.from <= stretch.to <= rows.size { rows[stretch.from..stretch.to] } else { [] }
}

spec fn stretch_rows(stretches: [Stretch], rows: [Row]) -> [Row] {
  stretches.flat_map(stretch => own_rows(stretch, rows))
}

spec fn marks_strays(has_strays: [Bool], rows: [Row]) -> Bool {
  has_strays.size == rows.size and every k in 0..rows.size { has_strays[k] == rows[k].has_strays }
}

spec fn numbered(stretches: [Stretch], number: Int) -> [Stretch] {
  stretches.filter(stretch => stretch.period == number)
}

spec fn Calendar.start(self, number: Int) -> Int { period_start(@length, @shift, number) }

spec fn Calendar.rows_in(self, number: Int, rows: [Row]) -> [Row] {
  rows_between(rows, @start(number), @start(number + 1))
}

// For each period, its stretches hold just its rows among the first `count`.
spec fn are_stretches_of(
  stretches: [Stretch],
  rows: [Row],
  count: Int,
  calendar: Calendar,
) -> Bool {
  0 <= count <= rows.size
    and (every stretch in stretches { lies_within(stretch, rows) })
    and every number: Int {
      stretch_rows(numbered(stretches, number), rows) == calendar.rows_in(number, rows[..count])
    }
}

proof fn undated_row_is_passed(stretches: [Stretch], rows: [Row], count: Int, calendar: Calendar) {
  require are_stretches_of(stretches, rows, count, calendar)
  require count < rows.size, rows[count].time == missing
  claim are_stretches_of(stretches, rows, count + 1, calendar)
}

proof fn stretch_is_added(stretches: [Stretch], next: Stretch, rows: [Row], calendar: Calendar) {
  require are_stretches_of(stretches, rows, next.from, calendar), lies_within(next, rows)
  require every k in next.from..next.to {
    is_between(rows[k], calendar.start(next.period), calendar.start(next.period + 1))
  }

  claim are_stretches_of(stretches + [next], rows, next.to, calendar)

  own = own_rows(next, rows)
  prove rows[..next.to] == rows[..next.from] + own
  prove every number: Int {
    stretch_rows(numbered(stretches + [next], number), rows)
      == calendar.rows_in(number, rows[..next.to])
  } by {
    periods_are_in_order(calendar.length, calendar.shift, number, next.period + 1)
    periods_are_in_order(calendar.length, calendar.shift, next.period, number + 1)
    prove calendar.rows_in(number, own) == if number == next.period { own } else { [] }
  }
}

// Where the kth batch of `size` stretches begins.
spec fn batch_start(stretches: [Stretch], size: Size, k: Int) -> Int {
  min(max(k, 0) * size, stretches.size)
}

spec fn batch_rows(stretches: [Stretch], size: Size, rows: [Row], k: Int) -> [Row] {
  stretch_rows(
    stretches[batch_start(stretches, size, k)..batch_start(stretches, size, k + 1)],
    rows,
  )
}

proof fn batch_is_added(stretches: [Stretch], size: Size, rows: [Row], k: Int) {
  so_far = stretch_rows(stretches[..batch_start(stretches, size, k + 1)], rows)
  claim so_far
    == stretch_rows(stretches[..batch_start(stretches, size, k)], rows)
      + batch_rows(stretches, size, rows, k)
  claim so_far.size <= stretch_rows(stretches, rows).size
}

proof fn stretch_rows_are_counted(stretches: [Stretch], rows: [Row], row: Row) {
  claim stretch_rows(stretches, rows).count_of(row)
    == stretches.sum(stretch => own_rows(stretch, rows).count_of(row))
}

proof fn sorting_keeps_rows(a: [Stretch], b: [Stretch], rows: [Row], number: Int) {
  require is_permutation(a, b)
  claim is_permutation(
    stretch_rows(numbered(a, number), rows),
    stretch_rows(numbered(b, number), rows),
  )

  (x, y) = (numbered(a, number), numbered(b, number))
  prove every row in stretch_rows(x, rows) + stretch_rows(y, rows) {
    stretch_rows(x, rows).count_of(row) == stretch_rows(y, rows).count_of(row)
  } by {
    stretch_rows_are_counted(x, rows, row)
  }
}

// Each group has all the stretches of one period, and each period that has any has one group.
spec fn are_grouped_from(groups: [List<Stretch>], stretches: [Stretch]) -> Bool {
  (every group in groups {
    group.size > 0 and group == numbered(stretches, group[0].period)
  })
    and (every j in 0..groups.size {
      every i in 0..j { groups[i][0].period < groups[j][0].period }
    })
    and every stretch in stretches {
      any group in groups { group[0].period == stretch.period }
    }
}

proof fn chunks_are_groups(stretches: [Stretch]) {
  require every j in 0..stretches.size {
    every i in 0..j { stretches[i].period <= stretches[j].period }
  }

  decreases stretches.size
  claim are_grouped_from(stretches.chunks_by(stretch => stretch.period), stretches)

  if stretches.size > 0 {
    groups = stretches.chunks_by(stretch => stretch.period)
    (first, rest) = (stretches[..groups[0].size], stretches[groups[0].size..])
    number = stretches[0].period
    later = rest.chunks_by(stretch => stretch.period)
    chunks_are_groups(rest)
    group_goes_first(first, later, rest, number)
  }
}

proof fn group_goes_first(first: [Stretch], later: [List<Stretch>], rest: [Stretch], number: Int) {
  require first.size > 0, are_grouped_from(later, rest)
  require every stretch in first { stretch.period == number }
  require every stretch in rest { stretch.period > number }
  claim are_grouped_from([first] + later, first + rest)

  prove every group in later { group[0].period > number }
  prove every group in later { numbered(first + rest, group[0].period) == group }
}

// The group has one period's rows, in some order.
spec fn is_group_of(group: [Stretch], rows: [Row], calendar: Calendar) -> Bool {
  group.size > 0
    and (every stretch in group { lies_within(stretch, rows) })
    and 0 < stretch_rows(group, rows).size <= rows.size
    and is_permutation(stretch_rows(group, rows), calendar.rows_in(group[0].period, rows))
}

proof fn group_has_its_rows(
  group: [Stretch],
  sorted: [Stretch],
  found: [Stretch],
  rows: [Row],
  calendar: Calendar,
) {
  require are_stretches_of(found, rows, rows.size, calendar), is_permutation(sorted, found)
  require group.size > 0, group == numbered(sorted, group[0].period)
  claim is_group_of(group, rows, calendar)

  sorting_keeps_rows(sorted, found, rows, group[0].period)
  permutation_size(stretch_rows(group, rows), calendar.rows_in(group[0].period, rows))
  prove every stretch in group { lies_within(stretch, rows) }
}

proof fn period_ignores_order(period: Period, a: [Row], b: [Row], ranges: Ranges) {
  require is_permutation(a, b), holds_rows(period, a, ranges)
  claim holds_rows(period, b, ranges)

  // Each field leaves out its own outliers, so each has its own rows to reorder.
  figures_ignore_order(period.temperature, a, b, :temperature, ranges.temperature)
  figures_ignore_order(period.pressure, a, b, :pressure, ranges.pressure)
  figures_ignore_order(period.wind, a, b, :wind, ranges.wind)
}

// `both` is what `Period.plus` makes of `a` and `b`.
spec fn is_sum_of_periods(both: Period, a: Period, b: Period) -> Bool {
  both.start == a.start
    and both.end == a.end
    and both.rows == a.rows + b.rows
    and both.rows_with_strays == a.rows_with_strays + b.rows_with_strays
    and is_sum_of_figures(both.temperature, a.temperature, b.temperature)
    and is_sum_of_figures(both.pressure, a.pressure, b.pressure)
    and is_sum_of_figures(both.wind, a.wind, b.wind)
}

proof fn periods_join(
  both: Period,
  a: Period,
  b: Period,
  front: [Row],
  back: [Row],
  ranges: Ranges,
) {
  require is_sum_of_periods(both, a, b), holds_rows(a, front, ranges), holds_rows(b, back, ranges)
  claim holds_rows(both, front + back, ranges)

  figures_join(
    both.temperature, a.temperature, b.temperature, front, back, :temperature, ranges.temperature,
  )
  figures_join(both.pressure, a.pressure, b.pressure, front, back, :pressure, ranges.pressure)
  figures_join(both.wind, a.wind, b.wind, front, back, :wind, ranges.wind)
}

// Each of the period's rows is a believable reading, a gap or an outlier in each column, and counts
// at most once as having stray bytes.
spec fn has_whole_rows(period: Period) -> Bool {
  period.rows_with_strays <= period.rows
    and period.temperature.count + period.temperature.gaps + period.temperature.outliers
      == period.rows
    and period.pressure.count + period.pressure.gaps + period.pressure.outliers == period.rows
    and period.wind.count + period.wind.gaps + period.wind.outliers == period.rows
}

spec fn is_period_numbered(
  period: Period,
  number: Int,
  rows: [Row],
  calendar: Calendar,
  ranges: Ranges,
) -> Bool {
  period.start == calendar.start(number)
    and period.end == calendar.start(number + 1)
    and 0 < period.rows <= rows.size
    and holds_rows(period, calendar.rows_in(number, rows), ranges)
}

proof fn dated_row_has_a_stretch(found: [Stretch], readings: Readings, k: Int, calendar: Calendar) {
  rows = rows_of(readings)

  require are_stretches_of(found, rows, rows.size, calendar)
  require 0 <= k < rows.size, rows[k].time != missing

  claim any stretch in found {
    calendar.start(stretch.period) <= rows[k].time < calendar.start(stretch.period + 1)
  }

  number = calendar.period_at(readings.column(:time)[k])
  prove calendar.rows_in(number, rows).has(rows[k])
  prove numbered(found, number).size > 0
  prove found.has(numbered(found, number)[0])
}

proof fn groups_make_periods(
  periods: [Period],
  groups: [List<Stretch>],
  sorted: [Stretch],
  found: [Stretch],
  readings: Readings,
  calendar: Calendar,
  ranges: Ranges,
) {
  rows = rows_of(readings)

  require are_stretches_of(found, rows, rows.size, calendar), is_permutation(sorted, found)
  require are_grouped_from(groups, sorted), periods.size == groups.size
  require every k in 0..groups.size {
    is_period_numbered(periods[k], groups[k][0].period, rows, calendar, ranges)
  }

  claim every period in periods {
    is_period_of(period, rows, calendar.length, calendar.shift, ranges)
  }

  claim are_apart(periods) and are_ascending(periods)
  claim has_every_dated_row(periods, rows)

  prove every j in 0..periods.size {
    every i in 0..j { periods[i].end <= periods[j].start }
  } by {
    periods_are_in_order(
      calendar.length,
      calendar.shift,
      groups[j][0].period,
      groups[i][0].period + 1,
    )
  }

  prove every k in 0..rows.size {
    if rows[k].time != missing {
      any period in periods { period.start <= rows[k].time < period.end }
    }
  } by {
    dated_row_has_a_stretch(found, readings, k, calendar)
  }
}
