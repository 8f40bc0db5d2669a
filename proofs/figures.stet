// Why figures are right for a stretch of rows, and stay so when they're added up.

part of weatherlog

// What `are_figures_of` says, of the columns themselves.
spec fn are_column_figures(figures: Figures, values: [i32], times: [i32]) -> Bool {
  figures.count == values.count(value => value != missing)
    and figures.count + figures.gaps == values.size
    and figures.sum == values.sum(value => if value == missing { 0 } else { Int(value) })
    and is_column_extreme(figures.low, values, times, :low)
    and is_column_extreme(figures.high, values, times, :high)
}

spec fn blanked(values: [i32], range: Range) -> [i32] {
  values.map(value => if is_outlier(value, range) { missing } else { value })
}

proof fn blanking_removes_outliers(values: [i32], range: Range) {
  claim blanked(values, range).count(value => value != missing)
      + values.count(value => is_outlier(value, range))
    == values.count(value => value != missing)
}

// What `are_figures_within` says, of the columns themselves.
spec fn are_column_figures_within(
  figures: Figures,
  values: [i32],
  times: [i32],
  range: Range,
) -> Bool {
  kept = blanked(values, range)
  figures.count == kept.count(value => value != missing)
    and figures.outliers == values.count(value => is_outlier(value, range))
    and figures.count + figures.gaps + figures.outliers == values.size
    and figures.sum == kept.sum(value => if value == missing { 0 } else { Int(value) })
    and is_column_extreme(figures.low, kept, times, :low)
    and is_column_extreme(figures.high, kept, times, :high)
}

spec fn is_column_extreme(extreme: Extreme?, values: [i32], times: [i32], end: End) -> Bool {
  values.size == times.size
    and if extreme is some(best) {
      best.value != missing
        and (any k in 0..values.size { values[k] == best.value and times[k] == best.time })
        and every k in 0..values.size { not beats(values[k], times[k], best, end) }
    } else {
      every k in 0..values.size { values[k] == missing }
    }
}

// `time` is the earliest at which the first `count` values have `value`, if they have it.
spec fn is_earliest(time: i32, value: i32, values: [i32], times: [i32], count: Int) -> Bool {
  count <= values.size == times.size
    and (every k in 0..count {
      if values[k] == value { time <= times[k] }
    })
    and (time == i32.max_value() or any k in 0..count { values[k] == value and times[k] == time })
}

proof fn columns_are_rows(
  figures: Figures,
  values: [i32],
  times: [i32],
  rows: [Row],
  field: Field,
  range: Range,
) {
  require rows.size == values.size == times.size
  require every k in 0..rows.size {
    value_in(rows[k], field) == values[k] and rows[k].time == times[k]
  }

  require are_column_figures_within(figures, values, times, range)
  claim are_figures_within(figures, rows, field, range)

  // A blanked outlier adds nothing, just as a row that's left out doesn't.
  kept = without_outliers(rows, field, range)
  prove figures.count == count_sound(kept, field)
  prove figures.sum == sum_sound(kept, field)
  prove is_extreme_of(figures.low, kept, field, :low)
  prove is_extreme_of(figures.high, kept, field, :high)
}

// `both` is what `Figures.plus` makes of `a` and `b`.
spec fn is_sum_of_figures(both: Figures, a: Figures, b: Figures) -> Bool {
  both.count == a.count + b.count
    and both.gaps == a.gaps + b.gaps
    and both.outliers == a.outliers + b.outliers
    and both.sum == a.sum + b.sum
    and both.low == better_of(a.low, b.low, :low)
    and both.high == better_of(a.high, b.high, :high)
}

spec fn better_of(first: Extreme?, second: Extreme?, end: End) -> Extreme? {
  a = first else return second
  b = second else return first
  is_further = if end is :low { b.value < a.value } else { b.value > a.value }
  if is_further or (b.value == a.value and b.time < a.time) { b } else { a }
}

proof fn figures_join(
  both: Figures,
  a: Figures,
  b: Figures,
  front: [Row],
  back: [Row],
  field: Field,
  range: Range,
) {
  require is_sum_of_figures(both, a, b)
  require are_figures_within(a, front, field, range), are_figures_within(b, back, field, range)
  claim are_figures_within(both, front + back, field, range)
}

proof fn figures_ignore_order(figures: Figures, a: [Row], b: [Row], field: Field, range: Range) {
  require is_permutation(a, b), are_figures_within(figures, a, field, range)
  claim are_figures_within(figures, b, field, range)

  prove is_permutation(without_outliers(a, field, range), without_outliers(b, field, range))
}

proof fn figures_are_unique(a: Figures, b: Figures, rows: [Row], field: Field, range: Range) {
  require are_figures_within(a, rows, field, range), are_figures_within(b, rows, field, range)
  claim a == b
}

proof fn sum_is_bounded(rows: [Row], field: Field, bound: Int) {
  decreases rows.size
  claim if every row in rows {
    value_in(row, field) == missing or value_in(row, field) >= bound
  } {
    sum_sound(rows, field) >= count_sound(rows, field) * bound
  }

  claim if every row in rows {
    value_in(row, field) == missing or value_in(row, field) <= bound
  } {
    sum_sound(rows, field) <= count_sound(rows, field) * bound
  }

  if rows.size > 0 { sum_is_bounded(rows[..rows.size - 1], field, bound) }
}
