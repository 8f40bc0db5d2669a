// Logs whose clock goes back or sticks.

import weatherlog { Damage, parse }
import ./helpers/logs { parse_both }
import ./helpers/samples { record_a, record_b, record_c }
import ./helpers/summaries { Jotting, jotted_log, log_at }

test "rows whose time doesn't go forward are listed, and are neither damage nor left out" {
  readings = parse_both(concat([
    record_a,
    record_c,
    "@2998080x T+0500,P101324;W01200\n",
    record_a,
    record_b,
    record_b,
  ]))
  expect readings.rows_not_going_forward() == [3, 5]
  expect readings.damage == [Damage { row: 2, field: :time, offset: 72 }]

  january = readings.summarize(:months).periods[0]
  expect january.rows == 4 and january.temperature.sum == 570
  expect parse_both(concat([record_a, record_b, record_c])).rows_not_going_forward().is_empty()
}

fn rows_not_going_forward(times: [Int]) -> List<Size> {
  parse(log_at(times)).rows_not_going_forward()
}

test rows_not_going_forward {
  []                    => []
  [0]                   => []
  [0, 0, 0]             => [1, 2]
  [9, 1, 2, 3]          => [1]
  [1, 99_999_999, 3, 4] => [2]
  [1, 2, 99_999_999]    => []
}

test "just the rows whose time doesn't go forward are listed, whatever the clock does" (
  jottings: List<Jotting>,
) {
  readings = parse(jotted_log(jottings))
  dated = List
    .filled_by(readings.row_count(), row => row)
    .filter_map(row => { (row, try readings.get(row, :time)) })

  var expected = List<Size>()
  for k in 1..dated.size {
    if dated[k].1 <= dated[k - 1].1 { expected.push(dated[k].0) }
  }

  expect readings.rows_not_going_forward() == expected
}

test "a record that's there twice counts twice, and is listed only if one parse has both" {
  whole = parse_both(concat([record_a, record_b, record_b]))
  expect whole.rows_not_going_forward() == [2]

  summary = whole.summarize(:months)
  january = summary.periods[0].temperature
  expect january.count == 3 and january.sum == 785 and january.mean() == 262

  (first, second) = (parse_both(record_a + record_b), parse_both(record_b))
  expect first.rows_not_going_forward().is_empty() and second.rows_not_going_forward().is_empty()
  expect first.summarize(:months).combine(second.summarize(:months)) == summary
}
