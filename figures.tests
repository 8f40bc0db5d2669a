fn mean_of(values: [i32]) -> i32? { Figures.of(values, List.filled(values.size, i32(0))).mean() }

test mean_of {
  [1, 2]            => 2
  [2, 3]            => 3
  [-1, -2]          => -2
  [-1, 0]           => -1
  [-1, 0, 0]        => 0
  [1, 1, 2]         => 1
  [-215, -10, -215] => -147
  [4, missing]      => 4
  [missing]         => none
}

test "a gap is counted, and enters nothing else" {
  expect Figures.of([missing, missing], [1, 2]) == Figures { gaps: 2 }
  expect Figures.of([missing, 7, missing], [1, 2, 3]) == Figures {
    count: 1,
    gaps: 2,
    sum: 7,
    low: Extreme { value: 7, time: 2 },
    high: Extreme { value: 7, time: 2 },
  }
}

test "a tie goes to the earliest time, wherever its row is" {
  figures = Figures.of([5, 9, 5, 9, 5, 9], [30, 40, 10, 20, 50, 60])
  expect figures.low == Extreme { value: 5, time: 10 }
  expect figures.high == Extreme { value: 9, time: 20 }
}

test "two parts of a column add up to the whole, either way round" (rows: List<(u8, u8)>, cut: u8) {
  // With so few values, there are many ties and gaps.
  values = rows.map(((value, _)) => if value % 4 == 3 { missing } else { i32(value % 4) - 1 })
  times = rows.map(((_, time)) => i32(time))
  at = cut % (rows.size + 1)
  (front, back) = (Figures.of(values[..at], times[..at]), Figures.of(values[at..], times[at..]))
  expect front.plus(back) == Figures.of(values, times) == back.plus(front)
}
