fn mean_of(values: [i32]) -> i32? { Figures.of(values, List.filled(values.size, i32(0))).mean() }

test mean_of {
  [1, 2]            => 2
  [2, 3]            => 3
  [-1, -2]          => -2
  [-1, 0]           => -1
  [-1, 0, 0]        => 0
  [1, 1, 2]         => 1
  [-215, -10, -215] => -147
  [4, missing]      => 4
  [missing]         => none
}

test "a gap is counted, and enters nothing else" {
  expect Figures.of([missing, missing], [1, 2]) == Figures { gaps: 2 }
  expect Figures.of([missing, 7, missing], [1, 2, 3]) == Figures {
    count: 1,
    gaps: 2,
    sum: 7,
    low: Extreme { value: 7, time: 2 },
    high: Extreme { value: 7, time: 2 },
  }
}

test "an outlier is counted apart from the gaps, and enters nothing else" {
  range = Range { lowest: 5, highest: 7 }
  expect Figures.within([4, missing, 8], [1, 2, 3], range) == Figures { gaps: 1, outliers: 2 }
  expect Figures.within([4, 5, missing, 7, 8], [1, 2, 3, 4, 5], range) == Figures {
    count: 2,
    gaps: 1,
    outliers: 2,
    sum: 12,
    low: Extreme { value: 5, time: 2 },
    high: Extreme { value: 7, time: 4 },
  }
}

// The count, the gaps and the outliers.
fn tally(range: Range) -> (Size, Size, Size) {
  figures = Figures.within([missing + 1, -1, missing, 0, i32.max_value()], [1, 2, 3, 4, 5], range)
  (figures.count, figures.gaps, figures.outliers)
}

test "a range may lack an end, or reach past what a column can hold" {
  expect tally(Range {}) == (4, 1, 0)
  expect tally(Range { lowest: 0 }) == (2, 1, 2)
  expect tally(Range { highest: 0 }) == (3, 1, 1)
  expect tally(Range { lowest: Int.min_value(), highest: Int.max_value() }) == (4, 1, 0)
  expect tally(Range { lowest: 1 << 31 }) == (0, 1, 4)
  expect tally(Range { highest: each(Int(missing), Int.min_value()) }) == (0, 1, 4)
}

test "a tie goes to the earliest time, wherever its row is" {
  figures = Figures.of([5, 9, 5, 9, 5, 9], [30, 40, 10, 20, 50, 60])
  expect figures.low == Extreme { value: 5, time: 10 }
  expect figures.high == Extreme { value: 9, time: 20 }
}

test "two parts of a column add up to the whole, either way round" (rows: List<(u8, u8)>, cut: u8) {
  // With so few values, there are many ties and gaps.
  values = rows.map(((value, _)) => if value % 4 == 3 { missing } else { i32(value % 4) - 1 })
  times = rows.map(((_, time)) => i32(time))
  at = cut % (rows.size + 1)
  range = each(Range {}, Range { lowest: 0 }, Range { lowest: 0, highest: 0 })
  front = Figures.within(values[..at], times[..at], range)
  back = Figures.within(values[at..], times[at..], range)
  expect front.plus(back) == Figures.within(values, times, range) == back.plus(front)
}
