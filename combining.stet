// Combines two summaries, without their logs.

part of weatherlog

// Why `combine` refused two summaries. Only combining the same rows over and over can make too
// many to count.
pub type CombineError = different_periods | different_ranges | too_many_rows

CombineError is Shown {
  fn text(self) -> LogLine {
    match self {
      :different_periods => "the summaries weren't asked for with the same periods and shift"
      :different_ranges => "the summaries weren't asked for with the same believable ranges"
      :too_many_rows => "the summaries have too many rows to count"
    }
  }
}

// Returns the summary of the rows of both, so a row that's in both counts twice. It fails unless
// they were asked for with the same length, shift and ranges.
pub fn Summary.combine(self, other: Summary) -> Summary fails CombineError {
  claim succeeds
    == (@calendar == other.calendar and @ranges == other.ranges and @rows + other.rows <= 1 << 56)
  claim if succeeds { is_merge_of(result.periods, @periods, other.periods) }
  claim never panics
  claim terminates

  if @calendar != other.calendar { fail :different_periods }
  if @ranges != other.ranges { fail :different_ranges }
  rows = Size.of(@rows + other.rows) else fail :too_many_rows
  Summary {
    calendar: @calendar,
    ranges: @ranges,
    rows,
    periods: merge_periods(@periods, other.periods),
    undated: @undated.plus(other.undated),
  }
}

// Merges two lists that are each earliest first, and adds up any period that's in both.
fn merge_periods(a: [Period], b: [Period]) -> List<Period> {
  proved require are_ascending(a) and are_ascending(b)
  proved require every x in a {
    every y in b {
      has_whole_rows(x) and has_whole_rows(y) and x.rows + y.rows <= max_rows
    }
  }

  claim is_merge_of(result, a, b)
  claim never panics
  claim terminates

  var merged = List<Period>(), i: Size = 0, j: Size = 0
  while i < a.size or j < b.size {
    // `merged` is the merge of the first i and j periods.
    invariant i <= a.size and j <= b.size and are_ascending(merged)
    invariant every period in merged { is_merged_from(period, a, b) }
    invariant every k in 0..i { has_start(merged, a[k].start) }
    invariant every k in 0..j { has_start(merged, b[k].start) }

    // What's been merged is earlier than all that's left.
    invariant every period in merged {
      (i == a.size or period.start < a[i].start) and (j == b.size or period.start < b[j].start)
    }

    decreases a.size - i + b.size - j

    if j == b.size or (i < a.size and a[i].start < b[j].start) {
      merged.push(a[i])
      i += 1
    } else if i == a.size or b[j].start < a[i].start {
      merged.push(b[j])
      j += 1
    } else {
      merged.push(a[i].plus(b[j]))
      (i, j) = (i + 1, j + 1)
    }
  }

  merged
}
