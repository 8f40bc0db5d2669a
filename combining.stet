// Combines two summaries, without their logs.

part of weatherlog

// Why `combine` refused two summaries. Only combining the same rows over and over can make too
// many to count.
pub type CombineError = different_periods | too_many_rows

CombineError is Shown {
  fn text(self) -> LogLine {
    match self {
      :different_periods => "the summaries weren't asked for with the same periods and shift"
      :too_many_rows => "the summaries have too many rows to count"
    }
  }
}

// Returns the summary of the rows of both, so a row that's in both counts twice. It fails unless
// they were asked for with the same length and shift.
pub fn Summary.combine(self, other: Summary) -> Summary fails CombineError {
  if @calendar != other.calendar { fail :different_periods }
  rows = Size.of(@rows + other.rows) else fail :too_many_rows
  Summary {
    calendar: @calendar,
    rows,
    periods: merge_periods(@periods, other.periods),
    undated: Undated {
      rows: @undated.rows + other.undated.rows,
      temperatures: @undated.temperatures + other.undated.temperatures,
      pressures: @undated.pressures + other.undated.pressures,
      winds: @undated.winds + other.undated.winds,
    },
  }
}

// Merges two lists that are each earliest first, and adds up any period that's in both.
fn merge_periods(a: [Period], b: [Period]) -> List<Period> {
  var merged = List<Period>(), i: Size = 0, j: Size = 0
  while i < a.size or j < b.size {
    if j == b.size or (i < a.size and a[i].start < b[j].start) {
      merged.push(a[i])
      i += 1
    } else if i == a.size or b[j].start < a[i].start {
      merged.push(b[j])
      j += 1
    } else {
      merged.push(a[i].plus(b[j]))
      (i, j) = (i + 1, j + 1)
    }
  }

  merged
}
