// Draws each period's range of temperatures, from the log file that it's given or from a made-up
// one.

import cli
import io
import sample
import weatherlog { Period, PeriodLength, Range, Ranges, Summary }

const minutes_per_day = 1440

// What a line stands for. Its label is that much of a time such as 2027-01-02 05:00.
table Unit | length: PeriodLength      | label_size: Size {
  hours    | :minutes(60)              | 16
  days     | :minutes(minutes_per_day) | 10
  months   | :months                   | 7
  years    | :years                    | 4
}

// Draws each period's range of temperatures in a weather log.
data Options {
  unit: Unit = :days,  // how long a period is
  shift: Int = 0,      // how many minutes local time is ahead of UTC, from -1440 to 1440
  lowest: i32?,        // the lowest believable temperature, in whole degrees
  highest: i32?,       // the highest believable temperature, in whole degrees
  file: cli.File?,     // the log to draw, in place of a made-up one
}

Options is cli.Cli {
  unit as "--by",
  shift as "--shift MINUTES",
  lowest as "--lowest DEGREES",
  highest as "--highest DEGREES",
  file as "FILE"
}

fn main() {
  options = cli.read<Options>("chart")
  log = if options.file is some(file) {
    io.read(file.path())
  } else {
    sample.make(14 * minutes_per_day, 3).log
  }

  readings = weatherlog.parse(log)
  temperature = Range {
    lowest: in_hundredths(options.lowest),
    highest: in_hundredths(options.highest),
  }

  summary = readings.summarize(options.unit.length, options.shift, Ranges { temperature }) catch e {
    fail cli.invalid("chart", "{e}")
  }

  draw(summary, options)
  if summary.undated.rows > 0 {
    Console.print(summary.undated.rows.with_noun("undated row", "undated rows"))
  }

  not_forward = readings.rows_not_going_forward()
  if not_forward.first() is some(first) {
    rows = not_forward.size.with_noun("row", "rows")
    Console.print("the time doesn't go forward in {rows}, first in row {first}")
  }

  for damage in readings.damage {
    Console.print("row {damage.row} has a damaged {damage.field.name}, at byte {damage.offset}")
  }

  for stray in readings.strays {
    Console.print("row {stray.row} has stray bytes, at byte {stray.offset}")
  }

  if readings.cut_off_at is some(offset) { Console.print("the record at byte {offset} is cut off") }
}

fn in_hundredths(whole_degrees: i32?) -> Int? { 100 * Int(try whole_degrees) }

fn draw(summary: Summary, options: Options) {
  coldest = summary.periods.filter_map(period => period.temperature.low?.value).min()
  most = summary.periods.map(period => period.temperature.count).max() else return
  for period in summary.periods {
    figures = period.temperature
    notes = notes_on(period)
    (some(low), some(high), some(mean), some(edge)) = (
      figures.low,
      figures.high,
      figures.mean(),
      coldest,
    ) else {
      kind = if figures.outliers > 0 { "believable" } else { "sound" }
      note = if notes.is_empty() { "" } else { ", {notes}" }
      Console.print("{label(period, options)} no {kind} temperature{note}")
      continue
    }

    range = "{degrees(low.value)} to {degrees(high.value)} °C"
    count = "{figures.count}".pad_start("{most}".size)

    // Each character is half a degree.
    (left, right) = ((low.value - edge) / 50, (high.value - edge) / 50)
    bar = " ".repeat(left) + "█".repeat(right - left + 1)

    // This comes last, so that the bars stay lined up.
    note = if notes.is_empty() { "" } else { "  {notes}" }
    Console.print("{label(period, options)} {range}, mean {degrees(mean)} of {count}  {bar}{note}")
  }
}

// Says how many outliers a period has, and how many rows with stray bytes, if it has any.
fn notes_on(period: Period) -> Text {
  (outliers, strays) = (period.temperature.outliers, period.rows_with_strays)
  var notes = List<Text>()
  if outliers > 0 { notes.push(outliers.with_noun("outlier", "outliers")) }
  if strays > 0 {
    notes.push("{strays.with_noun("row", "rows")} with stray bytes")
  }

  notes.join(", ")
}

// Returns when a period starts, in local time.
fn label(period: Period, options: Options) -> Text {
  local = Moment.from_seconds((period.start + options.shift) * 60)
  "{local}".first_bytes(options.unit.label_size).replace("T", " ")
}

fn degrees(hundredths: Int) -> Text { (F64(hundredths) / 100.0).to_fixed(2).pad_start(6) }
