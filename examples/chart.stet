// Draws each day's range of temperatures, from the log file that it's given or from a made-up one.

import cli
import io
import sample
import weatherlog { Readings }

const minutes_per_day = 1440

// A day's lowest and highest temperatures, in hundredths of a degree.
data Range { low: Int, high: Int }

// Draws each day's range of temperatures in a weather log.
data Options {
  file: cli.File?,  // the log to draw, in place of a made-up one
}

Options is cli.Cli { file as "FILE" }

fn main() {
  options = cli.read<Options>("chart")
  log = if options.file is some(file) {
    io.read(file.path())
  } else {
    sample.make(14 * minutes_per_day, 3).log
  }

  readings = weatherlog.parse(log)
  draw(daily_ranges(readings))
  for damage in readings.damage {
    Console.print("row {damage.row} has a damaged {damage.field.name}, at byte {damage.offset}")
  }

  for stray in readings.strays {
    Console.print("row {stray.row} has stray bytes, at byte {stray.offset}")
  }

  if readings.cut_off_at is some(offset) { Console.print("the record at byte {offset} is cut off") }
}

fn daily_ranges(readings: Readings) -> Map<Int, Range> {
  var ranges = Map<Int, Range>()
  for row in 0..readings.row_count() {
    minute = readings.get(row, :time) else continue
    temperature = readings.get(row, :temperature) else continue
    edit range =
      ranges.get_or_insert(minute / minutes_per_day, Range { low: temperature, high: temperature })
    range.low = min(range.low, temperature)
    range.high = max(range.high, temperature)
  }

  ranges
}

fn draw(ranges: Map<Int, Range>) {
  coldest = ranges.values().map(range => range.low).min() else return
  for day, range in ranges {
    date = "{Moment.from_seconds(day * minutes_per_day * 60)}".first_bytes(10)

    // Each character is half a degree.
    (left, right) = ((range.low - coldest) / 50, (range.high - coldest) / 50)
    bar = " ".repeat(left) + "█".repeat(right - left + 1)
    Console.print("{date} {degrees(range.low)} to {degrees(range.high)} °C  {bar}")
  }
}

fn degrees(hundredths: Int) -> Text { (F64(hundredths) / 100.0).to_fixed(2).pad_start(6) }
