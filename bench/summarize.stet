// Times a summary against the parse that comes before it, and checks that it adds up.

import cli
import random
import sample
import weatherlog { Field, PeriodLength, Range, Ranges, Readings, Summary, missing, record_size }

// How the records come. With `calm` they're in time order, and the weather barely changes, so
// lows and highs tie all the time. With `stuck` they all have one time, and drawn readings. With
// `sticking` the clock runs for the first tenth of the log, and then stops.
type Kind = ordered | calm | reversed | shuffled | stuck | sticking

table Unit | length: PeriodLength {
  minutes  | :minutes(1)
  hours    | :minutes(60)
  days     | :minutes(1440)
  months   | :months
  years    | :years
}

// These leave outliers in each field on most days of the made-up weather, which is the slowest
// case.
const narrow_ranges = Ranges {
  temperature: Range { lowest: 700, highest: 1100 },
  pressure: Range { lowest: 102_500 },
  wind: Range { highest: 1000 },
}

// These leave out just the glitches in the drawn readings.
const wide_ranges = Ranges {
  temperature: Range { lowest: -4000, highest: 5000 },
  pressure: Range { lowest: 87_000, highest: 108_500 },
  wind: Range { lowest: 0, highest: 8990 },
}

// Times summaries of a made-up log.
data Options {
  kind: Kind = :ordered,                     // how the records come
  unit: Unit = :days,                        // how long a period is
  ranges: Bool,                              // give each field a range that leaves outliers
  check: Bool,                               // fail if a summary takes over three times a parse
  records: sample.RecordCount = 10_000_000,  // records to make up
  rounds: Size where it > 0 = 20,            // how many times to parse and summarize it
}

Options is cli.Cli { kind as "--kind", unit as "--by" }

fn main() -> u8 {
  options = cli.read<Options>("summarize") catch e { return cli.report(e) }
  log = make_log(options.kind, options.records)
  ranges = match (options.ranges, options.kind) {
    (false, _) => Ranges {}
    (true, :stuck) => wide_ranges
    (true, _) => narrow_ranges
  }

  var parsing = 0s, summarizing = 0s
  for round in 0..options.rounds {
    start = Clock.monotonic()
    readings = weatherlog.parse(log)
    parsed = Clock.monotonic()
    summary = readings.summarize(options.unit.length, 0, ranges)
    parsing += parsed - start
    summarizing += Clock.monotonic() - parsed
    if round > 0 { continue }

    Console.print(
      "{summary.rows} rows, {summary.periods.size} periods, {summary.undated.rows} undated"
    )
    Console.print("{readings.rows_not_going_forward().size} rows don't go forward")
    if not adds_up(summary, readings, ranges.temperature) {
      Log.line("the summary doesn't add up")
      return 1
    }
  }

  Console.print("{parsing / options.rounds} a parse, {summarizing / options.rounds} a summary")
  if options.check and summarizing > parsing * 3 {
    Log.line("the summary is too slow")
    return 1
  }

  0
}

fn make_log(kind: Kind, records: sample.RecordCount) -> List<u8> {
  var log = sample.make(records, records * 3 / 100_000).log, rng = random.new(1)
  match kind {
    :ordered => {}
    :calm => for row in 0..records {
      edit values = log[row * record_size + 10..(row + 1) * record_size]
      values.copy_from("T+0900,P101320;W00000\n")
      for last_digit in [5, 13, 20] { values[last_digit] += u8(rng.below(3)) }
    }
    :reversed => for row in 0..records / 2 { swap_records(edit log, row, records - 1 - row) }
    :shuffled => for row in 1..records { swap_records(edit log, row, rng.below(row + 1)) }
    :stuck => for row in 0..records {
      log[row * record_size..(row + 1) * record_size].copy_from(stuck_record(edit rng))
    }
    :sticking => for row in records / 10 + 1..records {
      log.copy_items((row - 1) * record_size, row * record_size, Field.time.pattern.size)
    }
  }

  log
}

// One temperature in a thousand is a glitch.
fn stuck_record(edit rng: random.Rng) -> Text {
  temperature = if rng.below(1000) == 0 { 8500 } else { rng.below(9001) - 4000 }
  sign = if temperature < 0 { "-" } else { "+" }
  (pressure, wind) = ((87_000 + rng.below(21_501)).zero_pad(6), rng.below(8991).zero_pad(5))
  "@29980800 T{sign}{temperature.abs().zero_pad(4)},P{pressure};W{wind}\n"
}

fn swap_records(edit log: [u8], a: Int, b: Int) {
  for k in 0..record_size { log.swap(a * record_size + k, b * record_size + k) }
}

// Whether the periods are in order, and hold just the rows and temperatures of the dated rows.
fn adds_up(summary: Summary, readings: Readings, range: Range) -> Bool {
  var rows = 0, count = 0, outliers = 0, sum = 0
  for row, temperature in readings.column(:temperature) {
    if readings.get(row, :time) is none { continue }
    rows += 1
    if temperature == missing { continue }
    if (range.lowest else temperature) <= temperature <= (range.highest else temperature) {
      (count, sum) = (count + 1, sum + temperature)
    } else {
      outliers += 1
    }
  }

  periods = summary.periods
  periods.is_sorted_by(period => period.start)
    and periods.sum(period => period.rows) == rows
    and periods.sum(period => period.temperature.count) == count
    and periods.sum(period => period.temperature.outliers) == outliers
    and periods.sum(period => Int(period.temperature.sum)) == sum
}
