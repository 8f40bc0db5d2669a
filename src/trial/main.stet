// Makes up a log, times both parsers on it, and checks every value and every report.

import cli
import sample { Sample }
import weatherlog { Field, Readings }

// Times the weather log parser on a made-up log, and checks its answers.
data Options {
  records: sample.RecordCount = 10_000_000,  // records to make up, each with three readings
  garbled: Size = 300,                       // how many of them get a wrong byte
  seed: Int = 0,                             // picks which ones
} where garbled <= records, "--garbled is above --records"

Options is cli.Cli

const reports_shown = 3

fn main() -> u8 {
  options = cli.read<Options>("trial") catch e { return cli.report(e) }
  made_up = sample.make(options.records, options.garbled, options.seed)
  Console.print(
    "Made up {(3 * options.records).with_commas()} readings in {made_up.log.size.with_commas()} bytes."
  )

  readings = timed("vector", made_up.log, weatherlog.parse)
  plain_readings = timed("plain", made_up.log, weatherlog.parse_plain)

  Console.print("Found {readings.damage.size.with_noun("damaged field", "damaged fields")}.")
  for damage in readings.damage.first_items(reports_shown) {
    Console.print("  row {damage.row}: {damage.field.name}, at byte {damage.offset}")
  }

  if readings != plain_readings {
    Log.line("the two parsers disagree")
    return 1
  }

  if not is_faithful(readings, made_up) {
    Log.line("the parsers' answer isn't what was written")
    return 1
  }

  Console.print("Both parsers give just the values and the damage that were written.")
  0
}

fn timed(name: Str, log: [u8], parse: fn([u8]) -> Readings) -> Readings {
  start = Clock.monotonic()
  readings = parse(log)
  milliseconds = (Clock.monotonic() - start).float_seconds() * 1000.0
  Console.print("  {name.pad_end(6)} {milliseconds.to_fixed(1).pad_start(8)} ms")
  readings
}

fn is_faithful(readings: Readings, made_up: Sample) -> Bool {
  if readings.row_count() * weatherlog.record_size != made_up.log.size { return false }
  if readings.damage != made_up.garbled or readings.cut_off_at is not none { return false }
  if not readings.strays.is_empty() { return false }

  var gaps = 0
  for field in Field.all {
    for row, value in readings.column(field) {
      if value == weatherlog.missing {
        gaps += 1
      } else if value != sample.true_value(row, field) {
        return false
      }
    }
  }

  gaps == made_up.garbled.size
    and made_up.garbled.all(damage => readings.get(damage.row, damage.field) is none)
}
