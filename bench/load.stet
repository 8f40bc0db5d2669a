// Parses one log many times over, as a charting program would, and says how long a parse takes.

import cli
import random
import sample
import weatherlog { record_size }

// The log to parse. `worn` has 300 garbled fields and 200 torn records in ten million, a spell
// with a dead wind sensor, and a cut-off end. The rest are unusual ones.
type Kind = worn | sound | garbled | torn | flickering | uneven | crlf | strays | blank | noise

// Times the weather log parser on a made-up log.
data Options {
  kind: Kind = :worn,                        // what has happened to the log
  records: sample.RecordCount = 10_000_000,  // records to make up
  parses: Size where it > 0 = 100,           // how many times to parse it
  seed: Int = 0,                             // picks where the damage falls
  check: Bool = false,                       // also compare the result with the plain parser's
}

Options is cli.Cli { kind as "--kind" }

fn main() -> u8 {
  options = cli.read<Options>("load") catch e { return cli.report(e) }
  log = make_log(options.kind, options.records, options.seed)

  var rows = 0, reports = 0
  start = Clock.monotonic()
  for _ in 0..options.parses {
    readings = weatherlog.parse(log)
    (rows, reports) = (readings.row_count(), readings.damage.size)
  }

  micros = (Clock.monotonic() - start).float_seconds() * 1e6 / F64(options.parses)
  Console.print("{log.size} bytes, {rows} rows, {reports} damaged fields")
  Console.print("{micros.to_fixed(3)} µs a parse")
  if options.check and weatherlog.parse(log) != weatherlog.parse_plain(log) {
    Log.line("the two parsers disagree")
    return 1
  }

  0
}

fn make_log(kind: Kind, records: sample.RecordCount, seed: Int) -> List<u8> {
  garbled = match kind {
    :worn => records * 3 / 100_000
    :garbled => records / 5
    else => 0
  }

  var log = sample.make(records, garbled, seed).log, rng = random.new(seed + 1)
  match kind {
    :sound | :garbled => {}
    :worn => {
      kill_wind_sensor(edit log, records * 4 / 10, records * 13 / 1000)
      tear(edit log, List.filled_by(records / 50_000, _ => rng.below(records - 1)), edit rng)
      log.truncate(max(log.size - 13, 0))
    }
    :torn => tear(edit log, List.filled_by(records / 100, _ => rng.below(records)), edit rng)
    :flickering => flicker(edit log, records, edit rng)
    :uneven => {
      // The clock's last digit is anyone's guess, and the power flickers as well.
      for row in 0..records { log[row * record_size + 8] = '0' + u8(rng.below(10)) }
      flicker(edit log, records, edit rng)
    }
    :crlf => log = log.replace("\n", "\r\n")
    :strays => log = log.replace("0,P", "0,?P")
    :blank => log = log.replace("0\n", "0\n\n")
    :noise => {
      for edit byte in log { byte = u8(rng.below(256)) }
    }
  }

  log
}

fn kill_wind_sensor(edit log: [u8], first_row: Size, count: Size) {
  for row in first_row..first_row + count {
    log[row * record_size + 26..row * record_size + 31].fill('-')
  }
}

// The power fails twice in a row, and now and then the two scraps add up to a record's size.
fn flicker(edit log: List<u8>, records: Size, edit rng: random.Rng) {
  cuts = List.filled_by(records / 50_000, _ => rng.below(records - 1))
  tear(edit log, cuts.flat_map(row => [row, row + 1]), edit rng)
}

// Drops the end of each of these records. It works in place, so as not to add to the peak memory.
fn tear(edit log: List<u8>, rows: [Int], edit rng: random.Rng) {
  var torn = rows.sorted(), from = 0, to = 0
  torn.dedup()
  for row in torn {
    kept = row * record_size + 1 + rng.below(record_size - 1) - from
    log.copy_items(from, to, kept)
    (from, to) = ((row + 1) * record_size, to + kept)
  }

  log.copy_items(from, to, log.size - from)
  log.truncate(to + log.size - from)
}
