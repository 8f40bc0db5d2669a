# weatherlog
weatherlog is a Stet package for programs that chart a homemade weather logger's files. It turns the logger's fixed-width text into columns of integers, and says which readings were damaged. It can then summarize them by hour, day, month or year, and leave out any that are unbelievable.

It reads years of records in milliseconds, since it checks and merges 256 bytes at a time with vector instructions, on all cores. It's [proved](#whats-proved) to give just what a plain parser does, whatever a file holds. Read its [limits](#limits) before you trust a damaged log.

## Parse and chart a log file
A log has a line for each record, with a time, a temperature, a pressure and a wind speed. This one is examples/station.log, and the temperature in its fourth line is garbled.

```log
@30240360 T+1210,P101325;W00340
@30240840 T+2190,P101310;W01200
@30241800 T+1475,P101180;W00820
@30242280 T+2x40,P101050;W01530
@30242340 T+2405,P101045;W01610
@30243240 T+0950,P100720;W02410
@30243720 T+1330,P100810;W01890
```

Make a project with `stet new weather tool empty`. In its folder, add the package with `stet add PATH/TO/THIS/FOLDER home/weatherlog`, and save a copy of station.log. Put this in src/main.stet, let it read the file with `stet needs --fix`, and run it with `stet run`.

```stet
import home/weatherlog
import io

fn main() {
  readings = weatherlog.parse(io.read("station.log"))
  for day in readings.summarize(:minutes(1440)).periods {
    // Temperatures are in hundredths of a degree, and times are in minutes since 1970.
    mean = day.temperature.mean() else continue
    degrees = (F64(mean) / 100.0).to_fixed(2).pad_start(6)
    date = "{Moment.from_seconds(day.start * 60)}".first_bytes(10)
    Console.print("{date} {degrees} °C {"█".repeat(mean.abs() / 100)}")
  }

  for damage in readings.damage {
    Console.print("row {damage.row} has a damaged {damage.field.name}")
  }
}
```
```text
2027-07-01  17.00 °C █████████████████
2027-07-02  19.40 °C ███████████████████
2027-07-03  11.40 °C ███████████
row 3 has a damaged temperature
```

`parse` never fails. It leaves a damaged field out, reports it, and keeps the rest of the record.

### The chart that comes with the package
You can also chart a file without writing any code. Run this in the package's own folder.

```sh
stet run examples/chart.stet -- examples/station.log
```
```text
2027-07-01  12.10 to  21.90 °C, mean  17.00 of 2       ████████████████████
2027-07-02  14.75 to  24.05 °C, mean  19.40 of 2            ████████████████████
2027-07-03   9.50 to  13.30 °C, mean  11.40 of 2  ████████
row 3 has a damaged temperature, at byte 109
```

The lines go earliest first. Each has a period's low, high and mean, how many temperatures those are of, and a bar from the low to the high. It then says how many outliers and how many rows with stray bytes the period has, if it has any. If no temperature is sound or believable, the line says so in place of its figures.

After the periods, the chart counts any undated rows, and any rows whose time doesn't go forward, with the first of them. It then reports any damage, stray bytes and cut-off.

- `--by` picks `hours`, `days`, `months` or `years`.
- `--shift` says how many minutes local time is ahead of UTC. The labels are in local time.
- `--lowest` and `--highest` give the believable temperatures in whole degrees, and either can be given alone.
- If you name no file, it draws a made-up log.

## Readings
A record is a line of 32 bytes, with four fields. It ends in a line feed, or in a carriage return and a line feed (CRLF), which makes it 33. One log may mix the two, and offsets count every byte. A field is *sound* if it has exactly this form, and *damaged* otherwise.

| Field | Text | Integer | Meaning |
|-|-|-:|-|
| `:time` | `@29980800` and a space | 29980800 | minutes since 1970 UTC |
| `:temperature` | `T-0215,` or `T+0215,` | -215 or 215 | ∓2.15 °C |
| `:pressure` | `P101325;` | 101325 | 1013.25 hPa |
| `:wind` | `W00340` and the line end | 340 | 3.40 km/h |

`parse` returns `Readings`, which have a row for each record and a column for each field. Rows and offsets count from 0. `parse_plain` gives the same result, one character at a time.

```stet
import home/weatherlog

fn main() {
  log = "@29980800 T-0215,P101325;W00340\n@29980801 T+0x03,P101324;?W01200\n@29980802 T+00"
  readings = weatherlog.parse(log)
  for row in 0..readings.row_count() {
    temperature = readings.get(row, :temperature) else continue
    Console.print("row {row}: {temperature} hundredths of a degree")
  }

  for damage in readings.damage {
    Console.print("row {damage.row}: damaged {damage.field.name} at byte {damage.offset}")
  }

  for stray in readings.strays {
    Console.print("row {stray.row}: stray bytes at byte {stray.offset}")
  }

  if readings.cut_off_at is some(offset) { Console.print("cut off at byte {offset}") }
}
```
```text
row 0: -215 hundredths of a degree
row 1: damaged temperature at byte 45
row 1: stray bytes at byte 57
cut off at byte 65
```

- A damaged field leaves a *gap* in its column, and `get` returns none there. `readings.damage` has one report for each gap, and no others.
- `readings.column(:temperature)` lends a whole column as an `[i32]`. It has `weatherlog.missing` in each gap, so leave that out of a chart.
- If the log ends partway through a record, that record is *cut off*. It has no row, and `cut_off_at` says where it begins.
- One to six bytes between two sound fields of a record are *stray*. They leave no gap, and the record keeps its row. Each such *run* is in `readings.strays`, with its row and the offset of its first byte.
- One to six bytes between two sound records, or before the first, are stray too, as a blank line or a byte order mark is. They're reported with the row that follows. If that few follow the last record, or are the whole log, they're given as a cut-off, even if they end in a line feed. Neither applies to bytes that begin with `@`, which are a *torn* record, such as a power cut leaves.
- If other bytes are lost or added, the parser gets back in step at the next sound field. That can split a record over two rows. NOTES.md has the finer rules.

`readings.rows_not_going_forward()` lists the rows whose sound time is no later than the nearest sound time before it, in order. So a clock that resets lists one row, and a stuck one lists each row after its first. These rows aren't damage, and summaries still count them.

## Summaries
`readings.summarize(length, shift)` gives the lows, highs and means of each period, and `a.combine(b)` joins two summaries without their logs.

```stet
import home/weatherlog

fn main() {
  first = weatherlog.parse("@29981099 T-0215,P101325;W00340\n@29981100 T+0100,P101324;W-----\n")
  second = weatherlog.parse("@29981101 T+0051,P101324;W01200\n@2998110x T+0049,P101323;W01200\n")

  // These are days in a place that's five hours behind UTC.
  day: weatherlog.PeriodLength = :minutes(1440)
  summary = first.summarize(day, shift: -300).combine(second.summarize(day, shift: -300))
  for period in summary.periods {
    low = period.temperature.low else continue
    mean = period.temperature.mean() else continue
    Console.print("from {period.start}: mean {mean}, low {low.value} at {low.time}")
  }

  Console.print("undated rows: {summary.undated.rows}")
}
```
```text
from 29979660: mean -215, low -215 at 29981099
from 29981100: mean 76, low 51 at 29981101
undated rows: 1
```

- The length is `:minutes(n)` with n from 1 to 1,000,000, or Gregorian `:months` or `:years`. The shift is -1,440 to 1,440 minutes, and 0 by default. Anything else fails with a `PeriodError`.
- Periods follow local time, which is UTC plus the shift. Those of fixed length are counted from local midnight starting 1 January 1970.
- `summary.periods` lists just the periods that have a row, each once, earliest first. Each has a `start`, which it includes, an `end`, which it doesn't, and its number of `rows`. Every time in a summary is in minutes since 1970 UTC, so a start can be negative.
- A row belongs to the period of its own time, wherever it is in the log. Rows with equal times all count. A cut-off record counts nowhere.
- A row whose time is damaged is in no period. `summary.undated` counts those `rows`, and their sound `temperatures`, `pressures` and `winds`. `summary.rows` counts all the rows.
- Each period, and `summary.undated`, has a number of `rows_with_strays`. A row with several runs of stray bytes counts once. Its readings still count, but they may not be what the logger measured then (see [the limits](#limits)).
- `combine` fails with a `CombineError` unless both summaries were asked for with the same length, shift and ranges, and have at most 2^56 rows between them. The order makes no difference, and they may share periods.

A period's `temperature`, `pressure` and `wind` each have these figures, in the column's own units. Every sound reading is *believable*, unless you give its field a range.

| Figure | What it is | With no believable reading |
|-|-|-|
| `count`, `gaps`, `outliers` | How many readings are believable, how many are damaged, and how many are sound but out of range. They add up to the period's `rows` | |
| `sum` | The exact sum of the believable ones, as an i128 | 0 |
| `low`, `high` | A `value` and its `time`, which is the earliest on a tie | none |
| `mean()` | Rounded to the nearest integer, with halves away from zero | none |

### Leaving out unbelievable readings
A sensor that glitches can write a well-formed value, such as `T+8500,`. Give its field a range, and that becomes an *outlier*, which stays out of the count, sum, low, high and mean.

```stet
import home/weatherlog { Range, Ranges }

fn main() {
  log = "@00000060 T+0210,P101325;W00340\n@00000061 T+8500,P101326;W00350\n@00000062 T+0215,P101327;W00360\n"
  ranges = Ranges {
    temperature: Range { lowest: -4000, highest: 5000 },
    wind: Range { highest: 25_000 },
  }

  for period in weatherlog.parse(log).summarize(:minutes(60), ranges: ranges).periods {
    figures = period.temperature
    mean = figures.mean() else continue
    Console.print("mean {mean} of {figures.count}, outliers: {figures.outliers}")
  }
}
```
```text
mean 213 of 2, outliers: 1
```

- `Ranges` has a `temperature`, a `pressure` and a `wind`, each in its column's own units. A `Range` includes both its ends. You can leave out any field, or either end.
- A range whose lowest is above its highest fails with a `RangeError`, which names the `field`.
- An outlier's row still counts, and so do that row's other fields. A period with nothing but outliers is still listed. Undated rows are counted whatever their values.
- An outlier stays in its column, and isn't a gap or damage.

## Following a growing log
To read only what's new, parse from where you got to, and ask `readings.is_settled()`. Rows and offsets count from the start of the bytes that you passed.
- If it's true, those rows are final. Next time, go on from `cut_off_at`, or from the end if that's none.
- If it's false, the last row is damaged, and where it ends can depend on bytes that are yet to come. Next time, parse from the same place, and replace these rows.

This `Follower` keeps a summary of just the settled rows, and shows it combined with the rest. It takes the file as replaced if it's shorter than at the last look, or if any of the first 32 bytes that it had then has changed. It then keeps all that it last showed, settled or not, and reads the new file from its start. If you add ranges, give the same ones every time, including for the first, empty summary.

```stet
// Keeps a growing log's summary up to date, even if the file is replaced.

import home/weatherlog { Summary }

type Follower {
  settled: Summary,  // of the rows that won't be read again
  from: Size = 0,    // where the rest begin

  // What the last look showed, and the file's size and first bytes then.
  shown: Summary,
  size: Size = 0,
  head: List<u8> = [],
}

fn Follower.new() -> Follower {
  empty = weatherlog.parse("").summarize(:months)
  Follower { settled: empty, shown: empty }
}

// Returns the summary to show, given all that the file holds now.
fn Follower.look(edit self, log: [u8]) -> Summary {
  is_new_file = log.size < @size or not log.starts_with(@head)
  if is_new_file { (@settled, @from) = (@shown, 0) }
  (@size, @head) = (log.size, log.first_items(32))

  readings = weatherlog.parse(log[@from..])
  @shown = @settled.combine(readings.summarize(:months))
  if readings.is_settled() {
    @settled = @shown
    @from += readings.cut_off_at else log.size - @from
  }

  @shown
}

fn main() {
  log = "@29980800 T-0215,P101325;W00340\n@29980801 T+0003,P101324;W-----\n@29980802 T+0004,P101324;W01200\n"
  new_log = "@29980803 T+0005,P101324;W01200\n"
  var follower = Follower()
  for file in [log[..40], log[..64], log[..96], new_log[..32]] {
    Console.print("rows: {follower.look(file).rows}")
  }
}
```
```text
rows: 1
rows: 2
rows: 3
rows: 4
```

## Limits
### Of parsing
- **A finished file with no last line feed loses its last record.** That record is given as cut off, and you can't tell the parser that a log is finished.
- **A space or a second carriage return before each line feed costs every wind speed.** Each is reported as damaged, though its digits are whole.
- **`#` makes no comment,** so a record after it still counts.
- **A row's readings can be later than its time.** A record that lost bytes keeps its other fields. So if a log loses the end of one record and the start of a later one, what's left can look like one record. It can even look like a record with stray bytes, and the parser doesn't try to tell the two apart. That row has all four values, and its report of stray bytes is the only warning.
- **Stray bytes can change a value.** `T+T-0562,` is read as two stray bytes and -5.62 °C, but it may have been `T+0562,`. There too, the report is the only warning.
- **Some damage is never reported,** since the logger writes no checksum. The parser can't notice a digit that turned into another digit. Nor can it notice the loss of a whole number of lines' bytes, which can join `T-02` of one record to `07,` of another.
- **Built as JavaScript, `parse` is slower than `parse_plain`,** so call `parse_plain` there, or build as Wasm.
- `get` panics if its row is out of range.

### Of finding a clock that goes back
- The list doesn't say which of two times is wrong. If one time jumps forward, it's the row after it that's listed.
- It misses a jump forward that never comes back.
- It looks only within one parse. So if you read a log in pieces, a piece's first time isn't compared with the piece before.

### Of summaries
- **A summary can't be saved and read back.** It lasts only as long as the program that made it, so keep the logs.
- There's no daylight saving. One shift holds all year round.
- A summary doesn't know which log a row came from. If you combine two summaries of the same rows, those count twice.
- A summary takes each row as it is. So it believes a time that's well formed but wrong, as after the clock resets. Ask the readings for their `rows_not_going_forward()`.

### Of following a log
- Going on from a cut-off is safe only from a settled result. Otherwise it could lose a sound field, or add an empty row or a report of stray bytes.
- While a sensor is dead, no row is settled, so each look reads all those rows again.
- The `Follower` doesn't notice a change further in than the first 32 bytes, unless the file is shorter.
- Rows that a new file repeats count twice.

### Of the proofs
- *Sound* only means that a field has the right form. Nothing promises that the logger wrote that value, or that a row's fields all come from one record.
- After bytes were lost or added, both parsers are proved to follow model.stet's rules for where a field begins. That those are the rules in NOTES.md is only tested.
- So in such a log, a damaged record's sound fields may be split over two rows, and a summary then counts those in the later row as undated. A gap, and its report, may stand for a sound field that's in the row beside it, and a report's offset may lie in a later field.
- The proofs show that `parse`, `summarize` and `combine` end, and not how soon, or how much memory they take.
- They take Stet's compiler and library as right, and so that work on several cores gives what it would on one.

## What's proved
For any bytes at all, `parse` gives exactly the values and reports that `parse_plain` does, however the cores divided the log. Neither panics or hangs, given enough memory. All that follows holds of both, within [the limits of the proofs](#of-the-proofs).

### Of readings
- Apart from its gaps, a column holds the number of every sound field of its kind, in order, and nothing else. That leaves out only a cut-off, which is less than 32 bytes, not counting a last carriage return. A cut-off costs no sound field of a line that reached its line feed.
- Each gap has one report, with its row and field, and nothing else is reported as damage. Its offset is the first wrong byte from where the parser takes the field to begin, or the log's size if the log ends first. Reports go by row and then by field, and their offsets never go back.
- A whole sound record has its four values in one row, with either line end, whatever was lost or added before it. That holds with up to six stray bytes between any two of its fields.
- One to six bytes that don't begin with `@` make no row between two whole sound records, or before the first. After the last such record, or as the whole log, they're the cut-off.
- Bytes are reported as stray just when one to six lie between a sound field and a sound one of the next kind, outside the cut-off. Before a time, they may be at the log's start instead, and can't begin with `@`. Each run is reported once, in order, with its first byte and its row.
- A result is settled unless its last row has a gap. Whatever is then added to the log, going on from a settled result gives the same rows, reports and cut-off as one parse of the whole log.
- `rows_not_going_forward` lists just the rows that this page says, each once and in order.

More is proved of a log in which no sound field is out of its place. That includes one that has only been cut off or garbled, so long as the noise spells no field, and doesn't make or break a CRLF at a line's end.
- Every complete record has its own row, and each value or gap there depends only on that field's own bytes. A report there points at the field's own first wrong byte. A last record whose line feed became a carriage return counts as cut off.
- If the log ends partway through a record that has no line feed in it, `cut_off_at` is where that record begins.
- Two such logs that differ only in which lines end in CRLF have the same rows of values and gaps, if every complete line has its line feed and a cut-off record has none.

### Of summarizing
- `summarize` and `combine` refuse just what this page says they do. Neither panics, overflows or hangs, given enough memory.
- Each period starts and ends where the length and shift say. The periods go earliest first and don't overlap, none is empty, and every row with a sound time is in one.
- A period's counts and figures come from just the rows with a time in it, and the undated counts from just the rows whose time is damaged. So each reading counts exactly once, and so does each row with stray bytes.
- A field's outliers are just its sound readings outside its range, and it has none without a range. Its count, sum, low, high and mean are those of just its believable readings, with ties and rounding as this page says. So no damaged field or outlier enters them.
- Any order of combining gives exactly what summarizing all the rows at once would.

promises.stet and summary_promises.stet state these. Your own claims can rest on them, as those in examples/gaps.stet do. Your first `stet prove` then proves the package again, which takes two or three minutes.

## What's only tested
- A lost byte, up to six added inside a field, or a tear leaves the rest of its own record in one row.
- Line ends make no difference to the rows where noise has put a line feed in a cut-off record.
- A cut-off leaves the readings of earlier lines in the same rows, where bytes were also lost or added.
- `parse` guesses an ordinary log's row count rightly. A wrong guess only costs time.
- A summary of rows in time order takes at most three times as long as their parse, even if the clock is stuck.
- `summarize` uses no shift and no ranges if you leave them out.
- Each refusal gives the right error, and a `RangeError` names the right field.
- Each field has the right `decimal_places` and `unit`.
- The `Follower` gives what one summary of the whole log does, and keeps what it showed of a file that's been replaced.
- The made-up logs, the chart and this page's examples do what they say.
- The real threads and vector instructions give the right answers. test/load.sh, test/trial.sh and test/summarize.sh run them on large logs.
- Another project can prove the promises. slow/importer.sh tries that, and has to be run by hand after a change to a proof.

## Speed and memory
These times are for ten million records (320 MB) on a shared 2.1 GHz Xeon. bench/README.md has more, and says how to run the trial and the benchmarks.

| Job | Four cores | One core |
|-|-:|-:|
| Parsing a log with scattered damage | 15 ms | 52 ms |
| Parsing pure noise | 1100 ms | 1250 ms |
| `parse_plain` | | 500 ms |
| A daily summary of rows in time order | 29 ms | 55 ms |
| A daily summary of shuffled rows | 1.4 s | 3.3 s |

- A log of over a megabyte is read on all cores. For that, `parse` guesses how many rows each core will find. If a guess was wrong, it reads the log again, which doubles the time and changes no answer.
- CRLF line ends are read a record at a time, which takes several times as long.
- Readings take 16 bytes a record, 24 a damaged field and 16 a run of stray bytes. That's 163 MB for the first log above and 1.1 GB for noise. Parsing that first log needs little more.
- A summary takes about 200 bytes a period. Making one needs up to a byte a row more for a while, or about 50 if the rows are shuffled.
