# weatherlog
A Stet package that turns a homemade weather logger's fixed-width text into columns of integers, and says which readings were damaged. It can then summarize them by hour, day, month or year, leaving out any that are unbelievable. It checks 256 bytes at a time with vector instructions, and merges their digits the same way, by ten, a hundred and ten thousand. A log of over a megabyte is read on all cores.

Add it to your program with `stet add PATH/TO/THIS/FOLDER home/weatherlog`.

```stet
import home/weatherlog

fn main() {
  log = "@29980800 T-0215,P101325;W00340\n@29980801 T+0x03,P101324;?W01200\n@29980802 T+00"
  readings = weatherlog.parse(log)
  for row in 0..readings.row_count() {
    temperature = readings.get(row, :temperature) else continue
    Console.print("row {row}: {temperature} hundredths of a degree")
  }

  for damage in readings.damage {
    Console.print("row {damage.row}: damaged {damage.field.name} at byte {damage.offset}")
  }

  for stray in readings.strays {
    Console.print("row {stray.row}: stray bytes at byte {stray.offset}")
  }

  if readings.cut_off_at is some(offset) { Console.print("cut off at byte {offset}") }
}
```
```text
row 0: -215 hundredths of a degree
row 1: damaged temperature at byte 45
row 1: stray bytes at byte 57
cut off at byte 65
```

`readings.column(:temperature)` lends a whole column as an `[i32]`. It has `weatherlog.missing` wherever `get` returns none, so leave that out of a chart. `parse_plain` is the parser that reads one character at a time.

## The log
A record is a line of 32 bytes, with four fields. It ends in a line feed, or in a carriage return and a line feed (CRLF), which makes it 33. One log may mix the two, and offsets count every byte. A field is *sound* if it has exactly this form, and *damaged* otherwise.

| Field | Text | Integer | Meaning |
|-|-|-:|-|
| `:time` | `@29980800` and a space | 29980800 | minutes since 1970 UTC |
| `:temperature` | `T-0215,` or `T+0215,` | -215 or 215 | ∓2.15 °C |
| `:pressure` | `P101325;` | 101325 | 1013.25 hPa |
| `:wind` | `W00340` and the line end | 340 | 3.40 km/h |

One to six *stray* bytes between two sound fields of a record leave no gap, and the record keeps its row. Each such run is in `readings.strays`, with its row and the offset of its first byte. `readings.damage` has one report for each gap in the columns, and no others.

One to six bytes between two sound records, or before the first, are stray too, as a blank line or a byte order mark is. They're reported with the row that follows. If that few follow the last record, or are the whole log, they make no row and are given as a cut-off, even if they end in a line feed. Neither applies to bytes that begin with `@`, which are a torn record.

If other bytes are lost or added, the parser gets back in step at the next sound field. That can split a record over two rows. NOTES.md has the finer rules.

### Limits
- **A row's readings can be later than its time.** A record that lost bytes keeps its other fields. So if one loss of bytes takes the end of a record and the start of a later one, what's left can look like one record, with the later readings under the earlier time.
- Such a loss can leave just the bytes that a stray run does, and the parser doesn't try to tell the two apart. That row has all four values, and its report of stray bytes is the only warning.
- **Stray bytes can change a value.** `T+T-0562,` is read as two stray bytes and -5.62 °C, but it may have been `T+0562,`. There too, the report is the only warning.
- There's no checksum, since the logger writes none. So the parser can't notice a digit that turned into another digit, or the loss of a whole number of lines' bytes, which can join `T-02` of one record to `07,` of another. Neither is reported.
- Going on from a cut-off is safe only from a settled result, as below.

## A clock that goes back
`readings.rows_not_going_forward()` lists the rows whose sound time is no later than the nearest sound time before it, in order. Damaged times are skipped. So a clock that resets lists one row, and a stuck one lists each row after its first. These rows aren't damage, and summaries still count them.
- It doesn't say which of the two times is wrong. If one time jumps forward, it's the row after it that's listed.
- It misses a jump forward that never comes back.
- It looks only within one parse. So if you read a log in pieces, a piece's first time isn't compared with the piece before.

## Following a growing log
Parse from where you got to, and ask `readings.is_settled()`.
- If it's true, those rows are final. Next time, go on from `cut_off_at`, or from the end if that's none. Rows and offsets count from the start of the bytes that you passed.
- If it's false, the last row is damaged, and where it ends can depend on bytes that are yet to come. Next time, parse from the same place, and replace these rows. Going on regardless could lose a sound field, or add an empty row or a report of stray bytes.

While a sensor is dead, every row is damaged. So each look then reads all those rows again.

If the file is replaced, start again from its first byte. [The example below](#keeping-a-growing-logs-summary-up-to-date) shows how to tell.

## Summaries
`readings.summarize(length, shift)` gives the lows, highs and means of each period, and `a.combine(b)` joins two summaries without their logs.

```stet
import home/weatherlog

fn main() {
  first = weatherlog.parse("@29981099 T-0215,P101325;W00340\n@29981100 T+0100,P101324;W-----\n")
  second = weatherlog.parse("@29981101 T+0051,P101324;W01200\n@2998110x T+0049,P101323;W01200\n")

  // These are days in a place that's five hours behind UTC.
  day: weatherlog.PeriodLength = :minutes(1440)
  summary = first.summarize(day, shift: -300).combine(second.summarize(day, shift: -300))
  for period in summary.periods {
    low = period.temperature.low else continue
    mean = period.temperature.mean() else continue
    Console.print("from {period.start}: mean {mean}, low {low.value} at {low.time}")
  }

  Console.print("undated rows: {summary.undated.rows}")
}
```
```text
from 29979660: mean -215, low -215 at 29981099
from 29981100: mean 76, low 51 at 29981101
undated rows: 1
```

- The length is `:minutes(n)` with n from 1 to 1,000,000, or Gregorian `:months` or `:years`. The shift is -1,440 to 1,440 minutes, and 0 by default. Anything else fails with a `PeriodError`.
- Periods follow local time, which is UTC plus the shift. Those of fixed length are counted from local midnight starting 1 January 1970.
- `summary.periods` lists just the periods that have a row, each once, earliest first. Each has a `start`, which it includes, an `end`, which it doesn't, and its number of `rows`. Every time in a summary is in minutes since 1970 UTC, so a start can be negative.
- A row belongs to the period of its own time, wherever it is in the log. Rows with equal times all count. A cut-off record counts nowhere.
- A row whose time is damaged is in no period. `summary.undated` counts those `rows`, and their sound `temperatures`, `pressures` and `winds`. `summary.rows` counts all the rows.
- Each period, and `summary.undated`, has a number of `rows_with_strays`. A row with several runs of stray bytes counts once. Its readings still count, but they may not be what the logger measured then (see [Limits](#limits)).
- `combine` fails with a `CombineError` unless both summaries were asked for with the same length, shift and ranges. The order makes no difference, and they may share periods.

A period's `temperature`, `pressure` and `wind` each have these figures, in the column's own units. Every sound reading is *believable*, unless you give its field a range.

| Figure | What it is | With no believable reading |
|-|-|-|
| `count`, `gaps`, `outliers` | How many readings are believable, how many are damaged, and how many are sound but out of range. They add up to the period's `rows` | |
| `sum` | The exact sum of the believable ones, as an i128 | 0 |
| `low`, `high` | A `value` and its `time`, which is the earliest on a tie | none |
| `mean()` | Rounded to the nearest integer, with halves away from zero | none |

### Leaving out unbelievable readings
A sensor that glitches can write a well-formed value, such as `T+8500,`. Give its field a range, and that becomes an *outlier*, which stays out of the count, sum, low, high and mean.

```stet
import home/weatherlog { Range, Ranges }

fn main() {
  log = "@00000060 T+0210,P101325;W00340\n@00000061 T+8500,P101326;W00350\n@00000062 T+0215,P101327;W00360\n"
  ranges = Ranges {
    temperature: Range { lowest: -4000, highest: 5000 },
    wind: Range { highest: 25_000 },
  }

  for period in weatherlog.parse(log).summarize(:minutes(60), ranges: ranges).periods {
    figures = period.temperature
    mean = figures.mean() else continue
    Console.print("mean {mean} of {figures.count}, outliers: {figures.outliers}")
  }
}
```
```text
mean 213 of 2, outliers: 1
```

- `Ranges` has a `temperature`, a `pressure` and a `wind`, each in its column's own units. A `Range` includes both its ends. You can leave out any field, or either end.
- A range whose lowest is above its highest fails with a `RangeError`, which names the `field`.
- An outlier's row still counts, and so do that row's other fields. A period with nothing but outliers is still listed. Undated rows are counted whatever their values.
- An outlier stays in its column, and isn't a gap or damage.

### Keeping a growing log's summary up to date
Keep a summary of just the settled rows. Show it combined with the rest, but keep that only once the rest is settled too, since until then those rows will be read again. If you use ranges, give the same ones every time, including for the first, empty summary.

The file may be replaced. Take it as new if it's shorter than at the last look, or if any of the first 32 bytes that it had then has changed. Then keep all that you last showed, settled or not, and read the new file from its start.

```stet
// Keeps a growing log's summary up to date, even if the file is replaced.

import home/weatherlog { Summary }

type Follower {
  settled: Summary,  // of the rows that won't be read again
  from: Size = 0,    // where the rest begin

  // What the last look showed, and the file's size and first bytes then.
  shown: Summary,
  size: Size = 0,
  head: List<u8> = [],
}

fn Follower.new() -> Follower {
  empty = weatherlog.parse("").summarize(:months)
  Follower { settled: empty, shown: empty }
}

// Returns the summary to show, given all that the file holds now.
fn Follower.look(edit self, log: [u8]) -> Summary {
  is_new_file = log.size < @size or not log.starts_with(@head)
  if is_new_file { (@settled, @from) = (@shown, 0) }
  (@size, @head) = (log.size, log.first_items(32))

  readings = weatherlog.parse(log[@from..])
  @shown = @settled.combine(readings.summarize(:months))
  if readings.is_settled() {
    @settled = @shown
    @from += readings.cut_off_at else log.size - @from
  }

  @shown
}

fn main() {
  log = "@29980800 T-0215,P101325;W00340\n@29980801 T+0003,P101324;W-----\n@29980802 T+0004,P101324;W01200\n"
  new_log = "@29980803 T+0005,P101324;W01200\n"
  var follower = Follower()
  for file in [log[..40], log[..64], log[..96], new_log[..32]] {
    Console.print("rows: {follower.look(file).rows}")
  }
}
```
```text
rows: 1
rows: 2
rows: 3
rows: 4
```

- A change further in than the first 32 bytes isn't noticed, unless the file is shorter.
- Rows that a new file repeats count twice.

### Limits of summaries
- There's no daylight saving. One shift holds all year round.
- A summary doesn't know which log a row came from. If you combine two summaries of the same rows, those count twice.
- A time that's well formed but wrong, as after the clock resets, is believed. Ask the readings for their `rows_not_going_forward()`.

## Try it
    stet build src/trial/main.stet -o tmp/trial && tmp/trial
    stet build bench/load.stet -o tmp/load && tmp/load
    stet build bench/summarize.stet -o tmp/summarize && tmp/summarize
    stet build examples/chart.stet -o tmp/chart && tmp/chart

The trial makes up 30 million readings (10 million records, 320 MB), garbles 300 fields, and checks both parsers' answers against what it wrote.

The load parses a worn log of that size 100 times over. It has 300 garbled fields, 200 torn records, 130,000 records from a dead wind sensor and a cut-off end. `--kind` picks another log.

tmp/summarize times a daily summary of ten million records against their parse. `--kind` picks another order, and `--by` another period. `--ranges` gives each field a range that leaves outliers on most days. With `--check`, it fails if the summary takes over three times as long as the parse.

The chart draws each day's temperatures, from a made-up log or from the file that you name. `--by` picks `hours`, `days`, `months` or `years`, and `--shift` sets local time, which the labels are in. Lines go earliest first, and end with the mean, how many temperatures it's of, and a bar from the low to the high. The chart says so if a period has rows but no sound temperature, and says how many rows are undated if any are. If some rows' times don't go forward, one line gives how many, and the first of them.

`--lowest` and `--highest` give the believable temperatures, in whole degrees, and either can be given alone. If a period has outliers, its line says how many, after the bar or in place of its figures. If it has rows with stray bytes, its line ends by saying how many.

## Speed
These are for ten million records on a shared 2.1 GHz Xeon. The four-core times depend on how busy its memory is, and the worn log's has ranged from 11 to 19 ms. `parse_plain` takes about 500 ms.

| Log | `--kind` | Four cores | One core |
|-|-|-:|-:|
| Worn, or sound | `worn`, `sound` | 15 ms | 52 ms |
| One record in a hundred torn | `torn` | 30 ms | 105 ms |
| An unsteady clock, and tears that hide each other | `uneven` | 32 ms | 115 ms |
| A stray byte in one record in ten | `strays` | 72 ms | 225 ms |
| A blank line after one record in ten | `blank` | 75 ms | 235 ms |
| CRLF line ends, which are read a record at a time | `crlf` | 130 ms | 470 ms |
| Pure noise | `noise` | 1100 ms | 1250 ms |

A result takes 16 bytes a record, 24 a damaged field and 16 a run of stray bytes, which is 163 MB for the worn log and 1.1 GB for noise. Parsing the worn log needs little more than that.

Each core writes its rows straight into the columns, so it has to know how many rows come before its own. `parse` guesses that from a few records' offsets and times, and counts wherever those don't fit. Reading the log then gives the true counts. If a guess was wrong, it reads the log again, which doubles the time and changes no answer.

These are for a summary of ten million rows, timed on a day when their parse took 19 ms on four cores and 62 ms on one. The log that's all at one time took 27 and 80.

| Rows and periods | Options | Four cores | One core |
|-|-|-:|-:|
| In time order, by days | | 29 ms | 55 ms |
| The same, with outliers on most days | `--ranges` | 35 ms | 77 ms |
| All at one time, with outliers | `--kind stuck --ranges` | 39 ms | 70 ms |
| In time order, by hours | `--by hours` | 41 ms | 82 ms |
| Shuffled, by days | `--kind shuffled` | 1.4 s | 3.3 s |
| Shuffled, with a period each | `--kind shuffled --by minutes` | 1.8 s | 4.1 s |

A summary takes about 200 bytes a period. Making one needs up to a byte a row more for a while, or about 50 if the rows are shuffled.

## What's proved
For any bytes at all, `parse` gives exactly the values and reports that `parse_plain` does, whatever it guessed and however the log was divided. Neither panics or hangs, given enough memory. All that follows holds of both.

*Sound* only means that a field has the right form. Nothing here promises that the logger wrote that value, or that a row's fields all come from one record (see [Limits](#limits)). A summary takes each row as it is.

- Apart from its gaps, a column holds the number of every sound field of its kind, in order, and nothing else. That leaves out only a cut-off record, which is less than 32 bytes at the end of the log, not counting a last carriage return.
- A cut-off costs no sound field of a line that reached its line feed, however short that line is.
- A whole sound record has its four values in one row, with either line end, whatever was lost or added before it. That holds with up to six stray bytes between any two of its fields, and then that row has a report for each run.
- One to six bytes that don't begin with `@` make no row between two whole sound records, or before the first, and the row that follows has their report. After the last such record, or as the whole log, they're the cut-off.
- One to six bytes are reported as stray just when they lie between a sound field and a sound one of the next kind, and aren't in the cut-off. Before a time, they have to follow a sound wind or be at the log's start, and not begin with `@`. Each run is reported once, in order, with its first byte and its row.
- The columns are equally long. Each gap has one report, with its row and field, and nothing else is reported as damage.
- Such a report's offset is the first wrong byte from where the parser takes its field to begin, or the log's size if the log ends first. Reports go by row and then by field, and their offsets never go back.
- A result is settled unless its last row has a gap. Whatever is then added to the log, going on from a settled result gives the same rows, reports and cut-off as one parse of the whole log.

More is proved of a log in which no sound field is out of its place. That includes one that has only been cut off or garbled, so long as the noise spells no field, and doesn't make or break a CRLF at a line's end.
- Every complete record has its own row, and each value or gap there depends only on that field's own bytes. A last record whose line feed became a carriage return counts as cut off.
- A report on one of those rows points inside the damaged field, at its first wrong byte.
- If the log ends partway through a record that has no line feed in it, `cut_off_at` is where that record begins.
- Two such logs that differ only in which lines end in CRLF have the same rows of values and gaps. That's proved if every complete line has its line feed, and a cut-off record has none.

For any readings, `rows_not_going_forward` lists just the rows whose sound time is no later than the nearest sound time before it, each once and in order.

promises.stet states these. Your own claims can rest on them, as those in examples/gaps.stet do. Your first `stet prove` then proves the package again, which takes two or three minutes.

### Of summaries
These hold for whatever a parser returned, and summary_promises.stet states them.
- `summarize` refuses just a length or shift that isn't allowed, or a range whose lowest is above its highest.
- `combine` refuses just two summaries whose lengths, shifts or ranges differ, or that have over 2^56 rows between them.
- Neither panics, overflows or hangs, given enough memory.
- Each period starts and ends where the length and shift say, by the Gregorian calendar. The periods go earliest first and don't overlap, none is empty, and every row with a sound time is in one.
- A period's number of rows, counts, gaps, outliers, sums, lows and highs come from just the rows with a time in it. The undated counts come from just the rows whose time is damaged. So each reading in the columns counts exactly once, and no damaged field enters a sum, low, high or mean.
- Each row that has a report of stray bytes counts once in `rows_with_strays`, for its period or as undated, and no other row does.
- A field's outliers are just its sound readings outside its range, and its other figures are those of the period's rows without them. So its count, gaps and outliers add up to the rows, and its low, high and mean are inside the range.
- With no range, a field has no outliers, and its figures are those of all its sound readings.
- A low or a high is a believable reading of that period, with the earliest time on a tie. A mean is the sum over the count, rounded to the nearest integer with halves away from zero. Each is none just when there's no believable reading.
- Combining two summaries gives a summary of all their rows, and the same rows in any order have just one summary. So any order of combining gives exactly what summarizing all those rows would.

### Where the proofs stop
- After bytes were lost or added, both parsers are proved to follow model.stet's rules for where a field begins. That those are the rules in NOTES.md is only tested.
- So in such a log, a damaged record's sound fields may be split over two rows, and a summary then counts those in the later row as undated. A gap, and its report, may stand for a sound field that's in the row beside it, and a report's offset may lie in a later field.
- The proofs show that `parse`, `summarize` and `combine` end, and not how soon, or how much memory they take.
- They take Stet's compiler and library as right, and so that work on several cores gives what it would on one. test/load.sh, test/trial.sh and test/summarize.sh run the real threads and vector instructions on large logs.

## What's only tested
- That a lost byte, up to six added inside a field, or a tear leaves the rest of its own record in one row.
- That line ends make no difference to the rows where noise has put a line feed in a cut-off record.
- That a cut-off leaves the readings of earlier lines in the same rows, where bytes were also lost or added.
- That the guess at the row count is right for an ordinary log. A wrong one only costs time.
- That a summary of rows in time order takes at most three times as long as their parse, even if the clock is stuck.
- That `summarize` uses no shift and no ranges if you leave them out.
- Which error a refusal gives, and which field a `RangeError` names.
- Each field's `decimal_places` and `unit`.
- That this page's way to keep a growing log's summary gives what one summary of the whole log does, and keeps what it showed of a file that's been replaced.
- The made-up logs, the chart and this page's examples.
- That another project can prove the promises. slow/importer.sh tries that, and has to be run by hand after a change to a proof.

A row that's out of range is checked at run time, and makes `get` panic.
