# weatherlog
A Stet package that turns a homemade weather logger's fixed-width text into columns of integers, and says which readings were damaged. It checks 256 bytes at a time with vector instructions, and merges their digits the same way, by ten, a hundred and ten thousand. A log of over a megabyte is read on all cores.

Add it to your program with `stet add PATH/TO/THIS/FOLDER home/weatherlog`.

```stet
import home/weatherlog

fn main() {
  log = "@29980800 T-0215,P101325;W00340\n@29980801 T+0x03,P101324;?W01200\n@29980802 T+00"
  readings = weatherlog.parse(log)
  for row in 0..readings.row_count() {
    temperature = readings.get(row, :temperature) else continue
    Console.print("row {row}: {temperature} hundredths of a degree")
  }

  for damage in readings.damage {
    Console.print("row {damage.row}: damaged {damage.field.name} at byte {damage.offset}")
  }

  for stray in readings.strays {
    Console.print("row {stray.row}: stray bytes at byte {stray.offset}")
  }

  if readings.cut_off_at is some(offset) { Console.print("cut off at byte {offset}") }
}
```
```text
row 0: -215 hundredths of a degree
row 1: damaged temperature at byte 45
row 1: stray bytes at byte 57
cut off at byte 65
```

`readings.column(:temperature)` lends a whole column as an `[i32]`. It has `weatherlog.missing` wherever `get` returns none, so leave that out of a chart. `parse_plain` is the parser that reads one character at a time.

## The log
A record is a line of 32 bytes, with four fields. It ends in a line feed, or in a carriage return and a line feed (CRLF), which makes it 33. One log may mix the two, and offsets count every byte. A field is *sound* if it has exactly this form, and *damaged* otherwise.

| Field | Text | Integer | Meaning |
|-|-|-:|-|
| `:time` | `@29980800` and a space | 29980800 | minutes since 1970 UTC |
| `:temperature` | `T-0215,` or `T+0215,` | -215 or 215 | ∓2.15 °C |
| `:pressure` | `P101325;` | 101325 | 1013.25 hPa |
| `:wind` | `W00340` and the line end | 340 | 3.40 km/h |

One to six *stray* bytes between two sound fields of a record cost nothing, and the record keeps its row. Each such run is in `readings.strays`, with its row and the offset of its first byte. `readings.damage` has one report for each gap in the columns, and no others.

If other bytes are lost or added, the parser gets back in step at the next sound field. That can split a record over two rows. NOTES.md has the finer rules.

### Limits
- **A row's readings can be later than its time.** A record that lost bytes keeps its other fields. So if one gap in the log swallows the end of a record and the start of a later one, what's left can look like one record, with the later readings under the earlier time.
- Such a gap can leave just the bytes that a stray run does, and the parser doesn't try to tell the two apart. That row has all four values, and its report of stray bytes is the only warning.
- There's no checksum, since the logger writes none. So the parser can't notice a digit that turned into another digit, or a gap of a whole number of lines' bytes, which can join `T-02` of one record to `07,` of another. Neither is reported.
- Going on from a cut-off is safe only from a settled result, as below.

## Following a growing log
Parse from where you got to, and ask `readings.is_settled()`.
- If it's true, those rows are final. Next time, go on from `cut_off_at`, or from the end if that's none. Rows and offsets count from the start of the bytes that you passed.
- If it's false, the last row is damaged, and where it ends can depend on bytes that are yet to come. Next time, parse from the same place, and replace these rows. Going on regardless could lose a sound field, or add an empty row.

While a sensor is dead, every row is damaged. So each look then reads that whole stretch again.

## Try it
    stet build src/trial/main.stet -o tmp/trial && tmp/trial
    stet build bench/load.stet -o tmp/load && tmp/load
    stet build examples/chart.stet -o tmp/chart && tmp/chart

The trial makes up 30 million readings (10 million records, 320 MB), garbles 300 fields, and checks both parsers' answers against what it wrote.

The load parses a worn log of that size 100 times over. It has 300 garbled fields, 200 torn records, 130,000 records from a dead wind sensor and a cut-off end. `--kind` picks another log.

The chart draws each day's temperatures, from a made-up log or from the file that you name.

## Speed
These are for ten million records on a shared 2.1 GHz Xeon. The four-core times depend on how busy its memory is, and the worn log's has ranged from 11 to 19 ms. `parse_plain` takes about 500 ms.

| Log | `--kind` | Four cores | One core |
|-|-|-:|-:|
| Worn, or sound | `worn`, `sound` | 15 ms | 52 ms |
| One record in a hundred torn | `torn` | 30 ms | 105 ms |
| An unsteady clock, and tears that hide each other | `uneven` | 32 ms | 115 ms |
| A stray byte in one record in ten | `strays` | 72 ms | 225 ms |
| CRLF line ends, which are read a record at a time | `crlf` | 130 ms | 470 ms |
| Pure noise | `noise` | 1100 ms | 1250 ms |

A result takes 16 bytes a record, 24 a damaged field and 16 a run of stray bytes, which is 163 MB for the worn log and 1.1 GB for noise. Parsing the worn log needs little more than that.

Each core writes its rows straight into the columns, so it has to know how many rows come before its own. `parse` guesses that from a few records' offsets and times, and counts wherever those don't fit. Reading the log then gives the true counts. If a guess was wrong, it reads the log again, which doubles the time and changes no answer.

## What's proved
For any bytes at all, `parse` gives exactly the values and reports that `parse_plain` does, whatever it guessed and however the log was divided. Neither panics or hangs, given enough memory. All that follows holds of both.

- Apart from its gaps, a column holds the number of every sound field of its kind, in order, and nothing else. That leaves out only a cut-off record, which is less than 32 bytes at the end of the log, not counting a last carriage return.
- A cut-off costs no sound field of a line that reached its line feed, however short that line is.
- A whole sound record has its four values in one row, with either line end, whatever was lost or added before it. That holds with up to six stray bytes between any of its fields, and then that row has a report for each run.
- The reports of stray bytes are just the runs of one to six bytes between a sound field and a sound one of the next kind, up to a cut-off record. Each is there once, in order, with its first byte and the row whose fields it lies between.
- The columns are equally long. Each gap has one report, with its row and field, and nothing else is reported as damage.
- Such a report's offset is the first wrong byte from where its field begins, or the log's size if the log ends first. Reports go by row and then by field, and their offsets never go back.
- If the start of a log is settled, then going on from there gives the rest of the rows, both kinds of report and the `cut_off_at` that one parse of the whole log gives, whatever is added. A result is settled unless its last row has a gap.

If no sound field is out of its place, as in a log that has only been cut off, or garbled with noise that spells no field and doesn't make or break a CRLF at a line's end:
- Every complete record has its own row, and each value or gap there depends only on that field's own bytes.
- A report on one of those rows points inside the damaged field, at its first wrong byte.
- If the log ends partway through a record that has no line feed in it, `cut_off_at` is where that record begins.
- Two such logs whose complete lines all have their line feed, and differ only in the carriage return before it, have the same rows of values and gaps, if any cut-off record has no line feed in it.

promises.stet states these. Your own claims can rest on them, as those in examples/gaps.stet do. Your first `stet prove` then proves the package again, which takes about two minutes.

### Where the proofs stop
- Where a field begins after bytes were lost or added is defined by model.stet, and both parsers are proved to follow it. That it says what NOTES.md does is only tested.
- So after a slip, nothing promises that a damaged record's sound fields share a row, or that a row with a gap comes from just one record. A gap, and its report, may stand for a sound field that's in the row beside it.
- They show that `parse` ends, and not how soon, or how much memory it takes.
- They take Stet's compiler and library as right, and so that work on several cores gives what it would on one. test/load.sh and test/trial.sh run the real threads and vector instructions on large logs.

## What's only tested
- That a lost byte, up to six added inside a field, or a tear leaves the rest of its own record in one row.
- That line ends make no difference to the rows where noise has put a line feed in a cut-off record.
- That a cut-off leaves the readings of earlier lines in the same rows, after a slip.
- That the guess at the row count is right for an ordinary log. A wrong one only costs time.
- Each field's `decimal_places` and `unit`.
- The made-up logs, the chart and this page's example.
- That another project can prove the promises. slow/importer.sh tries that, and has to be run by hand after a change to a proof.

A row that's out of range is checked at run time, and makes `get` panic.
