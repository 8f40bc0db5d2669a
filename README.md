# weatherlog
A Stet package that turns a homemade weather logger's fixed-width text into columns of integers, and says which readings were damaged. It checks 256 bytes at a time with vector instructions, and merges their digits the same way, by ten, a hundred and ten thousand. A log of over a megabyte is read on all cores.

Add it to your program with `stet add PATH/TO/THIS/FOLDER home/weatherlog`.

```stet
import home/weatherlog

fn main() {
  log = "@29980800 T-0215,P101325;W00340\n@29980801 T+0x03,P101324;W01200\n@29980802 T+00"
  readings = weatherlog.parse(log)
  for row in 0..readings.row_count() {
    temperature = readings.get(row, :temperature) else continue
    Console.print("row {row}: {temperature} hundredths of a degree")
  }

  for damage in readings.damage {
    Console.print("row {damage.row}: damaged {damage.field.name} at byte {damage.offset}")
  }

  if readings.cut_off_at is some(offset) { Console.print("cut off at byte {offset}") }
}
```
```text
row 0: -215 hundredths of a degree
row 1: damaged temperature at byte 45
cut off at byte 64
```

`readings.column(:temperature)` lends a whole column as an `[i32]`. It has `weatherlog.missing` wherever `get` returns none, so leave that out of a chart. `parse_plain` is the parser that reads one character at a time.

## The log
A record is a line of 32 bytes, with four fields. A field is *sound* if it has exactly this form, and *damaged* otherwise.

| Field | Text | Integer | Meaning |
|-|-|-:|-|
| `:time` | `@29980800` and a space | 29980800 | minutes since 1970 UTC |
| `:temperature` | `T-0215,` or `T+0215,` | -215 or 215 | ∓2.15 °C |
| `:pressure` | `P101325;` | 101325 | 1013.25 hPa |
| `:wind` | `W00340` and a line feed | 340 | 3.40 km/h |

If bytes are lost or added, the parser gets back in step at the next sound field. There's no checksum, so a digit that turned into another digit can't be noticed. NOTES.md has the finer rules.

## Try it
    stet build src/trial/main.stet -o tmp/trial && tmp/trial
    stet build bench/load.stet -o tmp/load && tmp/load
    stet build examples/chart.stet -o tmp/chart && tmp/chart

The trial makes up 30 million readings (10 million records, 320 MB), garbles 300 fields, and checks both parsers' answers against what it wrote.

The load parses a worn log of that size 100 times over. It has 300 garbled fields, 200 torn records, 130,000 records from a dead wind sensor and a cut-off end. `--kind` picks another log.

The chart draws each day's temperatures, from a made-up log or from the file that you name.

## Speed
These are for ten million records on a shared 2.1 GHz Xeon. The four-core times depend on how busy its memory is, and the worn log's has ranged from 11 to 19 ms. `parse_plain` takes about 520 ms.

| Log | `--kind` | Four cores | One core |
|-|-|-:|-:|
| Worn, or sound | `worn`, `sound` | 14 ms | 50 ms |
| One record in a hundred torn | `torn` | 27 ms | 90 ms |
| An unsteady clock, and tears that hide each other | `uneven` | 28 ms | 110 ms |
| CRLF line ends | `crlf` | 100 ms | 420 ms |
| Pure noise | `noise` | 850 ms | 900 ms |

A result takes 16 bytes a record and 24 a damaged field, which is 163 MB for the worn log and 1.1 GB for noise. Parsing the worn log needs little more than that.

Each core writes its rows straight into the columns, so it has to know how many rows come before its own. `parse` guesses that from a few records' offsets and times, and counts wherever those don't fit. Reading the log then gives the true counts. If a guess was wrong, it reads the log again, which doubles the time and changes no answer.

## What's proved
These are proved of `parse_plain`. That `parse` gives the same result is only tested.

For any bytes at all:
- It doesn't panic or hang, given enough memory.
- Apart from its gaps, a column holds the number of every sound field of its kind, in order, and nothing else. That leaves out only a cut-off record, which is less than 32 bytes at the end of the log.
- The columns are equally long. Each gap has one report, with its row and field, and nothing else is reported as damage.

If no sound field is out of its place, as in a log that has only been cut off, or garbled with noise that spells no field:
- Every complete record has its own row, and each value or gap there depends only on that field's own bytes.
- A report on one of those rows has an offset inside the damaged field.
- If the log ends partway through a record, and not with a line feed, `cut_off_at` is where that record begins.

Of `parse`, only the code for one block of eight records is proved: a block passes the check just if all its records are sound, and each sound record is merged into the numbers that it spells.

## What's only tested
- That `parse` gives exactly the values and reports that `parse_plain` does, and never panics or hangs. Tests compare them on generated logs, divided among the cores in many ways, and test/load.sh does so on large ones with real threads.
- Which row a field lands in after bytes were lost or added.
- That a report's offset is the *first* wrong byte, and that reports are in the log's order.
- That the guess at the row count is right for an ordinary log.
- The made-up logs. The chart has only been run by hand.

A row that's out of range is checked at run time, and makes `get` panic.
