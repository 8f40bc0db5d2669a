# The trial and the benchmarks
Run these in the package's folder. The times are for ten million records on a shared 2.1 GHz Xeon, and the four-core ones depend on how busy its memory is.

## The trial
    stet build src/trial/main.stet -o tmp/trial && tmp/trial

It makes up 30 million readings (10 million records, 320 MB), garbles 300 fields, and checks both parsers' answers against what it wrote.

## Parsing
    stet build bench/load.stet -o tmp/load && tmp/load

It parses a worn log of that size 100 times over. It has 300 garbled fields, 200 torn records, 130,000 records from a dead wind sensor and a cut-off end. `--kind` picks another log. The worn log's four-core time has ranged from 11 to 19 ms.

| Log | `--kind` | Four cores | One core |
|-|-|-:|-:|
| Worn, or sound | `worn`, `sound` | 15 ms | 52 ms |
| One record in a hundred torn | `torn` | 30 ms | 105 ms |
| An unsteady clock, and tears that hide each other | `uneven` | 32 ms | 115 ms |
| A stray byte in one record in ten | `strays` | 49 ms | 160 ms |
| A blank line after one record in ten | `blank` | 53 ms | 190 ms |
| CRLF line ends, which are read a record at a time | `crlf` | 78 ms | 220 ms |
| Pure noise | `noise` | 1100 ms | 1250 ms |

## Summaries
    stet build bench/summarize.stet -o tmp/summarize && tmp/summarize

It times a daily summary of ten million records against their parse. `--kind` picks another order, and `--by` another period. `--ranges` gives each field a range that leaves outliers on most days. With `--check`, it fails if the summary takes over three times as long as the parse.

These were timed on a day when the parse took 19 ms on four cores and 62 ms on one. The log that's all at one time took 27 and 80.

| Rows and periods | Options | Four cores | One core |
|-|-|-:|-:|
| In time order, by days | | 29 ms | 55 ms |
| The same, with outliers on most days | `--ranges` | 35 ms | 77 ms |
| All at one time, with outliers | `--kind stuck --ranges` | 39 ms | 70 ms |
| In time order, by hours | `--by hours` | 41 ms | 82 ms |
| Shuffled, by days | `--kind shuffled` | 1.4 s | 3.3 s |
| Shuffled, with a period each | `--kind shuffled --by minutes` | 1.8 s | 4.1 s |
