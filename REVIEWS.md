# Reviews
## 2027-01-07, of 1bab8b1
No bug was found.

### What was tried
- A built program that imports the package, against a parser and a summarizer written apart from it in Python. All 20,000 random logs agreed on every value, report, cut-off and figure. They had garbled, lost, added and repeated bytes, tears, dead sensors and clocks, both line ends, many ties, and times in any order from 1970 to 2160. A hundred had 1 to 4 MB, and were also parsed four times at once. The shifts and lengths went to their limits, and the ranges to an Int's.
- README.md's way to keep a growing log's summary, on those same logs, with a look after every byte of the short ones. It always gave the summary of the whole log.
- Every gap that begins inside one record and ends inside another.
- Fourteen kinds of log of 320 MB, such as two loggers interleaved, a dead clock and nothing but line feeds. The slowest was nothing but `@`, which parses in 7 s. A log of 4.5 GB has the right offsets, and the trial passes at its largest size and with every record garbled.
- The chart, with a byte order mark, a header, blank lines, odd line ends, pipes, a link, a folder, its own output and options at their limits.
- slow/importer.sh, which passes in 133 s.

### For the owner to decide
README.md or NOTES.md allows each of these, but they could hurt a user. `\n` is a line feed.

1. **Lost bytes can make a reading that was never taken, with no report.** Take `@29980800 T-0215,P101325;W00340\n` from January and `@30240000 T+3177,P098761;W01289\n` from July, and lose all from the first's byte 14 to the second's. That's read as a sound January row of -2.77 °C, with July's pressure and wind. Of the 961 gaps between those two records, 29 mix them with no report. No parser could tell, unless the logger wrote a checksum.
2. **A summary believes a row that may join two records.** Another such gap leaves `@29980800 0000 T+3177,P098761;W01289\n`. The parse reports stray bytes, but the summary gives January a high of 31.77 °C with no gap, outlier or undated row, and a range that allows summer lets it in. Of the 961 gaps, 81 mix the records with only that report, and 156 more with a report of damage. Should a summary count the rows that have stray bytes?
3. **A file with no last line feed loses its whole last record,** even its sound time, temperature and pressure. It's reported as cut off. That suits a growing log, but a caller can't say that a log is finished.
4. **A byte after each wind speed costs every wind speed.** If lines end in a space and `\n`, or in two carriage returns and `\n`, as after converting a file twice, each wind is reported as damaged, though its digits are whole.
5. **Bytes between records make a row.** A byte order mark, a blank line or one byte of noise each adds an undated row and four reports of damage, though no reading was hurt. Seven stray bytes after a time leave that record's readings undated, and so out of their period.
6. **After lost bytes, a report can point at a sound field.** In `@29980800 T-021,P10132;W00340\n` the pressure is reported at byte 23, which is the sound wind's `W`.
7. **A daily summary with ranges took four times as long as the parse** (about 80 ms against 20) when all ten million rows fell on one day, as with a stuck clock. NOTES.md says about three. With a row each second, minute, five or ten minutes, it was under three.

## 2027-01-07, of 476f3fc
No bug was found. The code is the same as in the review above, so this one looked elsewhere.

### What was tried
- Other builds of one importing program: release, `--dev`, `--min`, JavaScript, Wasm, with AVX2 hidden from it, and with `STET_CORES` from 1 to 64. All gave the same values, reports and summaries for 606 damaged logs of up to 74 MB. A build for arm64 couldn't be made here.
- Parsing and summarizing in a canceled task, in eight tasks, inside a parallel loop, and after 128 calls were stopped partway by a limit on time or memory. Every answer was right, and memory didn't grow in 1,500 more rounds.
- What README.md says is only tested of damaged records, against the values that were written. Each of 550,308 logs had a lost byte, a tear or up to six added bytes at some place in a record, either line end, and a cut-off at some length. No record beside it was spoiled, and the rest of its own stayed in one row, unless NOTES.md counts it as cut off. Gap 8 came from these.
- From another project: each refusal and its message, combining until the rows reach 2^56, and building a false `Figures` or `Summary`, which doesn't compile.
- `sample.make` with 0 to 69 records and 300 seeds, the chart with repeated and empty options, and `stet release` of the package.
- The daily summary's time with ties and with reversed and shuffled rows, which meets NOTES.md. A wind sensor that's dead for ten million rows costs a growing log only 65 ms a look.

### For the owner to decide
These follow on from the seven above, which are still open. Nothing in the documents rules them out, but they could hurt a user.

8. **A few added bytes can make a reading that was never taken.** If `T+0562,` gains `T-` after its sign, `@29980800 T+T-0562,P101325;W00340\n` is read as -5.62 °C and not 5.62. If it gains `99,`, then `T+0599,62,` is read as 5.99. The only report is of stray bytes, which README.md says cost nothing, and its Limits warn of this only for lost bytes. A parser can't tell these from real strays, so this is one more reason to decide gap 2.
9. **A wrong time is believed, and a time can't be given a range.** Take `@29980800 T-0215,…` from January and `@30240000 T+3177,…` from July. If the clock then resets and the logger writes `@29980800 T+3180,…`, January's high is 31.80 °C and its mean is 14.83. One changed digit, as in `@89980801`, gives the chart a line in 2141. Neither is reported. Should a summary say when time went backward?
10. **A record that's there twice counts twice, with no sign.** A log of -2.15 and 5.00 °C with its second line repeated has a mean of 2.62 of 3, and not 1.43 of 2. Joining two downloads that overlap would do that.
11. **Putting `#` before a record doesn't take it out.** `#@29980801 T+3000,P101325;W00340\n` still enters its day's figures, and so does the temperature in a note such as `# sensor test: @29980802 T+4000, ignore\n`. The first is reported as four damaged fields, which could make a user think that it was left out.
12. **README.md's way to follow a log assumes that the file is never replaced.** After a look at a one-record log, a new log of two records shows 2 rows in all and not 3, with no report. If the new file is shorter, the example's `log.bytes[from..size]` panics. README.md doesn't warn of either, and callers will copy it.
13. **A summary can't be saved and read back.** `Summary` and `Figures` have no JSON or bytes, and a caller can't build either. So summaries combine "without their logs" only within one run, and a user who deletes old logs can't combine those years again.
14. **Built as JavaScript, `parse` is slower than `parse_plain`.** For a year of records it took 2.7 s the first time and 0.76 s the second, against about 0.23 s. As Wasm it took 6 to 17 ms. README.md gives only native times, and a chart in a web page would want to know.
