# Reviews
## 2027-01-07, of 1bab8b1
No bug was found.

### What was tried
- A built program that imports the package, against a parser and a summarizer written apart from it in Python. All 20,000 random logs agreed on every value, report, cut-off and figure. They had garbled, lost, added and repeated bytes, tears, dead sensors and clocks, both line ends, many ties, and times in any order from 1970 to 2160. A hundred had 1 to 4 MB, and were also parsed four times at once. The shifts and lengths went to their limits, and the ranges to an Int's.
- README.md's way to keep a growing log's summary, on those same logs, with a look after every byte of the short ones. It always gave the summary of the whole log.
- Every gap that begins inside one record and ends inside another.
- Fourteen kinds of log of 320 MB, such as two loggers interleaved, a dead clock and nothing but line feeds. The slowest was nothing but `@`, which parses in 7 s. A log of 4.5 GB has the right offsets, and the trial passes at its largest size and with every record garbled.
- The chart, with a byte order mark, a header, blank lines, odd line ends, pipes, a link, a folder, its own output and options at their limits.
- slow/importer.sh, which passes in 133 s.

### For the owner to decide
README.md or NOTES.md allows each of these, but they could hurt a user. `\n` is a line feed.

1. **Lost bytes can make a reading that was never taken, with no report.** Take `@29980800 T-0215,P101325;W00340\n` from January and `@30240000 T+3177,P098761;W01289\n` from July, and lose all from the first's byte 14 to the second's. That's read as a sound January row of -2.77 °C, with July's pressure and wind. Of the 961 gaps between those two records, 29 mix them with no report. No parser could tell, unless the logger wrote a checksum.
2. **A summary believes a row that may join two records.** Another such gap leaves `@29980800 0000 T+3177,P098761;W01289\n`. The parse reports stray bytes, but the summary gives January a high of 31.77 °C with no gap, outlier or undated row, and a range that allows summer lets it in. Of the 961 gaps, 81 mix the records with only that report, and 156 more with a report of damage. Should a summary count the rows that have stray bytes?
3. **A file with no last line feed loses its whole last record,** even its sound time, temperature and pressure. It's reported as cut off. That suits a growing log, but a caller can't say that a log is finished.
4. **A byte after each wind speed costs every wind speed.** If lines end in a space and `\n`, or in two carriage returns and `\n`, as after converting a file twice, each wind is reported as damaged, though its digits are whole.
5. **Bytes between records make a row.** A byte order mark, a blank line or one byte of noise each adds an undated row and four reports of damage, though no reading was hurt. Seven stray bytes after a time leave that record's readings undated, and so out of their period.
6. **After lost bytes, a report can point at a sound field.** In `@29980800 T-021,P10132;W00340\n` the pressure is reported at byte 23, which is the sound wind's `W`.
7. **A daily summary with ranges took four times as long as the parse** (about 80 ms against 20) when all ten million rows fell on one day, as with a stuck clock. NOTES.md says about three. With a row each second, minute, five or ten minutes, it was under three.
