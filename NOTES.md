# Notes
## Open questions
None.

## Rules that must always hold
1. Every value and every reported error is what a plain parser gives, reading one character at a time.
2. A damaged field never passes for a real measurement, and never spoils the fields beside it.
3. Every damaged field is reported with its position, and no sound one is.
4. A log that's cut off partway through a record still yields all its complete records.
5. No file, however mangled, makes parsing or summarizing crash, hang or overflow.
6. Going on from a settled result gives what one parse of the whole log gives, with its reports of stray bytes.
7. A log gives the same rows of values and gaps whichever way its lines end, if its only damage is digits garbled into noise that spells no field, or a last record cut off.
8. Up to six stray bytes cost no reading, never make or split a row, and never go unreported. That holds between two fields of a sound record, and between sound records unless the bytes begin with `@`.
9. Just the rows whose time fails to go forward are listed as such.
10. A summary counts every sound temperature, pressure and wind exactly once. It's undated if its row's time is damaged, an outlier of its row's period if it's outside a range that was given, and otherwise believable. Every believable reading, and nothing else, enters its period's low, high, sum and mean.
11. A summary counts every row with stray bytes exactly once as such.
12. Combining summaries, in any order, gives exactly the summary of all their rows together.

## Other rules
### Where a damaged field ends
- A damaged field ends where the next sound field begins, if that's at most six bytes past its usual end. Failing that, it ends with the log, if the log ends in a line feed no further on than that. Otherwise it has its usual width, or as much of that as the log has.
- A wind field, sound or damaged, has a usual width of eight where its seventh and eighth bytes are a carriage return and a line feed. Any other carriage return in a field is a wrong byte. So if a wind field has gained other bytes, its line's carriage return counts as one more.
- A field that's absent, as in a record torn by a power cut, is reported at the offset where it should have begun. That's the log's size if the log ends before it.

### Stray bytes
- Up to six bytes are stray whatever they hold, short of an `@` where a record should begin, if a sound field of the kind that's due follows them. So a record's last one to six bytes are stray if the rest of it was lost between two sound records, and that record has no row.
- Bytes beside a damaged field are part of that field.
- More than six bytes between two fields or records, or added inside a field, count as further damaged fields. So they can split a record over two rows, or make rows with no values, as seven blank lines do. No sound field is lost by that.

### Cut-offs
- A log is cut off if fewer than 32 bytes follow its last record, with no line feed after their first six. If they begin with `@` and end in a line feed, they make a row however few they are. So a torn record, which has no line feed, is part of the cut-off if it begins fewer than 32 bytes from the log's end. None of a cut-off's bytes are read or reported.
- Stray bytes count toward the 32, even those before a time, so a cut-off record that has some can make a row, which isn't settled. A carriage return that's the log's last byte doesn't count, even if it's a garbled line feed.
- If the last row's last field is damaged, it can take in the first bytes of a cut-off record, or leave some of its own. `cut_off_at` is then a few bytes out, or none.

### Values
- `T-0000,` is 0. Parsing never refuses a well-formed value for being unlikely weather.
- The chart's `--lowest` and `--highest` each take any whole number that fits an i32.

### Summaries
- If several of a summary's arguments are wrong, the length is refused first, then the shift, and then the first backward range in a record's order.
- Combining compares what was asked for, and not what came of it. It fails with `:different_periods` even for two shifts that give the same periods, as 0 and 60 do for hours. Failing that, it fails with `:different_ranges` even if neither summary has an outlier, since rule 12 couldn't hold otherwise.
- Combining more than 2^56 rows, which wouldn't fit a `Size`, fails with `:too_many_rows`. Only combining the same rows over and over can reach that.
- A daily summary of ten million rows in time order, with or without ranges and even if the clock is stuck, takes at most about three times as long as parsing them with plain line feeds. Rows in any order, even with a period each, take seconds at worst.
