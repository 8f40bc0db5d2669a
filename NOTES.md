# Notes
## Open questions
None.

## Rules that must always hold
1. Every value and every reported error is what a plain parser gives, reading one character at a time.
2. A damaged field never passes for a real measurement.
3. Every damaged field is reported with its position, and no sound one is.
4. A damaged field never spoils the fields beside it.
5. A log that's cut off partway through a record still yields all its complete records.
6. No file, however mangled, crashes or hangs the program that reads it.
7. Going on from a settled result gives what one parse of the whole log gives, with its reports of stray bytes.
8. A log gives the same rows of values and gaps whichever way its lines end, if its only damage is digits garbled into noise that spells no field, or a last record cut off.
9. Up to six stray bytes between two fields of a sound record cost no reading, never split its row, and never go unreported.
10. A summary counts every sound temperature, pressure and wind exactly once: in its row's period, as believable or as an outlier, or else as undated. A damaged field never enters a low, high, sum or mean.
11. Combining summaries, in any order, gives exactly the summary of all their rows together.
12. No log, however mangled, makes summarizing crash, hang or overflow.
13. An outlier never enters a low, high, sum or mean, and a reading inside its range is never taken for an outlier.
14. With no range given, there are no outliers, and every figure is that of all the sound readings.
15. Just the rows whose time fails to go forward are listed as such.
16. Every row with stray bytes is counted exactly once as such in a summary, however summaries are combined.
17. Up to six bytes between sound records, not beginning with `@`, never make a row or go unreported.

## Other rules
- A wind field, sound or damaged, has a usual width of eight where its seventh and eighth bytes are a carriage return and a line feed. Any other carriage return in a field is a wrong byte. So if a wind field has gained other bytes, its line's carriage return counts as one more.
- A damaged field ends where the next sound field begins, if that's at most six bytes past its usual end. Failing that, it ends with the log, if the log ends in a line feed no further on than that. Otherwise it has its usual width, or as much of that as the log has.
- A field that's absent, as in a record torn by a power cut, is reported at the offset where it should have begun. That's the log's size if the log ends before it.
- Where a temperature, pressure or wind field should begin, and a sound one of that same kind begins one to six bytes later, the bytes between are stray, whatever they are. So are those before a sound time, where a record should begin, unless they begin with `@`. Bytes beside a damaged field are part of that field.
- Longer runs between two fields or records, and more than six bytes added inside a field, count as further damaged fields. So they can split a record over two rows, or make rows with no values, as seven blank lines do. No sound field is lost by that.
- If a gap leaves just the last one to six bytes of a record, between two sound ones, those are stray too. The lost record then has no row.
- A log is cut off if fewer than 32 bytes follow its last record, with no line feed after their first six. If they begin with `@` and end in a line feed, they make a row however few they are. None of a cut-off's bytes are read or reported. A carriage return that's the log's last byte doesn't count toward the 32, even if it's a garbled line feed.
- So a torn record, which has no line feed, is part of the cut-off if it begins fewer than 32 bytes from the log's end.
- Stray bytes count toward the 32 too, even those before a time, so a cut-off record that has some can make a row, which isn't settled.
- If the last row's last field is damaged, it can take in the first bytes of a cut-off record, or leave some of its own. `cut_off_at` is then a few bytes out, or none.
- `T-0000,` is 0. Parsing never refuses a well-formed value for being unlikely weather.
- Combining is refused even for two shifts that give the same periods, as 0 and 60 do for hours.
- Combining is refused, with `:different_ranges`, unless both summaries were asked for with the same ranges, since rule 11 couldn't hold otherwise. That's so even if neither has an outlier. If their periods differ too, the refusal is `:different_periods`.
- It's also refused, with `:too_many_rows`, if the rows would number over 2^56 and so not fit a `Size`. Only combining the same rows over and over can reach that.
- If a summary's length and shift are both out of range, it's the length that's refused. Both come before a backward range, and of several such ranges it's the first in a record's order that's named.
- The chart's `--lowest` and `--highest` each take any whole number that fits an i32.
- A daily summary of ten million rows in time order, with or without ranges and even if the clock is stuck, takes at most about three times as long as parsing them with plain line feeds. Rows in any order, even with a period each, take seconds at worst.
