# Notes
## Open questions
- **Should records carry a checksum?** The spec speaks only of decimal text, so they don't. Damage that leaves a field well formed, such as a 3 that became an 8, looks like a real reading to any parser. So does a gap of a multiple of 32 bytes, such as a lost disk sector, which can join `T-02` of one record to `07,` of another.
- **Should a record that lost bytes keep its other fields?** It does, since a damaged field mustn't spoil its neighbors. But if one gap swallows the end of a record and the start of a later one, what's left can look like one record, with the later readings under the earlier time. That row has damage reported, unless the gap is a multiple of 32 bytes.
- **Should a stray byte between two fields split their record?** It does. `@29980800 ?T-0215,P101325;W00340` gives the time in one row and the three readings in the next, with four reports, so a chart can't date them. That strains rules 3 and 4. Skipping the byte would keep them together, but a gap across two records can leave just the same bytes, and the readings would then get the wrong time.
- **Should it always be safe to go on from `cut_off_at`?** It's only safe if `is_settled()`, since where a damaged last record ends can depend on bytes that haven't arrived. To make it always safe, a parse would have to hold that record back, though it may be complete, and rule 5 forbids that.

## Rules that must always hold
1. Every value and every reported error is what a plain parser gives, reading one character at a time.
2. A damaged field never passes for a real measurement.
3. Every damaged field is reported with its position, and no sound one is.
4. A damaged field never spoils the fields beside it.
5. A log that's cut off partway through a record still yields all its complete records.
6. No file, however mangled, crashes or hangs the program that reads it.
7. Going on from a settled result gives what one parse of the whole log gives.
8. A log gives the same rows of values and gaps whichever way its lines end, if its only damage is digits garbled into noise that spells no field, or a last record cut off.

## Other rules
- A wind field, sound or damaged, has a usual width of eight where its seventh and eighth bytes are a carriage return and a line feed. Any other carriage return in a field is a wrong byte. So if a wind field has gained other bytes, its line's carriage return counts as one more.
- A damaged field ends where the next sound field begins, if that's at most six bytes past its usual end. Failing that, it ends with the log, if the log ends in a line feed no further on than that. Otherwise it has its usual width, or as much of that as the log has.
- A field that's absent, as in a record torn by a power cut, is reported at the offset where it should have begun. That's the log's size if the log ends before it.
- Stray bytes between two fields, or more than six inside one, count as further damaged fields. So they can split a record over two rows, or make rows with no values, as a blank line does. No sound field is lost by that.
- A log is cut off if fewer than 32 bytes follow its last record, with no line feed at their end or after their first six. None of those bytes are read or reported. A carriage return that's the log's last byte doesn't count toward the 32, even if it's a garbled line feed.
- So a torn record, which has no line feed, is part of the cut-off if it begins fewer than 32 bytes from the log's end.
- If the last row's last field is damaged, it can take in the first bytes of a cut-off record, or leave some of its own. `cut_off_at` is then a few bytes out, or none.
- `T-0000,` is 0. A well-formed value is never refused for being unlikely weather.
