# Notes
## Open questions
- **Should records carry a checksum?** The spec speaks only of decimal text, so they don't. Damage that leaves a field well formed, such as a 3 that became an 8, looks like a real reading to any parser.
- **Should a record that lost bytes keep its other fields?** It does, since a damaged field mustn't spoil its neighbors. But if one gap swallows the end of a record and the start of a later one, what's left can look like one record, with the later readings under the earlier time. That row has damage reported, unless the gap is a multiple of 32 bytes.

## Rules that must always hold
1. Every value and every reported error is what a plain parser gives, reading one character at a time.
2. A damaged field never passes for a real measurement.
3. Every damaged field is reported with its position, and no sound one is.
4. A damaged field never spoils the fields beside it.
5. A log that's cut off partway through a record still yields all its complete records.
6. No file, however mangled, crashes or hangs the program that reads it.
