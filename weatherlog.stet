// Turns a weather logger's fixed-width text into columns of integers, and reports the fields that
// were damaged.

pub module

import masks
import parallel

part layout, meaning, model, promises, readings, plain
part vector, record, cursor, outage, findings, section, survey, assembly
part calendar, ranges, figures, summary, summarizer, combining, summary_promises
part proofs/values, proofs/reports, proofs/strays, proofs/places, proofs/following
part proofs/lanes, proofs/blocks, proofs/findings, proofs/repeats, proofs/sections
part proofs/periods, proofs/figures, proofs/stretches, proofs/merging

// Reads a log, on all cores if it's large. It never fails, since whatever is wrong with the log is
// reported in the result.
pub fn parse(log: [u8]) -> Readings {
  claim same as parse_plain
  claim never panics
  claim terminates
  claim keeps_promises(result, log) by { reading_keeps_promises(result, log) }

  readings = parse_with(log, Sizes {})
  proof readings_are_identical(readings, parse_plain(log), log)
  readings
}
