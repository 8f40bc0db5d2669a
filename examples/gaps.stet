// Counts the gaps in a log's temperatures. It shows how a program's own claims can rest on the
// package's.

import weatherlog { Readings, missing }

// Each of the package's promises can be proved of a caller of `parse`.
fn load(log: [u8]) -> Readings {
  claim never panics
  claim terminates
  claim identical(result, weatherlog.parse_plain(log))
  claim weatherlog.has_just_sound_values(result, log)
    and weatherlog.keeps_records_whole(result, log)
    and weatherlog.keeps_ended_lines(result, log)
  claim weatherlog.reports_just_gaps(result) and weatherlog.reports_first_wrong_bytes(result, log)
  claim weatherlog.are_in_order(result.damage)
  claim weatherlog.reports_just_strays(result, log)
    and weatherlog.has_strays_in_their_rows(result, log)
    and weatherlog.makes_no_row_of_strays(result, log)
  claim if result.cut_off_at is some(end) { weatherlog.counted_size(log) - 32 < end < log.size }
  claim if weatherlog.is_in_step(log) {
    weatherlog.has_rows_in_place(result, log) and weatherlog.has_reports_in_place(result, log)
  }

  claim if weatherlog.is_in_step(log) { weatherlog.has_cut_off_in_place(result, log) }

  weatherlog.parse(log)
}

// The rest of the rows are just the log's sound temperatures.
fn count_gaps(log: [u8]) -> Int {
  claim never panics
  claim if weatherlog.parse(log) returns readings {
    readings.row_count() - result
      == weatherlog.sound_values(log, readings.cut_off_at else log.size, :temperature).size
  }

  readings = load(log)
  readings.row_count() - readings.column(:temperature).count(value => value != missing)
}

fn main() {
  gaps = count_gaps("@29980800 T-0215,P101325;W00340\n@29980801 T+0x03,P101324;W01200\n")
  Console.print("{gaps.with_noun("gap", "gaps")}")
}
