import server/scenarios { CommandResult, run_command, write_file }
import ../tests/helpers/samples { glitched_log, record_a, record_b, record_c }

with scenarios

// Runs the chart where the file named log holds these bytes.
fn run_chart(log: [u8], arguments: Str) -> CommandResult {
  var outcome = CommandResult {}
  scenarios.run(main, () => {
    write_file("log", log)
    outcome = run_command(arguments)
  })

  outcome
}

// Returns the lines of a log's chart, which has to be drawn without complaint.
fn chart(log: [u8], options: Str = "") -> List<Text> {
  outcome = run_chart(log, "log {options}")
  expect outcome.exit_code == 0 and outcome.stderr == ""
  outcome.stdout.lines().map(line => copy line)
}

// Puts BAR in place of each bar and the spaces before it, where those would be too long to show.
fn with_short_bars(lines: [Text]) -> List<Text> {
  lines.map(line => {
    (figures, bar) = line.cut_text("█")
    if bar is some(rest) { "{figures.trim_end()} BAR{rest.replace("█", "")}" } else { line }
  })
}

test "a damaged time or temperature, or a cut-off record, doesn't widen a day's range" {
  log = concat([
    record_a,
    "@29980801 T+9x03,P101324;W01200\n@2998080? T-9000,P101324;W01200\n",
    "@29982239 T-0010,P101324;W-----\n@29982240 T+0100,P101324;W01200\n@29982241 T+5000,P10",
  ])

  expect chart(log) == [
    "2027-01-02  -2.15 to  -0.10 °C, mean  -1.13 of 2  █████",
    "2027-01-03   1.00 to   1.00 °C, mean   1.00 of 1        █",
    "1 undated row",
    "row 1 has a damaged temperature, at byte 45",
    "row 2 has a damaged time, at byte 72",
    "row 3 has a damaged wind, at byte 122",
    "the record at byte 160 is cut off",
  ]
}

test "the chart gives a blank last line as cut off" {
  expect chart(record_a + "\n")
    == ["2027-01-02  -2.15 to  -2.15 °C, mean  -2.15 of 1  █", "the record at byte 32 is cut off"]
}

test "the chart reports stray bytes, which cost no reading, and takes a CRLF as a line end" {
  expect chart("@29980800 T-0215,P101325;W00340\r\n@29980801 ?T-0010,P101324;??W01200\r\n") == [
    "2027-01-02  -2.15 to  -0.10 °C, mean  -1.13 of 2  █████  1 row with stray bytes",
    "row 1 has stray bytes, at byte 43",
    "row 1 has stray bytes, at byte 59",
  ]
}

test "the chart's lines go earliest first, in local time, after a dead hour and a reset clock" {
  log = concat([
    "@29981099 T+0100,P101325;W00340\n@29981100 T-----,P101325;W00340\n",
    "@00000000 T+0000,P101325;W00340\n@00000001 T+0051,P101325;W00340\n",
  ])

  earlier = "  0.00 to   0.51 °C, mean   0.26 of 2  ██"
  later = "  1.00 to   1.00 °C, mean   1.00 of 1    █"
  dead = "no sound temperature"
  reports: List<Text> = [
    "the time doesn't go forward in 1 row, first in row 2",
    "row 1 has a damaged temperature, at byte 44",
  ]

  expect chart(log, "--by hours --shift -300")
    == ["1969-12-31 19:00 {earlier}", "2027-01-01 23:00 {later}", "2027-01-02 00:00 {dead}"]
      + reports
  expect chart(log, "--shift -300")
    == ["1969-12-31 {earlier}", "2027-01-01 {later}", "2027-01-02 {dead}"] + reports
  expect chart(log, "--by months --shift -300")
    == ["1969-12 {earlier}", "2027-01 {later}"] + reports
  expect chart(log, "--by years --shift 60") == ["1970 {earlier}", "2027 {later}"] + reports
}

test "one line of the chart tells of the rows whose time doesn't go forward, which still count" {
  undated = "@2998080x T+0500,P101324;W01200\n"
  log = concat([record_a, record_c, undated, record_a, record_b, record_b])
  expect with_short_bars(chart(log, "--by months")) == [
    "2027-01  -2.15 to   5.00 °C, mean   1.43 of 4 BAR",
    "2027-07  31.77 to  31.77 °C, mean  31.77 of 1 BAR",
    "1 undated row",
    "the time doesn't go forward in 2 rows, first in row 3",
    "row 2 has a damaged time, at byte 72",
  ]

  expect with_short_bars(chart(record_a + record_b + record_c, "--by months")) == [
    "2027-01  -2.15 to   5.00 °C, mean   1.43 of 2 BAR",
    "2027-07  31.77 to  31.77 °C, mean  31.77 of 1 BAR",
  ]
}

// Returns the chart by months of a log with stray bytes, without the lines on single rows.
fn months_with_strays(options: Str) -> List<Text> {
  log = concat([
    "@29980800 0000 T+3177,P098761;W01289\n@29980801 ?T+0500,?P101324;W01200\n",
    record_a,
    record_c,
    "@2998080x T+0500,?P101324;W01200\n",
  ])

  with_short_bars(chart(log, "--by months {options}"))
    .filter(line => not line.starts_with("row ") and not line.starts_with("the time "))
}

test "a period's line ends with how many of its rows have stray bytes, if any do" {
  expect months_with_strays("") == [
    "2027-01  -2.15 to  31.77 °C, mean  11.54 of 3 BAR  2 rows with stray bytes",
    "2027-07  31.77 to  31.77 °C, mean  31.77 of 1 BAR",
    "1 undated row",
  ]

  expect months_with_strays("--highest 30") == [
    "2027-01  -2.15 to   5.00 °C, mean   1.43 of 2 BAR  1 outlier, 2 rows with stray bytes",
    "2027-07 no believable temperature, 1 outlier",
    "1 undated row",
  ]

  expect months_with_strays("--lowest 40") == [
    "2027-01 no believable temperature, 3 outliers, 2 rows with stray bytes",
    "2027-07 no believable temperature, 1 outlier",
    "1 undated row",
  ]
}

test "a period gets its line even if the whole log has no sound temperature" {
  damage = "row 0 has a damaged temperature, at byte 12"
  expect chart("@29980800 T-----,P101325;W00340\n") == ["2027-01-02 no sound temperature", damage]
  expect chart("@29980800 T-----,P101325;?W00340\n") == [
    "2027-01-02 no sound temperature, 1 row with stray bytes",
    damage,
    "row 0 has stray bytes, at byte 25",
  ]
}

test "a period's line says how many outliers it leaves out, even if that's all its temperatures" {
  (options, figures) = each(
    ("--highest 50", "  2.10 to   2.15 °C, mean   2.13 of 2  █  1 outlier"),
    ("--lowest 90", "no believable temperature, 3 outliers"),
    ("--lowest 85 --highest 85", " 85.00 to  85.00 °C, mean  85.00 of 1  █  2 outliers"),
    ("--lowest 2147483647", "no believable temperature, 3 outliers"),
    ("--highest -2147483648", "no believable temperature, 3 outliers"),
  )

  expect chart(glitched_log, "--by hours {options}") == ["1970-01-01 01:00 {figures}"]
}

test "an outlier moves no bar, and lines without one don't mention them" {
  log = concat([
    "@00000000 T-9999,P101325;W00340\n@00000001 T+0100,P101325;W00340\n",
    "@00000060 T+0000,P101325;W00340\n@00000120 T-----,P101325;W00340\n",
    "@00000180 T-----,P101325;W00340\n@00000181 T-4001,P101325;W00340\n",
  ])

  expect chart(log, "--by hours --lowest -40 --highest 50") == [
    "1970-01-01 00:00   1.00 to   1.00 °C, mean   1.00 of 1    █  1 outlier",
    "1970-01-01 01:00   0.00 to   0.00 °C, mean   0.00 of 1  █",
    "1970-01-01 02:00 no sound temperature",
    "1970-01-01 03:00 no believable temperature, 1 outlier",
    "row 3 has a damaged temperature, at byte 108",
    "row 4 has a damaged temperature, at byte 140",
  ]
}

test "an empty log's chart is empty" { expect chart("").is_empty() }

test "with no file, the chart draws two made-up weeks that have three garbled fields" {
  outcome = run_chart("", "")
  lines = outcome.stdout.lines()
  expect outcome.exit_code == 0
  expect lines.count(line => line.starts_with("2008-01-") and line.ends_with("█")) == 14
  expect lines.count(line => line.starts_with("row ") and line.contains(" has a damaged")) == 3
}

// A shell's *.log can give it two.
test "the chart refuses two logs, an unknown period or part of a degree, and draws nothing" {
  outcome = run_chart("", each("log log", "--by weeks", "--lowest 1.5"))
  expect outcome.exit_code == 2 and outcome.stdout == ""
}

test "the chart says why it refuses a shift or a range, and draws nothing" {
  (options, reason) = each(
    ("--shift 1441", "the shift has to be -1,440 to 1,440 minutes"),
    ("--shift -1441", "the shift has to be -1,440 to 1,440 minutes"),
    ("--lowest 10 --highest 5", "the lowest believable temperature can't be above the highest"),
  )

  expect run_chart(record_a + "\n", each("", "log ") + options)
    == CommandResult { exit_code: 2, stderr: "error: {reason}\n" }
}
