// Adds up a log's rows, for each period of one summary and for those that have no period.

part of weatherlog

// All that one summary is made from.
type Summarizer {
  readings: read Readings,
  calendar: Calendar,
  ranges: Ranges,

  // Whether each row has stray bytes.
  has_strays: List<Bool>,
}
  claim marks_strays(@has_strays, rows_of(@readings))

spec fn Summarizer.rows(self) -> [Row] { rows_of(@readings) }

fn Summarizer.new(readings: Readings, calendar: Calendar, ranges: Ranges) -> Summarizer {
  claim identical(result.readings, readings)
    and result.calendar == calendar
    and result.ranges == ranges
  claim never panics

  var has_strays = List.filled(readings.row_count(), false)
  for stray in readings.strays { has_strays[stray.row] = true }

  Summarizer { readings, calendar, ranges, has_strays }
}

// How many of a period's stretches a core takes at a time.
const batch_size = 64

// Summarizes one period, given all of its stretches. A stuck clock can put a whole log in one
// period, so the cores share those that are large.
fn Summarizer.summarize_period(self, stretches: [Stretch]) -> Period {
  spec rows = @rows()
  proved require is_group_of(stretches, rows, @calendar)
  claim is_period_numbered(result, stretches[0].period, rows, @calendar, @ranges) by {
    period_ignores_order(
      result,
      stretch_rows(stretches, rows),
      @calendar.rows_in(stretches[0].period, rows),
      @ranges,
    )
  }

  claim never panics

  number = stretches[0].period
  (start, end) = (@calendar.start_of(number), @calendar.start_of(number + 1))
  if stretches.size <= batch_size { return @add_up<1>(stretches, start, end) }
  @add_up<batch_size>(stretches, start, end)
}

// Summarizes some stretches of the period from `start` to `end`, taking `size` of them at a time.
// Batches of more than one are first added up on all cores. Single stretches are added as they
// come, since listing them first made summaries of shuffled rows a tenth slower.
fn Summarizer.add_up<size>(self, stretches: [Stretch], start: Int, end: Int) -> Period {
  spec rows = @rows()
  proved require every stretch in stretches { lies_within(stretch, rows) }
  proved require stretch_rows(stretches, rows).size <= rows.size
  claim result.start == start and result.end == end
  claim holds_rows(result, stretch_rows(stretches, rows), @ranges)
  claim never panics

  count = stretches.size.ceil_div(size)
  var batches = List<Period>()
  if size > 1 {
    batches = parallel.filled_by(count, k => {
      proof batch_is_added(stretches, size, rows, k)
      @add_up<1>(stretches[k * size..min((k + 1) * size, stretches.size)], start, end)
    })
  }

  var period = Period { start, end }
  for k in 0..count {
    spec earlier = stretch_rows(stretches[..batch_start(stretches, size, k)], rows)

    invariant period.start == start and period.end == end and holds_rows(period, earlier, @ranges)

    more = if size > 1 { batches[k] } else { @summarize_stretch(stretches[k], start, end) }
    proof batch_is_added(stretches, size, rows, k)
    spec before = period
    period = period.plus(more)
    proof periods_join(period, before, more, earlier, batch_rows(stretches, size, rows, k), @ranges)
  }

  period
}

inline fn Summarizer.summarize_stretch(self, stretch: Stretch, start: Int, end: Int) -> Period {
  proved require lies_within(stretch, @rows())
  claim holds_rows(result, own_rows(stretch, @rows()), @ranges)
  claim never panics

  Period {
    start,
    end,
    rows: stretch.to - stretch.from,
    rows_with_strays: @has_strays[stretch.from..stretch.to].count(is_marked => is_marked),
    temperature: @readings.figures_in(stretch, :temperature, @ranges.temperature),
    pressure: @readings.figures_in(stretch, :pressure, @ranges.pressure),
    wind: @readings.figures_in(stretch, :wind, @ranges.wind),
  }
}

fn Readings.figures_in(self, stretch: Stretch, field: Field, range: Range) -> Figures {
  spec rows = own_rows(stretch, rows_of(self))
  proved require lies_within(stretch, rows_of(self))
  claim are_figures_within(result, rows, field, range) by {
    columns_are_rows(
      result,
      @column(field)[stretch.from..stretch.to],
      @column(:time)[stretch.from..stretch.to],
      rows,
      field,
      range,
    )
  }

  claim never panics

  Figures.within(
    @column(field)[stretch.from..stretch.to],
    @column(:time)[stretch.from..stretch.to],
    range,
  )
}

fn Summarizer.count_undated(self) -> Undated {
  claim counts_undated(result, @rows())
  claim is_countable(result, @readings.row_count())
  claim never panics

  var undated = Undated {}
  for row, time in @readings.column(:time) {
    invariant counts_undated(undated, @rows()[..row])

    if time != missing { continue }
    undated.rows += 1
    undated.rows_with_strays += Int(@has_strays[row])
    undated.temperatures += Int(@readings.column(:temperature)[row] != missing)
    undated.pressures += Int(@readings.column(:pressure)[row] != missing)
    undated.winds += Int(@readings.column(:wind)[row] != missing)
  }

  undated
}
