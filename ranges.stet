// Which readings a summary believes.

part of weatherlog

// The believable values of a field, in its column's own units. Both ends are included, and an end
// that's none rules nothing out. A sound reading outside the range is an outlier.
pub data Range { lowest: Int? = none, highest: Int? = none }

// A range for each field. By default, every sound reading is believed.
pub data Ranges {
  temperature: Range = Range {},
  pressure: Range = Range {},
  wind: Range = Range {},
}

// `summarize` refused this field's range, since its lowest is above its highest.
pub data RangeError { field: Field }

RangeError is Shown {
  fn text(self) -> LogLine {
    "the lowest believable {@field.name} can't be above the highest"
  }
}

fn Ranges.check(self) fails RangeError {
  claim never panics

  if @temperature.is_backward() { fail RangeError { field: :temperature } }
  if @pressure.is_backward() { fail RangeError { field: :pressure } }
  if @wind.is_backward() { fail RangeError { field: :wind } }
}

fn Range.is_backward(self) -> Bool {
  @lowest is some(bottom) and @highest is some(top) and bottom > top
}

fn Range.has(self, value: i32) -> Bool {
  (@lowest else Int.min_value()) <= value <= (@highest else Int.max_value())
}

// Returns a copy of the values, with `missing` in place of each outlier.
simd fn Range.blank_outliers(self, values: [i32]) -> List<i32> {
  claim result == blanked(values, self)
  claim never panics

  values.map(value => if @has(value) { value } else { missing })
}
