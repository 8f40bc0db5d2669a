// Which readings a summary believes.

part of weatherlog

// The believable values of a field, in its column's own units. Both ends are included, and an end
// that's none rules nothing out. A sound reading outside the range is an outlier.
pub data Range { lowest: Int? = none, highest: Int? = none }

// Returns the lowest and the highest believable value that a column can hold. `missing` is never
// between them. With wider ends than these, `Figures.of` would go a row at a time.
fn Range.column_ends(self) -> (i32, i32) {
  bottom = max(@lowest else Int.min_value(), Int(missing) + 1)
  top = min(@highest else Int.max_value(), Int(i32.max_value()))
  if bottom <= top { (i32(bottom), i32(top)) } else { (i32.max_value(), missing) }
}
