expect Field.all.sum(field => field.pattern.size) == record_size
expect Field.all.all(field => max_added_bytes < field.pattern.size)
expect Field.all.map(field => field.decimal_places) == [0, 2, 2, 2]
expect Field.all.map(field => "{field.unit}") == ["minutes since 1970 UTC", "°C", "hPa", "km/h"]

test read_field {
  "@29980800 ", 0, :time       => :number(29_980_800)
  "@99999999 ", 0, :time       => :number(99_999_999)
  "T+2150,", 0, :temperature   => :number(2150)
  "T-0215,", 0, :temperature   => :number(-215)
  "T-0000,", 0, :temperature   => :number(0)
  "..P101325;..", 2, :pressure => :number(101_325)
  "W00340\n", 0, :wind         => :number(340)
  "W00340\r\n", 0, :wind       => :number(340)
}

test "a field is refused at its first wrong byte" {
  expect read_field("T,0215,", 0, :temperature) == :wrong_at(1)
  expect read_field("T00215,", 0, :temperature) == :wrong_at(1)
  expect read_field("..P1/13:5;", 2, :pressure) == :wrong_at(4)
  expect read_field("P1013:5;", 0, :pressure) == :wrong_at(5)
  expect read_field("P-01325;", 0, :pressure) == :wrong_at(1)
  expect read_field("W  340\n", 0, :wind) == :wrong_at(1)
  expect read_field("W#####\n", 0, :wind) == :wrong_at(1)
  expect read_field(each("W00340\r", "W00340\r\r\n", "W00340\r@"), 0, :wind) == :wrong_at(6)
  expect read_field("W0034\r\n", 0, :wind) == :wrong_at(5)
  expect read_field("P101325\r\n", 0, :pressure) == :wrong_at(7)
  expect read_field("P101325;", 0, :wind) == :wrong_at(0)
}

test "a field that the log ends inside is refused" {
  size = each(0..8)
  expect read_field("P101325;"[..size], 0, :pressure) == :wrong_at(size)
}
