expect make(1, 0).log == "@19985760 T-0450,P103625;W00750\n".bytes
expect true_value(max_records - 1, :time) == 99_999_999

test "a made-up log reads as it says it will" (count: u8, garbled: u8, seed: Int) {
  garbled_count = garbled % (Int(count) + 1)
  sample = make(count, garbled_count, seed)
  readings = weatherlog.parse(sample.log)
  expect readings.row_count() == count
  expect readings.damage == sample.garbled and sample.garbled.size == garbled_count
  for row in 0..count {
    for field in Field.all {
      if readings.get(row, field) is some(value) { expect value == true_value(row, field) }
    }
  }
}

test "noise never cuts off a made-up log's last record" {
  for seed in 0..2000 {
    var rng = random.new(seed)
    expect wrong_byte(edit rng, '\n') != '\r'
  }
}
