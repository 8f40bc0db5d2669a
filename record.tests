const line = "@29980800 T-0215,P101325;W00340\n"

test "a record is read as the plain parser reads it, whatever is put in at any place" {
  added = each("", "?", "@", "W", "??????", "???????", "T+0001,", "P000002;", "W00003\n")
  (before, after) = (each("", line), each("", "\n", line))
  for from in 0..32 {
    for lost in [0, 1, 7, 32 - from] {
      log = concat([before, line[..from], added, line[min(from + lost, 32)..], after])
      if before.size == log.size or is_cut_off(log, before.size) { continue }
      var plain = Draft.with_room_for(0)
      record = read_record(log, before.size)
      expect before.size + record.size == plain.add_record(log, before.size)
      expect record.cells.list() == plain.columns.map(column => column[0])
      expect record.wrong_at.filter(at => at != nowhere).map(at => before.size + at)
        == plain.damage.map(damage => Int(damage.offset))
    }
  }
}
