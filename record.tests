test "a record is read as the plain parser reads it, whatever is put in at any place" {
  line = "@29980800 T-0215,P101325;W00340" + each("\n", "\r\n")
  added = each("", "?", "\r", "@", "W", "??????", "???????", "T+0001,", "P000002;", "W00003\n")
  (before, after) = (each("", line), each("", "\n", line))
  for from in 0..line.size {
    for lost in [0, 1, 7, line.size - from] {
      log = concat([before, line[..from], added, line[min(from + lost, line.size)..], after])
      if before.size == log.size { continue }
      expect has_row_at(log, before.size) == not is_cut_off(log, before.size)
      if is_cut_off(log, before.size) { continue }
      var plain = Draft.with_room_for(0)
      record = read_record(log, before.size)
      expect before.size + record.size == plain.add_record(log, before.size)
      expect record.cells.list() == plain.columns.map(column => column[0])
      expect record.wrong_at.filter(at => at != nowhere).map(at => before.size + at)
        == plain.damage.map(damage => Int(damage.offset))
      expect record.stray_at.filter(at => at != nowhere).map(at => before.size + at)
        == plain.strays.map(stray => Int(stray.offset))
    }
  }
}
