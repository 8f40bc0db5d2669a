// Keeps a growing log's summary up to date, even if the file is replaced.

import weatherlog { Summary }

type Follower {
  settled: Summary,  // of the rows that won't be read again
  from: Size = 0,    // where the rest begin

  // What the last look showed, and the file's size and first bytes then.
  shown: Summary,
  size: Size = 0,
  head: List<u8> = [],
}

fn Follower.new() -> Follower {
  empty = weatherlog.parse("").summarize(:months)
  Follower { settled: empty, shown: empty }
}

// Returns the summary to show, given all that the file holds now.
fn Follower.look(edit self, log: [u8]) -> Summary {
  is_new_file = log.size < @size or not log.starts_with(@head)
  if is_new_file { (@settled, @from) = (@shown, 0) }
  (@size, @head) = (log.size, log.first_items(32))

  readings = weatherlog.parse(log[@from..])
  @shown = @settled.combine(readings.summarize(:months))
  if readings.is_settled() {
    @settled = @shown
    @from += readings.cut_off_at else log.size - @from
  }

  @shown
}

fn main() {
  log = "@29980800 T-0215,P101325;W00340\n@29980801 T+0003,P101324;W-----\n@29980802 T+0004,P101324;W01200\n"
  new_log = "@29980803 T+0005,P101324;W01200\n"
  var follower = Follower()
  for file in [log[..40], log[..64], log[..96], new_log[..32]] {
    Console.print("rows: {follower.look(file).rows}")
  }
}
