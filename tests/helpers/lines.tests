// Writes a record's line with either line end, and with noise that's likely to mislead a parser.

import weatherlog { Stray }
import ./logs { Record, write }

// A record, and how its line ends.
pub data Line { record: Record, has_return: Bool }

pub fn write_line(line: Line) -> List<u8> {
  write([line.record]).replace("\n", if line.has_return { "\r\n" } else { "\n" })
}

// This can be any byte, but three times in four it's one that means something to the parser.
pub fn noise_byte(drawn: u16) -> u8 {
  telling = "\r\n\r\n@TPW ,;-0"
  if drawn % 4 == 3 { u8.wrap(drawn / 4) } else { telling[drawn / 4 % telling.size] }
}

// Returns up to six bytes of noise.
pub fn stray_run(drawn: [u16]) -> List<u8> { drawn[..drawn.size % 7].map(noise_byte) }

// A line, and what's drawn for the run before each of its three readings.
pub data LineWithStrays { line: Line, before: [List<u16>; 3] }

// Returns the reports that the line should get, if it's in this row.
pub fn add_line(edit log: List<u8>, drawn: LineWithStrays, row: Size) -> List<Stray> {
  sound = write_line(drawn.line)
  var strays = List<Stray>()
  log.extend(sound[..10])
  for k, (from, to) in [(10, 17), (17, 25), (25, sound.size)] {
    run = stray_run(drawn.before[k])
    if not run.is_empty() { strays.push(Stray { row, offset: log.size }) }
    log.extend(run + sound[from..to])
  }

  strays
}
