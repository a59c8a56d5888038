// Writes the report to standard output. A full disk can cut a row short, and that row is then ended
// before the next is added. A failed write doesn't say how far it got, so this asks the file.
import io
import ./signals { report_header }

const path: Path = "/dev/stdout"

// If the latest write had succeeded, the file would end with `lines`, which begin at `offset`.
pub type ReportOutput { lines: List<u8> = [], offset: Int = 0 }

pub fn ReportOutput.new() -> ReportOutput { ReportOutput {} }

pub fn ReportOutput.add(edit self, rows: Str) {
  stat = io.stat(path) catch io.Error { reason: :denied, .. } { none }
  if stat is some(file) and file.kind is :file {
    fragment = @fragment(file.size)
    @lines = concat([fragment, ending_for(fragment), rows])
    @offset = file.size - fragment.size
    io.write_stdout(@lines[fragment.size..])

    // Another user's file can't be opened to sync it.
    io.sync(path) catch io.Error { reason: :denied, .. } {}
  } else {
    io.write_stdout(rows)
  }
}

// Returns the part of a row that the file ends with, which is usually empty.
fn ReportOutput.fragment(self, size: Int) -> List<u8> {
  line = read_last_line(size) catch io.Error { reason: :denied, .. } {
    written = @lines.slice(0, size - @offset) else return []
    return last_line(written)
  }

  // Before the first write, the file may end with text that's no part of a report.
  if @lines.is_empty() and not could_begin_a_row(line) { [] } else { line }
}

fn read_last_line(size: Int) -> List<u8> {
  file = io.open(path)
  var line = List<u8>()
  while line.size < size {
    count = min(size - line.size, 64 << 10)
    piece = file.read_exact(size - line.size - count, count) else fail file.error(:changed)
    line = concat([last_line(piece), line])
    if piece.has('\n') { break }
  }

  line
}

fn last_line(bytes: [u8]) -> [u8] { bytes.cut_last('\n').1 else bytes }

fn could_begin_a_row(line: [u8]) -> Bool {
  shape = line.first_items(6).map(byte => if byte.is_digit() { u8('0') } else { byte })
  "00:00,".bytes.starts_with(shape)
    or line.starts_with(",")
    or report_header.bytes.starts_with(line)
}

// Returns what closes the fragment's last character, its quotes and its line. No cell has a line
// break, so the quotes are open if there's an odd number of them.
fn ending_for(fragment: [u8]) -> List<u8> {
  if fragment.is_empty() { return [] }
  is_quoted = fragment.count(byte => byte == '"') % 2 == 1
  concat([rest_of_character(fragment), if is_quoted { "\"\n" } else { "\n" }])
}

// Half a character can make a reader refuse the whole file, so any whole one is better.
fn rest_of_character(fragment: [u8]) -> List<u8> {
  partial = fragment[fragment.trim_partial_char().size..]
  for size in 0..=3 {
    for filler in [u8(0xa0), u8(0x80)] {
      rest = List.filled(size, filler)
      if concat([partial, rest]).utf8() is not none { return rest }
    }
  }

  []  // No character begins with those bytes, so the report didn't write them.
}
