// Gathers lines from input that arrives in pieces.

pub type Lines { pub readonly unfinished: List<u8> = [] }

pub fn Lines.new() -> Lines { Lines {} }

// Returns the lines that this piece completes.
pub fn Lines.add(edit self, piece: [u8]) -> List<Text> {
  var finished = List<Text>()
  for byte in piece {
    if byte == '\n' {
      finished.push(@unfinished.trim().utf8_lossy())
      @unfinished.clear()
    } else {
      @unfinished.push(byte)
    }
  }

  finished
}

test "a line may be cut anywhere" {
  text = "late Å7\r\nhold\nres".bytes
  cut = each(0..=text.size)
  var lines = Lines()
  first = lines.add(text[..cut])
  expect first + lines.add(text[cut..]) == ["late Å7", "hold"]
}
