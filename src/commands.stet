// What the official can type.
pub type Command =
  | hold
  | resume
  | late(bib: Text)
  | late_at(bib: Text, time: Text)
  | swap(first: Text, second: Text)
  | absent(bib: Text)
  | left(bib: Text)
  | locate(bib: Text)
  | status
  | quit

pub const help = "the commands are: hold, resume, late BIB [HH:MM], swap BIB BIB, absent BIB, "
  + "left BIB, where BIB, status, quit"

pub fn parse(line: Str) -> Command? {
  (word, rest) = line.trim().cut(' ')
  match (word.lower_ascii(), rest) {
    ("hold", _) => :hold  // It's urgent, so whatever follows the word is no reason to refuse it.
    ("resume", none) => :resume
    ("late", some(operands)) => parse_late(operands.trim())
    ("swap", some(bibs)) if bibs.words().list() is [first, second] => :swap(first, second)
    ("absent", some(bib)) => :absent(bib.trim())
    ("left", some(bib)) => :left(bib.trim())
    ("where", some(bib)) => :locate(bib.trim())
    ("status", none) => :status
    ("quit", none) => :quit
    else => none
  }
}

// A bib may have spaces in it, so its last word counts as a time only if it has a colon.
fn parse_late(operands: Str) -> Command {
  match operands.cut_last(' ') {
    (bib, some(time)) if time.contains(":") => :late_at(bib.trim(), time)
    else => :late(operands)
  }
}

expect parse(each("hold", " HOLD\r", "hold for a tractor")) == :hold
expect parse("late  A7") == :late("A7")
expect parse("late A 7") == :late("A 7")
expect parse("late A 7  10:04") == :late_at("A 7", "10:04")
expect parse("Where  A 7") == :locate("A 7")
expect parse("Swap  7 8") == :swap("7", "8")

expect parse(each("late", "swap", "swap 7", "absent", "left", "where", "resume at noon", "go"))
  is none
