// What the official can type.
pub type Command =
  | hold
  | resume
  | late(bib: Text)
  | late_at(bib: Text, time: Text)
  | swap(bibs: Text)
  | absent(bib: Text)
  | left(bib: Text)
  | locate(bib: Text)
  | status
  | quit

pub const help = "the commands are: hold, resume, late BIB [HH:MM], swap BIB BIB, absent BIB, "
  + "left BIB, where BIB, status, quit"

pub fn parse(line: Str) -> Command? {
  (word, rest) = line.trim().cut(' ')
  match (word.lower_ascii(), rest) {
    ("hold", _) => :hold  // It's urgent, so whatever follows the word is no reason to refuse it.
    ("resume", none) => :resume
    ("late", some(operands)) => parse_late(operands.trim())
    ("swap", some(bibs)) => :swap(bibs.trim())
    ("absent", some(bib)) => :absent(bib.trim())
    ("left", some(bib)) => :left(bib.trim())
    ("where", some(bib)) => :locate(bib.trim())
    ("status", none) => :status
    ("quit", none) => :quit
    else => none
  }
}

// A bib may have spaces in it, so its last word counts as a time only if it has a colon.
fn parse_late(operands: Str) -> Command {
  match operands.cut_last(' ') {
    (bib, some(time)) if time.contains(":") => :late_at(bib.trim(), time)
    else => :late(operands)
  }
}

pub table BadPair | reason: Str {
  not_two         | "those aren't the bibs of two waiting runners"
  ambiguous       | "those words split into waiting runners' bibs in more than one way"
}

// A bib may have spaces in it, so more than two words are split by who is waiting.
pub fn split_bibs(bibs: Str, waiting: Set<Text>) -> (Text, Text) {
  if bibs.words().list() is [first, second] { return (first, second) }

  var pairs = List<(Text, Text)>()
  for first in waiting {
    rest = bibs.strip_prefix(first) else continue
    second = rest.trim_start()
    if second != rest and waiting.has(second) { pairs.push((first, second)) }
  }

  if pairs.size > 1 { fail BadPair.ambiguous }
  pairs.pop() else fail BadPair.not_two
}

expect parse(each("hold", " HOLD\r", "hold for a tractor")) == :hold
expect parse("late  A7") == :late("A7")
expect parse("late A 7") == :late("A 7")
expect parse("late A 7  10:04") == :late_at("A 7", "10:04")
expect parse("Where  A 7") == :locate("A 7")
expect parse("Swap  A 7 8") == :swap("A 7 8")
expect parse(each("late", "swap", "absent", "left", "where", "resume at noon", "go")) is none
