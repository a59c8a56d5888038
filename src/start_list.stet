// The start list, which is read from a CSV file with the columns bib, name, course and start.
import csv
import unicode
import ./race_day { Minute, RaceDay }

// `listed` is the time in the start list, which takes no account of holds.
pub data Runner { bib: Text, name: Text, course: Text, listed: Minute? }

// The runners by bib, in the file's order.
pub type StartList = Map<Text, Runner> where every bib, runner in it { runner.bib == bib }

// Whether these are the same runner, with the same course and listed time. A name may be corrected.
pub spec fn is_same_entry(a: Runner, b: Runner) -> Bool {
  a.bib == b.bib and a.course == b.course and a.listed == b.listed
}

// Whether this row reads as it did, apart from its name.
pub fn Runner.is_unchanged_from(self, was: Runner) -> Bool {
  claim result == is_same_entry(self, was)

  @listed == was.listed and @course == was.course and @bib == was.bib
}

pub data BadList { message: Text }

const columns = ["bib", "name", "course", "start"]

// One mistake refuses the whole list, since a row that was skipped would withdraw its runner.
pub fn parse(text: Str, day: RaceDay) -> StartList {
  read_rows(text, day) catch csv.ParseError(e) {
    fail BadList { message: "line {e.line}: {e.kind.message()}" }
  }
}

fn read_rows(text: Str, day: RaceDay) -> StartList {
  var rows = csv.named_reader(text, csv.guess_separator(text))
  rows.rename_columns(name => name.trim().lower_ascii())
  for column in columns {
    if not rows.names.has(column) { fail BadList { message: "there's no {column} column" } }
  }

  var list = Map<Text, Runner>()
  while rows.next() {
    if is_vacancy(rows) { continue }
    runner = read_runner(rows, day)
    if list.has(runner.bib) { fail bad_row(rows, "bib {runner.bib} is listed twice") }
    list[runner.bib] = runner
  }

  list
}

fn is_vacancy(rows: csv.Reader) -> Bool { cell(rows, "name").lower_ascii() is "" | "vacant" }

fn read_runner(rows: csv.Reader, day: RaceDay) -> Runner {
  (bib, course) = (cell(rows, "bib"), course_name(cell(rows, "course")))
  if bib.is_empty() { fail bad_row(rows, "the bib is missing") }
  if course.is_empty() { fail bad_row(rows, "the course is missing") }

  start = cell(rows, "start")
  listed = day.read_minute(start)
  if listed is none and not start.is_empty() {
    fail bad_row(rows, "{start} isn't a start minute, such as 10:04")
  }

  Runner { bib, name: cell(rows, "name"), course, listed }
}

// "Blue 2" and "blue  2" have to count as one course, or their runners could start together.
fn course_name(typed: Str) -> Text {
  visible = unicode.split_where(typed, unicode.is_default_ignorable).join("")
  unicode.nfc(unicode.upper(unicode.words(visible).join(" ")))
}

fn cell(rows: csv.Reader, column: Str) -> Str {
  unicode.trim(rows.get(column) else panic("the header was checked"))
}

fn bad_row(rows: csv.Reader, problem: Str) -> BadList {
  BadList { message: "line {rows.line}: {problem}" }
}
