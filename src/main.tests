// The helpers for the tests in scenes/, which run the real main on simulated machines.
import server/scenarios { HostProcess, checkpoint, run_command, start_command, wait }

pub const usual_list = """
  bib,name,course,start
  1,Ann,Blue,09:02
  2,Bo,Red,09:03
  3,Cy,Blue,09:04
  4,Di,Blue,09:08

  """

// The machine's clock begins just after 09:00.
pub fn with_file(name: Str, contents: Str, scene: fn()) {
  scenarios.run(main, autostart: false, files: [(name, contents)], scene)
}

pub fn with_list(scene: fn()) { with_file("list.csv", usual_list, scene) }

// Waits until this long after 09:00.
pub fn wait_until(past_nine: Duration) {
  now = Moment.from_ms(checkpoint().at)
  wait(now.round_down(1h) + past_nine - now)
}

pub fn start_caller(options: Str = "") -> HostProcess {
  start_command("call list.csv --listen 127.0.0.1:8090 --state state {options}")
}

// Types a command, and returns the reply.
pub fn ask(caller: HostProcess, command: Str) -> Text {
  seen = caller.stderr().size
  caller.type_text("{command}\n")
  wait(500ms)
  caller.stderr()[seen..].trim()
}

// Returns the replies that have to outlast a crash. A reply comes after its change is saved, or
// after a warning that it wasn't, so only those before the first such warning promise anything.
pub fn promises_of(caller: HostProcess) -> Text { caller.stderr().cut_text("NOT SAVED").0 }

// Returns the time, the status and the bib of each row in the report.
pub fn report(caller: HostProcess) -> List<Text> {
  caller.stdout().lines()[1..].map(row => row.split(',').list()[..3].join(" "))
}

// Types the commands at a caller for that date, which has to give the reply, and returns its rows.
pub fn rows_on(date: Str, typed: Str, reply: Str) -> List<Text> {
  printed = run_command(
    "call list.csv --state state --listen 127.0.0.1:8090 --date {date}",
    input: "{typed}\nquit\n",
  )
  expect printed.exit_code == 0 and printed.stderr.contains(reply)
  expect printed.stdout.starts_with("start,status,bib,name,course,reason\n")
  printed.stdout.lines()[1..].map(row => copy row)
}

// Returns the rows that `starts` prints.
pub fn saved_starts() -> List<Text> {
  printed = run_command("starts --state state")
  expect printed.exit_code == 0 and printed.stdout.starts_with("bib,name,course,start,status\n")
  printed.stdout.lines()[1..].map(row => copy row)
}

pub fn start_board(box: Int) -> HostProcess { start_command("board {box} --caller 127.0.0.1:8090") }

// Returns the words that a board drew last, after "BOX".
pub fn screen(display: HostProcess) -> Text {
  drawn = display.stdout()
  (drawn.split_text("BOX").last() else "").words().list().join(" ")
}

pub fn start_beeper() -> HostProcess { start_command("beeper --caller 127.0.0.1:8090") }

// Returns the word that was printed with each ring of the bell.
pub fn rings(bell: HostProcess) -> Text {
  bell.stdout().lines().map(line => line.cut('\u{7}').1 else "silence").join(" ")
}

pub const one_start = "beep beep beep beep beep GO"
