// What became of each runner's start signal, and the report that says so.
import csv
import printf
import ./race_day { Minute, RaceDay }
import ./schedule { Start }
import ./start_list { Runner }

// How long after the minute a beeper may still confirm that it played.
pub const answer_time = 3s

pub table Outcome | status: Str   | reason: Str {
  given           | "given"       | ""
  stalled         | "MISSED"      | "the caller was stalled"
  not_running     | "MISSED"      | "the caller wasn't running"
  unscheduled     | "MISSED"      | "the time passed before the runner was scheduled"
  no_beeper       | "MISSED"      | "no beeper was connected"
  skipped         | "MISSED"      | "the beeper couldn't play it in time"
  no_answer       | "UNCONFIRMED" | "the beeper didn't answer"
  interrupted     | "UNCONFIRMED" | "the caller stopped around this time"
  absent          | "ABSENT"      | ""
  left            | "LEFT"        | ""
}

pub data Signal { start: Start, outcome: Outcome }

pub fn all_with(starts: [Start], outcome: Outcome) -> List<Signal> {
  starts.map(start => Signal { start, outcome })
}

pub type BeeperId = Int

// A beeper's answer about the long beep of a minute.
pub data Answer { beeper: BeeperId, minute: Int, was_played: Bool }

// A long beep that has been sent, its starts, and the beepers that are still to answer.
pub data Awaited { minute: Minute, starts: List<Start>, beepers: List<BeeperId> }

// Returns the outcome once it's known. One beeper that played is enough.
pub fn Awaited.hear(edit self, answer: Answer) -> Outcome? {
  claim (result == :given)
    == (answer.was_played and answer.minute == @minute and (old @beepers).has(answer.beeper))

  if answer.minute != @minute { return none }
  _ = @beepers.remove(try @beepers.find(answer.beeper))
  if answer.was_played { :given } else if @beepers.is_empty() { :skipped } else { none }
}

pub fn Awaited.has_expired(self, now: Duration) -> Bool { now >= @minute * 1m + answer_time }

pub const report_header = "start,status,bib,name,course,reason\n"

pub fn report_rows(signals: [Signal], day: RaceDay) -> Text {
  var rows = csv.Writer.for_programs(',', line_ending: :lf)
  for signal in signals {
    rows.write_cell(day.show_minute(signal.start.minute))
    rows.write_cell(signal.outcome.status)
    write_runner(edit rows, signal.start.runner)
    rows.write_cell(signal.outcome.reason)
    rows.end_row()
  }

  rows.take_text()
}

pub fn write_runner(edit rows: csv.Writer, runner: Runner) {
  for text in [runner.bib, runner.name, runner.course] {
    rows.write_cell(printf.replace_control_chars(text))
  }
}
