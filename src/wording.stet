// The words in which the caller speaks to the official. Nothing is decided here.
import ./commands { BadPair }
import ./entries { RefusedRow }
import ./ledger { Standing }
import ./race_day { Limit, Minute, RaceDay, unknown_minute }
import ./schedule { Schedule, Start }
import ./signals { Outcome }

// Why a command has changed nothing.
pub type RefusedCommand =
  | already_held
  | not_held
  | unlisted(bib: Text)
  | no_start(bib: Text)
  | not_late(bib: Text, booked: Minute)
  | not_fitted_in(bib: Text, LateProblem)
  | not_swapped(SwapProblem)
  | not_marked(Standing, MarkProblem)

// Each `time` is as the official typed it.
pub type LateProblem =
  | held
  | not_a_minute(time: Text)
  | too_soon(time: Text)
  | too_far(time: Text, Limit)
  | too_close(time: Text, course: Text)
  | no_vacancy(course: Text, Limit)

pub type SwapProblem =
  | held
  | bad_pair(BadPair)
  | given_twice(bib: Text)
  | not_waiting(bib: Text)
  | too_soon(bib: Text)
  | row_changed(bib: Text)
  | too_close(wanted: Start)

pub table MarkProblem | reason: Str {
  already_struck_out  | "every start is already struck out"
  already_confirmed   | "that's already confirmed"
  not_passed          | "that time hasn't passed"
}

pub fn refusal(refused: RefusedCommand, plan: Schedule, day: RaceDay) -> Text {
  match refused {
    :already_held => "the start is already held"
    :not_held => "the start isn't held"
    :unlisted(bib) => "bib {bib} isn't in the start list"
    :no_start(bib) => "bib {bib} has no start"
    :not_late(bib, booked) => "bib {bib} isn't late: {directions(booked, plan, day)}"
    :not_fitted_in(bib, problem) => "bib {bib} isn't fitted in: {problem.reason(day)}"
    :not_swapped(problem) => "not swapped: {problem.reason(day)}"
    :not_marked(shown, problem) =>
      "{standing(shown, plan, day)} (unchanged, since {problem.reason})"
  }
}

fn LateProblem.reason(self, day: RaceDay) -> Text {
  match self {
    :held => held
    :not_a_minute(time) => "{time} isn't a start minute, such as 10:04"
    :too_soon(time) => "{time} on {day.date} has passed, or is less than 10 s away"
    :too_far(time, limit) => "{time} is {beyond(limit)}"
    :too_close(time, course) => "{time} is too close to another start on {course}"
    :no_vacancy(course, limit) => "the first vacant minute on {course} is {beyond(limit)}"
  }
}

table beyond(limit: Limit) -> Str {
  :a_day_away => "24 hours or more away"
  :third_day  => "48:00 or later"
}

fn SwapProblem.reason(self, day: RaceDay) -> Text {
  match self {
    :held => held
    :bad_pair(pair) => pair.reason
    :given_twice(bib) => "bib {bib} is given twice"
    :not_waiting(bib) => "bib {bib} isn't waiting"
    :too_soon(bib) => "bib {bib} starts in less than 10 s"
    :row_changed(bib) => "bib {bib} is in a box for a row that has changed or gone"
    :too_close(Start { runner, minute }) => {
      moved = "bib {runner.bib} at {day.show_minute(minute)}"
      "{moved} would be too close to another start on {runner.course}"
    }
  }
}

pub fn fitted_in(bib: Str, minute: Minute, plan: Schedule, day: RaceDay) -> Text {
  "bib {bib} is fitted in: {directions(minute, plan, day)}"
}

fn directions(minute: Minute, plan: Schedule, day: RaceDay) -> Text {
  time = day.show_minute(minute)
  match plan.place_for(minute) {
    :in_box(box) => "go to box {box} now, and start at {time}"
    :called_at(call) => "called at {day.show_minute(call)}, to start at {time}"
  }
}

pub fn standing(shown: Standing, plan: Schedule, day: RaceDay) -> Text {
  Standing { start, status } = shown
  time = if start.minute == unknown_minute { "time unknown" } else { day.show_minute(start.minute) }
  summary = "bib {start.runner.bib}: {status.name}, {time}"
  if status is not :waiting { return summary }
  match plan.place_for(start.minute) {
    :in_box(box) => "{summary}, in box {box}"
    :called_at(call) => "{summary}, called at {day.show_minute(call)}"
  }
}

pub const held = "the start is held"

pub const still_held = "the start is still held"

pub fn resumed(delay: Minute) -> Text { "resumed: the start is {delay} min behind the list" }

pub fn status_line(clock: Str, is_held: Bool, plan: Schedule, boards: Int, beepers: Int) -> Text {
  state = if is_held { "HELD" } else { "running" }
  runners = "{plan.delay} min behind, {plan.waiting_bibs().size} to start"
  devices = "{boards.with_noun("board", "boards")}, {beepers.with_noun("beeper", "beepers")}"
  "{clock} {state}, {runners}, {devices}"
}

pub const clock_went_back = "the clock has gone back: nothing that has passed is repeated"

pub fn not_given(start: Start, outcome: Outcome, day: RaceDay) -> Text {
  time = day.show_minute(start.minute)
  "{outcome.status} start of bib {start.runner.bib} at {time}: {outcome.reason}"
}

pub fn new_list(size: Int) -> Text {
  "the start list now has {size.with_noun("runner", "runners")}"
}

pub fn lost_start(bib: Str) -> Text { "bib {bib} no longer has a start" }

// A row whose time has passed has no warning, since it's too late to mend it.
pub fn row_warning(row: RefusedRow) -> Text? {
  bib = row.runner.bib
  match row.refusal {
    :too_close => "bib {bib} isn't scheduled: too close to another start on {row.runner.course}"
    :already_waiting(_) => "bib {bib} has been called, and keeps that start and course"
    :passed => none
  }
}
