// Who starts in which minute, and so who stands in which box. Every change to a start time goes
// through this module.
import json { Json }
import ./race_day { Minute }
import ./start_list { Runner, StartList, is_same_entry }

// A length of time in minutes, up to a day.
pub type Minutes = Int where 1 <= it <= 24 * 60

// A runner spends one minute in each of the `boxes`. `interval` is the least gap on one course.
pub data Rules { boxes: Minutes, interval: Minutes }

pub data Start { runner: Runner, minute: Minute }

// Takes the runner's name from the list, if nothing else in their row has changed. Otherwise the
// bib may have gone to someone else.
pub fn Start.correct_name(edit self, list: StartList) {
  row = list.get(@runner.bib) else return
  if row.is_unchanged_from(@runner) { @runner.name = row.name }
}

// `starts` keeps the past ones too, since later runners have to keep their distance from them.
// `set_aside` has the rows of runners who were struck out, which aren't booked until they change.
pub type Schedule {
  pub readonly rules: Rules,
  pub readonly next: Minute,       // the first minute that hasn't been started
  pub readonly delay: Minute = 0,  // what all holds have added to the listed times
  pub readonly starts: List<Start> = [],
  pub readonly set_aside: Map<Text, Runner> = Map(),
}
  // Runners on the same course are at least the interval apart.
  // allow(slow-guard): a schedule is read only at a restart, and holds one race.
  claim every i, a in @starts {
    every j, b in @starts {
      if i != j and a.minute <= b.minute < a.minute + @rules.interval {
        a.runner.course != b.runner.course
      }
    }
  }
  // Nobody is waiting for two starts.
  // allow(slow-guard): a schedule is read only at a restart, and holds one race.
  claim every i, a in @starts {
    every j, b in @starts {
      if i != j and a.minute >= @next and b.minute >= @next { a.runner.bib != b.runner.bib }
    }
  }
  claim every bib, row in @set_aside { row.bib == bib }
  // Whoever has been called keeps their minute and their course, unless it's held, struck out or
  // swapped.
  claim every method except [postpone_to, hold_until, strike_out, swap] {
    keeps_called(old self, self)
  }
  claim every method except [postpone_to, hold_until] { @delay == old @delay }
  claim every method { @rules == old @rules }

pub Schedule is Json

pub spec fn keeps_called(before: Schedule, after: Schedule) -> Bool {
  every was in before.starts {
    if was.minute < before.next + before.rules.boxes {
      any now in after.starts {
        now.minute == was.minute
          and now.runner.bib == was.runner.bib
          and now.runner.course == was.runner.course
      }
    }
  }
}

pub spec fn has_start(starts: [Start], runner: Runner, minute: Int) -> Bool {
  any start in starts {
    start.minute == minute and is_same_entry(start.runner, runner)
  }
}

pub spec fn is_set_aside(plan: Schedule, row: Runner) -> Bool {
  plan.set_aside.get(row.bib) is some(was) and is_same_entry(was, row)
}

pub fn Schedule.new(rules: Rules, next: Minute) -> Schedule { Schedule { rules, next } }

// The first minute whose runners haven't been called into a box.
pub fn Schedule.first_uncalled(self) -> Int { @next + @rules.boxes }

// A waiting runner is in a box, or is behind the boxes until the minute of their call.
pub type Place = in_box(Int) | called_at(Int)

pub fn Schedule.place_for(self, minute: Minute) -> Place {
  if minute < @first_uncalled() {
    :in_box(minute - @next + 1)
  } else {
    :called_at(minute - @rules.boxes)
  }
}

pub fn Schedule.runners_at(self, minute: Int) -> List<Runner> {
  @starts.filter(start => start.minute == minute).map(start => start.runner)
}

pub fn Schedule.is_waited_for(self, minute: Minute) -> Bool {
  minute >= @next and @starts.any(start => start.minute == minute)
}

pub fn Schedule.waiting_bibs(self) -> Set<Text> {
  Set.of(@starts.filter(start => start.minute >= @next).map(start => start.runner.bib))
}

// Returns the minute of the start that this runner is waiting for.
pub fn Schedule.upcoming(self, bib: Str) -> Minute? {
  claim (result is none)
    == every start in @starts { start.minute < @next or start.runner.bib != bib }

  @waiting_start(bib)?.minute
}

pub fn Schedule.waiting_start(self, bib: Str) -> Start? {
  claim every start in @starts {
    (result == start) == (start.minute >= @next and start.runner.bib == bib)
  }

  claim if result is some(start) { @starts.has(start) }

  @starts.first_where(start => start.minute >= @next and start.runner.bib == bib)
}

pub spec fn has_room(plan: Schedule, list: StartList, course: Str, minute: Int) -> Bool {
  every start in plan.starts { leaves_room(start, plan, list, course, minute) }
}

spec fn leaves_room(
  start: Start,
  plan: Schedule,
  list: StartList,
  course: Str,
  minute: Int,
) -> Bool {
  is_called = start.minute < plan.next + plan.rules.boxes
  if start.runner.course == course
      or (is_called and list.get(start.runner.bib) is some(row) and row.course == course) {
    minute <= start.minute - plan.rules.interval or minute >= start.minute + plan.rules.interval
  }
}

fn Schedule.is_vacant(self, course: Str, minute: Minute, list: StartList) -> Bool {
  claim result == has_room(self, list, course, minute)

  not @starts.any(start => @is_too_close(start, course, minute, list))
}

fn Schedule.is_too_close(self, start: Start, course: Str, minute: Minute, list: StartList) -> Bool {
  (start.minute - minute).abs() < @rules.interval and @is_on_course(start, course, list)
}

// A called runner keeps their course when their row changes, so they may be running either.
fn Schedule.is_on_course(self, start: Start, course: Str, list: StartList) -> Bool {
  if start.runner.course == course { return true }
  start.minute < @first_uncalled()
    and list.get(start.runner.bib) is some(row)
    and row.course == course
}

pub type Refusal = already_waiting(Minute) | passed | too_close

// Whether this is a true reason not to give the runner that minute.
pub spec fn is_refusal_true(
  plan: Schedule,
  list: StartList,
  runner: Runner,
  minute: Int,
  refusal: Refusal,
) -> Bool {
  match refusal {
    :already_waiting(booked) => booked >= plan.next
      and any start in plan.starts { start.minute == booked and start.runner.bib == runner.bib }
    :passed => minute < plan.next
    :too_close => minute >= plan.next and not has_room(plan, list, runner.course, minute)
  }
}

// Gives the runner exactly this minute, or returns why not.
pub fn Schedule.book(edit self, runner: Runner, minute: Minute, list: StartList) -> Refusal? {
  claim if result is some(refusal) { is_refusal_true(self, list, runner, minute, refusal) }
  claim if result is none { minute >= @next }
  claim @starts
    == if result is none { old @starts + [Start { runner, minute }] } else { old @starts }
  claim @next == old @next and @rules == old @rules

  if @upcoming(runner.bib) is some(booked) { return :already_waiting(booked) }
  if minute < @next { return :passed }
  if not @is_vacant(runner.course, minute, list) { return :too_close }
  @starts.push(Start { runner, minute })
  none
}

pub data NotLate { minute: Minute }

pub data NoVacancy {}

// Gives a latecomer the first vacant minute that lets them pass through every box, if there's one
// before `limit`.
pub fn Schedule.fit(edit self, runner: Runner, list: StartList, limit: Int) -> Minute {
  claim fails
    == ((any start in old @starts { start.minute >= @next and start.runner.bib == runner.bib })
      or every minute in @next + @rules.boxes..limit {
        not has_room(old self, list, runner.course, minute)
      })

  claim if succeeds {
    @next + @rules.boxes <= result < limit and every minute in @next + @rules.boxes..result {
      not has_room(old self, list, runner.course, minute)
    }
  }

  // Nobody's start time or box changes.
  claim if succeeds { @starts == old @starts + [Start { runner, minute: result }] }
  claim if fails { @starts == old @starts }
  claim @next == old @next and @rules == old @rules

  if @upcoming(runner.bib) is some(booked) { fail NotLate { minute: booked } }

  var minute: Minute = @first_uncalled()
  while not @is_vacant(runner.course, minute, list) { minute += 1 }
  if minute >= limit { fail NoVacancy {} }
  @starts.push(Start { runner, minute })
  minute
}

// Each would be at least the interval from every start on their course, apart from these two. If
// they share a minute, neither start is new.
pub spec fn has_room_to_swap(plan: Schedule, list: StartList, one: Start, other: Start) -> Bool {
  one.minute == other.minute or every start in plan.starts {
    if start != one and start != other {
      leaves_room(start, plan, list, one.runner.course, other.minute)
        and leaves_room(start, plan, list, other.runner.course, one.minute)
    }
  }
}

pub data TooClose { wanted: Start }

// Gives each of two waiting runners the other's minute.
pub fn Schedule.swap(edit self, one: Start, other: Start, list: StartList) {
  proved require @starts.has(one) and one.minute >= @next
  proved require @starts.has(other) and other.minute >= @next
  claim succeeds == has_room_to_swap(old self, list, one, other)
  claim identical(self, Schedule { ..old self, starts: @starts })

  // Both move or neither does, and nobody else.
  claim if fails { @starts == old @starts }
  claim if succeeds {
    @starts.size == old @starts.size and every i, was in old @starts {
      @starts[i].runner == was.runner
        and @starts[i].minute
          == if was == one { other.minute } else if was == other { one.minute } else { was.minute }
    }
  }

  if one.minute == other.minute { return }
  for wanted in [Start { ..one, minute: other.minute }, Start { ..other, minute: one.minute }] {
    if @starts.any(start => {
      @is_too_close(start, wanted.runner.course, wanted.minute, list)
        and start != one
        and start != other
    }) {
      fail TooClose { wanted }
    }
  }

  for edit start in @starts {
    if start == one {
      start.minute = other.minute
    } else if start == other {
      start.minute = one.minute
    }
  }
}

// Moves the runners forward until `next` is the minute at the line, and returns the starts that
// this leaves behind, earliest first.
pub fn Schedule.advance_to(edit self, next: Minute) -> List<Start> {
  claim @starts == old @starts and @next == max(next, old @next)
  claim is_permutation(result, @starts.filter(start => old @next <= start.minute < next))

  if next <= @next { return [] }
  var due = @starts.filter(start => @next <= start.minute < next)
  due.sort_by(start => start.minute)
  @next = next
  due
}

// Takes out the starts of these bibs, apart from any that have been called.
pub fn Schedule.withdraw(edit self, bibs: Set<Text>) {
  claim @starts == (old @starts).filter(
    start => start.minute < @next + @rules.boxes or not bibs.has(start.runner.bib)
  )
  claim @next == old @next and @rules == old @rules

  first_uncalled = @first_uncalled()
  @starts.retain(start => start.minute < first_uncalled or not bibs.has(start.runner.bib))
}

// Sets the row aside, and takes out any start that its runner is waiting for, even from a box.
pub fn Schedule.strike_out(edit self, row: Runner) {
  claim @starts
    == (old @starts).filter(start => start.minute < @next or start.runner.bib != row.bib)
  claim @next == old @next and is_set_aside(self, row)

  next = @next
  @starts.retain(start => start.minute < next or start.runner.bib != row.bib)
  @set_aside[row.bib] = row
}

// A row that has gone stays set aside, since it may come back as it was.
pub fn Schedule.reinstate_changed(edit self, list: StartList) {
  @set_aside.retain((bib, was) => {
    if list.get(bib) is some(row) { row.is_unchanged_from(was) } else { true }
  })
}

pub fn Schedule.correct_names(edit self, list: StartList) {
  claim @next == old @next and @starts.size == old @starts.size
  claim every i, was in old @starts {
    @starts[i].minute == was.minute and is_same_entry(@starts[i].runner, was.runner)
  }

  claim every i, was in old @starts {
    @starts[i] == was or list.get(was.runner.bib) == @starts[i].runner
  }

  for edit start in @starts { start.correct_name(list) }
}

// Starts nobody before `minute`, and calls nobody forward. While the boxes would be empty anyway,
// a hold costs no time.
pub fn Schedule.hold_until(edit self, minute: Minute) {
  claim @next == max(minute, old @next) and @rules == old @rules
  claim @delay >= old @delay and is_postponed(old self, @starts, @delay - old @delay)

  // Whoever is in a box stays in that box, and nobody else enters one.
  claim every i, was in old @starts {
    if was.minute >= old @next {
      min(@starts[i].minute - @next, @rules.boxes) == min(was.minute - old @next, @rules.boxes)
    }
  }

  var idle_until = minute
  for start in @starts {
    if start.minute >= @next {
      idle_until = min(idle_until, max(start.minute - @rules.boxes, @next))
    }
  }

  @next = max(@next, idle_until)
  if minute > @next { @postpone_to(minute) }
}

// Past starts are as they were, and all others are `minutes` later.
spec fn is_postponed(before: Schedule, after: [Start], minutes: Int) -> Bool {
  after.size == before.starts.size and every i, was in before.starts {
    after[i].runner == was.runner
      and after[i].minute == was.minute + if was.minute >= before.next { minutes } else { 0 }
  }
}

fn Schedule.postpone_to(edit self, minute: Minute) {
  require minute > @next
  claim is_postponed(old self, @starts, minute - old @next)
  claim @next == minute and @delay == old @delay + minute - old @next and @rules == old @rules

  shift = minute - @next
  for edit start in @starts {
    if start.minute >= @next { start.minute += shift }
  }

  @delay += shift
  @next = minute
}
