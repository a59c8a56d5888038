// Brings the schedule into line with the start list, as far as the rules allow.
import ./promises { is_clear_of_the_called }
import ./race_day { Minute }
import ./schedule { Refusal, Schedule, has_start, is_refusal_true, is_set_aside }
import ./start_list { Runner, StartList, is_same_entry }

// A row that the schedule doesn't follow. `minute` is the one that it asks for, after any holds.
pub data RefusedRow { runner: Runner, minute: Minute, refusal: Refusal }

pub spec fn is_listed(runner: Runner, list: StartList) -> Bool {
  list.get(runner.bib) is some(row) and is_same_entry(row, runner)
}

// The row has been given a start, which may have passed.
pub spec fn is_booked(plan: Schedule, row: Runner) -> Bool {
  any start in plan.starts { is_same_entry(start.runner, row) }
}

// Every row with a time has a start, is set aside or is refused, and each refusal is true.
pub spec fn accounts_for_the_list(refused: [RefusedRow], plan: Schedule, list: StartList) -> Bool {
  (every _, row in list {
    row.listed is none
      or is_booked(plan, row)
      or is_set_aside(plan, row)
      or any one in refused { one.runner == row }
  })
    and every one in refused {
      list.get(one.runner.bib) == one.runner
        and one.runner.listed is some(listed)
        and one.minute == listed + plan.delay
        and is_refusal_true(plan, list, one.runner, one.minute, one.refusal)
    }
}

// Runners whose rows are unchanged keep their starts, so a new row never displaces one, and a
// latecomer keeps the minute that they were fitted into.
pub fn apply(edit plan: Schedule, list: StartList) -> List<RefusedRow> {
  // Nobody who has been called is moved.
  claim schedule.keeps_called(old plan, plan) and plan.next == old plan.next
  claim plan.delay == old plan.delay and plan.rules == old plan.rules

  // Nor is anyone whose row is unchanged.
  claim every was in old plan.starts {
    if was.minute < plan.next + plan.rules.boxes or is_listed(was.runner, list) {
      has_start(plan.starts, was.runner, was.minute)
    }
  }

  // Nobody is shown in another's place: a start is just as it was, or its runner is just as listed.
  claim every start in plan.starts {
    (old plan.starts).has(start) or list.get(start.runner.bib) == start.runner
  }

  claim accounts_for_the_list(result, plan, list)

  // A new start is still to come, at its listed time plus the delay.
  claim every start in plan.starts {
    has_start(old plan.starts, start.runner, start.minute)
      or (start.minute >= plan.next
        and start.runner.listed is some(listed)
        and start.minute == listed + plan.delay
        and is_listed(start.runner, list)
        and not is_set_aside(plan, start.runner))
  }

  // It keeps its distance from any called runner whom the list has on its course.
  claim every start in plan.starts {
    has_start(old plan.starts, start.runner, start.minute)
      or is_clear_of_the_called(start, plan, list)
  }

  // Nobody is left to be called for a row that has changed or gone.
  claim every start in plan.starts {
    start.minute < plan.next + plan.rules.boxes or is_listed(start.runner, list)
  }

  // A row stays set aside until its course or time changes.
  claim every _, row in list { is_set_aside(plan, row) == is_set_aside(old plan, row) }
  claim every bib, was in old plan.set_aside {
    plan.set_aside.has(bib)
      == if list.get(bib) is some(row) { is_same_entry(row, was) } else { true }
  }

  plan.withdraw(outdated_bibs(plan, list))
  plan.correct_names(list)
  plan.reinstate_changed(list)

  settled = settled_bibs(plan, list)
  var refused_rows = List<RefusedRow>()
  for bib, runner in list {
    if settled.has(bib) or plan.set_aside.has(bib) { continue }
    listed = runner.listed else continue
    minute = listed + plan.delay
    if plan.book(runner, minute, list) is some(refusal) {
      refused_rows.push(RefusedRow { runner, minute, refusal })
    }
  }

  refused_rows
}

pub fn is_as_listed(runner: Runner, list: StartList) -> Bool {
  claim result == is_listed(runner, list)

  list.get(runner.bib) is some(row) and row.is_unchanged_from(runner)
}

// The runners who are waiting for a start that the list no longer gives them.
pub fn outdated_bibs(plan: Schedule, list: StartList) -> Set<Text> {
  claim every start in plan.starts {
    if start.minute >= plan.next {
      result.has(start.runner.bib) == not is_listed(start.runner, list)
    }
  }

  var bibs = Set<Text>()
  for start in plan.starts {
    if start.minute >= plan.next and not is_as_listed(start.runner, list) {
      bibs.add(start.runner.bib)
    }
  }

  bibs
}

// The runners who have been given a start for their row as it now reads, even if it has passed.
fn settled_bibs(plan: Schedule, list: StartList) -> Set<Text> {
  claim every bib, row in list { result.has(bib) == is_booked(plan, row) }

  var bibs = Set<Text>()
  for start in plan.starts {
    if is_as_listed(start.runner, list) { bibs.add(start.runner.bib) }
  }

  bibs
}
