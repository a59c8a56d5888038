// Brings the schedule into line with the start list, as far as the rules allow.
import ./schedule { Minute, Refusal, Runner, Schedule }
import ./start_list { StartList }

// A row that the schedule doesn't follow. `minute` is the one that it asks for, after any holds.
pub data Unbooked { runner: Runner, minute: Minute, refusal: Refusal }

// Runners whose rows are unchanged keep their starts, so a new row never displaces one, and a
// latecomer keeps the minute that they were fitted into.
pub fn apply(edit plan: Schedule, list: StartList) -> List<Unbooked> {
  // Nobody who has been called is moved.
  claim schedule.keeps_called(old plan, plan) and plan.next == old plan.next

  plan.withdraw(outdated_bibs(plan, list))
  plan.correct_names(list)

  settled = settled_bibs(plan, list)
  var unbooked = List<Unbooked>()
  for bib, runner in list {
    if settled.has(bib) { continue }
    listed = runner.listed else continue
    minute = listed + plan.delay
    if plan.book(runner, minute) is some(refusal) {
      unbooked.push(Unbooked { runner, minute, refusal })
    }
  }

  unbooked
}

fn is_as_listed(runner: Runner, list: StartList) -> Bool {
  list.get(runner.bib) is some(row) and row.course == runner.course and row.listed == runner.listed
}

// The runners who are waiting for a start that the list no longer gives them.
fn outdated_bibs(plan: Schedule, list: StartList) -> Set<Text> {
  var bibs = Set<Text>()
  for start in plan.starts {
    if start.minute >= plan.next and not is_as_listed(start.runner, list) {
      bibs.add(start.runner.bib)
    }
  }

  bibs
}

// The runners who have been given a start for their row as it now reads, even if it has passed.
fn settled_bibs(plan: Schedule, list: StartList) -> Set<Text> {
  var bibs = Set<Text>()
  for start in plan.starts {
    if is_as_listed(start.runner, list) { bibs.add(start.runner.bib) }
  }

  bibs
}
