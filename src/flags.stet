// Decides which unscheduled rows are flagged. A flagged row is reported as missed, and its time
// counts as a start, since the runner may have set off anyway.
import ./entries { RefusedRow, accounts_for_the_list }
import ./ledger { Ledger }
import ./promises { flags_none_early, flags_the_overdue, flags_the_passed }
import ./race_day { Minute }
import ./schedule { Schedule, Start }
import ./start_list { StartList }

pub data Flags {
  flagged: Set<Text> = Set(),           // the bibs whose row's past time has been reported
  clashing: Map<Text, Minute> = Map(),  // by bib, the listed times to come that aren't vacant
}

// A time that has passed is flagged once, unless its runner has had another start. If that start
// was struck out, a row may only be recording it, so the time has to have been listed beforehand.
fn Flags.should_flag(self, row: RefusedRow, plan: Schedule, known: Ledger) -> Bool {
  bib = row.runner.bib
  row.refusal is :passed
    and not @flagged.has(bib)
    and not plan.starts.any(start => known.counts_for(bib, start))
    and not known.confirmed.any(id => id.bib == bib and not known.struck.has(id))
    and (@clashing.get(bib) == row.runner.listed or not known.struck.any(id => id.bib == bib))
}

// Returns the starts that are newly flagged, which it adds to the ledger.
pub fn Flags.update(
  edit self,
  refused: [RefusedRow],
  plan: Schedule,
  list: StartList,
  edit known: Ledger,
) -> List<Start> {
  proved require accounts_for_the_list(refused, plan, list)
  claim flags_the_passed(plan, list, self, known)
  claim flags_the_overdue(old @clashing, plan, list, self, known)
  claim every bib in @flagged { (old @flagged).has(bib) or is_recorded(bib, result, known) }

  @clear_outdated(plan, list)
  var missed = List<Start>()
  for at, row in refused {
    invariant every done in refused[..at] { not @should_flag(done, plan, known) }
    invariant flags_none_early(plan, list, self)
    invariant every bib in @flagged { (old @flagged).has(bib) or is_recorded(bib, missed, known) }

    if not @should_flag(row, plan, known) { continue }
    start = Start { runner: row.runner, minute: row.minute }
    @flagged.add(row.runner.bib)
    known.add(start)
    missed.push(start)
  }

  @clashing = clashing_times(refused)
  missed
}

spec fn is_recorded(bib: Str, missed: [Start], known: Ledger) -> Bool {
  (any start in missed { start.runner.bib == bib })
    and any start in known.added { known.counts_for(bib, start) }
}

// A runner who has been given a new time may miss that one too.
fn Flags.clear_outdated(edit self, plan: Schedule, list: StartList) {
  claim every bib, row in list {
    if row.listed is some(listed) {
      @flagged.has(bib) == ((old @flagged).has(bib) and listed + plan.delay < plan.next)
    }
  }

  for bib, row in list {
    if row.listed is some(listed) and listed + plan.delay >= plan.next { @flagged.swap_remove(bib) }
  }
}

fn clashing_times(refused: [RefusedRow]) -> Map<Text, Minute> {
  claim every row in refused {
    if row.refusal is :too_close and row.runner.listed is not none {
      any same in refused {
        same.runner.bib == row.runner.bib
          and result.get(row.runner.bib) is some(listed)
          and same.runner.listed == listed
      }
    }
  }

  var times = Map<Text, Minute>()
  for row in refused {
    if row.refusal is :too_close and row.runner.listed is some(listed) {
      times[row.runner.bib] = listed
    }
  }

  times
}
