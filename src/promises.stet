// The terms in which the caller's claims state the rules of the start. None of this runs.
import ./entries { is_booked, is_listed }
import ./flags { Flags }
import ./ledger { Ledger, StartId, is_counted }
import ./race_day { Minute }
import ./schedule { Schedule, Start, has_room, has_room_to_swap, has_start, is_set_aside }
import ./start_list { Runner, StartList, is_same_entry }

// Every row with a time has been given a start, unless something stands in its way.
pub spec fn books_the_list(plan: Schedule, list: StartList) -> Bool {
  every _, row in list {
    if row.listed is some(listed) {
      is_booked(plan, row)
        or is_set_aside(plan, row)
        or is_blocked(plan, list, row, listed + plan.delay)
    }
  }
}

// The minute has passed or isn't vacant, or the runner is already in a box for another start.
spec fn is_blocked(plan: Schedule, list: StartList, row: Runner, minute: Int) -> Bool {
  minute < plan.next or not has_room(plan, list, row.course, minute) or any start in plan.starts {
    start.runner.bib == row.bib and plan.next <= start.minute < plan.next + plan.rules.boxes
  }
}

// Every listed time that has passed is flagged, unless its row was booked or set aside, or its
// runner has had another start, even one that's struck out. No time to come is flagged, and one
// that has left its runner without a start is remembered as a clash, unless its row is set aside.
pub spec fn flags_the_passed(plan: Schedule, list: StartList, flags: Flags, known: Ledger) -> Bool {
  flags_none_early(plan, list, flags) and every bib, row in list {
    if row.listed is some(listed) {
      if listed + plan.delay < plan.next {
        flags.flagged.has(bib) or needs_no_flag(row, plan, known) or has_struck_start(bib, known)
      } else {
        flags.clashing.get(bib) == listed or is_dealt_with(row, plan)
      }
    }
  }
}

// A row that's still to come has no flag, so one for an earlier time can't stand in for its own.
pub spec fn flags_none_early(plan: Schedule, list: StartList, flags: Flags) -> Bool {
  every bib, row in list {
    if row.listed is some(listed) and listed + plan.delay >= plan.next {
      not flags.flagged.has(bib)
    }
  }
}

// A time that clashed while it was to come is flagged once it has passed, unless it needs no flag.
// That holds even if its runner has a passed start that's struck out.
pub spec fn flags_the_clashed(
  clashed: Map<Text, Minute>,
  before: Schedule,
  after: Schedule,
  list: StartList,
  flags: Flags,
  known: Ledger,
) -> Bool {
  every bib, row in list {
    if row.listed is some(listed)
        and clashed.get(bib) == listed
        and listed + before.delay >= before.next
        and listed + after.delay < after.next {
      flags.flagged.has(bib) or needs_no_flag(row, after, known)
    }
  }
}

// Each of the `clashed` times that has passed is flagged, unless its row needs no flag. This is
// `flags_the_clashed` for a step that runs after the schedule has already moved on.
pub spec fn flags_the_overdue(
  clashed: Map<Text, Minute>,
  plan: Schedule,
  list: StartList,
  flags: Flags,
  known: Ledger,
) -> Bool {
  every bib, row in list {
    if row.listed is some(listed)
        and clashed.get(bib) == listed
        and listed + plan.delay < plan.next {
      flags.flagged.has(bib) or needs_no_flag(row, plan, known)
    }
  }
}

// The row was booked or set aside, or its runner has another start to come.
spec fn is_dealt_with(row: Runner, plan: Schedule) -> Bool {
  is_booked(plan, row) or is_set_aside(plan, row) or plan.upcoming(row.bib) is not none
}

// A row needs no flag if it was booked or set aside, or its runner has another start that counts.
pub spec fn needs_no_flag(row: Runner, plan: Schedule, known: Ledger) -> Bool {
  is_dealt_with(row, plan) or has_another_start(row.bib, plan, known)
}

// The runner has a scheduled or confirmed start that isn't struck out.
spec fn has_another_start(bib: Str, plan: Schedule, known: Ledger) -> Bool {
  (any id in known.confirmed { id.bib == bib and not known.struck.has(id) })
    or any start in plan.starts { known.counts_for(bib, start) }
}

spec fn has_struck_start(bib: Str, known: Ledger) -> Bool {
  any id in known.struck { id.bib == bib }
}

// The first minute that can still be started. After a hold, that's over 10 s away.
pub spec fn first_minute(now: Duration, is_held: Bool) -> Int {
  (now.micros() + if is_held { 10_000_000 } else { 0 }).floor_div(60_000_000) + 1
}

// Where a start at `minute` is after the holds between two schedules.
spec fn delayed(before: Schedule, after: Schedule, minute: Int) -> Int {
  if minute < before.next { minute } else { minute + after.delay - before.delay }
}

// Whoever has been called, or is still listed as they were, keeps their start. Only the delay can
// move it, and that moves everyone alike.
pub spec fn keeps_starts(before: Schedule, after: Schedule, list: StartList) -> Bool {
  every was in before.starts {
    if is_kept(was, before, list) {
      has_start(after.starts, was.runner, delayed(before, after, was.minute))
    }
  }
}

pub spec fn is_kept(start: Start, plan: Schedule, list: StartList) -> Bool {
  start.minute < plan.next + plan.rules.boxes or is_listed(start.runner, list)
}

// Each start that was to come is still to come, and is in the same box or still behind the boxes.
pub spec fn keeps_boxes(before: Schedule, after: Schedule) -> Bool {
  every was in before.starts {
    if was.minute >= before.next {
      min(delayed(before, after, was.minute) - after.next, after.rules.boxes)
        == min(was.minute - before.next, before.rules.boxes)
    }
  }
}

// Each start is either one from before, or is still to come at its listed time plus the delay.
pub spec fn adds_only_listed(before: Schedule, after: Schedule, list: StartList) -> Bool {
  every start in after.starts {
    is_on_its_row(start, after, list) or is_from_before(start, before, after)
  }
}

spec fn is_from_before(start: Start, before: Schedule, after: Schedule) -> Bool {
  any was in before.starts {
    is_same_entry(was.runner, start.runner) and start.minute == delayed(before, after, was.minute)
  }
}

// No new start is within the interval of a called runner whom the list has on its course.
pub spec fn spaces_new_starts(before: Schedule, after: Schedule, list: StartList) -> Bool {
  every start in after.starts {
    is_from_before(start, before, after) or is_clear_of_the_called(start, after, list)
  }
}

pub spec fn is_clear_of_the_called(start: Start, plan: Schedule, list: StartList) -> Bool {
  every called in plan.starts {
    if called != start
        and called.minute < plan.next + plan.rules.boxes
        and list.get(called.runner.bib) is some(row)
        and row.course == start.runner.course {
      (start.minute - called.minute).abs() >= plan.rules.interval
    }
  }
}

pub spec fn adds_none_a_day_ahead(
  before: Schedule,
  after: Schedule,
  list: StartList,
  now: Duration,
) -> Bool {
  every start in after.starts {
    start.minute * 60_000_000 - now.micros() < 24 * 60 * 60_000_000
      or is_on_its_row(start, after, list)
      or any was in before.starts { start.minute == delayed(before, after, was.minute) }
  }
}

spec fn is_on_its_row(start: Start, plan: Schedule, list: StartList) -> Bool {
  is_listed(start.runner, list)
    and start.runner.listed is some(listed)
    and start.minute == listed + plan.delay
    and start.minute >= plan.next
    and not is_set_aside(plan, start.runner)
}

pub spec fn has_vacancy(plan: Schedule, list: StartList, course: Str, limit: Int) -> Bool {
  any minute in plan.next + plan.rules.boxes..limit { has_room(plan, list, course, minute) }
}

// Both starts are at least 10 s away and for rows as they now read, and the interval would be kept.
pub spec fn may_swap(
  one: Start,
  other: Start,
  plan: Schedule,
  list: StartList,
  now: Duration,
) -> Bool {
  min(one.minute, other.minute) * 60_000_000 - now.micros() >= 10_000_000
    and is_listed(one.runner, list)
    and is_listed(other.runner, list)
    and has_room_to_swap(plan, list, one, other)
}

// Every start but these two is kept. Any other that's new is at its listed time plus the delay.
pub spec fn moves_only(
  one: Start,
  other: Start,
  before: Schedule,
  after: Schedule,
  list: StartList,
) -> Bool {
  (every was in before.starts {
    if was != one and was != other and is_kept(was, before, list) {
      has_start(after.starts, was.runner, was.minute)
    }
  })
    and every start in after.starts {
      has_start(before.starts, start.runner, start.minute)
        or is_on_its_row(start, after, list)
        or (is_same_entry(start.runner, one.runner) and start.minute == other.minute)
        or (is_same_entry(start.runner, other.runner) and start.minute == one.minute)
    }
}

// The start has passed and isn't struck out, so its runner may be in the forest.
pub spec fn may_have_left(id: StartId, plan: Schedule, known: Ledger) -> Bool {
  id.minute < plan.next and is_counted(id, plan.starts, known)
}
