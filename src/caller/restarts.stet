// Saving the state, and carrying on from it.
part of caller

// Carries on from a saved state, and accounts for the starts that have fallen due since.
pub fn Caller.restore(
  take day: RaceDay,
  take state: saved.State,
  take list: StartList,
  now: Duration,
) -> Caller {
  claim identical(result.list, old list) and books_the_list(result.plan, result.list)
  claim flags_the_passed(result.plan, result.list, result.flags, result.ledger)
  claim flags_the_clashed(
    old state.clashing,
    old state.plan,
    result.plan,
    result.list,
    result.flags,
    result.ledger,
  )
  claim keeps_starts(old state.plan, result.plan, result.list)
  claim adds_only_listed(old state.plan, result.plan, result.list)
  claim spaces_new_starts(old state.plan, result.plan, result.list)
  claim result.is_held == old state.is_held and result.plan.rules == old state.plan.rules
  claim result.plan.next == max(old state.plan.next, first_minute(now, result.is_held))
  claim if result.is_held {
    keeps_boxes(old state.plan, result.plan)
  } else {
    result.plan.delay == old state.plan.delay
  }

  // No beep from before the restart comes again, unless the clock has gone back behind it and its
  // minute wasn't saved as started.
  claim every beep: Beep {
    if beep.due <= now or beep.minute < old state.plan.next { is_spent(result, beep) }
  }

  // Every start that was unanswered, or has fallen due since, is reported, and none as given.
  claim result.awaited is none and gives_none(result.news.signals, 0)
  claim every start in old state.unanswered { is_reported(result.news.signals, start) }
  claim every start in old state.plan.starts {
    if not result.is_held and old state.plan.next <= start.minute < result.plan.next {
      is_reported(result.news.signals, start)
    }
  }

  // Whoever may have left still counts, and nobody is newly confirmed.
  claim every id in result.ledger.confirmed {
    old state.ledger is some(kept) and kept.confirmed.has(id)
  }

  claim keeps_records((old state).full_ledger(old list), result.ledger)

  ledger = state.full_ledger(list)
  saved.State { plan, is_held, flagged, clashing, unanswered, .. } = take state
  var caller = Caller {
    day,
    plan,
    is_held,
    ledger,
    flags: Flags { flagged, clashing },
    list,
    beeps: Countdown(now),
    last_tick: now,
  }

  caller.report(unanswered, :interrupted)
  if not is_held { caller.report_downtime() }

  waiting = caller.plan.waiting_bibs()
  if is_held {
    caller.plan.hold_until(earliest_after_hold(now))
    caller.tell(wording.still_held)
  }

  caller.follow_list()
  caller.tell_lost_starts(waiting)
  caller
}

fn Caller.report_downtime(edit self) {
  claim identical(@ledger, old @ledger)
  claim @plan.next == max(old @plan.next, first_minute(@last_tick, false))
  claim every start in old @plan.starts {
    if old @plan.next <= start.minute < @plan.next { is_reported(@news.signals, start) }
  }

  // The last run may have given this minute's signal and died before it could save.
  doubtful = @plan.next
  for start in @plan.advance_to(minute_of(@last_tick) + 1) {
    @report([start], if start.minute == doubtful { :interrupted } else { :not_running })
  }
}

pub fn Caller.state(self) -> saved.State {
  claim result.plan == @plan
    and result.is_held == @is_held
    and result.flagged == @flags.flagged
    and result.clashing == @flags.clashing
    and result.ledger == @ledger
    and result.unanswered == awaited_starts(@awaited)

  unanswered = @awaited?.starts else []
  saved.State {
    date: @day.date,
    plan: @plan,
    is_held: @is_held,
    flagged: @flags.flagged,
    clashing: @flags.clashing,
    unanswered,
    ledger: @ledger,
  }
}
