// Keeping time: choosing the beeps, and hearing the beepers' answers.
part of caller

// The beep's time has been seen to pass, or its minute has been started.
spec fn is_spent(caller: Caller, beep: Beep) -> Bool {
  beep.due <= caller.beeps.passed or beep.minute < caller.plan.next
}

// Moves straight to `now`, however long ago the last tick was, and returns the beep to send to
// `beepers` at once. Call it on every second, and before any other method but `hear`.
pub fn Caller.tick(edit self, now: Duration, beepers: [BeeperId]) -> Beep? {
  claim if result is some(beep) { 0 <= now.micros() - beep.due.micros() <= 250_000 }
  claim if old @is_held { result is none }
  claim @last_tick == now and @plan.next == max(old @plan.next, first_minute(now, @is_held))

  // No beep comes twice, and the long one starts its minute, which a saved state remembers.
  claim if result is some(beep) {
    not is_spent(old self, beep)
      and is_spent(self, beep)
      and (beep.tone is :long) == (beep.minute < @plan.next)
  }

  // A start that's reached in time gets its long beep, and an empty minute gets none.
  claim every start in old @plan.starts {
    if not @is_held
        and start.minute >= old @plan.next
        and is_on_the_minute(old @beeps, now, start.minute) {
      result is some(beep) and beep.tone is :long and beep.minute == start.minute
    }
  }

  claim if result is some(beep) {
    any start in old @plan.starts { start.minute == beep.minute }
  }

  // Every start that falls due is accounted for, and no answer is awaited for more than 3 s.
  claim every start in old @plan.starts {
    if not @is_held and old @plan.next <= start.minute < @plan.next {
      is_accounted_for(self, start)
    }
  }

  claim if @awaited is some(sent) { now < sent.minute * 1m + 3s }

  // An answer is newly awaited only for the long beep that's returned, from those beepers.
  claim if @awaited != old @awaited and @awaited is some(sent) {
    sent.beepers == beepers
      and result is some(beep)
      and beep.tone is :long
      and beep.minute == sent.minute
  }

  if now < @last_tick - 1s { @tell(wording.clock_went_back) }

  @last_tick = now
  if @awaited is some(awaited) and awaited.has_expired(now) { @settle(:no_answer) }

  due = @beeps.take_due(now)
  if @is_held {
    @extend_hold()
    return none
  }

  beep = if due is some(one) and @plan.is_waited_for(one.minute) { due } else { none }
  @advance(now, beep, beepers)
  beep
}

// Accounts for every start that has fallen due. Only those of `beep` can still be signaled.
fn Caller.advance(edit self, now: Duration, beep: Beep?, beepers: [BeeperId]) {
  proved require if beep is some(sent) { sent.minute >= minute_of(now) }
  claim every start in old @plan.starts {
    if old @plan.next <= start.minute < @plan.next { is_accounted_for(self, start) }
  }

  claim @awaited == old @awaited
    or (@awaited is some(sent) and beep?.minute == sent.minute and sent.minute == minute_of(now))

  minute = minute_of(now)
  if minute < @plan.next { return }

  var on_time = List<Start>()
  due = @plan.advance_to(minute + 1)
  for at, start in due {
    invariant every done in due[..at] { on_time.has(done) or is_reported(@news.signals, done) }

    if beep?.minute == start.minute { on_time.push(start) } else { @report([start], :stalled) }
  }

  if beepers.is_empty() {
    @report(on_time, :no_beeper)
  } else if not on_time.is_empty() {
    @awaited = Awaited { minute, starts: on_time, beepers }
  }

  @follow_list()
}

pub fn Caller.hear(edit self, answer: Answer) {
  // A start is given only if a beeper that was sent its beep says that it played it.
  claim every i, signal in @news.signals {
    if i >= old @news.signals.size and signal.outcome is :given {
      answer.was_played
        and signal.start.minute == answer.minute
        and old @awaited is some(sent)
        and sent.beepers.has(answer.beeper)
        and sent.starts.has(signal.start)
    }
  }

  // And one such answer is enough.
  claim if old @awaited is some(sent)
      and answer.was_played
      and answer.minute == sent.minute
      and sent.beepers.has(answer.beeper) {
    every start in sent.starts { @news.signals.has(Signal { start, outcome: :given }) }
  }

  edit awaited = @awaited else return
  if awaited.hear(answer) is some(outcome) { @settle(outcome) }
}

// Gives up on any answer that's still to come, and asks for a save in case the last one failed.
pub fn Caller.stop(edit self) {
  claim @awaited is none

  @settle(:interrupted)
  @news.has_changed = true
}

fn Caller.settle(edit self, outcome: Outcome) {
  if @awaited.take() is some(awaited) { @report(awaited.starts, outcome) }
}
