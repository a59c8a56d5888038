// The caller's decisions. It's told the time and what has happened, and uses no ports.
import ./countdown { Beep, Countdown, is_on_the_minute }
import ./entries { RefusedRow }
import ./flags { Flags }
import ./ledger { Ledger, Standing, StartId, id_of, is_counted, keeps_records }
import ./promises {
  adds_none_a_day_ahead, adds_only_listed, books_the_list, first_minute, flags_the_clashed,
  flags_the_overdue, flags_the_passed, has_vacancy, is_kept, keeps_boxes, keeps_starts,
  may_have_left, may_swap, moves_only, spaces_new_starts,
}
import ./protocol { Frame, Name }
import ./race_day { Minute, RaceDay, minute_of }
import ./saved
import ./schedule { Rules, Schedule, Start, has_start, is_set_aside }
import ./signals { Answer, Awaited, BeeperId, Outcome, Signal }
import ./start_list { StartList }
import ./wording { LateProblem, RefusedCommand, SwapProblem }

// Runners get at least this long before their start, after a hold or when it's chosen for them.
const least_notice = 10s

// `signals` are for the report, and `notices` are for the official. `has_changed` means that the
// state needs saving.
pub data News { signals: List<Signal> = [], notices: List<Text> = [], has_changed: Bool = false }

pub type Caller {
  pub readonly day: RaceDay,
  pub readonly plan: Schedule,
  pub readonly is_held: Bool = false,
  pub readonly awaited: Awaited? = none,
  ledger: Ledger = Ledger(),
  list: StartList,
  beeps: Countdown,
  last_tick: Duration,
  flags: Flags = Flags {},
  warnings: Set<Text> = Set(),  // what's still wrong with the list, so that it's said only once
  news: News = News {},
}
  // The schedule keeps up with the start list, and has nothing else but latecomers and swaps.
  claim every pub method {
    if books_the_list(old @plan, old @list) { books_the_list(@plan, @list) }
  }
  claim every pub method except [fit_latecomer, fit_latecomer_at, swap] {
    adds_only_listed(old @plan, @plan, @list)
  }
  claim every pub method except [change_list] { identical(@list, old @list) }

  // The interval holds for the courses in the list too, which the schedule's may differ from.
  claim every pub method { spaces_new_starts(old @plan, @plan, @list) }

  // A reply has no date. So once the race day has begun, a start is a day or more away only if the
  // list puts it there, or someone already had that minute.
  claim every pub method {
    if @last_tick >= 0s { adds_none_a_day_ahead(old @plan, @plan, @list, @last_tick) }
  }

  // Nobody loses their start, unless their row changes or goes before they're called, or the
  // official strikes it out or swaps it.
  claim every pub method except [mark_absent, swap] { keeps_starts(old @plan, @plan, @list) }
  claim every pub method { @plan.rules == old @plan.rules }
  claim every method except [mark_absent] {
    every bib, row in @plan.set_aside { (old @plan.set_aside).get(bib) == row }
  }

  // During a hold nobody starts or moves forward, and nothing else delays anyone.
  claim every pub method {
    if old @is_held or @is_held {
      keeps_boxes(old @plan, @plan)
    } else {
      @plan.delay == old @plan.delay
    }
  }
  claim every pub method except [hold, resume] { @is_held == old @is_held }
  claim every pub method except [tick, hold] { @plan.next == old @plan.next }

  // A beep that's spent stays spent, even if the clock is set back.
  claim every method {
    @beeps.passed >= old @beeps.passed and @plan.next >= old @plan.next
  }

  // An answer is awaited only about a minute that has begun, and only for that minute's starts.
  claim if @awaited is some(sent) {
    sent.minute < @plan.next and every start in sent.starts { start.minute == sent.minute }
  }

  // No signal is dropped on its way to the report, and no start whose answer is awaited.
  claim every method except [take_news] { (old @news.signals).is_prefix_of(@news.signals) }
  claim every pub method {
    every start in awaited_starts(old @awaited) { is_accounted_for(self, start) }
  }

  // A listed time that passes unscheduled is flagged, and whoever is flagged is reported.
  claim every pub method {
    if flags_the_passed(old @plan, old @list, old @flags, old @ledger) {
      flags_the_passed(@plan, @list, @flags, @ledger)
    }
  }
  claim every pub method {
    flags_the_clashed(old @flags.clashing, old @plan, @plan, @list, @flags, @ledger)
  }
  claim every method {
    every bib in @flags.flagged {
      (old @flags.flagged).has(bib)
        or any signal in @news.signals { signal.start.runner.bib == bib }
    }
  }

  // Only a beeper's answer can make a start count as given.
  claim every method except [take_news, hear, settle, report] {
    gives_none(@news.signals, old @news.signals.size)
  }

  // A passed start counts until the official strikes it out.
  claim every pub method except [mark_absent] {
    every id: StartId {
      if may_have_left(id, old @plan, old @ledger) { may_have_left(id, @plan, @ledger) }
    }
  }
  claim every method except [mark_absent] { keeps_records(old @ledger, @ledger) }

  // A flagged time counts as a start.
  claim every method except [mark_absent] {
    every bib in @flags.flagged {
      (old @flags.flagged).has(bib) or any start in @ledger.added { @ledger.counts_for(bib, start) }
    }
  }

  // A start is confirmed only along with a row that says it was given, or that the runner left.
  claim every method {
    every id in @ledger.confirmed {
      (old @ledger.confirmed).has(id) or any signal in @news.signals {
        id_of(signal.start) == id and signal.outcome is :given | :left
      }
    }
  }

// The beep's time has been seen to pass, or its minute has been started.
spec fn is_spent(caller: Caller, beep: Beep) -> Bool {
  beep.due <= caller.beeps.passed or beep.minute < caller.plan.next
}

spec fn awaited_starts(awaited: Awaited?) -> [Start] {
  if awaited is some(sent) { sent.starts } else { [] }
}

// The start is in the news, or else its beep has been sent and the answer is awaited.
spec fn is_accounted_for(caller: Caller, start: Start) -> Bool {
  is_reported(caller.news.signals, start) or awaited_starts(caller.awaited).has(start)
}

spec fn is_reported(signals: [Signal], start: Start) -> Bool {
  any signal in signals { signal.start == start }
}

spec fn gives_none(signals: [Signal], from: Int) -> Bool {
  every i, signal in signals { i < from or signal.outcome is not :given }
}

spec fn has_only_replied(before: Caller, after: Caller) -> Bool {
  identical(after.plan, before.plan)
    and identical(after.ledger, before.ledger)
    and identical(after.flags, before.flags)
    and after.news.signals == before.news.signals
    and after.news.notices.size == before.news.notices.size + 1
}

pub fn Caller.new(take day: RaceDay, rules: Rules, take list: StartList, now: Duration) -> Caller {
  claim identical(result.list, old list) and books_the_list(result.plan, result.list)
  claim flags_the_passed(result.plan, result.list, result.flags, result.ledger)
  claim adds_only_listed(Schedule(rules, minute_of(now) + 1), result.plan, result.list)
  claim result.plan.delay == 0
    and result.plan.next == minute_of(now) + 1
    and result.plan.rules == rules

  plan = Schedule(rules, minute_of(now) + 1)
  var caller = Caller { day, plan, list, beeps: Countdown(now), last_tick: now }
  caller.follow_list()
  caller
}

// Carries on from a saved state, and accounts for the starts that have fallen due since.
pub fn Caller.restore(
  take day: RaceDay,
  take state: saved.State,
  take list: StartList,
  now: Duration,
) -> Caller {
  claim identical(result.list, old list) and books_the_list(result.plan, result.list)
  claim flags_the_passed(result.plan, result.list, result.flags, result.ledger)
  claim flags_the_clashed(
    old state.clashing,
    old state.plan,
    result.plan,
    result.list,
    result.flags,
    result.ledger,
  )
  claim keeps_starts(old state.plan, result.plan, result.list)
  claim adds_only_listed(old state.plan, result.plan, result.list)
  claim spaces_new_starts(old state.plan, result.plan, result.list)
  claim result.is_held == old state.is_held and result.plan.rules == old state.plan.rules
  claim result.plan.next == max(old state.plan.next, first_minute(now, result.is_held))
  claim if result.is_held {
    keeps_boxes(old state.plan, result.plan)
  } else {
    result.plan.delay == old state.plan.delay
  }

  // No beep from before the restart comes again, unless the clock has gone back behind it and its
  // minute wasn't saved as started.
  claim every beep: Beep {
    if beep.due <= now or beep.minute < old state.plan.next { is_spent(result, beep) }
  }

  // Every start that was unanswered, or has fallen due since, is reported, and none as given.
  claim result.awaited is none and gives_none(result.news.signals, 0)
  claim every start in old state.unanswered { is_reported(result.news.signals, start) }
  claim every start in old state.plan.starts {
    if not result.is_held and old state.plan.next <= start.minute < result.plan.next {
      is_reported(result.news.signals, start)
    }
  }

  // Whoever may have left still counts, and nobody is newly confirmed.
  claim every id in result.ledger.confirmed {
    old state.ledger is some(kept) and kept.confirmed.has(id)
  }

  claim keeps_records((old state).full_ledger(old list), result.ledger)

  ledger = state.full_ledger(list)
  saved.State { plan, is_held, flagged, clashing, unanswered, .. } = take state
  var caller = Caller {
    day,
    plan,
    is_held,
    ledger,
    flags: Flags { flagged, clashing },
    list,
    beeps: Countdown(now),
    last_tick: now,
  }

  caller.report(unanswered, :interrupted)
  if not is_held { caller.report_downtime() }

  waiting = caller.plan.waiting_bibs()
  if is_held {
    caller.plan.hold_until(earliest_after_hold(now))
    caller.tell(wording.still_held)
  }

  caller.follow_list()
  caller.tell_lost_starts(waiting)
  caller
}

fn Caller.report_downtime(edit self) {
  claim identical(@ledger, old @ledger)
  claim @plan.next == max(old @plan.next, first_minute(@last_tick, false))
  claim every start in old @plan.starts {
    if old @plan.next <= start.minute < @plan.next { is_reported(@news.signals, start) }
  }

  // The last run may have given this minute's signal and died before it could save.
  doubtful = @plan.next
  for start in @plan.advance_to(minute_of(@last_tick) + 1) {
    @report([start], if start.minute == doubtful { :interrupted } else { :not_running })
  }
}

pub fn Caller.state(self) -> saved.State {
  claim result.plan == @plan
    and result.is_held == @is_held
    and result.flagged == @flags.flagged
    and result.clashing == @flags.clashing
    and result.ledger == @ledger
    and result.unanswered == awaited_starts(@awaited)

  unanswered = @awaited?.starts else []
  saved.State {
    date: @day.date,
    plan: @plan,
    is_held: @is_held,
    flagged: @flags.flagged,
    clashing: @flags.clashing,
    unanswered,
    ledger: @ledger,
  }
}

// Returns what has happened since the last call.
pub fn Caller.take_news(edit self) -> News {
  claim result == old @news and @news.signals.is_empty()

  replace(edit @news, News {})
}

pub fn Caller.tell(edit self, take notice: Text) { @news.notices.push(notice) }

// Moves straight to `now`, however long ago the last tick was, and returns the beep to send to
// `beepers` at once. Call it on every second, and before any other method but `hear`.
pub fn Caller.tick(edit self, now: Duration, beepers: [BeeperId]) -> Beep? {
  claim if result is some(beep) { 0 <= now.micros() - beep.due.micros() <= 250_000 }
  claim if old @is_held { result is none }
  claim @last_tick == now and @plan.next == max(old @plan.next, first_minute(now, @is_held))

  // No beep comes twice, and the long one starts its minute, which a saved state remembers.
  claim if result is some(beep) {
    not is_spent(old self, beep)
      and is_spent(self, beep)
      and (beep.tone is :long) == (beep.minute < @plan.next)
  }

  // A start that's reached in time gets its long beep, and an empty minute gets none.
  claim every start in old @plan.starts {
    if not @is_held
        and start.minute >= old @plan.next
        and is_on_the_minute(old @beeps, now, start.minute) {
      result is some(beep) and beep.tone is :long and beep.minute == start.minute
    }
  }

  claim if result is some(beep) {
    any start in old @plan.starts { start.minute == beep.minute }
  }

  // Every start that falls due is accounted for, and no answer is awaited for more than 3 s.
  claim every start in old @plan.starts {
    if not @is_held and old @plan.next <= start.minute < @plan.next {
      is_accounted_for(self, start)
    }
  }

  claim if @awaited is some(sent) { now < sent.minute * 1m + 3s }

  // An answer is newly awaited only for the long beep that's returned, from those beepers.
  claim if @awaited != old @awaited and @awaited is some(sent) {
    sent.beepers == beepers
      and result is some(beep)
      and beep.tone is :long
      and beep.minute == sent.minute
  }

  if now < @last_tick - 1s { @tell(wording.clock_went_back) }

  @last_tick = now
  if @awaited is some(awaited) and awaited.has_expired(now) { @settle(:no_answer) }

  due = @beeps.take_due(now)
  if @is_held {
    @extend_hold()
    return none
  }

  beep = if due is some(one) and @plan.is_waited_for(one.minute) { due } else { none }
  @advance(now, beep, beepers)
  beep
}

// Accounts for every start that has fallen due. Only those of `beep` can still be signaled.
fn Caller.advance(edit self, now: Duration, beep: Beep?, beepers: [BeeperId]) {
  proved require if beep is some(sent) { sent.minute >= minute_of(now) }
  claim every start in old @plan.starts {
    if old @plan.next <= start.minute < @plan.next { is_accounted_for(self, start) }
  }

  claim @awaited == old @awaited
    or (@awaited is some(sent) and beep?.minute == sent.minute and sent.minute == minute_of(now))

  minute = minute_of(now)
  if minute < @plan.next { return }

  var on_time = List<Start>()
  due = @plan.advance_to(minute + 1)
  for at, start in due {
    invariant every done in due[..at] { on_time.has(done) or is_reported(@news.signals, done) }

    if beep?.minute == start.minute { on_time.push(start) } else { @report([start], :stalled) }
  }

  if beepers.is_empty() {
    @report(on_time, :no_beeper)
  } else if not on_time.is_empty() {
    @awaited = Awaited { minute, starts: on_time, beepers }
  }

  @follow_list()
}

pub fn Caller.hear(edit self, answer: Answer) {
  // A start is given only if a beeper that was sent its beep says that it played it.
  claim every i, signal in @news.signals {
    if i >= old @news.signals.size and signal.outcome is :given {
      answer.was_played
        and signal.start.minute == answer.minute
        and old @awaited is some(sent)
        and sent.beepers.has(answer.beeper)
        and sent.starts.has(signal.start)
    }
  }

  // And one such answer is enough.
  claim if old @awaited is some(sent)
      and answer.was_played
      and answer.minute == sent.minute
      and sent.beepers.has(answer.beeper) {
    every start in sent.starts { @news.signals.has(Signal { start, outcome: :given }) }
  }

  edit awaited = @awaited else return
  if awaited.hear(answer) is some(outcome) { @settle(outcome) }
}

// Gives up on any answer that's still to come, and asks for a save in case the last one failed.
pub fn Caller.stop(edit self) {
  claim @awaited is none

  @settle(:interrupted)
  @news.has_changed = true
}

fn Caller.settle(edit self, outcome: Outcome) {
  if @awaited.take() is some(awaited) { @report(awaited.starts, outcome) }
}

fn Caller.report(edit self, starts: [Start], outcome: Outcome) {
  claim @news.signals == old @news.signals + starts.map(start => Signal { start, outcome })
  claim every start in starts { is_reported(@news.signals, start) }
  claim outcome is :given or identical(@ledger, old @ledger)
  claim identical(@ledger.struck, old @ledger.struck)
    and every id in old @ledger.confirmed { @ledger.confirmed.has(id) }

  @news.signals.append(signals.all_with(starts, outcome))
  @news.has_changed = true
  if outcome is :given { return @ledger.confirm(starts) }
  for start in starts { @tell(wording.not_given(start, outcome, @day)) }
}

pub fn Caller.change_list(edit self, take list: StartList) {
  claim identical(@list, old list) and books_the_list(@plan, @list)
  claim flags_the_passed(@plan, @list, @flags, @ledger)

  @list = list
  @tell(wording.new_list(@list.size))
  waiting = @plan.waiting_bibs()
  @follow_list()
  @tell_lost_starts(waiting)
}

fn Caller.tell_lost_starts(edit self, waiting: Set<Text>) {
  for bib in waiting.difference(@plan.waiting_bibs()) { @tell(wording.lost_start(bib)) }
}

// This also runs each minute, since a row that was refused may have become possible, or overdue.
fn Caller.follow_list(edit self) {
  claim books_the_list(@plan, @list) and @awaited == old @awaited
  claim flags_the_passed(@plan, @list, @flags, @ledger)
  claim keeps_starts(old @plan, @plan, @list) and adds_only_listed(old @plan, @plan, @list)
  claim spaces_new_starts(old @plan, @plan, @list)
  claim flags_the_overdue(old @flags.clashing, @plan, @list, @flags, @ledger)
  claim every _, row in @list { is_set_aside(@plan, row) == is_set_aside(old @plan, row) }
  claim identical(@ledger.confirmed, old @ledger.confirmed)

  @ledger.correct_names(@list)
  refused = entries.apply(edit @plan, @list)
  missed = @flags.update(refused, @plan, @list, edit @ledger)
  @report(missed, :unscheduled)
  @warn_about(refused)
  @news.has_changed = true
}

fn Caller.warn_about(edit self, refused: [RefusedRow]) {
  said = replace(edit @warnings, Set())
  for row in refused {
    if wording.row_warning(row) is some(warning) { @warnings.add(warning) }
  }

  for warning in @warnings.difference(said) { @tell(warning) }
}

pub fn Caller.hold(edit self) {
  claim @is_held
  claim @plan.next
    == if old @is_held {
      old @plan.next
    } else {
      max(old @plan.next, first_minute(@last_tick, true))
    }

  if @is_held { return @refuse(:already_held) }
  @is_held = true
  @extend_hold()
  @announce(wording.held)
}

fn Caller.extend_hold(edit self) {
  claim @plan.next == max(old @plan.next, first_minute(@last_tick, true))
  claim keeps_starts(old @plan, @plan, @list) and adds_only_listed(old @plan, @plan, @list)
  claim keeps_boxes(old @plan, @plan) and spaces_new_starts(old @plan, @plan, @list)

  earliest = earliest_after_hold(@last_tick)
  if earliest <= @plan.next { return }
  @plan.hold_until(earliest)
  @follow_list()
}

fn earliest_after_hold(now: Duration) -> Minute { minute_of(now + least_notice) + 1 }

pub fn Caller.resume(edit self) {
  claim not @is_held

  if not @is_held { return @refuse(:not_held) }
  @is_held = false
  @announce(wording.resumed(@plan.delay))
}

pub fn Caller.fit_latecomer(edit self, bib: Str) {
  // Everyone keeps their start time and their box.
  claim @plan.starts.size >= old @plan.starts.size
    and @plan.starts[..old @plan.starts.size] == old @plan.starts
  claim @plan.next == old @plan.next

  // A listed runner who has no start to come is given the first vacant minute behind the boxes, if
  // there's one before the horizon.
  claim if @list.get(bib) is some(row)
      and (old @plan).upcoming(bib) is none
      and has_vacancy(old @plan, @list, row.course, @day.horizon(@last_tick).minute) {
    @plan.starts.size == old @plan.starts.size + 1
      and @plan.starts.last() is some(added)
      and added.runner == row
      and added.minute >= @plan.next + @plan.rules.boxes
      and every minute in @plan.next + @plan.rules.boxes..added.minute {
        not schedule.has_room(old @plan, @list, row.course, minute)
      }
  } else {
    @plan.starts == old @plan.starts
  }

  runner = @list.get(bib) else return @refuse(:unlisted(bib))
  horizon = @day.horizon(@last_tick)
  minute = @plan.fit(runner, @list, horizon.minute) catch e {
    return @refuse(match e {
      schedule.NotLate(booked) => :not_late(bib, booked.minute)
      schedule.NoVacancy(_) => :not_fitted_in(bib, :no_vacancy(runner.course, horizon.limit))
    })
  }

  @announce(wording.fitted_in(bib, minute, @plan, @day))
}

// Gives a latecomer exactly this time on the clock, even if it's in a box.
pub fn Caller.fit_latecomer_at(edit self, bib: Str, time: Str) {
  // It's given just when the rules allow it, and nobody else's start changes.
  claim if @list.get(bib) is some(row)
      and @day.read_minute(time) is some(minute)
      and not @is_held
      and (old @plan).upcoming(bib) is none
      and minute >= @plan.next
      and minute * 60_000_000 - @last_tick.micros() >= 10_000_000
      and minute < @day.horizon(@last_tick).minute
      and schedule.has_room(old @plan, @list, row.course, minute) {
    @plan.starts == old @plan.starts + [Start { runner: row, minute }]
  } else {
    @plan.starts == old @plan.starts
  }

  runner = @list.get(bib) else return @refuse(:unlisted(bib))
  minute = @minute_to_give(time) catch problem { return @refuse(:not_fitted_in(bib, problem)) }
  match @plan.book(runner, minute, @list) {
    none => @announce(wording.fitted_in(bib, minute, @plan, @day))
    some(:already_waiting(booked)) => @refuse(:not_late(bib, booked))
    some(:passed) => @refuse(:not_fitted_in(bib, :too_soon(time)))
    some(:too_close) => @refuse(:not_fitted_in(bib, :too_close(time, runner.course)))
  }
}

fn Caller.minute_to_give(self, time: Str) -> Minute {
  minute = @day.read_minute(time) else fail LateProblem.not_a_minute(time)
  if @is_held { fail LateProblem.held }
  if @is_too_soon(minute) { fail LateProblem.too_soon(time) }
  horizon = @day.horizon(@last_tick)
  if minute >= horizon.minute { fail LateProblem.too_far(time, horizon.limit) }
  minute
}

fn Caller.is_too_soon(self, minute: Minute) -> Bool { minute * 1m < @last_tick + least_notice }

// Gives each of two waiting runners the other's minute, even if it's in a box.
pub fn Caller.swap(edit self, first: Str, second: Str) {
  // Just when the rules allow it, both move and nobody else does. Otherwise nothing changes.
  claim if not @is_held
      and first != second
      and (old @plan).waiting_start(first) is some(one)
      and (old @plan).waiting_start(second) is some(other)
      and may_swap(one, other, old @plan, @list, @last_tick) {
    has_start(@plan.starts, one.runner, other.minute)
      and has_start(@plan.starts, other.runner, one.minute)
      and moves_only(one, other, old @plan, @plan, @list)
      and @news.has_changed
  } else {
    has_only_replied(old self, self)
  }

  @exchange_minutes(first, second) catch problem { return @refuse(:not_swapped(problem)) }

  // A minute that's given up may make room for a row that clashed with it.
  @follow_list()
  @announce_standing(first)
  @announce_standing(second)
}

fn Caller.exchange_minutes(edit self, first: Str, second: Str) {
  if @is_held { fail SwapProblem.held }
  if first == second { fail SwapProblem.given_twice(first) }
  one = @start_to_swap(first)
  other = @start_to_swap(second)
  @plan.swap(one, other, @list) catch e { fail SwapProblem.too_close(e.wanted) }
}

fn Caller.start_to_swap(self, bib: Str) -> Start {
  start = @plan.waiting_start(bib) else fail SwapProblem.not_waiting(bib)
  if @is_too_soon(start.minute) { fail SwapProblem.too_soon(bib) }

  // Such a start lasts only because it has been called, and would be withdrawn behind the boxes.
  if not entries.is_as_listed(start.runner, @list) { fail SwapProblem.row_changed(bib) }
  start
}

// Strikes out the start that the runner's standing comes from.
pub fn Caller.mark_absent(edit self, bib: Str) {
  // Nobody else is moved or set aside, and every passed start keeps its place in the schedule.
  claim @plan.delay == old @plan.delay and every was in old @plan.starts {
    if was.minute < @plan.next or (was.runner.bib != bib and is_kept(was, old @plan, @list)) {
      has_start(@plan.starts, was.runner, was.minute)
    }
  }

  claim every other, _ in @plan.set_aside { other == bib or (old @plan.set_aside).has(other) }

  // Nothing is struck out ahead of time, which would hide a latecomer who is given that minute.
  claim every id in @ledger.struck { (old @ledger.struck).has(id) or id.minute < @plan.next }

  // The start that was shown is struck out, and no other.
  claim if (old self).standing(bib) is some(shown) and shown.status is not :absent {
    @news.signals.has(Signal { start: shown.start, outcome: :absent })
      and @plan.upcoming(bib) is none
      and every id: StartId {
        if id != id_of(shown.start) and may_have_left(id, old @plan, old @ledger) {
          may_have_left(id, @plan, @ledger)
        }
      }
  } else {
    has_only_replied(old self, self)
  }

  shown = @standing(bib) else return @refuse(@why_no_standing(bib))
  if shown.status is :absent { return @refuse(:not_marked(shown, :already_struck_out)) }

  row = @list.get(bib) else @plan.set_aside.get(bib) else shown.start.runner
  @plan.strike_out(row)
  @ledger.strike_out(shown)
  @news.signals.push(Signal { start: shown.start, outcome: :absent })
  @follow_list()
  @announce_standing(bib)
}

// Records that the runner set off at the time shown. It books nothing, since an absent runner's
// minute may have gone to someone else.
pub fn Caller.mark_left(edit self, bib: Str) {
  claim identical(@plan, old @plan)
  claim if (old self).standing(bib) is some(shown)
      and (shown.status is :unsure
        or (shown.status is :absent and shown.start.minute * 60_000_000 <= @last_tick.micros())) {
    @news.signals == old @news.signals + [Signal { start: shown.start, outcome: :left }]
      and is_counted(id_of(shown.start), @plan.starts, @ledger)
      and @ledger.confirmed.has(id_of(shown.start))
  } else {
    has_only_replied(old self, self)
  }

  shown = @standing(bib) else return @refuse(@why_no_standing(bib))
  Standing { start, status } = shown
  if status is :started { return @refuse(:not_marked(shown, :already_confirmed)) }

  // During a hold, the schedule's next minute runs ahead of the clock.
  if status is :waiting or (status is :absent and start.minute > minute_of(@last_tick)) {
    return @refuse(:not_marked(shown, :not_passed))
  }

  if status is :absent { @ledger.add(start) }
  @ledger.confirm([start])
  @news.signals.push(Signal { start, outcome: :left })
  @announce_standing(bib)
}

pub fn Caller.standing(self, bib: Str) -> Standing? {
  @ledger.standing(bib, @plan.starts, @plan.next)
}

pub fn Caller.tell_standing(edit self, bib: Str) {
  claim has_only_replied(old self, self)

  shown = @standing(bib) else return @refuse(@why_no_standing(bib))
  @tell(wording.standing(shown, @plan, @day))
}

fn Caller.announce_standing(edit self, bib: Str) {
  @news.has_changed = true
  @tell_standing(bib)
}

fn Caller.why_no_standing(self, bib: Str) -> RefusedCommand {
  if @list.has(bib) { :no_start(bib) } else { :unlisted(bib) }
}

pub fn Caller.tell_status(edit self, boards: Int, beepers: Int) {
  @tell(wording.status_line(@day.show_clock(@last_tick), @is_held, @plan, boards, beepers))
}

pub fn Caller.refuse(edit self, refused: RefusedCommand) {
  claim has_only_replied(old self, self)

  @tell(wording.refusal(refused, @plan, @day))
}

// Tells the official of a change that has to be saved.
fn Caller.announce(edit self, take notice: Text) {
  @news.has_changed = true
  @tell(notice)
}

// Returns what the board of a box shows now.
pub fn Caller.frame(self, box: Int) -> Frame {
  // It names everyone who is in that box, and nobody else.
  claim result.runners
    == @plan.starts.filter(start => start.minute == @plan.next + box - 1).map(start => Name {
      bib: start.runner.bib,
      name: start.runner.name,
      course: start.runner.course,
    })

  claim result.box == box and result.is_held == @is_held

  minute = @plan.next + box - 1
  Frame {
    box,
    clock: @day.show_clock(@last_tick),
    start: @day.show_minute(minute),
    is_held: @is_held,
    runners: @plan.runners_at(minute)
      .map(runner => Name { bib: runner.bib, name: runner.name, course: runner.course }),
  }
}
