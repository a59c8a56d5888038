// The caller's decisions. It's told the time and what has happened, and uses no ports.
// This file has its state and the rules that all of its methods keep, and each part has one job.
part caller/beeps, caller/boards, caller/lists, caller/restarts
part caller/holds, caller/latecomers, caller/standings, caller/swaps

import ./countdown { Beep, Countdown, is_on_the_minute }
import ./entries { RefusedRow }
import ./flags { Flags }
import ./ledger { Ledger, Standing, StartId, id_of, is_counted, keeps_records }
import ./promises {
  adds_none_a_day_ahead, adds_only_listed, books_the_list, first_minute, flags_the_clashed,
  flags_the_overdue, flags_the_passed, has_vacancy, is_kept, keeps_boxes, keeps_starts,
  may_have_left, may_swap, moves_only, spaces_new_starts,
}
import ./protocol { Frame, Name }
import ./race_day { Minute, RaceDay, minute_of }
import ./saved
import ./schedule { Rules, Schedule, Start, has_start, is_set_aside }
import ./signals { Answer, Awaited, BeeperId, Outcome, Signal }
import ./start_list { StartList }
import ./wording { LateProblem, RefusedCommand, SwapProblem }

// Runners get at least this long before their start, after a hold or when it's chosen for them.
const least_notice = 10s

// `signals` are for the report, and `notices` are for the official. `has_changed` means that the
// state needs saving.
pub data News { signals: List<Signal> = [], notices: List<Text> = [], has_changed: Bool = false }

pub type Caller {
  pub readonly day: RaceDay,
  pub readonly plan: Schedule,
  pub readonly is_held: Bool = false,
  pub readonly awaited: Awaited? = none,
  ledger: Ledger = Ledger(),
  list: StartList,
  beeps: Countdown,
  last_tick: Duration,
  flags: Flags = Flags {},
  warnings: Set<Text> = Set(),  // what's still wrong with the list, so that it's said only once
  news: News = News {},
}
  // The schedule keeps up with the start list, and has nothing else but latecomers and swaps.
  claim every pub method {
    if books_the_list(old @plan, old @list) { books_the_list(@plan, @list) }
  }
  claim every pub method except [fit_latecomer, fit_latecomer_at, swap] {
    adds_only_listed(old @plan, @plan, @list)
  }
  claim every pub method except [change_list] { identical(@list, old @list) }

  // The interval holds for the courses in the list too, which the schedule's may differ from.
  claim every pub method { spaces_new_starts(old @plan, @plan, @list) }

  // A reply has no date. So once the race day has begun, a start is a day or more away only if the
  // list puts it there, or someone already had that minute.
  claim every pub method {
    if @last_tick >= 0s { adds_none_a_day_ahead(old @plan, @plan, @list, @last_tick) }
  }

  // Nobody loses their start, unless their row changes or goes before they're called, or the
  // official strikes it out or swaps it.
  claim every pub method except [mark_absent, swap] { keeps_starts(old @plan, @plan, @list) }
  claim every pub method { @plan.rules == old @plan.rules }
  claim every method except [mark_absent] {
    every bib, row in @plan.set_aside { (old @plan.set_aside).get(bib) == row }
  }

  // During a hold nobody starts or moves forward, and nothing else delays anyone.
  claim every pub method {
    if old @is_held or @is_held {
      keeps_boxes(old @plan, @plan)
    } else {
      @plan.delay == old @plan.delay
    }
  }
  claim every pub method except [hold, resume] { @is_held == old @is_held }
  claim every pub method except [tick, hold] { @plan.next == old @plan.next }

  // A beep that's spent stays spent, even if the clock is set back.
  claim every method {
    @beeps.passed >= old @beeps.passed and @plan.next >= old @plan.next
  }

  // An answer is awaited only about a minute that has begun, and only for that minute's starts.
  claim if @awaited is some(sent) {
    sent.minute < @plan.next and every start in sent.starts { start.minute == sent.minute }
  }

  // No signal is dropped on its way to the report, and no start whose answer is awaited.
  claim every method except [take_news] { (old @news.signals).is_prefix_of(@news.signals) }
  claim every pub method {
    every start in awaited_starts(old @awaited) { is_accounted_for(self, start) }
  }

  // A listed time that passes unscheduled is flagged, and whoever is flagged is reported.
  claim every pub method {
    if flags_the_passed(old @plan, old @list, old @flags, old @ledger) {
      flags_the_passed(@plan, @list, @flags, @ledger)
    }
  }
  claim every pub method {
    flags_the_clashed(old @flags.clashing, old @plan, @plan, @list, @flags, @ledger)
  }
  claim every method {
    every bib in @flags.flagged {
      (old @flags.flagged).has(bib)
        or any signal in @news.signals { signal.start.runner.bib == bib }
    }
  }

  // Only a beeper's answer can make a start count as given.
  claim every method except [take_news, hear, settle, report] {
    gives_none(@news.signals, old @news.signals.size)
  }

  // A passed start counts until the official strikes it out.
  claim every pub method except [mark_absent] {
    every id: StartId {
      if may_have_left(id, old @plan, old @ledger) { may_have_left(id, @plan, @ledger) }
    }
  }
  claim every method except [mark_absent] { keeps_records(old @ledger, @ledger) }

  // A flagged time counts as a start.
  claim every method except [mark_absent] {
    every bib in @flags.flagged {
      (old @flags.flagged).has(bib) or any start in @ledger.added { @ledger.counts_for(bib, start) }
    }
  }

  // A start is confirmed only along with a row that says it was given, or that the runner left.
  claim every method {
    every id in @ledger.confirmed {
      (old @ledger.confirmed).has(id) or any signal in @news.signals {
        id_of(signal.start) == id and signal.outcome is :given | :left
      }
    }
  }

spec fn awaited_starts(awaited: Awaited?) -> [Start] {
  if awaited is some(sent) { sent.starts } else { [] }
}

// The start is in the news, or else its beep has been sent and the answer is awaited.
spec fn is_accounted_for(caller: Caller, start: Start) -> Bool {
  is_reported(caller.news.signals, start) or awaited_starts(caller.awaited).has(start)
}

spec fn is_reported(signals: [Signal], start: Start) -> Bool {
  any signal in signals { signal.start == start }
}

spec fn gives_none(signals: [Signal], from: Int) -> Bool {
  every i, signal in signals { i < from or signal.outcome is not :given }
}

spec fn has_only_replied(before: Caller, after: Caller) -> Bool {
  identical(after.plan, before.plan)
    and identical(after.ledger, before.ledger)
    and identical(after.flags, before.flags)
    and after.news.signals == before.news.signals
    and after.news.notices.size == before.news.notices.size + 1
}

pub fn Caller.new(take day: RaceDay, rules: Rules, take list: StartList, now: Duration) -> Caller {
  claim identical(result.list, old list) and books_the_list(result.plan, result.list)
  claim flags_the_passed(result.plan, result.list, result.flags, result.ledger)
  claim adds_only_listed(Schedule(rules, minute_of(now) + 1), result.plan, result.list)
  claim result.plan.delay == 0
    and result.plan.next == minute_of(now) + 1
    and result.plan.rules == rules

  plan = Schedule(rules, minute_of(now) + 1)
  var caller = Caller { day, plan, list, beeps: Countdown(now), last_tick: now }
  caller.follow_list()
  caller
}

// Returns what has happened since the last call.
pub fn Caller.take_news(edit self) -> News {
  claim result == old @news and @news.signals.is_empty()

  replace(edit @news, News {})
}

pub fn Caller.tell(edit self, take notice: Text) { @news.notices.push(notice) }

// Tells the official of a change that has to be saved.
fn Caller.announce(edit self, take notice: Text) {
  @news.has_changed = true
  @tell(notice)
}

pub fn Caller.refuse(edit self, refused: RefusedCommand) {
  claim has_only_replied(old self, self)

  @tell(wording.refusal(refused, @plan, @day))
}

pub fn Caller.tell_status(edit self, boards: Int, beepers: Int) {
  @tell(wording.status_line(@day.show_clock(@last_tick), @is_held, @plan, boards, beepers))
}

fn Caller.report(edit self, starts: [Start], outcome: Outcome) {
  claim @news.signals == old @news.signals + starts.map(start => Signal { start, outcome })
  claim every start in starts { is_reported(@news.signals, start) }
  claim outcome is :given or identical(@ledger, old @ledger)
  claim identical(@ledger.struck, old @ledger.struck)
    and every id in old @ledger.confirmed { @ledger.confirmed.has(id) }

  @news.signals.append(signals.all_with(starts, outcome))
  @news.has_changed = true
  if outcome is :given { return @ledger.confirm(starts) }
  for start in starts { @tell(wording.not_given(start, outcome, @day)) }
}

fn Caller.is_too_soon(self, minute: Minute) -> Bool { minute * 1m < @last_tick + least_notice }
