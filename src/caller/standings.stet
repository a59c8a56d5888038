// The commands `absent`, `left` and `where`.
part of caller

// Strikes out the start that the runner's standing comes from.
pub fn Caller.mark_absent(edit self, bib: Str) {
  // Nobody else is moved or set aside, and every passed start keeps its place in the schedule.
  claim @plan.delay == old @plan.delay and every was in old @plan.starts {
    if was.minute < @plan.next or (was.runner.bib != bib and is_kept(was, old @plan, @list)) {
      has_start(@plan.starts, was.runner, was.minute)
    }
  }

  claim every other, _ in @plan.set_aside { other == bib or (old @plan.set_aside).has(other) }

  // Nothing is struck out ahead of time, which would hide a latecomer who is given that minute.
  claim every id in @ledger.struck { (old @ledger.struck).has(id) or id.minute < @plan.next }

  // The start that was shown is struck out, and no other.
  claim if (old self).standing(bib) is some(shown) and shown.status is not :absent {
    @news.signals.has(Signal { start: shown.start, outcome: :absent })
      and @plan.upcoming(bib) is none
      and every id: StartId {
        if id != id_of(shown.start) and may_have_left(id, old @plan, old @ledger) {
          may_have_left(id, @plan, @ledger)
        }
      }
  } else {
    has_only_replied(old self, self)
  }

  shown = @standing(bib) else return @refuse(@why_no_standing(bib))
  if shown.status is :absent { return @refuse(:not_marked(shown, :already_struck_out)) }

  row = @list.get(bib) else @plan.set_aside.get(bib) else shown.start.runner
  @plan.strike_out(row)
  @ledger.strike_out(shown)
  @news.signals.push(Signal { start: shown.start, outcome: :absent })
  @follow_list()
  @announce_standing(bib)
}

// Records that the runner set off at the time shown. It books nothing, since an absent runner's
// minute may have gone to someone else.
pub fn Caller.mark_left(edit self, bib: Str) {
  claim identical(@plan, old @plan)
  claim if (old self).standing(bib) is some(shown)
      and (shown.status is :unsure
        or (shown.status is :absent and shown.start.minute * 60_000_000 <= @last_tick.micros())) {
    @news.signals == old @news.signals + [Signal { start: shown.start, outcome: :left }]
      and is_counted(id_of(shown.start), @plan.starts, @ledger)
      and @ledger.confirmed.has(id_of(shown.start))
  } else {
    has_only_replied(old self, self)
  }

  shown = @standing(bib) else return @refuse(@why_no_standing(bib))
  Standing { start, status } = shown
  if status is :started { return @refuse(:not_marked(shown, :already_confirmed)) }

  // During a hold, the schedule's next minute runs ahead of the clock.
  if status is :waiting or (status is :absent and start.minute > minute_of(@last_tick)) {
    return @refuse(:not_marked(shown, :not_passed))
  }

  if status is :absent { @ledger.add(start) }
  @ledger.confirm([start])
  @news.signals.push(Signal { start, outcome: :left })
  @announce_standing(bib)
}

pub fn Caller.standing(self, bib: Str) -> Standing? {
  @ledger.standing(bib, @plan.starts, @plan.next)
}

pub fn Caller.tell_standing(edit self, bib: Str) {
  claim has_only_replied(old self, self)

  shown = @standing(bib) else return @refuse(@why_no_standing(bib))
  @tell(wording.standing(shown, @plan, @day))
}

fn Caller.announce_standing(edit self, bib: Str) {
  @news.has_changed = true
  @tell_standing(bib)
}

fn Caller.why_no_standing(self, bib: Str) -> RefusedCommand {
  if @list.has(bib) { :no_start(bib) } else { :unlisted(bib) }
}
