// The commands `hold` and `resume`.
part of caller

pub fn Caller.hold(edit self) {
  claim @is_held
  claim @plan.next
    == if old @is_held {
      old @plan.next
    } else {
      max(old @plan.next, first_minute(@last_tick, true))
    }

  if @is_held { return @refuse(:already_held) }
  @is_held = true
  @extend_hold()
  @announce(wording.held)
}

fn Caller.extend_hold(edit self) {
  claim @plan.next == max(old @plan.next, first_minute(@last_tick, true))
  claim keeps_starts(old @plan, @plan, @list) and adds_only_listed(old @plan, @plan, @list)
  claim keeps_boxes(old @plan, @plan) and spaces_new_starts(old @plan, @plan, @list)

  earliest = earliest_after_hold(@last_tick)
  if earliest <= @plan.next { return }
  @plan.hold_until(earliest)
  @follow_list()
}

fn earliest_after_hold(now: Duration) -> Minute { minute_of(now + least_notice) + 1 }

pub fn Caller.resume(edit self) {
  claim not @is_held

  if not @is_held { return @refuse(:not_held) }
  @is_held = false
  @announce(wording.resumed(@plan.delay))
}
