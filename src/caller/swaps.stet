// The command `swap`.
part of caller

// Gives each of two waiting runners the other's minute, even if it's in a box.
pub fn Caller.swap(edit self, first: Str, second: Str) {
  // Just when the rules allow it, both move and nobody else does. Otherwise nothing changes.
  claim if not @is_held
      and first != second
      and (old @plan).waiting_start(first) is some(one)
      and (old @plan).waiting_start(second) is some(other)
      and may_swap(one, other, old @plan, @list, @last_tick) {
    has_start(@plan.starts, one.runner, other.minute)
      and has_start(@plan.starts, other.runner, one.minute)
      and moves_only(one, other, old @plan, @plan, @list)
      and @news.has_changed
  } else {
    has_only_replied(old self, self)
  }

  @exchange_minutes(first, second) catch problem { return @refuse(:not_swapped(problem)) }

  // A minute that's given up may make room for a row that clashed with it.
  @follow_list()
  @announce_standing(first)
  @announce_standing(second)
}

fn Caller.exchange_minutes(edit self, first: Str, second: Str) {
  if @is_held { fail SwapProblem.held }
  if first == second { fail SwapProblem.given_twice(first) }
  one = @start_to_swap(first)
  other = @start_to_swap(second)
  @plan.swap(one, other, @list) catch e { fail SwapProblem.too_close(e.wanted) }
}

fn Caller.start_to_swap(self, bib: Str) -> Start {
  start = @plan.waiting_start(bib) else fail SwapProblem.not_waiting(bib)
  if @is_too_soon(start.minute) { fail SwapProblem.too_soon(bib) }

  // Such a start lasts only because it has been called, and would be withdrawn behind the boxes.
  if not entries.is_as_listed(start.runner, @list) { fail SwapProblem.row_changed(bib) }
  start
}
