// Keeping up with the start list.
part of caller

pub fn Caller.change_list(edit self, take list: StartList) {
  claim identical(@list, old list) and books_the_list(@plan, @list)
  claim flags_the_passed(@plan, @list, @flags, @ledger)

  @list = list
  @tell(wording.new_list(@list.size))
  waiting = @plan.waiting_bibs()
  @follow_list()
  @tell_lost_starts(waiting)
}

fn Caller.tell_lost_starts(edit self, waiting: Set<Text>) {
  for bib in waiting.difference(@plan.waiting_bibs()) { @tell(wording.lost_start(bib)) }
}

// This also runs each minute, since a row that was refused may have become possible, or overdue.
fn Caller.follow_list(edit self) {
  claim books_the_list(@plan, @list) and @awaited == old @awaited
  claim flags_the_passed(@plan, @list, @flags, @ledger)
  claim keeps_starts(old @plan, @plan, @list) and adds_only_listed(old @plan, @plan, @list)
  claim spaces_new_starts(old @plan, @plan, @list)
  claim flags_the_overdue(old @flags.clashing, @plan, @list, @flags, @ledger)
  claim every _, row in @list { is_set_aside(@plan, row) == is_set_aside(old @plan, row) }
  claim identical(@ledger.confirmed, old @ledger.confirmed)

  @ledger.correct_names(@list)
  refused = entries.apply(edit @plan, @list)
  missed = @flags.update(refused, @plan, @list, edit @ledger)
  @report(missed, :unscheduled)
  @warn_about(refused)
  @news.has_changed = true
}

fn Caller.warn_about(edit self, refused: [RefusedRow]) {
  said = replace(edit @warnings, Set())
  for row in refused {
    if wording.row_warning(row) is some(warning) { @warnings.add(warning) }
  }

  for warning in @warnings.difference(said) { @tell(warning) }
}
