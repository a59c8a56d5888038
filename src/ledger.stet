// Who really started: what's known about each start, beyond its place in the schedule.
import json { Json }
import ./race_day { Minute }
import ./schedule { Start }
import ./start_list { StartList }

pub type Status = waiting | started | unsure | absent

pub data Standing { start: Start, status: Status }

// A start that has passed is known by its bib and its minute, which no longer change.
pub data StartId { bib: Text, minute: Minute }

pub fn id_of(start: Start) -> StartId { StartId { bib: start.runner.bib, minute: start.minute } }

pub type Ledger {
  pub readonly added: List<Start> = [],  // flagged times, and starts that `left` brought back
  pub readonly confirmed: Set<StartId> = Set(),
  pub readonly struck: Set<StartId> = Set(),  // only passed starts, as others leave the schedule
  pub readonly last_struck: Map<Text, Start> = Map(),
}
  claim every bib, start in @last_struck { start.runner.bib == bib }
  claim every method except [strike_out] { keeps_records(old self, self) }

// State folders keep the name that they've always had.
pub Ledger is Json { added as "unbooked" }

// There's such a start, and it isn't struck out.
pub spec fn is_counted(id: StartId, booked: [Start], known: Ledger) -> Bool {
  not known.struck.has(id) and (has_id(booked, id) or has_id(known.added, id))
}

spec fn has_id(starts: [Start], id: StartId) -> Bool {
  any start in starts { start.runner.bib == id.bib and start.minute == id.minute }
}

// Nothing has been forgotten or newly struck out.
pub spec fn keeps_records(before: Ledger, after: Ledger) -> Bool {
  (every id in after.struck { before.struck.has(id) })
    and every start in before.added { has_id(after.added, id_of(start)) }
}

// The standing shows that start or a later one of its runner's, and not as absent.
pub spec fn covers(shown: Standing, id: StartId) -> Bool {
  shown.start.runner.bib == id.bib
    and shown.start.minute >= id.minute
    and shown.status is not :absent
}

// Whoever has a start that isn't struck out is listed, and not as absent. Nobody is there twice.
pub spec fn lists_each_once(listed: [Standing], booked: [Start], known: Ledger) -> Bool {
  (every id: StartId {
    if is_counted(id, booked, known) {
      any shown in listed { covers(shown, id) }
    }
  })
    and every i, a in listed {
      every j, b in listed { i == j or a.start.runner.bib != b.start.runner.bib }
    }
}

pub fn Ledger.new() -> Ledger { Ledger {} }

// Counts a start that has passed, whether or not the schedule has it.
pub fn Ledger.add(edit self, take start: Start) {
  @struck.swap_remove(id_of(start))
  @added.push(start)
}

pub fn Ledger.confirm(edit self, starts: [Start]) {
  for start in starts { @confirmed.add(id_of(start)) }
}

pub fn Ledger.strike_out(edit self, shown: Standing) {
  id = id_of(shown.start)
  @last_struck[id.bib] = shown.start
  @confirmed.swap_remove(id)
  if shown.status is not :waiting { @struck.add(id) }
}

pub fn Ledger.correct_names(edit self, list: StartList) {
  for edit start in @added { start.correct_name(list) }
  for _, edit start in @last_struck { start.correct_name(list) }
}

// `booked` has the schedule's starts, and `next` is the first minute that's still to come.
pub fn Ledger.standing(self, bib: Str, booked: [Start], next: Int) -> Standing? {
  claim every id: StartId {
    if id.bib == bib and is_counted(id, booked, self) {
      result is some(shown) and covers(shown, id)
    }
  }

  claim if result is some(shown) {
    shown.start.runner.bib == bib
      and if shown.status is :absent {
        @last_struck.get(bib) == shown.start
      } else {
        is_counted(id_of(shown.start), booked, self)
          and (shown.status is :waiting) == (shown.start.minute >= next)
          and (shown.status is :started)
            == (shown.start.minute < next and @confirmed.has(id_of(shown.start)))
      }
  }

  start = @latest(bib, booked)
    else return Standing { start: try @last_struck.get(bib), status: :absent }

  if start.minute >= next { return Standing { start, status: :waiting } }
  Standing { start, status: if @confirmed.has(id_of(start)) { :started } else { :unsure } }
}

// Returns the standing of everyone who has one.
pub fn Ledger.standings(self, booked: [Start], next: Int) -> List<Standing> {
  claim lists_each_once(result, booked, self)

  var bibs = Set.of(@last_struck.keys())
  for start in booked { bibs.add(start.runner.bib) }
  for start in @added { bibs.add(start.runner.bib) }
  prove every id: StartId {
    if is_counted(id, booked, self) { bibs.has(id.bib) }
  }

  var listed = List<Standing>()
  for bib in bibs {
    invariant every shown in listed { not _rest.has(shown.start.runner.bib) }
    invariant every id: StartId {
      if is_counted(id, booked, self) {
        _rest.has(id.bib) or any shown in listed { covers(shown, id) }
      }
    }

    if @standing(bib, booked, next) is some(shown) { listed.push(shown) }
  }

  listed
}

fn Ledger.latest(self, bib: Str, booked: [Start]) -> Start? {
  claim if result is some(found) {
    @counts_for(bib, found) and (booked.has(found) or @added.has(found))
  }

  claim every start in booked + @added {
    if @counts_for(bib, start) { result is some(found) and found.minute >= start.minute }
  }

  var latest: Start? = none
  for start in @counted(bib, booked) + @counted(bib, @added) {
    if latest is some(other) and other.minute > start.minute { continue }
    latest = start
  }

  latest
}

fn Ledger.counted(self, bib: Str, starts: [Start]) -> List<Start> {
  starts.filter(start => @counts_for(bib, start))
}

// Whether this is one of the runner's starts, and isn't struck out.
pub fn Ledger.counts_for(self, bib: Str, start: Start) -> Bool {
  start.runner.bib == bib and not @struck.has(id_of(start))
}
