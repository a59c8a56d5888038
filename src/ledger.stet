// Who really started: what's known about each start, beyond its place in the schedule.
import json { Json }
import ./schedule { Minute, Start }
import ./start_list { StartList }

pub type Status = waiting | started | unsure | absent

pub data Standing { start: Start, status: Status }

// A start that has passed is known by its bib and its minute, which no longer change.
pub data StartId { bib: Text, minute: Minute }

pub fn id_of(start: Start) -> StartId { StartId { bib: start.runner.bib, minute: start.minute } }

pub type Ledger {
  pub readonly unbooked: List<Start> = [],  // passed starts that need no place in the schedule
  pub readonly confirmed: Set<StartId> = Set(),
  pub readonly struck: Set<StartId> = Set(),  // only passed starts, as others leave the schedule
  pub readonly last_struck: Map<Text, Start> = Map(),
}
  claim every bib, start in @last_struck { start.runner.bib == bib }

pub Ledger is Json

pub fn Ledger.new() -> Ledger { Ledger {} }

// Counts a start that has passed, whether or not the schedule has it.
pub fn Ledger.add(edit self, take start: Start) {
  @struck.swap_remove(id_of(start))
  @unbooked.push(start)
}

pub fn Ledger.confirm(edit self, starts: [Start]) {
  for start in starts { @confirmed.add(id_of(start)) }
}

pub fn Ledger.strike_out(edit self, shown: Standing) {
  id = id_of(shown.start)
  @last_struck[id.bib] = shown.start
  @confirmed.swap_remove(id)
  if shown.status is not :waiting { @struck.add(id) }
}

pub fn Ledger.correct_names(edit self, list: StartList) {
  for edit start in @unbooked { start.correct_name(list) }
  for _, edit start in @last_struck { start.correct_name(list) }
}

// `booked` has the schedule's starts, and `next` is the first minute that's still to come.
pub fn Ledger.standing(self, bib: Str, booked: [Start], next: Int) -> Standing? {
  start = @latest(bib, booked)
    else return Standing { start: try @last_struck.get(bib), status: :absent }

  if start.minute >= next { return Standing { start, status: :waiting } }
  Standing { start, status: if @confirmed.has(id_of(start)) { :started } else { :unsure } }
}

// Returns the standing of everyone who has one.
pub fn Ledger.standings(self, booked: [Start], next: Int) -> List<Standing> {
  var bibs = Set.of(@last_struck.keys())
  for start in booked { bibs.add(start.runner.bib) }
  for start in @unbooked { bibs.add(start.runner.bib) }
  bibs.keys().filter_map(bib => @standing(bib, booked, next))
}

fn Ledger.latest(self, bib: Str, booked: [Start]) -> Start? {
  var latest: Start? = none
  for start in @counted(bib, booked) + @counted(bib, @unbooked) {
    if latest is some(other) and other.minute > start.minute { continue }
    latest = start
  }

  latest
}

fn Ledger.counted(self, bib: Str, starts: [Start]) -> List<Start> {
  starts.filter(start => @counts_for(bib, start))
}

// Whether this is one of the runner's starts, and isn't struck out.
pub fn Ledger.counts_for(self, bib: Str, start: Start) -> Bool {
  start.runner.bib == bib and not @struck.has(id_of(start))
}
