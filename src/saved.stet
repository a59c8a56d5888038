// What the caller has to remember if it's restarted in the middle of a race.
import error
import io
import json { Json }
import time
import ./ledger { Ledger }
import ./race_day { Minute, unknown_minute }
import ./schedule { Rules, Schedule, Start }
import ./start_list { Runner, StartList }

// `unanswered` has the starts whose beep had been sent, and not yet confirmed.
pub data State {
  date: time.Date,
  plan: Schedule,
  is_held: Bool,
  flagged: Set<Text>,
  clashing: Map<Text, Minute> = Map(),
  unanswered: List<Start>,
  ledger: Ledger?,  // none in an older state folder
}

pub State is Json { is_saved = true }

// An older state has only the bibs of those who were flagged. They may be in the forest, so they
// count even if the list can't say when they were due.
pub fn State.full_ledger(self, list: StartList) -> Ledger {
  claim if @ledger is some(kept) {
    identical(result, kept)
  } else {
    result.struck.is_empty() and result.confirmed.is_empty() and every bib in @flagged {
      any start in result.added { start.runner.bib == bib }
    }
  }

  if @ledger is some(kept) { return kept }
  var recalled = Ledger()
  for bib in @flagged { recalled.add(flagged_start(bib, @plan, list)) }
  recalled
}

// A flagged time came before any start that was booked, so a row that doesn't has moved since.
fn flagged_start(bib: Str, plan: Schedule, list: StartList) -> Start {
  if list.get(bib) is some(row) and row.listed is some(listed) {
    minute = listed + plan.delay
    has_moved = minute >= plan.next
      or plan.starts.any(start => start.minute <= minute and start.runner.bib == bib)
    if not has_moved { return Start { runner: row, minute } }
  }

  Start { runner: Runner { bib, name: "", course: "", listed: none }, minute: unknown_minute }
}

fn file_in(folder: Path) -> Path { "{folder}/state.json" }

pub fn save(folder: Path, state: State) { io.save(file_in(folder), json.encode(state)) }

// Returns none if nothing has been saved.
pub fn read_state(folder: Path) -> State? {
  file = file_in(folder)
  bytes = io.read(file) catch io.Error { reason: :missing, .. } { return none }
  json.decode_saved<State>(bytes) catch e { fail error.other("{file.display()} is damaged: {e}") }
}

// Reads the state to carry on from. Another race's is refused, since its runners would all count as
// having started.
pub fn load(folder: Path, date: time.Date, rules: Rules) -> State? {
  state = try read_state(folder)
  if state.date != date or state.plan.rules != rules {
    Rules { boxes, interval } = state.plan.rules
    fail error.other(
      "{file_in(folder).display()} is for --date {state.date} --boxes {boxes} --interval {interval}"
    )
  }

  state
}
