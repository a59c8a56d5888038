// What the caller has to remember if it's restarted in the middle of a race.
import error
import io
import json { Json }
import time
import ./ledger { Ledger }
import ./schedule { Rules, Schedule, Start }

// `unanswered` has the starts whose beep had been sent, and not yet confirmed.
pub data State {
  date: time.Date,
  plan: Schedule,
  is_held: Bool,
  flagged: Set<Text>,
  unanswered: List<Start>,
  ledger: Ledger?,  // none in an older state folder
}

pub State is Json { is_saved = true }

fn file_in(folder: Path) -> Path { "{folder}/state.json" }

pub fn save(folder: Path, state: State) { io.save(file_in(folder), json.encode(state)) }

// Returns none if nothing has been saved.
pub fn read_state(folder: Path) -> State? {
  file = file_in(folder)
  bytes = io.read(file) catch io.Error { reason: :missing, .. } { return none }
  json.decode_saved<State>(bytes) catch e { fail error.other("{file.display()} is damaged: {e}") }
}

// Reads the state to carry on from. Another race's is refused, since its runners would all count as
// having started.
pub fn load(folder: Path, date: time.Date, rules: Rules) -> State? {
  state = try read_state(folder)
  if state.date != date or state.plan.rules != rules {
    Rules { boxes, interval } = state.plan.rules
    fail error.other(
      "{file_in(folder).display()} is for --date {state.date} --boxes {boxes} --interval {interval}"
    )
  }

  state
}
