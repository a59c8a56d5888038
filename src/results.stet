// The `starts` command, which tells the results team who may be in the forest.
import csv
import ./ledger { Standing }
import ./race_day { RaceDay, minute_of }
import ./saved
import ./signals

// Returns the standings at `now`, by time and then by bib.
pub fn standings(state: saved.State, now: Duration) -> List<Standing> {
  plan = state.plan
  next = if state.is_held { plan.next } else { max(plan.next, minute_of(now) + 1) }
  known = state.full_ledger(Map())
  known.standings(plan.starts, next).sorted_by(one => (one.start.minute, one.start.runner.bib[..]))
}

pub fn to_csv(shown: [Standing], day: RaceDay) -> Text {
  var rows = csv.Writer.for_programs(',', line_ending: :lf)
  for standing in shown {
    signals.write_runner(edit rows, standing.start.runner)
    rows.write_cell(day.show_minute(standing.start.minute))
    rows.write_cell(standing.status.name)
    rows.end_row()
  }

  "bib,name,course,start,status\n" + rows.take_text()
}
