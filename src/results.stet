// The `starts` command, which tells the results team who may be in the forest.
import csv
import ./ledger { Ledger, Standing, lists_each_once }
import ./race_day { RaceDay, minute_of }
import ./saved
import ./signals

// Returns the standings at `now`, by time and then by bib.
pub fn standings(state: saved.State, now: Duration) -> List<Standing> {
  claim lists_each_once(result, state.plan.starts, state.ledger else Ledger())
  claim if state.ledger is none {
    every bib in state.flagged {
      any shown in result {
        shown.start.runner.bib == bib and shown.status is not :absent
      }
    }
  }

  plan = state.plan
  next = if state.is_held { plan.next } else { max(plan.next, minute_of(now) + 1) }
  known = state.full_ledger(Map())
  prove if state.ledger is none {
    every start in known.added { ledger.is_counted(ledger.id_of(start), plan.starts, known) }
  }

  known.standings(plan.starts, next).sorted_by(one => (one.start.minute, one.start.runner.bib[..]))
}

pub fn to_csv(shown: [Standing], day: RaceDay) -> Text {
  var rows = csv.Writer.for_programs(',', line_ending: :lf)
  for standing in shown {
    signals.write_runner(edit rows, standing.start.runner)
    rows.write_cell(day.show_minute(standing.start.minute))
    rows.write_cell(standing.status.name)
    rows.end_row()
  }

  "bib,name,course,start,status\n" + rows.take_text()
}
