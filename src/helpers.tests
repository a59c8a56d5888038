import time
import zone
import ./race_day { Minute, RaceDay }
import ./schedule { Rules, Schedule }
import ./start_list { Runner, StartList }

pub const usual_rules = Rules { boxes: 3, interval: 2 }

pub fn runner(bib: Str, course: Str, listed: Minute? = none) -> Runner {
  Runner { bib, name: "Runner {bib}", course, listed }
}

// Lists every start as "bib@minute".
pub fn times(plan: Schedule) -> Text {
  plan.starts.map(start => "{start.runner.bib}@{start.minute}").join(" ")
}

pub fn usual_day() -> RaceDay {
  RaceDay(time.Date.of(2027, 3, 1) else panic("that's a date"), zone.Zone.new_utc())
}

pub fn list_of(rows: [Runner]) -> StartList { Map.of(rows, row => (row.bib, row)) }
