import ./schedule { Minute, Rules, Runner, Schedule }

pub const usual_rules = Rules { boxes: 3, interval: 2 }

pub fn runner(bib: Str, course: Str, listed: Minute? = none) -> Runner {
  Runner { bib, name: "Runner {bib}", course, listed }
}

// Lists every start as "bib@minute".
pub fn times(plan: Schedule) -> Text {
  plan.starts.map(start => "{start.runner.bib}@{start.minute}").join(" ")
}
