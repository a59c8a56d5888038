// The helpers that the tests of the caller's parts share.
import ./helpers { list_of, runner, usual_day, usual_rules }
import ./start_list { Runner }

// Minute 600 is 10:00.
fn usual_rows() -> List<Runner> {
  [
    runner("a", "BLUE", 600),
    runner("b", "RED", 601),
    runner("c", "BLUE", 602),
    runner("d", "BLUE", 606),
  ]
}

fn usual_caller() -> Caller {
  Caller(usual_day(), usual_rules, list_of(usual_rows()), 590m)
}

// Ticks on each second up to `end`, with a beeper that plays everything, and returns the beeps.
fn Caller.run_until(edit self, end: Duration) -> List<Beep> {
  var played = List<Beep>()
  while @last_tick < end {
    beep = @tick(@last_tick.round_down(1s) + 1s, [1]) else continue
    if beep.tone is :long {
      @hear(Answer { beeper: 1, minute: beep.minute, was_played: true })
    }

    played.push(beep)
  }

  played
}

// Lists the signals so far as "bib@minute:outcome".
fn Caller.outcomes(self) -> Text {
  @news.signals
    .map(signal => "{signal.start.runner.bib}@{signal.start.minute}:{signal.outcome.name}")
    .join(" ")
}

// Returns what `where` would reply.
fn Caller.describe_standing(self, bib: Str) -> Text {
  var asked = copy self
  asked.tell_standing(bib)
  asked.news.notices.pop() else panic("it always replies")
}
