// Generated races, in which the caller has to agree with the model after every step.
import ./caller { Caller }
import ./helpers { list_of, runner, usual_day }
import ./model { Model }
import ./schedule { Rules, Runner, Start }
import ./signals { Answer, Signal }

type Few = Int where 1 <= it <= 4
type Who = a | b | c | d | e
type Soon = Int where 598 <= it <= 612

// How far past a whole second a stall ends.
table Lateness | time: Duration {
  exact        | 0ms
  just_in_time | 250ms
  too_late     | 251ms
}

type Step =
  | run(seconds: u8)
  | run_to_the_minute
  | stall(seconds: u8, Lateness)
  | stall_to_a_minute(ahead: Few, Lateness)
  | set_clock_back(seconds: u8)
  | hold
  | resume
  | late(Who)
  | edit_row(Who, is_blue: Bool, listed: Soon?)
  | remove_row(Who)

type Race { caller: Caller, model: Model }

// With an interval above 2, c's row clashes with a's.
fn Race.new(rules: Rules) -> Race {
  rows = [
    runner("a", "BLUE", 600),
    runner("b", "RED", 600),
    runner("c", "BLUE", 602),
    runner("d", "BLUE", 606),
  ]
  now = 598m + 30s
  Race { caller: Caller(usual_day(), rules, list_of(rows), now), model: Model(rules, rows, now) }
}

fn Race.tick(edit self, now: Duration) {
  beep = @caller.tick(now, [1])
  expect beep == @model.tick(now)
  if beep is some(sent) and sent.tone is :long {
    @caller.hear(Answer { beeper: 1, minute: sent.minute, was_played: true })
  }
}

fn Race.run_until(edit self, end: Duration) {
  while @model.now < end { @tick(@model.now.round_down(1s) + 1s) }
}

fn Race.change_row(edit self, who: Who, row: Runner?) {
  var rows = @model.rows.filter(other => other.bib != who.name)
  if row is some(new) { rows.insert(min(Int(who), rows.size), new) }
  @caller.change_list(list_of(rows))
  @model.change_rows(rows)
}

fn Race.take_step(edit self, step: Step) {
  now = @model.now
  match step {
    :run(seconds) => @run_until(now + Int(seconds) * 1s)
    :run_to_the_minute => @run_until(now.round_down(1m) + 1m)
    :stall(seconds, lateness) => @tick(now.round_up(1s) + Int(seconds) * 1s + lateness.time)
    :stall_to_a_minute(ahead, lateness) => @tick(now.round_down(1m) + ahead * 1m + lateness.time)
    :set_clock_back(seconds) => @tick(now - Int(seconds) * 1s)
    :hold => {
      @caller.hold()
      @model.hold()
    }
    :resume => {
      @caller.resume()
      @model.is_held = false
    }
    :late(who) => {
      @caller.fit_latecomer(who.name)
      @model.fit_latecomer(who.name)
    }
    :edit_row(who, is_blue, listed) =>
      @change_row(who, runner(who.name, if is_blue { "BLUE" } else { "RED" }, listed))
    :remove_row(who) => @change_row(who, none)
  }

  @compare()
}

fn Race.compare(edit self) {
  expect in_order(@caller.take_news().signals) == in_order(replace(edit @model.signals, []))
  expect @caller.plan.starts == @model.starts
  expect (@caller.plan.next, @caller.plan.delay) == (@model.next, @model.delay)
  for box in 1..=@model.rules.boxes {
    frame = @caller.frame(box)
    expect frame.is_held == @model.is_held
    expect frame.runners.map(shown => shown.bib)
      == @model.starts_at(@model.next + box - 1).map(start => start.runner.bib)
  }
}

fn in_order(signals: [Signal]) -> List<Signal> {
  signals.sorted_by(signal => (signal.start.minute, signal.start.runner.bib[..]))
}

fn Race.finish(edit self) {
  @take_step(:resume)
  while @model.starts.any(start => start.minute >= @model.next) { @take_step(:run_to_the_minute) }
}

test "whatever happens, the caller agrees with the model" (
  boxes: Few,
  interval: Few,
  steps: List<Step>,
) {
  var race = Race(Rules { boxes, interval })
  for step in steps { race.take_step(step) }
  race.finish()
}
