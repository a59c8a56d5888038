// Generated races, in which the caller has to agree with the model after every step.
import json
import ./caller { Caller }
import ./countdown { Beep }
import ./helpers { list_of, runner, usual_day }
import ./ledger { id_of }
import ./model { Model }
import ./results
import ./saved
import ./schedule { Rules }
import ./signals { Answer, Signal }
import ./start_list { Runner }

type Few = Int where 1 <= it <= 4
type Who = a | b | c | d | e
type Soon = Int where 598 <= it <= 615

// How far past a whole second a stall ends.
table Lateness | time: Duration {
  exact        | 0ms
  just_in_time | 250ms
  too_late     | 251ms
}

// What a beeper does with a long beep. One that disconnects never answers.
table Beeper                       | rings: Bool | answers_after: Duration? {
  plays                            | true        | 0s
  plays_and_answers_slowly         | true        | 2s
  plays_and_answers_too_late       | true        | 3s
  plays_and_answers_a_minute_later | true        | 1m
  plays_and_disconnects            | true        | none
  skips                            | false       | 0s
  skips_and_answers_slowly         | false       | 1s
  stays_silent                     | false       | none
}

type Beepers = List<Beeper> where it.size <= 3

// A full disk takes no saves, and if the report's disk has hung, that holds up the saves too.
type Disk = working | full | hung

type Stop = quit | crash

type Step =
  | run(seconds: u8)
  | run_to_the_minute
  | stall(seconds: u8, Lateness)
  | stall_to_a_minute(ahead: Few, Lateness)
  | set_clock_back(seconds: u8)
  | hold
  | resume
  | late(Who)
  | late_at(Who, ahead: Few)
  | late_tomorrow(Who, ahead: Few)
  | swap(first: Who, second: Who)
  | absent(Who)
  | left(Who)
  | edit_row(Who, is_blue: Bool, listed: Soon?)
  | remove_row(Who)
  | connect(Beepers)
  | set_disk(Disk)
  | restart(Stop, seconds_later: i8, removed: Who?)
  | edit_row_while_down(Who, listed: Soon, seconds: u8)

// A state for the disk, and the model as it was at the time.
data Snapshot { state: saved.State, model: Model }

data Reply { at: Duration, answer: Answer }

type Race {
  caller: Caller,
  model: Model,
  beepers: List<Beeper>,
  replies: List<Reply> = [],
  ordered: List<Int> = [],  // the minutes whose long beep mustn't be sent again
  beeps: List<Beep> = [],   // all that the caller has chosen
  rung: List<Int> = [],
  disk: Disk = :working,
  posted: Snapshot,
  on_disk: Snapshot,
  unprinted: List<Signal> = [],
  report: List<Signal> = [],
  has_lost_a_save: Bool = false,
}

// With an interval above 2, c's row clashes with a's.
fn Race.new(rules: Rules, beepers: [Beeper]) -> Race {
  rows = [
    runner("a", "BLUE", 600),
    runner("b", "RED", 600),
    runner("c", "BLUE", 602),
    runner("d", "BLUE", 606),
  ]
  now = 598m + 30s
  caller = Caller(usual_day(), rules, list_of(rows), now)
  model = Model(rules, rows, now)
  first = Snapshot { state: caller.state(), model }
  Race { caller, model, beepers, posted: first, on_disk: first }
}

fn Race.tick(edit self, now: Duration) {
  ids = List.filled_by(@beepers.size, index => Int(index))
  beep = @caller.tick(now, ids)
  expect beep == @model.tick(now, ids)
  if beep is some(sent) {
    @beeps.push(sent)
    if sent.tone is :long { @send_long_beep(sent.minute, now) }
  }

  for reply in @replies.filter(reply => reply.at <= now) {
    @caller.hear(reply.answer)
    @model.hear(reply.answer)
  }

  @replies.retain(reply => reply.at > now)
  @record()
}

fn Race.send_long_beep(edit self, minute: Int, now: Duration) {
  expect not @ordered.has(minute)
  @ordered.push(minute)
  for id, beeper in @beepers {
    if beeper.rings { @rung.push(minute) }
    wait = beeper.answers_after else continue
    @replies.push(Reply {
      at: now + wait,
      answer: Answer { beeper: id, minute, was_played: beeper.rings },
    })
  }
}

// Takes the news as the event loop and the recorder do.
fn Race.record(edit self) {
  news = @caller.take_news()
  expect in_order(news.signals) == in_order(replace(edit @model.signals, []))
  if news.has_changed {
    @posted = Snapshot { state: @caller.state(), model: @model }
  } else {
    expect @caller.state() == @posted.state
  }

  @unprinted.extend(news.signals)
  if @disk is not :hung { @report.append(replace(edit @unprinted, [])) }
  if @disk is :working and @on_disk.state != @posted.state { @on_disk = @posted }
}

fn Race.restart(edit self, stop: Stop, now: Duration, rows: [Runner]) {
  if stop is :quit {
    @caller.stop()
    @model.settle(:interrupted)
    @record()
  }

  if @on_disk.state != @posted.state or not @unprinted.is_empty() { @has_lost_a_save = true }
  @unprinted.clear()
  @replies.clear()

  // Nothing can tell a caller of a beep that's ahead of both its clock and its saved state.
  @ordered.retain(minute => minute * 1m <= now or minute < @on_disk.model.next)

  state = json.decode_saved<saved.State>(json.encode(@on_disk.state))
  @caller = Caller.restore(usual_day(), state, list_of(rows), now)
  @model = @on_disk.model
  @model.restart(rows, now)
}

fn Race.run_until(edit self, end: Duration) {
  while @model.now < end { @tick(@model.now.round_down(1s) + 1s) }
}

fn Race.rows_with(self, who: Who, row: Runner?) -> List<Runner> {
  var rows = @model.rows.filter(other => other.bib != who.name)
  if row is some(new) { rows.insert(min(Int(who), rows.size), new) }
  rows
}

fn Race.change_row(edit self, who: Who, row: Runner?) {
  rows = @rows_with(who, row)
  @caller.change_list(list_of(rows))
  @model.change_rows(rows)
}

// Whatever the model says, no other start is lost, and the report gets no row.
fn Race.swap(edit self, first: Str, second: Str) {
  @record()
  before = copy @caller.plan.starts
  @caller.swap(first, second)
  @model.swap(first, second)
  moved = before.filter(start => not @caller.plan.starts.has(start)).map(start => start.runner.bib)
  expect moved.is_empty() or moved == [first, second] or moved == [second, first]
  expect @model.signals.is_empty()
}

fn Race.fit_at(edit self, who: Who, minute: Int) {
  @caller.fit_latecomer_at(who.name, "{minute / 60}:{(minute % 60).zero_pad(2)}")
  @model.fit_latecomer_at(who.name, minute)
}

fn Race.take_step(edit self, step: Step) {
  now = @model.now
  match step {
    :run(seconds) => @run_until(now + Int(seconds) * 1s)
    :run_to_the_minute => @run_until(now.round_down(1m) + 1m)
    :stall(seconds, lateness) => @tick(now.round_up(1s) + Int(seconds) * 1s + lateness.time)
    :stall_to_a_minute(ahead, lateness) => @tick(now.round_down(1m) + ahead * 1m + lateness.time)
    :set_clock_back(seconds) => @tick(now - Int(seconds) * 1s)
    :hold => {
      @caller.hold()
      @model.hold()
    }
    :resume => {
      @caller.resume()
      @model.is_held = false
    }
    :late(who) => {
      @caller.fit_latecomer(who.name)
      @model.fit_latecomer(who.name)
    }
    :late_at(who, ahead) => @fit_at(who, now / 1m + ahead)
    :late_tomorrow(who, ahead) => @fit_at(who, (now + 23h + 58m) / 1m + ahead)
    :swap(first, second) => @swap(first.name, second.name)
    :absent(who) => {
      @caller.mark_absent(who.name)
      @model.mark_absent(who.name)
    }
    :left(who) => {
      @caller.mark_left(who.name)
      @model.mark_left(who.name)
    }
    :edit_row(who, is_blue, listed) =>
      @change_row(who, runner(who.name, if is_blue { "BLUE" } else { "RED" }, listed))
    :remove_row(who) => @change_row(who, none)
    :connect(beepers) => @beepers = beepers
    :set_disk(disk) => @disk = disk
    :restart(stop, seconds_later, removed) => {
      rows = @model.rows.filter(row => row.bib != removed?.name)
      @restart(stop, now + Int(seconds_later) * 1s, rows)
    }
    :edit_row_while_down(who, listed, seconds) =>
      @restart(:quit, now + Int(seconds) * 1s, @rows_with(who, runner(who.name, "BLUE", listed)))
  }

  @record()
  @compare()
}

fn Race.compare(self) {
  expect @caller.plan.starts == @model.starts
  expect (@caller.plan.next, @caller.plan.delay) == (@model.next, @model.delay)
  for who in Who.all {
    expect @caller.standing(who.name) == @model.standing(who.name)
  }

  for box in 1..=@model.rules.boxes {
    frame = @caller.frame(box)
    expect frame.is_held == @model.is_held
    expect frame.runners.map(shown => shown.bib)
      == @model.starts_at(@model.next + box - 1).map(start => start.runner.bib)
  }
}

fn in_order(signals: [Signal]) -> List<Signal> {
  signals.sorted_by(signal => (signal.start.minute, signal.start.runner.bib[..]))
}

// Whoever the report may have sent off is listed once, and not as absent unless a row says so.
fn Race.check_forest(self) {
  listed = results.standings(@on_disk.state, @model.now)
  for signal in @report {
    id = id_of(signal.start)
    own = listed.filter(standing => standing.start.runner.bib == id.bib)
    expect own.size == 1
    if not @report.any(other => other.outcome is :absent and id_of(other.start) == id) {
      expect own[0].status is :started | :unsure and own[0].start.minute >= id.minute
    }
  }
}

// Runs until everyone has started, and checks the report against the bells, without the model.
fn Race.finish(edit self) {
  for step in [Step.set_disk(:working), :resume] { @take_step(step) }
  while not @caller.plan.waiting_bibs().is_empty() { @take_step(:run_to_the_minute) }
  @take_step(:restart(:quit, 0, none))
  if not @has_lost_a_save { @check_forest() }

  signals = @report.filter(signal => signal.outcome is not :unscheduled | :absent | :left)
  for start in @caller.plan.starts { expect signals.any(signal => signal.start == start) }
  for signal in signals {
    if signal.outcome is :given { expect @rung.has(signal.start.minute) }
  }

  if @has_lost_a_save { return }
  expect signals.size == @caller.plan.starts.size
  for signal in signals {
    if signal.outcome.status == "MISSED" { expect not @rung.has(signal.start.minute) }
  }
}

test "whatever happens, the caller agrees with the model" (
  boxes: Few,
  interval: Few,
  beepers: Beepers,
  steps: List<Step>,
) {
  var race = Race(Rules { boxes, interval }, beepers)
  for step in steps { race.take_step(step) }
  race.finish()
}

// None of these may take a runner out of a box, lose an answer or repeat a row of the report.
type PlainStep = Step
  where it is :run(_)
    | :stall(_, _)
    | :set_clock_back(_)
    | :hold
    | :resume
    | :late(_)
    | :edit_row(_, _, _)
    | :remove_row(_)

fn Race.boxes(self) -> List<List<Runner>> {
  plan = @caller.plan
  List.filled_by(plan.rules.boxes, index => plan.runners_at(plan.next + index))
}

// This goes by the boxes, the beeps and the report, since the model could share a mistake.
test "whatever happens, the report matches the beeps and keeps the interval" (
  steps: List<PlainStep>,
) {
  var race = Race(Rules { boxes: 3, interval: 2 }, [:plays])
  for step in steps {
    (before, was_held, seen) = (race.boxes(), race.caller.is_held, race.beeps.size)
    race.take_step(step)
    stands_still = was_held or step is not :run(_) | :stall(_, _)
    if stands_still or step is :stall(_, :too_late) { expect race.beeps.size == seen }
    if stands_still {
      for index, box in race.boxes() { expect before[index].all(waiting => box.has(waiting)) }
    }
  }

  race.finish()
  reported = race.report.filter(signal => signal.outcome is not :unscheduled)
  expect reported.map(signal => signal.start)
    == race.caller.plan.starts.sorted_by(start => start.minute)
  for index, signal in reported {
    long_beeps =
      race.beeps.count(beep => beep.tone is :long and beep.due == signal.start.minute * 1m)
    expect long_beeps == if signal.outcome is :given { 1 } else { 0 }
    for earlier in reported[..index] {
      if earlier.start.runner.course == signal.start.runner.course {
        expect signal.start.minute - earlier.start.minute >= 2
      }
    }
  }
}

// Steps that are drawn freely seldom pile up on one runner, as these do.
const steps_for_one: List<Step> = [
  :absent(:a),
  :left(:a),
  :late(:a),
  :late_at(:a, 1),
  :late_at(:a, 2),
  :remove_row(:a),
  :edit_row(:a, true, 598),
  :edit_row(:a, true, 600),
  :edit_row(:a, false, 600),
  :edit_row(:a, true, 603),
  :edit_row(:a, true, 610),
  :stall_to_a_minute(1, :exact),
  :stall_to_a_minute(2, :too_late),
  :set_clock_back(70),
  :hold,
  :resume,
  :restart(:crash, 60, none),
]

test "whatever happens to one runner, the caller agrees with the model" (
  beeper: Beeper,
  picks: [u8; 30],
) {
  var race = Race(Rules { boxes: 1, interval: 2 }, [beeper])
  for pick in picks { race.take_step(steps_for_one[pick % steps_for_one.size]) }
  race.finish()
}

// The times 10:01 and 10:05 clash with c's and d's.
const steps_around_the_official: List<Step> = [
  :absent(:a),
  :left(:a),
  :swap(:a, :d),
  :late_at(:a, 1),
  :remove_row(:a),
  :edit_row(:a, true, 598),
  :edit_row(:a, false, 600),
  :edit_row(:a, true, 601),
  :edit_row(:a, true, 605),
  :edit_row(:a, true, 612),
  :edit_row_while_down(:a, 599, 0),
  :edit_row_while_down(:a, 603, 120),
  :stall_to_a_minute(1, :exact),
  :restart(:crash, 60, none),
]

// This goes by the report and the clock, since the model could share the caller's mistake.
test "whatever happens to a row, it doesn't overrule the official" (picks: [u8; 40]) {
  var race = Race(Rules { boxes: 1, interval: 2 }, [])
  var has_ruled = false, is_backdated = false
  for pick in picks {
    had_started = race.caller.standing("a")?.status == :started
    (seen, earlier) = (race.report.size, copy race.model.rows)
    race.take_step(steps_around_the_official[pick % steps_around_the_official.size])

    if race.model.rows.first_where(row => row.bib == "a") is some(row) and not earlier.has(row) {
      is_backdated = has_ruled and row.listed is some(listed) and listed * 1m <= race.model.now
    }

    for signal in race.report[seen..].filter(one => one.start.runner.bib == "a") {
      if had_started or is_backdated { expect signal.outcome is not :unscheduled }
      if signal.outcome is :absent | :left and signal.start.minute * 1m <= race.model.now {
        has_ruled = true
      }
    }
  }
}

// With an interval of 3, these clear c's clash, bring it back, and run into a passed start.
const steps_around_swaps: List<Step> = [
  :swap(:a, :b),
  :swap(:a, :d),
  :swap(:d, :b),
  :swap(:b, :c),
  :swap(:c, :a),
  :absent(:a),
  :late(:a),
  :late(:b),
  :late_at(:b, 3),
  :remove_row(:d),
  :edit_row(:d, true, 606),
  :edit_row(:a, false, 600),
  :edit_row(:b, true, 600),
  :edit_row(:b, false, 610),
  :stall(21, :exact),
  :stall_to_a_minute(1, :exact),
  :hold,
  :resume,
  :resume,
  :restart(:crash, 60, none),
]

test "whatever happens around swaps, the caller agrees with the model" (
  boxes: Few,
  interval: Few,
  picks: [u8; 30],
) {
  var race = Race(Rules { boxes, interval }, [:plays])
  for pick in picks {
    race.take_step(steps_around_swaps[pick % steps_around_swaps.size])
  }

  race.finish()
}

test "a restart at any point of a start leaves it reported, whatever the beeper and disk do" {
  var race = Race(Rules { boxes: 3, interval: 2 }, [each(Beeper.all)])
  race.take_step(:stall(88, :exact))
  race.take_step(:set_disk(each(Disk.all)))
  race.take_step(:run(each(1, 2, 4, 5)))
  race.take_step(:restart(each(Stop.all), each(-10, 0, 127), none))
  race.finish()
}
