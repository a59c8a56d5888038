// A slow, plain start line, written from NOTES.md. It moves a minute at a time, and shares no code
// with the caller.
import ./countdown { Beep }
import ./ledger { Standing }
import ./race_day { Minute }
import ./schedule { Rules, Start }
import ./signals { Answer, Outcome, Signal }
import ./start_list { Runner }

// `latest` is the latest time that the clock has shown. `beeped` has the starts whose beep the
// `asked` beepers haven't answered, and `signals` are those not yet compared. `passed` has each
// start that has passed or been flagged, and what became of it, until it goes to `struck`.
// `ruled_on` has the bibs with a passed start that the official has struck out or confirmed, and
// `foreseen` the rows that were last seen with a time to come, and no start.
pub data Model {
  rules: Rules,
  rows: List<Runner>,
  next: Minute,
  now: Duration,
  latest: Duration,
  starts: List<Start> = [],
  delay: Minute = 0,
  is_held: Bool = false,
  flagged: List<Text> = [],
  beeped: List<Start> = [],
  asked: List<Int> = [],
  signals: List<Signal> = [],
  passed: List<Standing> = [],
  struck: List<Start> = [],
  set_aside: List<Runner> = [],
  ruled_on: List<Text> = [],
  foreseen: List<Runner> = [],
}

pub fn Model.new(rules: Rules, rows: [Runner], now: Duration) -> Model {
  var model = Model { rules, rows, next: now / 1m + 1, now, latest: now }
  model.follow_rows()
  model
}

pub fn Model.starts_at(self, minute: Int) -> List<Start> {
  @starts.filter(start => start.minute == minute)
}

fn Model.is_waiting(self, bib: Str) -> Bool {
  @starts.any(start => start.runner.bib == bib and start.minute >= @next)
}

// Only a start that has been called can differ from its row.
fn Model.clashes(self, start: Start, course: Str, minute: Int) -> Bool {
  entries = @rows.filter(row => row.bib == start.runner.bib) + [start.runner]
  entries.any(entry => entry.course == course) and (start.minute - minute).abs() < @rules.interval
}

fn Model.is_vacant(self, course: Str, minute: Int) -> Bool {
  not @starts.any(start => @clashes(start, course, minute))
}

fn Model.report(edit self, starts: [Start], outcome: Outcome) {
  for start in starts { @signals.push(Signal { start, outcome }) }
  for edit one in @passed {
    if outcome is :given and starts.any(start => is_same(start, one.start)) {
      one.status = :started
    }
  }
}

fn is_same(a: Start, b: Start) -> Bool { a.runner.bib == b.runner.bib and a.minute == b.minute }

// A time that's flagged twice is still one start.
fn Model.pass(edit self, starts: [Start]) {
  for start in starts {
    if edit @passed.first_where(one => is_same(one.start, start)) is some(known) {
      known.start = start
    } else {
      @passed.push(Standing { start, status: :unsure })
    }
  }
}

pub fn Model.standing(self, bib: Str) -> Standing? {
  for start in @starts {
    if start.runner.bib == bib and start.minute >= @next {
      return Standing { start, status: :waiting }
    }
  }

  own = @passed.filter(one => one.start.runner.bib == bib)
  if own.max_by(one => one.start.minute) is some(latest) { return latest }
  Standing { start: try @struck.last_where(start => start.runner.bib == bib), status: :absent }
}

pub fn Model.mark_absent(edit self, bib: Str) {
  Standing { start, status } = @standing(bib) else return
  if status is :absent { return }
  if status is :waiting {
    @starts.retain(other => other != start)
  } else {
    @passed.retain(one => one.start != start)
    @ruled_on.push(bib)
  }

  @struck.push(start)
  @report([start], :absent)
  if @set_aside.all(row => row.bib != bib) {
    @set_aside.push(@rows.first_where(row => row.bib == bib) else start.runner)
  }

  @follow_rows()
}

pub fn Model.mark_left(edit self, bib: Str) {
  Standing { start, status } = @standing(bib) else return
  if status is :unsure or (status is :absent and start.minute * 1m <= @now) {
    @passed.retain(one => one.start != start)
    @passed.push(Standing { start, status: :started })
    @report([start], :left)
    @ruled_on.push(bib)
  }
}

fn Model.has_had_a_start(self, bib: Str) -> Bool {
  @starts.any(start => start.runner.bib == bib and @passed.any(one => is_same(one.start, start)))
    or @passed.any(one => one.start.runner.bib == bib and one.status is :started)
}

// Names never change in these races, so a row is unchanged if it equals the start's runner.
fn Model.follow_rows(edit self) {
  @starts = @starts.filter(start => start.minute < @next + @rules.boxes or @rows.has(start.runner))
  foreseen = replace(edit @foreseen, [])
  for row in copy @rows {
    @set_aside.retain(was => was.bib != row.bib or was == row)
    listed = row.listed else continue
    if listed + @delay >= @next { @flagged.retain(bib => bib != row.bib) }
    if @set_aside.has(row) { continue }
    if @is_waiting(row.bib) or @starts.any(start => start.runner == row) { continue }

    start = Start { runner: row, minute: listed + @delay }
    if start.minute >= @next {
      if @is_vacant(row.course, start.minute) { @starts.push(start) } else { @foreseen.push(row) }
    } else if not @flagged.has(row.bib) and not @has_had_a_start(row.bib) {
      is_backdated = not foreseen.any(was => was.bib == row.bib and was.listed == listed)
      if is_backdated and @ruled_on.has(row.bib) { continue }
      @flagged.push(row.bib)
      @pass([start])
      @report([start], :unscheduled)
    }
  }
}

pub fn Model.change_rows(edit self, rows: [Runner]) {
  @rows = rows
  @follow_rows()
}

pub fn Model.fit_latecomer(edit self, bib: Str) {
  row = @rows.first_where(row => row.bib == bib) else return
  if @is_waiting(bib) { return }
  var minute = @next + @rules.boxes
  while not @is_vacant(row.course, minute) { minute += 1 }
  if not @is_days_away(minute) { @starts.push(Start { runner: row, minute }) }
}

fn Model.is_days_away(self, minute: Int) -> Bool {
  if @now < 0s { minute * 1m >= 48h } else { minute * 1m - @now >= 24h }
}

pub fn Model.fit_latecomer_at(edit self, bib: Str, minute: Minute) {
  row = @rows.first_where(row => row.bib == bib) else return
  if @is_held or @is_waiting(bib) or minute < @next or minute * 1m - @now < 10s { return }
  if @is_days_away(minute) { return }
  if @is_vacant(row.course, minute) { @starts.push(Start { runner: row, minute }) }
}

pub fn Model.swap(edit self, first: Str, second: Str) {
  if @is_held or first == second { return }
  a = @starts.find_where(start => start.runner.bib == first and start.minute >= @next) else return
  b = @starts.find_where(start => start.runner.bib == second and start.minute >= @next) else return
  for start in [@starts[a], @starts[b]] {
    if start.minute * 1m - @now < 10s or not @rows.has(start.runner) { return }
  }

  var swapped = copy @starts
  swapped[a].minute = @starts[b].minute
  swapped[b].minute = @starts[a].minute
  for at, start in swapped {
    if start == @starts[at] { continue }
    for other in swapped {
      if other != start and @clashes(other, start.runner.course, start.minute) { return }
    }
  }

  @starts = swapped
  @follow_rows()
}

pub fn Model.hold(edit self) {
  @is_held = true
  @stand_still()
  @follow_rows()
}

fn Model.stand_still(edit self) {
  while @next * 1m <= @now + 10s {
    if @starts.any(start => @next <= start.minute <= @next + @rules.boxes) {
      for edit start in @starts {
        if start.minute >= @next { start.minute += 1 }
      }

      @delay += 1
    }

    @next += 1
  }
}

// Returns the beep that should sound.
pub fn Model.tick(edit self, now: Duration, beepers: [Int]) -> Beep? {
  if @beeped.any(start => now >= start.minute * 1m + 3s) { @settle(:no_answer) }

  @now = now
  beep = @beep_due()
  @latest = max(@latest, now)

  first = @next
  if @is_held { @stand_still() }
  while @next * 1m <= now {
    @pass(@starts_at(@next))
    if beep?.minute == @next {
      (@beeped, @asked) = (@starts_at(@next), copy beepers)
      if beepers.is_empty() { @settle(:no_beeper) }
    } else {
      @report(@starts_at(@next), :stalled)
    }

    @next += 1
  }

  if @next != first { @follow_rows() }
  beep
}

fn Model.beep_due(self) -> Beep? {
  if @is_held { return none }
  for start in @starts {
    for seconds_left in 0..=5 {
      due = start.minute * 1m - seconds_left * 1s
      if start.minute >= @next and @latest < due <= @now <= due + 250ms {
        return Beep {
          minute: start.minute,
          due,
          tone: if seconds_left == 0 { :long } else { :short },
        }
      }
    }
  }

  none
}

pub fn Model.hear(edit self, answer: Answer) {
  if not @asked.has(answer.beeper) or @beeped.any(start => start.minute != answer.minute) { return }
  @asked.retain(beeper => beeper != answer.beeper)
  if answer.was_played { @settle(:given) } else if @asked.is_empty() { @settle(:skipped) }
}

pub fn Model.settle(edit self, outcome: Outcome) {
  @report(replace(edit @beeped, []), outcome)
  @asked.clear()
}

// Call this on the model as it was at the last save.
pub fn Model.restart(edit self, rows: [Runner], now: Duration) {
  (@now, @latest) = (now, now)
  @settle(:interrupted)

  first = @next
  if @is_held { @stand_still() }
  while @next * 1m <= now {
    @pass(@starts_at(@next))
    @report(@starts_at(@next), if @next == first { :interrupted } else { :not_running })
    @next += 1
  }

  @change_rows(rows)
}
