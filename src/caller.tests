import ./helpers { list_of, runner, usual_day, usual_rules }
import ./start_list { Runner }

// Minute 600 is 10:00.
fn usual_rows() -> List<Runner> {
  [
    runner("a", "BLUE", 600),
    runner("b", "RED", 601),
    runner("c", "BLUE", 602),
    runner("d", "BLUE", 606),
  ]
}

fn usual_caller() -> Caller {
  Caller(usual_day(), usual_rules, list_of(usual_rows()), 590m)
}

// Ticks on each second up to `end`, with a beeper that plays everything, and returns the beeps.
fn Caller.run_until(edit self, end: Duration) -> List<Beep> {
  var played = List<Beep>()
  while @last_tick < end {
    beep = @tick(@last_tick.round_down(1s) + 1s, [1]) else continue
    if beep.tone is :long {
      @hear(Answer { beeper: 1, minute: beep.minute, was_played: true })
    }

    played.push(beep)
  }

  played
}

// Lists the signals so far as "bib@minute:outcome".
fn Caller.outcomes(self) -> Text {
  @news.signals
    .map(signal => "{signal.start.runner.bib}@{signal.start.minute}:{signal.outcome.name}")
    .join(" ")
}

// Returns what `where` would reply.
fn Caller.describe_standing(self, bib: Str) -> Text {
  var asked = copy self
  asked.tell_standing(bib)
  asked.news.notices.pop() else panic("it always replies")
}

test "each start has its countdown, and empty minutes are silent" {
  var caller = usual_caller()
  expect caller.run_until(610m).size == 4 * 6
  expect caller.outcomes() == "a@600:given b@601:given c@602:given d@606:given"
  expect caller.take_news().notices.is_empty()
}

test "a stall's beeps are flagged and never played, and later starts keep their times" {
  var caller = usual_caller()
  _ = caller.run_until(599m)
  expect caller.tick(601m + 251ms, [1]) is none
  expect caller.run_until(603m).all(beep => beep.minute == 602)
  expect caller.outcomes() == "a@600:stalled b@601:stalled c@602:given"
  expect caller.take_news().notices[0] == "MISSED start of bib a at 10:00: the caller was stalled"
}

test "a stall that ends on a minute gives that minute's signal alone" {
  var caller = usual_caller()
  expect caller.tick(601m + 100ms, [1])?.minute == 601
  caller.hear(Answer { beeper: 1, minute: 601, was_played: true })
  expect caller.outcomes() == "a@600:stalled b@601:given"
}

test "a start that no beeper confirms isn't reported as given" {
  var caller = usual_caller()
  _ = caller.tick(600m, [])
  _ = caller.tick(601m, [1])
  caller.hear(Answer { beeper: 1, minute: 601, was_played: false })
  _ = caller.tick(602m, [1])
  _ = caller.tick(606m, [1])
  caller.stop()
  expect caller.outcomes() == "a@600:no_beeper b@601:skipped c@602:no_answer d@606:interrupted"
}

test "a clock that's set back starts nobody twice" {
  var caller = usual_caller()
  _ = caller.run_until(600m + 30s)
  expect caller.tick(598m, [1]) is none
  expect caller.run_until(601m).size == 6
  expect caller.outcomes() == "a@600:given b@601:given"
  expect caller.take_news().notices
    == ["the clock has gone back: nothing that has passed is repeated"]
}

test "a restart repeats no start, even on a clock that has gone back" {
  var first = usual_caller()
  _ = first.run_until(600m)
  var caller = Caller.restore(usual_day(), first.state(), first.list, each(598m, 600m - 1ms, 600m))
  expect caller.run_until(601m).map(beep => beep.minute) == [601, 601, 601, 601, 601, 601]
  expect caller.outcomes() == "b@601:given"
}

test "a restart that knows of a hold, but not of its end, starts those runners again" {
  var first = usual_caller()
  _ = first.run_until(599m)
  first.hold()
  last_saved = first.state()
  first.resume()
  _ = first.run_until(600m)

  var second = Caller.restore(usual_day(), last_saved, first.list, 600m + 30s)
  second.resume()
  _ = second.run_until(601m)
  expect (first.outcomes(), second.outcomes()) == ("a@600:given", "a@601:given")
}

test "a runner who was due to be called while the caller was down counts as called" {
  var rows = usual_rows()
  rows[3].listed = 630
  caller = Caller.restore(usual_day(), usual_caller().state(), list_of(rows), 604m)
  expect caller.plan.upcoming("d") == 606
}

test "starts from before the caller began are flagged once" {
  var caller = Caller(usual_day(), usual_rules, list_of(usual_rows()), 601m)
  _ = caller.run_until(604m)
  expect caller.outcomes() == "a@600:unscheduled b@601:unscheduled c@602:given"
}

test "a clash is pointed out once, and flagged if it's never mended" {
  var caller = usual_caller(), rows = usual_rows()
  rows[3].listed = 603
  caller.change_list(list_of(rows))
  _ = caller.run_until(610m)
  expect caller.take_news().notices == [
    "the start list now has 4 runners",
    "bib d isn't scheduled: too close to another start on BLUE",
    "bib d no longer has a start",
    "MISSED start of bib d at 10:03: the time passed before the runner was scheduled",
  ]
}

test "a new time that passes unscheduled is flagged too" {
  var rows = usual_rows() + [runner("x", "BLUE", 580)]
  var caller = Caller(usual_day(), usual_rules, list_of(rows), 590m)
  rows[4].listed = 601
  caller.change_list(list_of(rows))
  _ = caller.run_until(601m)
  expect caller.outcomes() == "x@580:unscheduled a@600:given x@601:unscheduled b@601:given"
}

test "a hold is silent, and everyone then starts in their old order and spacing" {
  var caller = usual_caller()
  _ = caller.run_until(600m + 57s)
  caller.hold()
  expect caller.run_until(603m + 49s).is_empty()
  caller.resume()
  expect caller.run_until(615m).size == 3 * 6
  expect caller.outcomes() == "a@600:given b@604:given c@605:given d@609:given"
}

test "a second hold, or a resume with no hold, only says so" {
  var caller = usual_caller()
  _ = caller.take_news()
  caller.resume()
  expect caller.take_news() == News { notices: ["the start isn't held"] }

  caller.hold()
  _ = caller.take_news()
  caller.hold()
  expect caller.take_news() == News { notices: ["the start is already held"] }
}

test "a hold that ends in a minute's last ten seconds waits for the next one" {
  (end, first_start) = each((599m + 49s, 600), (599m + 50s, 601))
  var caller = usual_caller()
  _ = caller.run_until(599m)
  caller.hold()
  _ = caller.run_until(end)
  caller.resume()
  expect caller.plan.upcoming("a") == first_start
}

test "a row that a hold makes room for goes straight into its box" {
  var caller =
    Caller(usual_day(), usual_rules, list_of(usual_rows()[..2] + [runner("x", "BLUE", 601)]), 590m)
  _ = caller.run_until(600m + 20s)
  caller.hold()
  expect caller.frame(1).runners.map(shown => shown.bib) == ["b"]
  _ = caller.run_until(601m)
  expect caller.frame(1).runners.map(shown => shown.bib) == ["b", "x"]
}

test "the official is told where to send a runner" {
  var caller = usual_caller()
  _ = caller.run_until(600m + 20s)
  for bib in ["a", "a", "c", "z"] { caller.fit_latecomer(bib) }
  expect caller.take_news().notices == [
    "bib a is fitted in: called at 10:01, to start at 10:04",
    "bib a isn't late: called at 10:01, to start at 10:04",
    "bib c isn't late: go to box 2 now, and start at 10:02",
    "bib z isn't in the start list",
  ]
}

test "the official is told each runner's standing" {
  rows = usual_rows() + [runner("x", "RED", 580), runner("y", "RED")]
  var caller = Caller(usual_day(), usual_rules, list_of(rows), 590m)
  _ = caller.run_until(600m)
  _ = caller.tick(601m, each([], [1]))
  _ = caller.take_news()
  for bib in ["a", "b", "c", "d", "x", "y", "z"] { caller.tell_standing(bib) }
  expect caller.take_news() == News {
    notices: [
      "bib a: started, 10:00",
      "bib b: unsure, 10:01",
      "bib c: waiting, 10:02, in box 1",
      "bib d: waiting, 10:06, called at 10:03",
      "bib x: unsure, 09:40",
      "bib y has no start",
      "bib z isn't in the start list",
    ],
  }
}

test "a flagged time takes a corrected name, and outlasts a new time and its row" {
  row = runner("x", "RED", 580)
  renamed = Runner { ..row, name: "Xia" }
  var caller = Caller(usual_day(), usual_rules, list_of([row]), 590m)
  caller.change_list(list_of([renamed]))
  caller.change_list(list_of([runner("x", "BLUE", 620)]))
  expect caller.standing("x")?.status == :waiting
  caller.change_list(list_of([]))
  expect caller.standing("x")
    == Standing { start: Start { runner: renamed, minute: 580 }, status: :unsure }
}

test "an absent runner leaves their box, and a row that clashed with them is booked" {
  rows = usual_rows()[..2] + [runner("x", "BLUE", 601)]
  var caller = Caller(usual_day(), usual_rules, list_of(rows), 599m + 57s)
  caller.mark_absent("a")
  expect caller.frame(1).runners.is_empty()
  expect caller.run_until(610m).all(beep => beep.minute == 601)
  expect caller.outcomes() == "a@600:absent b@601:given x@601:given"
  expect caller.take_news().notices.last() == "bib a: absent, 10:00"
}

test "each absent strikes out one start, and the last to be struck out is shown" {
  var caller = usual_caller()
  _ = caller.run_until(600m)
  caller.fit_latecomer("a")
  for _ in 0..3 { caller.mark_absent("a") }
  expect caller.outcomes() == "a@600:given a@604:absent a@600:absent"
  expect caller.take_news().notices[1..] == [
    "bib a: started, 10:00",
    "bib a: absent, 10:00",
    "bib a: absent, 10:00 (unchanged, since every start is already struck out)",
  ]
}

test "a beeper's answer is still reported, but doesn't bring back a start that's struck out" {
  var caller = usual_caller()
  _ = caller.tick(600m, [1])
  caller.mark_absent("a")
  caller.hear(Answer { beeper: 1, minute: 600, was_played: true })
  expect caller.outcomes() == "a@600:absent a@600:given"
  expect caller.describe_standing("a") == "bib a: absent, 10:00"
}

test "an absent runner's row waits until its course or time changes" {
  row = runner("d", "BLUE", 606)
  var caller = usual_caller()
  caller.mark_absent("d")
  caller.change_list(list_of([]))
  caller.change_list(list_of([Runner { ..row, name: "Di" }]))
  expect caller.standing("d") is some(shown)
    and shown.status is :absent
    and shown.start.runner.name == "Di"

  changed = each(runner("d", "RED", 606), runner("d", "BLUE", 610))
  caller.change_list(list_of([changed]))
  expect caller.plan.upcoming("d") == changed.listed
  caller.change_list(list_of([row]))
  expect caller.describe_standing("d") == "bib d: waiting, 10:06, called at 10:03"
}

test "a passed start that's struck out keeps its distance, and only a new time to come is flagged" {
  (listed, standing) = each((595, "bib a: absent, 10:00"), (601, "bib a: unsure, 10:01"))
  var caller = Caller(usual_day(), usual_rules, list_of(usual_rows()[..1]), 599m)
  _ = caller.run_until(600m)
  caller.mark_absent("a")
  caller.change_list(list_of([runner("a", "BLUE", listed)]))
  expect caller.run_until(602m).is_empty()
  expect caller.describe_standing("a") == standing
}

test "left confirms an unsure runner, whatever the beeper then says, and no other runner" {
  var caller = usual_caller()
  _ = caller.tick(600m, [1])
  caller.mark_left("a")
  caller.hear(Answer { beeper: 1, minute: 600, was_played: false })
  expect caller.outcomes() == "a@600:left a@600:skipped"
  expect caller.take_news().notices[0] == "bib a: started, 10:00"

  for bib in ["a", "b", "z"] { caller.mark_left(bib) }
  expect caller.take_news() == News {
    notices: [
      "bib a: started, 10:00 (unchanged, since that's already confirmed)",
      "bib b: waiting, 10:01, in box 1 (unchanged, since that time hasn't passed)",
      "bib z isn't in the start list",
    ],
  }
}

test "an absent runner can't have left before their time, even in a hold" {
  (now, status) = each((600m - 1ms, "absent"), (600m, "started"))
  var caller = usual_caller()
  caller.mark_absent("a")
  caller.hold()
  _ = caller.tick(now, [1])
  caller.mark_left("a")
  expect caller.describe_standing("a") == "bib a: {status}, 10:00"
}

test "a runner who left in a minute that went to another is recorded, and not scheduled" {
  var rows = [runner("a", "BLUE", 600), runner("x", "BLUE", 600)]
  var caller = Caller(usual_day(), usual_rules, list_of(rows), 599m)
  caller.mark_absent("a")
  _ = caller.run_until(602m)
  caller.mark_left("a")
  rows[0].listed = 601
  caller.change_list(list_of(rows))
  expect caller.outcomes() == "a@600:absent x@600:given a@600:left"
  expect caller.describe_standing("a") == "bib a: started, 10:00"
  expect helpers.times(caller.plan) == "x@600"
}

test "a latecomer is given exactly the minute asked for, with no delay added, or told why not" {
  var caller = usual_caller()
  _ = caller.run_until(600m + 20s)
  caller.hold()
  caller.fit_latecomer_at("a", "10:30")
  _ = caller.run_until(602m + 20s)
  caller.resume()
  for time in ["10:61", "10:02", "10:05", "10:06", "10:30"] { caller.fit_latecomer_at("a", time) }
  caller.fit_latecomer_at("z", "10:30")
  expect caller.take_news().notices == [
    "the start is held",
    "bib a isn't fitted in: the start is held",
    "resumed: the start is 2 min behind the list",
    "bib a isn't fitted in: 10:61 isn't a start minute, such as 10:04",
    "bib a isn't fitted in: 10:02 on 2027-03-01 has passed, or is less than 10 s away",
    "bib a isn't fitted in: 10:05 is too close to another start on BLUE",
    "bib a is fitted in: called at 10:03, to start at 10:06",
    "bib a isn't late: called at 10:03, to start at 10:06",
    "bib z isn't in the start list",
  ]
}

test "a latecomer may go straight to the line, with 10 s to spare" {
  (now, standing) = each(
    (599m + 50s, "bib b: waiting, 10:00, in box 1"),
    (599m + 50s + 1ms, "bib b: absent, 10:01"),
  )
  var caller = Caller(usual_day(), usual_rules, list_of(usual_rows()), now)
  caller.mark_absent("b")
  caller.fit_latecomer_at("b", "10:00")
  expect caller.describe_standing("b") == standing
}

test "a swap trades a place in a box for a latecomer's minute, and a hold then delays both" {
  var caller = usual_caller()
  _ = caller.run_until(600m + 20s)
  caller.fit_latecomer("a")
  _ = caller.take_news()
  caller.swap("c", "a")
  expect caller.take_news() == News {
    notices: ["bib c: waiting, 10:04, called at 10:01", "bib a: waiting, 10:02, in box 2"],
    has_changed: true,
  }

  caller.hold()
  _ = caller.run_until(601m + 20s)
  caller.resume()
  _ = caller.run_until(610m)
  expect caller.outcomes() == "b@602:given a@603:given c@605:given d@607:given"
}

// Tries a swap that has to change nothing, and returns the reason that's given.
fn Caller.swap_refusal(edit self, first: Str, second: Str) -> Text? {
  before = @state()
  _ = @take_news()
  @swap(first, second)
  expect @state() == before and @news.signals.is_empty() and @news.notices.size == 1
  @news.notices[0].strip_prefix("not swapped: ")
}

test "a swap that can't be made says why, and changes nothing" {
  var caller = usual_caller()
  _ = caller.run_until(600m + 20s)
  expect caller.swap_refusal("c", "c") == "bib c is given twice"
  expect caller.swap_refusal("a", "c") == "bib a isn't waiting"
  expect caller.swap_refusal("c", "z") == "bib z isn't waiting"
  expect caller.swap_refusal("b", "d")
    == "bib d at 10:01 would be too close to another start on BLUE"
  caller.hold()
  expect caller.swap_refusal("c", "d") == "the start is held"
}

test "a swap needs 10 s to spare" {
  (first, second) = each(("a", "d"), ("d", "a"))
  var caller = Caller(usual_day(), usual_rules, list_of(usual_rows()), 599m + 50s)
  caller.swap(first, second)
  _ = caller.tick(599m + 50s + 1ms, [1])
  expect caller.swap_refusal(first, second) == "bib d starts in less than 10 s"
}

test "a runner in a box can't swap once their row has gone, or changed its course or time" {
  (first, second) = each(("a", "d"), ("d", "a"))
  row: List<Runner> = each([], [runner("a", "GREEN", 600)], [runner("a", "BLUE", 630)])
  var caller = Caller(usual_day(), usual_rules, list_of(usual_rows()), 598m)
  caller.change_list(list_of(row + usual_rows()[1..]))
  expect caller.swap_refusal(first, second)
    == "bib a is in a box for a row that has changed or gone"
}

test "a changed row replaces a swapped start until it's called, and the other runner keeps theirs" {
  (changed, times) = each((0, "b@601 c@602 d@600 a@630"), (3, "a@606 b@601 c@602 d@600"))
  var rows = usual_rows()
  var caller = Caller(usual_day(), usual_rules, list_of(rows), 598m)
  caller.swap("a", "d")
  rows[changed].listed = 630
  caller.change_list(list_of(rows))
  expect helpers.times(caller.plan) == times
}

test "a row is booked as soon as a swap clears its clash" {
  rows = [runner("a", "BLUE", 600), runner("b", "RED", 610), runner("x", "BLUE", 601)]
  var caller = Caller(usual_day(), usual_rules, list_of(rows), 590m)
  caller.swap("a", "b")
  expect helpers.times(caller.plan) == "a@610 b@600 x@601"
}

// Runner a was called for 10:02 on BLU, which the list has since corrected.
fn after_a_correction(now: Duration, others: List<Runner>) -> Caller {
  var caller = Caller(usual_day(), usual_rules, list_of([runner("a", "BLU", 602)]), 599m)
  _ = caller.run_until(now)
  caller.change_list(list_of([runner("a", "BLUE", 602)] + others))
  caller
}

test "a called runner whose course is corrected keeps a latecomer away on both courses" {
  var caller = after_a_correction(599m + 40s, [runner("d", each("BLU", "BLUE"))])
  caller.fit_latecomer("d")
  expect helpers.times(caller.plan) == "a@602 d@604"
}

test "that start keeps a row, a named minute and a swap away too, even once it has passed" {
  (now, course) = (each(599m + 40s, 602m + 20s), each("BLU", "BLUE"))
  rows = [runner("b", "RED", 603), runner("c", course, 610), runner("d", course, 603)]
  var caller = after_a_correction(now, rows)
  caller.fit_latecomer_at("d", "10:03")
  caller.swap("b", "c")
  expect helpers.times(caller.plan) == "a@602 b@603 c@610"
}

test "the second course is free again once the row goes, or is changed back" {
  row: List<Runner> = each([], [runner("a", "BLU", 602)])
  var caller = after_a_correction(599m + 40s, [runner("d", "BLUE", 603)])
  caller.change_list(list_of(row + [runner("d", "BLUE", 603)]))
  expect helpers.times(caller.plan) == "a@602 d@603"
}

test "a start that was booked before a correction stays, and can still swap within its minute" {
  var rows = [runner("a", "BLU", 602), runner("b", "RED", 603), runner("d", "BLUE", 603)]
  var caller = Caller(usual_day(), usual_rules, list_of(rows), 599m + 40s)
  rows[0].course = "BLUE"
  caller.change_list(list_of(rows))
  caller.swap("b", "d")
  expect helpers.times(caller.plan) == "a@602 b@603 d@603"
  expect caller.take_news().notices.last() == "bib d: waiting, 10:03, called at 10:00"
}

// Has the list read like this by `now`, whether or not the caller is down until then.
fn Caller.relist(edit self, now: Duration, rows: [Runner]) {
  is_restarted = each(false, true)
  if is_restarted {
    earlier = @take_news().signals
    self = Caller.restore(usual_day(), @state(), list_of(rows), now)
    @news.signals = earlier + @news.signals
  } else {
    _ = @tick(now, [1])
    @change_list(list_of(rows))
  }
}

test "an absent runner stays absent when the minute that they were given is written in the list" {
  rows = [runner("a", "BLUE", 600), runner("c", "RED", 690)]
  var caller = Caller(usual_day(), usual_rules, list_of(rows), 590m)
  is_swapped = each(true, false)
  if is_swapped {
    caller.swap("a", "c")
  } else {
    caller.mark_absent("c")
    caller.fit_latecomer_at("c", "10:00")
  }

  caller.relist(600m + 20s, rows)
  caller.mark_absent("c")
  exchanged = [runner("a", "BLUE", 690), runner("c", "RED", 600)]
  for now in [each(601m, 720m), 730m] { caller.relist(now, exchanged) }
  expect caller.describe_standing("c") == "bib c: absent, 10:00"
  expect not caller.outcomes().contains("unscheduled")
}

test "an absent runner stays absent when a mistyped time is corrected, even one that clashed" {
  other = runner("b", each("RED", "BLUE"), 658)
  var caller = Caller(usual_day(), usual_rules, list_of([runner("a", "BLUE", 600), other]), 599m)
  _ = caller.run_until(600m + 20s)
  caller.mark_absent("a")
  for (now, listed) in [(601m, 658), (602m, 598), (720m, 598)] {
    caller.relist(now, [runner("a", "BLUE", listed), other])
  }

  expect caller.describe_standing("a") == "bib a: absent, 10:00"
  expect not caller.outcomes().contains("unscheduled")
}

test "a runner who is known to have left stays started when a time that clashed passes" {
  (began, outcomes) =
    each((590m, "a@600:absent a@600:left"), (600m, "a@600:unscheduled a@600:absent a@600:left"))
  var rows = [runner("a", "B", 600), runner("b", "B", 610)]
  var caller = Caller(usual_day(), usual_rules, list_of(rows), began)
  caller.mark_absent("a")
  caller.relist(601m, rows)
  caller.mark_left("a")
  rows[0].listed = 610
  for now in [602m, 611m] { caller.relist(now, rows) }
  expect caller.describe_standing("a") == "bib a: started, 10:00"
  expect caller.outcomes().words().filter(one => one.starts_with("a@")).join(" ") == outcomes
}

test "an absent runner's new time that clashes is still flagged, if it was listed beforehand" {
  rows = [runner("a", "BLUE", 610), runner("b", "BLUE", 610)]
  var caller = Caller(usual_day(), usual_rules, list_of([runner("a", "BLUE", 600), rows[1]]), 600m)
  caller.mark_absent("a")
  for now in [602m, 611m] { caller.relist(now, rows) }
  expect caller.describe_standing("a") == "bib a: unsure, 10:10"
}

test "a latecomer isn't given a minute that's days away" {
  (now, time, reason) = each(
    (590m, "34:05", "is 24 hours or more away"),
    (590m, "99:00", "is 24 hours or more away"),
    (590m, "33:50", "is 24 hours or more away"),
    (0s, "24:00", "is 24 hours or more away"),
    (-1ms, "48:00", "is 48:00 or later"),
  )
  var caller = Caller(usual_day(), usual_rules, list_of([runner("d", "BLUE")]), now)
  before = caller.state()
  _ = caller.take_news()
  caller.fit_latecomer_at("d", time)
  expect caller.take_news() == News { notices: ["bib d isn't fitted in: {time} {reason}"] }
  expect caller.state() == before
}

test "a latecomer can have any minute short of that" {
  (now, time) = each((590m, "33:49"), (590m + 1ms, "33:50"), (-1ms, "47:59"), (30h, "48:00"))
  var caller = Caller(usual_day(), usual_rules, list_of([runner("d", "BLUE")]), now)
  caller.fit_latecomer_at("d", time)
  expect caller.plan.upcoming("d") == usual_day().read_minute(time)
}

test "a course that's full for 24 hours takes no latecomer" {
  (listed, reply) = each(
    (1029, "bib d is fitted in: called at 09:46, to start at 09:49"),
    (1030, "bib d isn't fitted in: the first vacant minute on BLUE is 24 hours or more away"),
  )
  rows = [runner("a", "BLUE", listed), runner("b", "RED", 99 * 60), runner("d", "BLUE")]
  var caller = Caller(usual_day(), Rules { boxes: 3, interval: 1000 }, list_of(rows), 590m)
  caller.fit_latecomer("d")
  expect caller.take_news().notices == [reply]
  expect caller.plan.upcoming("b") == 99 * 60
}
