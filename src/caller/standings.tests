import /src/helpers { list_of, runner, usual_day, usual_rules }
import /src/start_list { Runner }

test "the official is told each runner's standing" {
  rows = usual_rows() + [runner("x", "RED", 580), runner("y", "RED")]
  var caller = Caller(usual_day(), usual_rules, list_of(rows), 590m)
  _ = caller.run_until(600m)
  _ = caller.tick(601m, each([], [1]))
  _ = caller.take_news()
  for bib in ["a", "b", "c", "d", "x", "y", "z"] { caller.tell_standing(bib) }
  expect caller.take_news() == News {
    notices: [
      "bib a: started, 10:00",
      "bib b: unsure, 10:01",
      "bib c: waiting, 10:02, in box 1",
      "bib d: waiting, 10:06, called at 10:03",
      "bib x: unsure, 09:40",
      "bib y has no start",
      "bib z isn't in the start list",
    ],
  }
}

test "an absent runner leaves their box, and a row that clashed with them is booked" {
  rows = usual_rows()[..2] + [runner("x", "BLUE", 601)]
  var caller = Caller(usual_day(), usual_rules, list_of(rows), 599m + 57s)
  caller.mark_absent("a")
  expect caller.frame(1).runners.is_empty()
  expect caller.run_until(610m).all(beep => beep.minute == 601)
  expect caller.outcomes() == "a@600:absent b@601:given x@601:given"
  expect caller.take_news().notices.last() == "bib a: absent, 10:00"
}

test "each absent strikes out one start, and the last to be struck out is shown" {
  var caller = usual_caller()
  _ = caller.run_until(600m)
  caller.fit_latecomer("a")
  for _ in 0..3 { caller.mark_absent("a") }
  expect caller.outcomes() == "a@600:given a@604:absent a@600:absent"
  expect caller.take_news().notices[1..] == [
    "bib a: started, 10:00",
    "bib a: absent, 10:00",
    "bib a: absent, 10:00 (unchanged, since every start is already struck out)",
  ]
}

test "a beeper's answer is still reported, but doesn't bring back a start that's struck out" {
  var caller = usual_caller()
  _ = caller.tick(600m, [1])
  caller.mark_absent("a")
  caller.hear(Answer { beeper: 1, minute: 600, was_played: true })
  expect caller.outcomes() == "a@600:absent a@600:given"
  expect caller.describe_standing("a") == "bib a: absent, 10:00"
}

test "an absent runner's row waits until its course or time changes" {
  row = runner("d", "BLUE", 606)
  var caller = usual_caller()
  caller.mark_absent("d")
  caller.change_list(list_of([]))
  caller.change_list(list_of([Runner { ..row, name: "Di" }]))
  expect caller.standing("d") is some(shown)
    and shown.status is :absent
    and shown.start.runner.name == "Di"

  changed = each(runner("d", "RED", 606), runner("d", "BLUE", 610))
  caller.change_list(list_of([changed]))
  expect caller.plan.upcoming("d") == changed.listed
  caller.change_list(list_of([row]))
  expect caller.describe_standing("d") == "bib d: waiting, 10:06, called at 10:03"
}

test "left confirms an unsure runner, whatever the beeper then says, and no other runner" {
  var caller = usual_caller()
  _ = caller.tick(600m, [1])
  caller.mark_left("a")
  caller.hear(Answer { beeper: 1, minute: 600, was_played: false })
  expect caller.outcomes() == "a@600:left a@600:skipped"
  expect caller.take_news().notices[0] == "bib a: started, 10:00"

  for bib in ["a", "b", "z"] { caller.mark_left(bib) }
  expect caller.take_news() == News {
    notices: [
      "bib a: started, 10:00 (unchanged, since that's already confirmed)",
      "bib b: waiting, 10:01, in box 1 (unchanged, since that time hasn't passed)",
      "bib z isn't in the start list",
    ],
  }
}

test "an absent runner can't have left before their time, even in a hold" {
  (now, status) = each((600m - 1ms, "absent"), (600m, "started"))
  var caller = usual_caller()
  caller.mark_absent("a")
  caller.hold()
  _ = caller.tick(now, [1])
  caller.mark_left("a")
  expect caller.describe_standing("a") == "bib a: {status}, 10:00"
}

test "a runner who left in a minute that went to another is recorded, and not scheduled" {
  var rows = [runner("a", "BLUE", 600), runner("x", "BLUE", 600)]
  var caller = Caller(usual_day(), usual_rules, list_of(rows), 599m)
  caller.mark_absent("a")
  _ = caller.run_until(602m)
  caller.mark_left("a")
  rows[0].listed = 601
  caller.change_list(list_of(rows))
  expect caller.outcomes() == "a@600:absent x@600:given a@600:left"
  expect caller.describe_standing("a") == "bib a: started, 10:00"
  expect helpers.times(caller.plan) == "x@600"
}
