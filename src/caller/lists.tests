import /src/helpers { list_of, runner, usual_day, usual_rules }
import /src/start_list { Runner }

// Has the list read like this by `now`, whether or not the caller is down until then.
fn Caller.relist(edit self, now: Duration, rows: [Runner]) {
  is_restarted = each(false, true)
  if is_restarted {
    earlier = @take_news().signals
    self = Caller.restore(usual_day(), @state(), list_of(rows), now)
    @news.signals = earlier + @news.signals
  } else {
    _ = @tick(now, [1])
    @change_list(list_of(rows))
  }
}

// Runner a was called for 10:02 on BLU, which the list has since corrected.
fn after_a_correction(now: Duration, others: List<Runner>) -> Caller {
  var caller = Caller(usual_day(), usual_rules, list_of([runner("a", "BLU", 602)]), 599m)
  _ = caller.run_until(now)
  caller.change_list(list_of([runner("a", "BLUE", 602)] + others))
  caller
}

test "starts from before the caller began are flagged once" {
  var caller = Caller(usual_day(), usual_rules, list_of(usual_rows()), 601m)
  _ = caller.run_until(604m)
  expect caller.outcomes() == "a@600:unscheduled b@601:unscheduled c@602:given"
}

test "a clash is pointed out once, and flagged if it's never mended" {
  var caller = usual_caller(), rows = usual_rows()
  rows[3].listed = 603
  caller.change_list(list_of(rows))
  _ = caller.run_until(610m)
  expect caller.take_news().notices == [
    "the start list now has 4 runners",
    "bib d isn't scheduled: too close to another start on BLUE",
    "bib d no longer has a start",
    "MISSED start of bib d at 10:03: the time passed before the runner was scheduled",
  ]
}

test "a new time that passes unscheduled is flagged too" {
  var rows = usual_rows() + [runner("x", "BLUE", 580)]
  var caller = Caller(usual_day(), usual_rules, list_of(rows), 590m)
  rows[4].listed = 601
  caller.change_list(list_of(rows))
  _ = caller.run_until(601m)
  expect caller.outcomes() == "x@580:unscheduled a@600:given x@601:unscheduled b@601:given"
}

test "a flagged time takes a corrected name, and outlasts a new time and its row" {
  row = runner("x", "RED", 580)
  renamed = Runner { ..row, name: "Xia" }
  var caller = Caller(usual_day(), usual_rules, list_of([row]), 590m)
  caller.change_list(list_of([renamed]))
  caller.change_list(list_of([runner("x", "BLUE", 620)]))
  expect caller.standing("x")?.status == :waiting
  caller.change_list(list_of([]))
  expect caller.standing("x")
    == Standing { start: Start { runner: renamed, minute: 580 }, status: :unsure }
}

test "a passed start that's struck out keeps its distance, and only a new time to come is flagged" {
  (listed, standing) = each((595, "bib a: absent, 10:00"), (601, "bib a: unsure, 10:01"))
  var caller = Caller(usual_day(), usual_rules, list_of(usual_rows()[..1]), 599m)
  _ = caller.run_until(600m)
  caller.mark_absent("a")
  caller.change_list(list_of([runner("a", "BLUE", listed)]))
  expect caller.run_until(602m).is_empty()
  expect caller.describe_standing("a") == standing
}

test "an absent runner stays absent when the minute that they were given is written in the list" {
  rows = [runner("a", "BLUE", 600), runner("c", "RED", 690)]
  var caller = Caller(usual_day(), usual_rules, list_of(rows), 590m)
  is_swapped = each(true, false)
  if is_swapped {
    caller.swap("a", "c")
  } else {
    caller.mark_absent("c")
    caller.fit_latecomer_at("c", "10:00")
  }

  caller.relist(600m + 20s, rows)
  caller.mark_absent("c")
  exchanged = [runner("a", "BLUE", 690), runner("c", "RED", 600)]
  for now in [each(601m, 720m), 730m] { caller.relist(now, exchanged) }
  expect caller.describe_standing("c") == "bib c: absent, 10:00"
  expect not caller.outcomes().contains("unscheduled")
}

test "an absent runner stays absent when a mistyped time is corrected, even one that clashed" {
  other = runner("b", each("RED", "BLUE"), 658)
  var caller = Caller(usual_day(), usual_rules, list_of([runner("a", "BLUE", 600), other]), 599m)
  _ = caller.run_until(600m + 20s)
  caller.mark_absent("a")
  for (now, listed) in [(601m, 658), (602m, 598), (720m, 598)] {
    caller.relist(now, [runner("a", "BLUE", listed), other])
  }

  expect caller.describe_standing("a") == "bib a: absent, 10:00"
  expect not caller.outcomes().contains("unscheduled")
}

test "a runner who is known to have left stays started when a time that clashed passes" {
  (began, outcomes) =
    each((590m, "a@600:absent a@600:left"), (600m, "a@600:unscheduled a@600:absent a@600:left"))
  var rows = [runner("a", "B", 600), runner("b", "B", 610)]
  var caller = Caller(usual_day(), usual_rules, list_of(rows), began)
  caller.mark_absent("a")
  caller.relist(601m, rows)
  caller.mark_left("a")
  rows[0].listed = 610
  for now in [602m, 611m] { caller.relist(now, rows) }
  expect caller.describe_standing("a") == "bib a: started, 10:00"
  expect caller.outcomes().words().filter(one => one.starts_with("a@")).join(" ") == outcomes
}

test "an absent runner's new time that clashes is still flagged, if it was listed beforehand" {
  rows = [runner("a", "BLUE", 610), runner("b", "BLUE", 610)]
  var caller = Caller(usual_day(), usual_rules, list_of([runner("a", "BLUE", 600), rows[1]]), 600m)
  caller.mark_absent("a")
  for now in [602m, 611m] { caller.relist(now, rows) }
  expect caller.describe_standing("a") == "bib a: unsure, 10:10"
}

test "a called runner whose course is corrected keeps a latecomer away on both courses" {
  var caller = after_a_correction(599m + 40s, [runner("d", each("BLU", "BLUE"))])
  caller.fit_latecomer("d")
  expect helpers.times(caller.plan) == "a@602 d@604"
}

test "that start keeps a row, a named minute and a swap away too, even once it has passed" {
  (now, course) = (each(599m + 40s, 602m + 20s), each("BLU", "BLUE"))
  rows = [runner("b", "RED", 603), runner("c", course, 610), runner("d", course, 603)]
  var caller = after_a_correction(now, rows)
  caller.fit_latecomer_at("d", "10:03")
  caller.swap("b", "c")
  expect helpers.times(caller.plan) == "a@602 b@603 c@610"
}

test "the second course is free again once the row goes, or is changed back" {
  row: List<Runner> = each([], [runner("a", "BLU", 602)])
  var caller = after_a_correction(599m + 40s, [runner("d", "BLUE", 603)])
  caller.change_list(list_of(row + [runner("d", "BLUE", 603)]))
  expect helpers.times(caller.plan) == "a@602 d@603"
}

test "a start that was booked before a correction stays, and can still swap within its minute" {
  var rows = [runner("a", "BLU", 602), runner("b", "RED", 603), runner("d", "BLUE", 603)]
  var caller = Caller(usual_day(), usual_rules, list_of(rows), 599m + 40s)
  rows[0].course = "BLUE"
  caller.change_list(list_of(rows))
  caller.swap("b", "d")
  expect helpers.times(caller.plan) == "a@602 b@603 d@603"
  expect caller.take_news().notices.last() == "bib d: waiting, 10:03, called at 10:00"
}
