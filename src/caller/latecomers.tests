import /src/helpers { list_of, runner, usual_day, usual_rules }

test "the official is told where to send a runner" {
  var caller = usual_caller()
  _ = caller.run_until(600m + 20s)
  for bib in ["a", "a", "c", "z"] { caller.fit_latecomer(bib) }
  expect caller.take_news().notices == [
    "bib a is fitted in: called at 10:01, to start at 10:04",
    "bib a isn't late: called at 10:01, to start at 10:04",
    "bib c isn't late: go to box 2 now, and start at 10:02",
    "bib z isn't in the start list",
  ]
}

test "a latecomer is given exactly the minute asked for, with no delay added, or told why not" {
  var caller = usual_caller()
  _ = caller.run_until(600m + 20s)
  caller.hold()
  caller.fit_latecomer_at("a", "10:30")
  _ = caller.run_until(602m + 20s)
  caller.resume()
  for time in ["10:61", "10:02", "10:05", "10:06", "10:30"] { caller.fit_latecomer_at("a", time) }
  caller.fit_latecomer_at("z", "10:30")
  expect caller.take_news().notices == [
    "the start is held",
    "bib a isn't fitted in: the start is held",
    "resumed: the start is 2 min behind the list",
    "bib a isn't fitted in: 10:61 isn't a start minute, such as 10:04",
    "bib a isn't fitted in: 10:02 on 2027-03-01 has passed, or is less than 10 s away",
    "bib a isn't fitted in: 10:05 is too close to another start on BLUE",
    "bib a is fitted in: called at 10:03, to start at 10:06",
    "bib a isn't late: called at 10:03, to start at 10:06",
    "bib z isn't in the start list",
  ]
}

test "a latecomer may go straight to the line, with 10 s to spare" {
  (now, standing) = each(
    (599m + 50s, "bib b: waiting, 10:00, in box 1"),
    (599m + 50s + 1ms, "bib b: absent, 10:01"),
  )
  var caller = Caller(usual_day(), usual_rules, list_of(usual_rows()), now)
  caller.mark_absent("b")
  caller.fit_latecomer_at("b", "10:00")
  expect caller.describe_standing("b") == standing
}

test "a latecomer isn't given a minute that's days away" {
  (now, time, reason) = each(
    (590m, "34:05", "is 24 hours or more away"),
    (590m, "99:00", "is 24 hours or more away"),
    (590m, "33:50", "is 24 hours or more away"),
    (0s, "24:00", "is 24 hours or more away"),
    (-1ms, "48:00", "is 48:00 or later"),
  )
  var caller = Caller(usual_day(), usual_rules, list_of([runner("d", "BLUE")]), now)
  before = caller.state()
  _ = caller.take_news()
  caller.fit_latecomer_at("d", time)
  expect caller.take_news() == News { notices: ["bib d isn't fitted in: {time} {reason}"] }
  expect caller.state() == before
}

test "a latecomer can have any minute short of that" {
  (now, time) = each((590m, "33:49"), (590m + 1ms, "33:50"), (-1ms, "47:59"), (30h, "48:00"))
  var caller = Caller(usual_day(), usual_rules, list_of([runner("d", "BLUE")]), now)
  caller.fit_latecomer_at("d", time)
  expect caller.plan.upcoming("d") == usual_day().read_minute(time)
}

test "a course that's full for 24 hours takes no latecomer" {
  (listed, reply) = each(
    (1029, "bib d is fitted in: called at 09:46, to start at 09:49"),
    (1030, "bib d isn't fitted in: the first vacant minute on BLUE is 24 hours or more away"),
  )
  rows = [runner("a", "BLUE", listed), runner("b", "RED", 99 * 60), runner("d", "BLUE")]
  var caller = Caller(usual_day(), Rules { boxes: 3, interval: 1000 }, list_of(rows), 590m)
  caller.fit_latecomer("d")
  expect caller.take_news().notices == [reply]
  expect caller.plan.upcoming("b") == 99 * 60
}
