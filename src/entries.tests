import ./helpers { list_of, runner, times, usual_rules }

// Runner a is in the last box, and b is the next to be called.
fn usual_rows() -> List<Runner> {
  [runner("a", "blue", 12), runner("b", "red", 13), runner("c", "blue", 20)]
}

fn usual_plan() -> Schedule {
  var plan = Schedule(usual_rules, 10)
  expect refusals(edit plan, usual_rows()).is_empty()
  expect times(plan) == "a@12 b@13 c@20"
  plan
}

fn refusals(edit plan: Schedule, rows: [Runner]) -> List<(Text, Refusal)> {
  apply(edit plan, list_of(rows)).map(row => (row.runner.bib, row.refusal))
}

test "a runner is moved only if they haven't been called" {
  var plan = usual_plan()
  rows = [runner("a", "blue", 30), runner("b", "red", 30)]
  expect refusals(edit plan, rows) == [("a", :already_waiting(12))]
  expect times(plan) == "a@12 b@30"

  _ = plan.advance_to(13)
  expect refusals(edit plan, rows).is_empty()
  expect times(plan) == "a@12 b@30 a@30"
}

test "a runner is withdrawn only if they haven't been called" {
  var plan = usual_plan()
  expect refusals(edit plan, []).is_empty()
  expect times(plan) == "a@12"
}

test "a name is corrected even in a box" {
  var plan = usual_plan(), rows = usual_rows()
  rows[0].name = "Ann"
  expect refusals(edit plan, rows).is_empty()
  expect plan.runners_at(12)[0].name == "Ann"
}

test "bibs that are dealt out again move nobody out of their box" {
  var plan = usual_plan()
  rows = [
    Runner { bib: "a", name: "Zed", course: "green", listed: 60 },
    Runner { ..usual_rows()[0], bib: "b" },
  ]
  _ = refusals(edit plan, rows)
  expect plan.runners_at(12) == [usual_rows()[0]]
}

test "a new row that clashes waits until the clash is mended" {
  var plan = usual_plan(), rows = usual_rows()
  rows.insert(0, runner("x", "blue", 21))
  expect refusals(edit plan, rows) == [("x", :too_close)]

  rows[3].listed = 23
  expect refusals(edit plan, rows).is_empty()
  expect times(plan) == "a@12 b@13 x@21 c@23"
}

test "two runners can swap their times" {
  var plan = Schedule(usual_rules, 10)
  expect refusals(edit plan, [runner("a", "blue", 20), runner("b", "blue", 22)]).is_empty()
  expect refusals(edit plan, [runner("a", "blue", 22), runner("b", "blue", 20)]).is_empty()
  expect times(plan) == "a@22 b@20"
}

test "a latecomer keeps their new minute when the list is read again" {
  var plan = usual_plan()
  _ = plan.advance_to(13)
  expect plan.fit(usual_rows()[0], list_of(usual_rows()), 99) == 16
  expect refusals(edit plan, usual_rows()).is_empty()
  expect times(plan) == "a@12 b@13 c@20 a@16"
}

test "a row that's added after a hold is delayed like the others" {
  var plan = usual_plan()
  plan.hold_until(15)
  expect refusals(edit plan, usual_rows() + [runner("x", "blue", 22)]).is_empty()
  expect times(plan) == "a@17 b@18 c@25 x@27"
}
