import /src/helpers { list_of, runner, usual_day, usual_rules }
import /src/start_list { Runner }

// Tries a swap that has to change nothing, and returns the reason that's given.
fn Caller.swap_refusal(edit self, first: Str, second: Str) -> Text? {
  before = @state()
  _ = @take_news()
  @swap(first, second)
  expect @state() == before and @news.signals.is_empty() and @news.notices.size == 1
  @news.notices[0].strip_prefix("not swapped: ")
}

test "a swap trades a place in a box for a latecomer's minute, and a hold then delays both" {
  var caller = usual_caller()
  _ = caller.run_until(600m + 20s)
  caller.fit_latecomer("a")
  _ = caller.take_news()
  caller.swap("c", "a")
  expect caller.take_news() == News {
    notices: ["bib c: waiting, 10:04, called at 10:01", "bib a: waiting, 10:02, in box 2"],
    has_changed: true,
  }

  caller.hold()
  _ = caller.run_until(601m + 20s)
  caller.resume()
  _ = caller.run_until(610m)
  expect caller.outcomes() == "b@602:given a@603:given c@605:given d@607:given"
}

test "a swap that can't be made says why, and changes nothing" {
  var caller = usual_caller()
  _ = caller.run_until(600m + 20s)
  expect caller.swap_refusal("c", "c") == "bib c is given twice"
  expect caller.swap_refusal("a", "c") == "bib a isn't waiting"
  expect caller.swap_refusal("c", "z") == "bib z isn't waiting"
  expect caller.swap_refusal("b", "d")
    == "bib d at 10:01 would be too close to another start on BLUE"
  caller.hold()
  expect caller.swap_refusal("c", "d") == "the start is held"
}

test "a swap needs 10 s to spare" {
  (first, second) = each(("a", "d"), ("d", "a"))
  var caller = Caller(usual_day(), usual_rules, list_of(usual_rows()), 599m + 50s)
  caller.swap(first, second)
  _ = caller.tick(599m + 50s + 1ms, [1])
  expect caller.swap_refusal(first, second) == "bib d starts in less than 10 s"
}

test "a runner in a box can't swap once their row has gone, or changed its course or time" {
  (first, second) = each(("a", "d"), ("d", "a"))
  row: List<Runner> = each([], [runner("a", "GREEN", 600)], [runner("a", "BLUE", 630)])
  var caller = Caller(usual_day(), usual_rules, list_of(usual_rows()), 598m)
  caller.change_list(list_of(row + usual_rows()[1..]))
  expect caller.swap_refusal(first, second)
    == "bib a is in a box for a row that has changed or gone"
}

test "a changed row replaces a swapped start until it's called, and the other runner keeps theirs" {
  (changed, times) = each((0, "b@601 c@602 d@600 a@630"), (3, "a@606 b@601 c@602 d@600"))
  var rows = usual_rows()
  var caller = Caller(usual_day(), usual_rules, list_of(rows), 598m)
  caller.swap("a", "d")
  rows[changed].listed = 630
  caller.change_list(list_of(rows))
  expect helpers.times(caller.plan) == times
}

test "a row is booked as soon as a swap clears its clash" {
  rows = [runner("a", "BLUE", 600), runner("b", "RED", 610), runner("x", "BLUE", 601)]
  var caller = Caller(usual_day(), usual_rules, list_of(rows), 590m)
  caller.swap("a", "b")
  expect helpers.times(caller.plan) == "a@610 b@600 x@601"
}
