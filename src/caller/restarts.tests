import /src/helpers { list_of, usual_day }

test "a restart repeats no start, even on a clock that has gone back" {
  var first = usual_caller()
  _ = first.run_until(600m)
  var caller = Caller.restore(usual_day(), first.state(), first.list, each(598m, 600m - 1ms, 600m))
  expect caller.run_until(601m).map(beep => beep.minute) == [601, 601, 601, 601, 601, 601]
  expect caller.outcomes() == "b@601:given"
}

test "a restart that knows of a hold, but not of its end, starts those runners again" {
  var first = usual_caller()
  _ = first.run_until(599m)
  first.hold()
  last_saved = first.state()
  first.resume()
  _ = first.run_until(600m)

  var second = Caller.restore(usual_day(), last_saved, first.list, 600m + 30s)
  second.resume()
  _ = second.run_until(601m)
  expect (first.outcomes(), second.outcomes()) == ("a@600:given", "a@601:given")
}

test "a runner who was due to be called while the caller was down counts as called" {
  var rows = usual_rows()
  rows[3].listed = 630
  caller = Caller.restore(usual_day(), usual_caller().state(), list_of(rows), 604m)
  expect caller.plan.upcoming("d") == 606
}
