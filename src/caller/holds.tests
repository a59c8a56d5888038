import /src/helpers { list_of, runner, usual_day, usual_rules }

test "a hold is silent, and everyone then starts in their old order and spacing" {
  var caller = usual_caller()
  _ = caller.run_until(600m + 57s)
  caller.hold()
  expect caller.run_until(603m + 49s).is_empty()
  caller.resume()
  expect caller.run_until(615m).size == 3 * 6
  expect caller.outcomes() == "a@600:given b@604:given c@605:given d@609:given"
}

test "a second hold, or a resume with no hold, only says so" {
  var caller = usual_caller()
  _ = caller.take_news()
  caller.resume()
  expect caller.take_news() == News { notices: ["the start isn't held"] }

  caller.hold()
  _ = caller.take_news()
  caller.hold()
  expect caller.take_news() == News { notices: ["the start is already held"] }
}

test "a hold that ends in a minute's last ten seconds waits for the next one" {
  (end, first_start) = each((599m + 49s, 600), (599m + 50s, 601))
  var caller = usual_caller()
  _ = caller.run_until(599m)
  caller.hold()
  _ = caller.run_until(end)
  caller.resume()
  expect caller.plan.upcoming("a") == first_start
}

test "a row that a hold makes room for goes straight into its box" {
  var caller =
    Caller(usual_day(), usual_rules, list_of(usual_rows()[..2] + [runner("x", "BLUE", 601)]), 590m)
  _ = caller.run_until(600m + 20s)
  caller.hold()
  expect caller.frame(1).runners.map(shown => shown.bib) == ["b"]
  _ = caller.run_until(601m)
  expect caller.frame(1).runners.map(shown => shown.bib) == ["b", "x"]
}
