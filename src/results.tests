import ./caller { Caller }
import ./helpers { list_of, runner, usual_day, usual_rules }

fn statuses(caller: Caller, now: Duration) -> Text {
  standings(caller.state(), now).map(standing => "{standing.status.name}").join(" ")
}

test "a saved start is unsure once its time has passed, unless the start is held" {
  rows = [runner("a", "BLUE", 600), runner("b", "BLUE", 602)]
  var caller = Caller(usual_day(), usual_rules, list_of(rows), 590m)
  _ = caller.tick(601m, [])
  expect statuses(caller, each(-24h, 602m - 1ms)) == "unsure waiting"
  expect statuses(caller, each(602m, 48h)) == "unsure unsure"
  caller.hold()
  expect statuses(caller, 48h) == "unsure waiting"
}

test "there's a line for each runner, by time even across midnight, and then by bib as text" {
  var rows = [runner("1", "BLUE", 1445), runner("2", "BLUE", 1430), runner("10", "RED", 1430)]
  rows[0].name = "Li,\nWei"
  state = Caller(usual_day(), usual_rules, list_of(rows + [runner("3", "RED")]), 1435m).state()
  expect to_csv(standings(state, 1435m), usual_day()).lines() == [
    "bib,name,course,start,status",
    "10,Runner 10,RED,23:50,unsure",
    "2,Runner 2,BLUE,23:50,unsure",
    "1,\"Li,\u{fffd}Wei\",BLUE,00:05,waiting",
  ]
}
