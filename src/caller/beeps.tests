test "each start has its countdown, and empty minutes are silent" {
  var caller = usual_caller()
  expect caller.run_until(610m).size == 4 * 6
  expect caller.outcomes() == "a@600:given b@601:given c@602:given d@606:given"
  expect caller.take_news().notices.is_empty()
}

test "a stall's beeps are flagged and never played, and later starts keep their times" {
  var caller = usual_caller()
  _ = caller.run_until(599m)
  expect caller.tick(601m + 251ms, [1]) is none
  expect caller.run_until(603m).all(beep => beep.minute == 602)
  expect caller.outcomes() == "a@600:stalled b@601:stalled c@602:given"
  expect caller.take_news().notices[0] == "MISSED start of bib a at 10:00: the caller was stalled"
}

test "a stall that ends on a minute gives that minute's signal alone" {
  var caller = usual_caller()
  expect caller.tick(601m + 100ms, [1])?.minute == 601
  caller.hear(Answer { beeper: 1, minute: 601, was_played: true })
  expect caller.outcomes() == "a@600:stalled b@601:given"
}

test "a start that no beeper confirms isn't reported as given" {
  var caller = usual_caller()
  _ = caller.tick(600m, [])
  _ = caller.tick(601m, [1])
  caller.hear(Answer { beeper: 1, minute: 601, was_played: false })
  _ = caller.tick(602m, [1])
  _ = caller.tick(606m, [1])
  caller.stop()
  expect caller.outcomes() == "a@600:no_beeper b@601:skipped c@602:no_answer d@606:interrupted"
}

test "a clock that's set back starts nobody twice" {
  var caller = usual_caller()
  _ = caller.run_until(600m + 30s)
  expect caller.tick(598m, [1]) is none
  expect caller.run_until(601m).size == 6
  expect caller.outcomes() == "a@600:given b@601:given"
  expect caller.take_news().notices
    == ["the clock has gone back: nothing that has passed is repeated"]
}
