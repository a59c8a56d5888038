import ./helpers { runner, usual_day }

fn sent_to_two() -> Awaited { Awaited { minute: 600, starts: [], beepers: [1, 2] } }

test "a beep is given if any beeper plays it, and missed if all skip it" {
  (was_played, outcome) = each((true, Outcome.given), (false, Outcome.skipped))
  var awaited = sent_to_two()
  expect awaited.hear(Answer { beeper: 1, minute: 600, was_played: false }) is none
  expect awaited.hear(Answer { beeper: 2, minute: 600, was_played }) == outcome
}

test "an answer about another minute, or from another beeper, confirms nothing" {
  var awaited = sent_to_two()
  expect awaited.hear(Answer { beeper: 1, minute: 599, was_played: true }) is none
  expect awaited.hear(Answer { beeper: 3, minute: 600, was_played: true }) is none
  expect awaited == sent_to_two()
}

test "the report has one line for each runner, whatever their name holds" {
  var odd = runner("2", "RED")
  odd.name = "Li,\nWei"
  signals = [
    Signal { start: Start { runner: runner("1", "BLUE"), minute: 600 }, outcome: :given },
    Signal { start: Start { runner: odd, minute: 601 }, outcome: :stalled },
  ]
  expect report_rows(signals, usual_day()).lines() == [
    "10:00,given,1,Runner 1,BLUE,",
    "10:01,MISSED,2,\"Li,\u{fffd}Wei\",RED,the caller was stalled",
  ]
}
