test "a minute ends with five short beeps and a long one" {
  var countdown = Countdown(1m), beeps = List<Beep>()
  for step in 0..=600 {
    if countdown.take_due(1m + step * 100ms) is some(beep) { beeps.push(beep) }
  }

  expect beeps.map(beep => beep.due) == [115s, 116s, 117s, 118s, 119s, 120s]
  expect beeps.map(beep => beep.tone) == [:short, :short, :short, :short, :short, :long]
  expect beeps.all(beep => beep.minute == 2)
}

test "a beep is dropped once it's more than a quarter of a second late" {
  (lateness, is_played) = each((0ms, true), (250ms, true), (251ms, false), (30s, false))
  var countdown = Countdown(30s)
  expect (countdown.take_due(1m + lateness) is not none) == is_played
}

test "a clock that's set back repeats no beep" {
  var countdown = Countdown(30s)
  expect countdown.take_due(1m) is not none
  for now in [40s, 59s, 60s] { expect countdown.take_due(now) is none }
}
