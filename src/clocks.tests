const ten_o_clock = Beep { minute: 600, due: 600m, tone: :long }

test "a deadline allows for the time since the beeper was heard, and since the beep was due" {
  (since_heard, lateness, until) = each((0ms, 0ms, 7249), (400ms, 0ms, 7649), (400ms, 100ms, 7549))
  clock = BeeperClock { time: 7000, heard_at: 5_000_000 }
  now = Reading {
    steady: 5_000_000 + since_heard.micros(),
    wall: Moment.epoch(),
    race_time: 600m + lateness,
  }

  expect clock.deadline(ten_o_clock, now) == until
}
