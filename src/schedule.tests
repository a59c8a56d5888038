import ./helpers { runner, times, usual_rules }

// Minute 10 is at the line, and the blue course has runners a, b, c and so on at these minutes.
fn blue_at(minutes: [Minute]) -> Schedule {
  var plan = Schedule(usual_rules, 10)
  for index, minute in minutes {
    expect plan.book(runner("abcdef"[index..index + 1], "blue", minute), minute, Map()) is none
  }

  plan
}

test "a minute is booked only if it's to come, and vacant on the course" {
  var plan = blue_at([12])
  expect plan.book(runner("x", "blue"), each(11, 12, 13), Map()) == :too_close
  expect plan.book(runner("x", "blue"), 9, Map()) == :passed
  expect plan.book(runner("a", "red"), 30, Map()) == :already_waiting(12)
  expect plan.book(runner("x", "blue"), 10, Map()) is none
  expect plan.book(runner("y", "blue"), 14, Map()) is none
  expect plan.book(runner("z", "red"), 12, Map()) is none
  expect times(plan) == "a@12 x@10 y@14 z@12"
}

test "latecomers fill the gaps behind the boxes, and then go last" {
  var plan = blue_at([21, 14, 18])
  expect plan.fit(runner("x", "blue"), Map(), 99) == 16
  expect plan.fit(runner("y", "blue"), Map(), 99) == 23
  expect plan.fit(runner("z", "red"), Map(), 99) == 13
}

test "a runner isn't late until their start has passed" {
  var plan = blue_at([10])
  expect plan.fit(runner("a", "blue"), Map(), 99) fails NotLate { minute: 10 }
  _ = plan.advance_to(11)
  expect plan.fit(runner("a", "blue"), Map(), 99) == 14
}

test "a latecomer keeps the interval from a runner who has already left" {
  var plan = Schedule(Rules { boxes: 1, interval: 5 }, 10)
  expect plan.book(runner("a", "blue"), 10, Map()) is none
  _ = plan.advance_to(11)
  expect plan.fit(runner("x", "blue"), Map(), 99) == 15
}

test "each start falls due once, in order, even if time goes back" {
  var plan = blue_at([14, 12, 10])
  expect plan.advance_to(14).map(start => start.minute) == [10, 12]
  expect plan.advance_to(5).is_empty()
  expect plan.advance_to(1 << 33).map(start => start.minute) == [14]
}

test "a hold moves everyone who is still to start, by the same amount" {
  var plan = blue_at([10, 12, 30])
  _ = plan.advance_to(11)
  plan.hold_until(each(5, 11, 12))
  plan.hold_until(14)
  expect times(plan) == "a@10 b@15 c@33" and plan.delay == 3
}

test "a hold costs nothing until someone is due to be called" {
  var plan = blue_at([20])
  plan.hold_until(17)
  expect times(plan) == "a@20"
  plan.hold_until(19)
  expect times(plan) == "a@22"
}

fn Schedule.swap_bibs(edit self, first: Str, second: Str) {
  one = @waiting_start(first) else panic("the first is waiting")
  other = @waiting_start(second) else panic("the second is waiting")
  @swap(one, other, Map())
}

test "two runners on one course trade minutes, even from a box" {
  var plan = blue_at([10, 12, 14])
  plan.swap_bibs("c", "a")
  expect times(plan) == "a@14 b@12 c@10"
}

test "a swap across courses needs room on both, but not from the minutes that it gives up" {
  (first, second) = each(("a", "x"), ("x", "a"))
  var plan = blue_at([12, 15])
  expect plan.book(runner("x", "red"), 14, Map()) is none
    and plan.book(runner("y", "green"), 13, Map()) is none
  expect plan.swap_bibs(first, second) fails TooClose { wanted: Start { minute: 14, .. } }
  expect times(plan) == "a@12 b@15 x@14 y@13"

  plan.swap_bibs("a", "y")
  expect times(plan) == "a@13 b@15 x@14 y@12"
}

test "a swap keeps the interval from a start that has passed, even the runner's own" {
  var plan = blue_at([10])
  _ = plan.advance_to(11)
  expect plan.fit(runner("a", "blue"), Map(), 99) == 14
    and plan.book(runner("x", "red"), 11, Map()) is none
  expect plan.swap_bibs("a", "x") fails TooClose { .. }
}
