import ./helpers { usual_day }

fn in_sweden(date: Str) -> RaceDay {
  RaceDay(
    time.Date.read(date) else panic("that's a date"),
    zone.parse_posix("CET-1CEST,M3.5.0,M10.5.0/3") else panic("that's a zone"),
  )
}

expect usual_day().read_minute(each("9:05", "09:05", "09:05:00")) == 545
expect usual_day().read_minute(each("", "9", "9:5", "9:60", "9:05:30", "-1:00", "100:00")) is none
expect usual_day().read_minute("10:00") == 600
expect usual_day().read_minute("24:05") == 1445
expect usual_day().show_minute(1445) == "00:05"
expect usual_day().show_clock(10h - 1ms) == "09:59:59"
expect minute_of(-1ms) == -1

test "minutes are counted as they pass when the clocks change" {
  spring = in_sweden("2027-03-28")
  expect spring.read_minute("01:59") == 119 and spring.read_minute("03:00") == 120
  expect spring.read_minute("02:30") is none
  expect spring.show_minute(120) == "03:00"

  autumn = in_sweden("2027-10-31")
  expect autumn.read_minute("02:30") == 150 and autumn.read_minute("03:00") == 240
}

test "before the race day the horizon is 48:00 on the clocks, and then it's 24 real hours away" {
  day = in_sweden(each("2027-03-27", "2027-03-28", "2027-06-01", "2027-10-31"))
  expect day.horizon(-1s).minute == day.read_minute("48:00")
  expect day.horizon(1h).minute == 25 * 60
}
