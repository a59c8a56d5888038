// Converts between what the clocks show and race time, which is the time since the race day began.
// Race time runs on evenly through midnight and through a change to summer time.
import time
import zone

// Minutes since the race day began. The range covers every time that a clock can show.
pub type Minute = Int where -(1 << 40) <= it <= 1 << 40

// Stands for a past time that an older state folder didn't keep. It's shown as a blank.
pub const unknown_minute: Minute = -(1 << 40)

pub type RaceDay { pub readonly date: time.Date, local: zone.Zone, began: Moment }

pub fn RaceDay.new(date: time.Date, take local: zone.Zone) -> RaceDay {
  began = local.start_of_day(date)
  RaceDay { date, local, began }
}

pub fn RaceDay.time_at(self, moment: Moment) -> Duration { moment - @began }

// Returns the minute that a race time falls in.
pub fn minute_of(race_time: Duration) -> Minute {
  claim result * 60_000_000 <= race_time.micros() < (result + 1) * 60_000_000

  race_time.micros().floor_div(60_000_000)
}

pub fn RaceDay.show_clock(self, race_time: Duration) -> Text {
  @local.format("%H:%M:%S", @began + race_time)
}

pub fn RaceDay.show_minute(self, minute: Int) -> Text {
  if minute == unknown_minute { return "" }
  @local.format("%H:%M", @began + minute * 1m)
}

// The first minute that's too far ahead to tell a runner without its date, and what makes it so.
pub data Horizon { minute: Int, limit: Limit }

pub type Limit = a_day_away | third_day

pub fn RaceDay.horizon(self, now: Duration) -> Horizon {
  claim if now >= 0s {
    (result.minute - 1) * 60_000_000
      < now.micros() + 24 * 60 * 60_000_000
      <= result.minute * 60_000_000
  }

  if now >= 0s {
    Horizon { minute: now.micros().ceil_div(60_000_000) + 24 * 60, limit: :a_day_away }
  } else {
    Horizon { minute: @start_of_third_day(), limit: :third_day }
  }
}

fn RaceDay.start_of_third_day(self) -> Minute {
  date = @date.plus_days(2) else return 48 * 60  // The calendar ends before then.
  minute_of(@time_at(@local.start_of_day(date)))
}

// Reads a start time such as 9:05 or 09:05:00, or 24:05 for five past midnight on the next day.
// A time that the clocks show twice means the first, and one that they skip is none.
pub fn RaceDay.read_minute(self, text: Str) -> Minute? {
  (hour_digits, rest) = text.cut(':')
  minute_digits = (try rest).trim_suffix(":00")
  if hour_digits.size > 2 or minute_digits.size != 2 { return none }
  hours = try hour_digits.parse_digits(10)
  wall = zone.LocalTime {
    date: try @date.plus_days(hours / 24),
    time: try time.TimeOfDay.of(hours % 24, try minute_digits.parse_digits(10), 0),
  }

  match @local.to_moment(wall) {
    :unique(moment) | :ambiguous(moment, _) => minute_of(@time_at(moment))
    :skipped(_, _) => none
  }
}
