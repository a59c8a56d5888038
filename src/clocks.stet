// Turns a beep's race time into a deadline on a beeper's own clock. The link between the two is the
// caller's steady clock, which counts microseconds and is never set.
import ./countdown { Beep }
import ./protocol { BeeperTime }
import ./race_day { RaceDay }

// The caller's two clocks. The steady one had reached `steady` by the time that the other was read.
pub type Reading { steady: Int, pub readonly wall: Moment, pub readonly race_time: Duration }

pub fn read(day: RaceDay) -> Reading {
  // In this order, a stall between the two can only make a deadline earlier.
  claim before Clock.now() { Clock.monotonic_micros returned _ }
  claim Clock.monotonic_micros.calls.size == 1
  claim last Clock.monotonic_micros returned steady and result.steady == steady
  claim last Clock.now returned moment and result.race_time == day.time_at(moment)

  steady = Clock.monotonic_micros()
  wall = Clock.now()
  Reading { steady, wall, race_time: day.time_at(wall) }
}

// A beeper's clock had reached `time` by `heard_at` on the steady clock.
pub type BeeperClock { time: BeeperTime, heard_at: Int }

// Call this once a beeper has said that this is its time.
pub fn BeeperClock.heard(time: BeeperTime) -> BeeperClock {
  claim last Clock.monotonic_micros returned steady and result.heard_at == steady
  claim result.time == time

  BeeperClock { time, heard_at: Clock.monotonic_micros() }
}

// Returns the last reading of the beeper's clock at which the beep is sure to be on time.
pub fn BeeperClock.deadline(self, beep: Beep, now: Reading) -> Int {
  // Let the beeper's clock and the race time be any distance ahead of the steady clock that fits
  // what was read. Then a beeper that's within its deadline at any `instant` is at most 250 ms
  // late.
  claim every beeper_ahead: Int {
    every race_ahead: Int {
      every instant: Int {
        if @time * 1000 <= @heard_at + beeper_ahead
            and now.steady + race_ahead <= now.race_time.micros()
            and (instant + beeper_ahead).floor_div(1000) <= result {
          instant + race_ahead <= beep.due.micros() + 250_000
        }
      }
    }
  }

  // Of those 250 ms, it gives up no more than 2 beyond what the network and the readings took.
  claim (result - @time + 2) * 1000
    > now.steady - @heard_at + beep.due.micros() + 250_000 - now.race_time.micros()

  micros_left = beep.due.micros() + countdown.tolerance.micros() - now.race_time.micros()

  // A reading lasts for a whole millisecond, all of which has to be on time.
  @time + (now.steady - @heard_at + micros_left).floor_div(1000) - 1
}
