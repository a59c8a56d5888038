// When the beeps fall: five short ones a second apart, and then a long one on the minute.
import ./race_day { Minute, minute_of }

// A beep that can't begin within this much of its time is missed.
pub const tolerance = 250ms

const short_beeps = 5

pub type Tone = short | long

// `minute` is the start that the beep belongs to, and `due` is its own race time.
pub data Beep { minute: Minute, due: Duration, tone: Tone }

// No beep at or before `passed` will be returned.
pub type Countdown { pub readonly passed: Duration }

pub fn Countdown.new(now: Duration) -> Countdown { Countdown { passed: now } }

// It's within 250 ms after the start of a minute that the countdown hasn't yet seen begin.
pub spec fn is_on_the_minute(countdown: Countdown, now: Duration, minute: Int) -> Bool {
  countdown.passed.micros() < minute * 60_000_000 <= now.micros() <= minute * 60_000_000 + 250_000
}

// Returns the beep that's due now. Those that have been missed since the last call are dropped.
pub fn Countdown.take_due(edit self, now: Duration) -> Beep? {
  // No beep is early or late.
  claim if result is some(beep) { 0 <= now.micros() - beep.due.micros() <= 250_000 }

  // No beep comes twice, even if the clock is set back.
  claim @passed >= old @passed
  claim if result is some(beep) { old @passed < beep.due <= @passed }

  // The long beep is the one on the minute.
  claim if result is some(beep) {
    (beep.tone is :long) == (beep.due.micros() == beep.minute * 60_000_000)
  }

  due = now.round_down(1s)
  is_fresh = due > @passed and now - due <= tolerance
  @passed = max(@passed, now)
  if not is_fresh { return none }

  second = due.seconds().floor_mod(60)
  if second == 0 { return Beep { minute: minute_of(due), due, tone: :long } }
  if second < 60 - short_beeps { return none }
  Beep { minute: minute_of(due) + 1, due, tone: :short }
}
