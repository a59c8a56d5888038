// The starting beeper, which rings a terminal's bell.
import error
import io
import settings
import tasks
import unix
import ./countdown { Tone }
import ./link { Link }
import ./notices
import ./protocol { Order }

// The caller works out each beep's deadline from the latest of these reports. After a stall that
// may be a whole interval old, which is lost from the beep's 250 ms.
const clock_report_interval = 100ms

// Any start that falls in this wait is missed.
const retry_delay = 100ms

// A Linux console takes the bell's pitch and length from these escapes. Other terminals ignore
// them.
table sound(tone: Tone) -> Str {
  :short => "\u{1b}[10;880]\u{1b}[11;120]\u{7}beep\n"
  :long  => "\u{1b}[10;1320]\u{1b}[11;800]\u{7}GO\n"
}

// Plays the caller's beeps, and reconnects whenever it has to.
pub fn run(caller: settings.Peer) {
  // The bell rings only if the clock has just shown that the order is still in time, and its
  // terminal gets no more than the time that's left.
  claim before ring(order, time_left) {
    last read_clock returned now and 0 <= time_left.micros() <= (order.until - now) * 1000
  }

  claim never uses Stdout except [ring]

  // The caller is told the truth: a time that this clock has reached, and a beep that has just
  // rung.
  claim before Link.send(_, message) {
    match message {
      :clock(time) => last read_clock returned now and time == now
      :played(minute) =>
        last ring(order, _) returned true and order.minute == minute and order.tone is :long
      :box(_) | :skipped(_) => true
    }
  }

  var last_problem = ""
  loop {
    follow(caller, edit last_problem) catch error.Error(e) {
      if "{e}" != last_problem { notices.post("NO CONNECTION: {e}") }
      last_problem = "{e}"
    }

    if tasks.sleep(retry_delay) is not :woke { return }
  }
}

fn follow(caller: settings.Peer, edit last_problem: Text) {
  var connection = Link.open(caller), report_at = Clock.monotonic()
  loop {
    if Clock.monotonic() >= report_at {
      connection.send(:clock(read_clock()))
      report_at = Clock.monotonic() + clock_report_interval
    }

    for message in connection.receive(report_at - Clock.monotonic()) {
      if message is :beep(order) { obey(order, connection) }
      if not last_problem.is_empty() { notices.post("connected") }
      last_problem.clear()
    }
  }
}

fn obey(order: Order, connection: Link) {
  now = read_clock()
  was_played = now <= order.until and ring(order, Duration.from_ms(order.until - now))
  if order.tone is :long {
    connection.send(if was_played { :played(order.minute) } else { :skipped(order.minute) })
  }
}

// Returns false if the terminal won't take the bell in time, as after Ctrl-S.
fn ring(order: Order, time_left: Duration) -> Bool {
  claim if succeeds and result {
    any io.write_stdout(bytes) returned _ { bytes == sound(order.tone).bytes }
  }

  tasks.limit_waits(time_left, () => {
    io.write_stdout(sound(order.tone)) catch io.Error { reason: :canceled, .. } { return false }
    true
  })
}

// This clock is never set back, and it runs on while the machine sleeps.
fn read_clock() -> Int { Process.read_clock(:since_boot) / 1_000_000 }
