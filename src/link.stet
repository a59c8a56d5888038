// A device's connection to the caller.
import clock
import error
import json
import net
import settings
import tasks
import ./lines { Lines }
import ./protocol { ToCaller, ToDevice }

// The caller speaks at least once a second, so a longer silence means that it's gone or stalled.
const max_silence = 3s

// Unlike a link's other failures, this one won't be mended by connecting again.
pub data Refused { reason: Text }

pub Refused is Shown {
  fn text(self) -> LogLine { "the caller refused this device: {@reason}" }
}

pub type Link { connection: net.Conn, received: Lines, heard_at: MonotonicTime }

pub fn Link.open(caller: settings.Peer) -> Link {
  connection = tasks.limit_waits(max_silence, () => net.connect(caller.host, caller.port))
  Link { connection, received: Lines(), heard_at: Clock.monotonic() }
}

pub fn Link.send(self, message: ToCaller) {
  tasks.limit_waits(max_silence, () => @connection.add(message.line()))
}

// Returns the messages that have arrived, after waiting up to `wait` for some.
pub fn Link.receive(edit self, wait: Duration) -> List<ToDevice> {
  var piece = List<u8>()
  match tasks.limit_waits(wait, () => Net.read(@connection, edit piece, 64 << 10)) {
    :ok(_) => @heard_at = Clock.monotonic()
    :timed_out | :canceled =>
      error.check(clock.since(@heard_at) < max_silence, "the caller is silent")
    :closed | :malformed => fail error.other("the connection was closed")
  }

  @received.add(piece).map(line => decode(line))
}

fn decode(line: Str) -> ToDevice {
  message = json.try_decode<ToDevice>(line) else fail error.other("that isn't a start caller")
  if message is :refused(reason) { fail Refused { reason } }
  message
}
