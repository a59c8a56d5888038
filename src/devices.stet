// The caller's connections to its devices. None of them can hold up another.
import conns { Conns }
import json
import net
import ./caller { Caller }
import ./clocks { BeeperClock, Reading }
import ./countdown { Beep }
import ./lines { Lines }
import ./protocol { Frame, Order, ToCaller, ToDevice }
import ./signals { Answer, BeeperId }

const max_message_bytes = 1024

const limits = conns.Limits {
  max_unsent_bytes: 64 << 10,
  max_connections: 512,
  idle_timeout: 10s,
  write_timeout: 10s,
}

type Role = unknown | board(box: Int, shown: Frame?) | beeper(BeeperClock)

type Device { received: Lines, role: Role = :unknown }

pub type Devices {
  listener: net.Conn,
  links: Conns<Int>,
  by_id: Map<Int, Device>,
  last_id: Int = 0,
}
  // No order to beep goes around `send_beep`, and no answer is made up.
  claim every method except [take_events, receive, take_message] { Caller.hear never called }
  claim every method except [send_beep] {
    before ToDevice.line(message) { message is not :beep(_) }
  }

  // Nor does a frame go around `refresh_boards`.
  claim every method except [refresh_boards] {
    before ToDevice.line(message) { message is not :show(_) }
  }

pub fn Devices.new(take listener: net.Conn) -> Devices {
  Devices { listener, links: Conns<Int>.new(limits), by_id: Map() }
}

pub fn Devices.board_count(self) -> Int { @by_id.count((_, device) => device.role is :board(_, _)) }

pub fn Devices.beepers(self) -> List<BeeperId> {
  @by_id.filter_map((id, device) => if device.role is :beeper(_) { id } else { none })
}

// Writes what has been sent, and waits until there's something for `take_events`.
pub fn Devices.wait(edit self) { @links.wait_and_accept([@listener.id()]) }

pub fn Devices.take_events(edit self, edit caller: Caller) {
  while @links.next() is some(event) {
    match take event {
      :accepted(link, _) => {
        @last_id += 1
        if @links.add(@last_id, link) { @by_id[@last_id] = Device { received: Lines() } }
      }
      :data(id, piece) => @receive(id, piece, edit caller)
      :read_closed(id) => @disconnect(id, edit caller)
      :closed(id, _) => @disconnect(id, edit caller)
      :writable(_) => {}
    }
  }
}

fn Devices.receive(edit self, id: Int, piece: [u8], edit caller: Caller) {
  edit device = @by_id.get(id) else return
  finished = device.received.add(piece)
  if device.received.unfinished.size > max_message_bytes {
    return @refuse(id, "that message is too long", edit caller)
  }

  for line in finished {
    message =
      json.try_decode<ToCaller>(line) else return @refuse(id, "that isn't a message", edit caller)
    @take_message(id, message, edit caller)
  }
}

fn Devices.take_message(edit self, id: Int, message: ToCaller, edit caller: Caller) {
  claim before Caller.hear(_, answer) {
    answer.beeper == id
      and message
        == if answer.was_played { :played(answer.minute) } else { :skipped(answer.minute) }
  }

  // A beeper's clock is only ever what that beeper has said.
  claim every other, device in @by_id {
    if device.role is :beeper(clock) {
      (old @by_id).get(other)?.role == device.role
        or (other == id and message is :clock(time) and BeeperClock.heard(time) returned clock)
    }
  }

  edit device = @by_id.get(id) else return
  match message {
    :box(box) => {
      if not 1 <= box <= caller.plan.rules.boxes {
        return @refuse(id, "there's no box {box}", edit caller)
      }

      if device.role is :unknown { caller.tell("the board of box {box} is connected") }
      device.role = :board(box, none)
    }
    :clock(time) => {
      if device.role is :unknown { caller.tell("a beeper is connected") }
      device.role = :beeper(BeeperClock.heard(time))
      _ = @links.send(id, ToDevice.alive.line())
    }
    :played(minute) => caller.hear(Answer { beeper: id, minute, was_played: true })
    :skipped(minute) => caller.hear(Answer { beeper: id, minute, was_played: false })
  }
}

fn Devices.refuse(edit self, id: Int, reason: Str, edit caller: Caller) {
  _ = @links.send(id, ToDevice.refused(reason).line())
  @disconnect(id, edit caller)
}

fn Devices.disconnect(edit self, id: Int, edit caller: Caller) {
  device = @by_id.swap_remove(id) else return
  @links.close(id)
  match device.role {
    :unknown => {}
    :board(box, _) => caller.tell("the board of box {box} is DISCONNECTED")
    :beeper(_) => caller.tell("a beeper is DISCONNECTED")
  }
}

// Sends each board the present, if that has changed. A board that's behind is sent nothing, so it
// skips the frames in between.
pub fn Devices.refresh_boards(edit self, caller: Caller) {
  // A board is sent nothing but the present frame of its own box.
  claim before Conns<Int>.send(_, id, line) {
    (old @by_id).get(id) is some(device)
      and device.role is :board(box, _)
      and line == ToDevice.show(caller.frame(box)).line().bytes
  }

  for id, edit device in @by_id {
    :board(box, shown) = device.role else continue
    frame = caller.frame(box)
    if shown == frame or @links.unsent_bytes(id) > 0 { continue }
    if @links.send(id, ToDevice.show(frame).line()) is :queued { device.role = :board(box, frame) }
  }
}

// `now` is the reading by which the beep fell due. A later one won't do, since the clock may have
// been set back in between. A beeper that can't be sent the order won't answer, and the report then
// says so.
pub fn Devices.send_beep(edit self, beep: Beep, now: Reading) {
  // All that a device is sent is this beep, with the deadline for its own clock.
  claim before Conns<Int>.send(_, id, line) {
    (old @by_id).get(id) is some(device)
      and device.role is :beeper(clock)
      and line
        == ToDevice.beep(Order {
          minute: beep.minute,
          tone: beep.tone,
          until: clock.deadline(beep, now),
        }).line().bytes
  }

  for id, device in @by_id {
    :beeper(clock) = device.role else continue
    order = Order { minute: beep.minute, tone: beep.tone, until: clock.deadline(beep, now) }
    _ = @links.send(id, ToDevice.beep(order).line())
  }
}
