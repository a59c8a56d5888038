// The caller's connections to its devices. None of them can hold up another.
import conns { Conns }
import json
import net
import ./caller { Caller }
import ./lines { Lines }
import ./protocol { Frame, ToCaller, ToDevice }

const max_message_bytes = 1024

const limits = conns.Limits {
  max_unsent_bytes: 64 << 10,
  max_connections: 512,
  idle_timeout: 10s,
  write_timeout: 10s,
}

type Role = unknown | board(box: Int, shown: Frame?)

type Device { received: Lines, role: Role = :unknown }

pub type Devices {
  listener: net.Conn,
  links: Conns<Int>,
  by_id: Map<Int, Device>,
  last_id: Int = 0,
}

pub fn Devices.new(take listener: net.Conn) -> Devices {
  Devices { listener, links: Conns<Int>.new(limits), by_id: Map() }
}

pub fn Devices.board_count(self) -> Int { @by_id.count((_, device) => device.role is :board(_, _)) }

// Writes what has been sent, and waits until there's something for `take_events`.
pub fn Devices.wait(edit self) { @links.wait_and_accept([@listener.id()]) }

pub fn Devices.take_events(edit self, edit caller: Caller) {
  while @links.next() is some(event) {
    match take event {
      :accepted(link, _) => {
        @last_id += 1
        if @links.add(@last_id, link) { @by_id[@last_id] = Device { received: Lines() } }
      }
      :data(id, piece) => @receive(id, piece, edit caller)
      :read_closed(id) => @disconnect(id, edit caller)
      :closed(id, _) => @disconnect(id, edit caller)
      :writable(_) => {}
    }
  }
}

fn Devices.receive(edit self, id: Int, piece: [u8], edit caller: Caller) {
  edit device = @by_id.get(id) else return
  finished = device.received.add(piece)
  if device.received.unfinished.size > max_message_bytes {
    return @refuse(id, "that message is too long", edit caller)
  }

  for line in finished {
    message =
      json.try_decode<ToCaller>(line) else return @refuse(id, "that isn't a message", edit caller)
    @take_message(id, message, edit caller)
  }
}

fn Devices.take_message(edit self, id: Int, message: ToCaller, edit caller: Caller) {
  edit device = @by_id.get(id) else return
  match message {
    :box(box) => {
      if not 1 <= box <= caller.plan.rules.boxes {
        return @refuse(id, "there's no box {box}", edit caller)
      }

      if device.role is :unknown { caller.tell("the board of box {box} is connected") }
      device.role = :board(box, none)
    }
  }
}

fn Devices.refuse(edit self, id: Int, reason: Str, edit caller: Caller) {
  _ = @links.send(id, ToDevice.refused(reason).line())
  @disconnect(id, edit caller)
}

fn Devices.disconnect(edit self, id: Int, edit caller: Caller) {
  device = @by_id.swap_remove(id) else return
  @links.close(id)
  match device.role {
    :unknown => {}
    :board(box, _) => caller.tell("the board of box {box} is DISCONNECTED")
  }
}

// Sends each board the present, if that has changed. A board that's behind is sent nothing, so it
// skips the frames in between.
pub fn Devices.refresh_boards(edit self, caller: Caller) {
  for id, edit device in @by_id {
    :board(box, shown) = device.role else continue
    frame = caller.frame(box)
    if shown == frame or @links.unsent_bytes(id) > 0 { continue }
    if @links.send(id, ToDevice.show(frame).line()) is :queued { device.role = :board(box, frame) }
  }
}
