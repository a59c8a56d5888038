// The beeps, and what the report says of them, through stalls and a broken network.
import server/scenarios { HostProcess, heal_network, host, move_clock, partition, wait }
import /src/main {
  one_start, report, rings, start_beeper, start_caller, usual_list, wait_until, with_list,
}

// Returns the caller on "desk" and a beeper on "line", 10 s before Ann's start.
fn start_on_two_machines() -> (HostProcess, HostProcess) {
  (desk, line) = (host("desk"), host("line"))
  desk.write_file("list.csv", usual_list)
  line.move_clock(-7h)
  caller = desk.start_command("call list.csv --listen 0.0.0.0:8090 --state state")
  wait_until(2m - 10s)
  (caller, line.start_command("beeper --caller desk:8090"))
}

type Mishap = caller_freezes | beeper_freezes | network_fails | answers_are_held_up

// The mishap begins `lead` before Ann's start, and lasts until `overrun` after it. Returns whether
// her GO rang, and the report.
fn start_with(mishap: Mishap, overrun: Duration, lead: Duration = 1.5s) -> (Bool, List<Text>) {
  (caller, bell) = start_on_two_machines()
  (desk, line) = (host("desk"), host("line"))

  wait_until(2m - lead)
  match mishap {
    :caller_freezes => desk.pause(lead + overrun)
    :beeper_freezes => line.pause(lead + overrun)
    :network_fails => partition([line])
    :answers_are_held_up => line.block_traffic_to(desk)
  }

  var in_time = ""
  for at in [overrun, 250ms].sorted() {
    wait_until(2m + at)
    if at == overrun { heal_network() } else { in_time = rings(bell) }
  }

  wait(10s)
  expect rings(bell) == in_time
  (in_time.ends_with("GO"), report(caller))
}

test "a start is given by every beeper, and reported once" with scenarios {
  with_list(() => {
    caller = start_caller()
    bells = [start_beeper(), start_beeper()]
    wait_until(2m - 100ms)
    expect report(caller).is_empty() and not rings(bells[0]).contains("GO")
    wait(350ms)
    expect bells.map(rings) == [one_start, one_start]
    wait(5s)
    expect report(caller) == ["09:02 given 1"]
  })
}

test "beeps that the clock jumps past are flagged, and not played" with scenarios {
  with_list(() => {
    caller = start_caller()
    bell = start_beeper()
    wait(10s)
    move_clock(3m)
    wait_until(4m + 1s)
    expect rings(bell) == one_start
    expect report(caller) == ["09:02 MISSED 1", "09:03 MISSED 2", "09:04 given 3"]
  })
}

test "across machines, a beep rings in time or never, and the report says which" with scenarios {
  (mishap, overrun, has_rung, status) = each(
    (Mishap.caller_freezes, 200ms, true, "given"),
    (Mishap.caller_freezes, 251ms, false, "MISSED"),
    (Mishap.beeper_freezes, 200ms, true, "given"),
    (Mishap.beeper_freezes, 251ms, false, "MISSED"),
    (Mishap.beeper_freezes, 4s, false, "UNCONFIRMED"),
    (Mishap.network_fails, 200ms, true, "given"),
    (Mishap.network_fails, 251ms, false, "MISSED"),
    (Mishap.network_fails, 4s, false, "UNCONFIRMED"),
    (Mishap.answers_are_held_up, 2s, true, "given"),
    (Mishap.answers_are_held_up, 4s, true, "UNCONFIRMED"),
  )
  with_list(() => {
    expect start_with(mishap, overrun) == (has_rung, ["09:02 {status} 1"])
  })
}

test "a stall that's over before the minute doesn't cost its start" with scenarios {
  with_list(() => {
    expect start_with(:caller_freezes, -100ms, lead: 900ms) == (true, ["09:02 given 1"])
  })
}

test "whatever went wrong, and for however long, a start is given if it's over" with scenarios {
  mishap = each(Mishap.all)
  (lead, overrun) = (each(900ms, 3.1s, 3.6s, 4.1s, 7.6s), each(-150ms, -600ms))

  // If the network lost a request to connect, TCP itself waits a second before it asks again.
  tcp_wait = if mishap is :network_fails | :answers_are_held_up and lead > 3.5s { 1s } else { 0s }
  with_list(() => {
    expect start_with(mishap, overrun - tcp_wait, lead + tcp_wait) == (true, ["09:02 given 1"])
  })
}

test "an answer that arrives while the caller is stalled still counts" with scenarios {
  stall = each(1s, 4s, 15s, 70s)
  with_list(() => {
    (caller, bell) = start_on_two_machines()
    wait_until(2m - 100ms)
    host("line").block_traffic_to(host("desk"))
    wait_until(2m + 50ms)
    host("desk").pause(stall)
    heal_network()
    wait(stall + 1s)
    expect rings(bell) == one_start and report(caller)[0] == "09:02 given 1"
  })
}
