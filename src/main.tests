// These tests run the real main on a simulated machine.
import json
import server/scenarios {
  CommandResult, DiskFault, HostProcess, checkpoint, close, heal_network, host, listen_at,
  move_clock, partition, read_file, remove_file, run_command, set_disk_fault, start_command, wait,
  write, write_file,
}
import unix
import ./protocol

const usual_list = """
  bib,name,course,start
  1,Ann,Blue,09:02
  2,Bo,Red,09:03
  3,Cy,Blue,09:04
  4,Di,Blue,09:08

  """

// The machine's clock begins just after 09:00.
fn with_list(scene: fn()) {
  scenarios.run(main, autostart: false, files: [("list.csv", usual_list)], scene)
}

fn start_caller(options: Str = "") -> HostProcess {
  start_command("call list.csv --listen 127.0.0.1:8090 --state state {options}")
}

// Waits until this long after 09:00.
fn wait_until(past_nine: Duration) {
  now = Moment.from_ms(checkpoint().at)
  wait(now.round_down(1h) + past_nine - now)
}

// Types a command, and returns the reply.
fn ask(caller: HostProcess, command: Str) -> Text {
  seen = caller.stderr().size
  caller.type_text("{command}\n")
  wait(500ms)
  caller.stderr()[seen..].trim()
}

// Returns the time, the status and the bib of each row in the report.
fn report(caller: HostProcess) -> List<Text> {
  caller.stdout().lines()[1..].map(row => row.split(',').list()[..3].join(" "))
}

// Returns the replies that have to outlast a crash. A reply comes after its change is saved, or
// after a warning that it wasn't, so only those before the first such warning promise anything.
fn promises_of(caller: HostProcess) -> Text { caller.stderr().cut_text("NOT SAVED").0 }

test "the official's commands are answered" with scenarios {
  with_list(() => {
    caller = start_caller()
    wait_until(2m + 20s + 100ms)
    expect ask(caller, "status")
      == "09:02:20 running, 0 min behind, 3 to start, 0 boards, 0 beepers"
    expect ask(caller, "where 1") == "bib 1: unsure, 09:02"
    expect ask(caller, "late 1") == "bib 1 is fitted in: called at 09:03, to start at 09:06"
    expect ask(caller, "hold") == "the start is held"
    expect ask(caller, "go").starts_with("the commands are")
    wait(2m)
    expect ask(caller, "resume") == "resumed: the start is 2 min behind the list"
    expect ask(caller, "quit") == "" and caller.exit_code() == 0
    expect caller.stdout().lines()
      == ["start,status,bib,name,course,reason", "09:02,MISSED,1,Ann,BLUE,no beeper was connected"]
  })
}

test "the start goes on without its keyboard or its report" with scenarios {
  with_list(() => {
    caller = start_caller()
    caller.close_input()
    caller.close_output()
    wait_until(3m + 1s)
    caller.signal(each(:int, :term))
    expect caller.wait_for_exit(1s) == 3
    expect caller.stderr().contains("09:03,MISSED,2,Bo")
  })
}

test "a bad list stops the caller from beginning" with scenarios {
  with_list(() => {
    write_file("list.csv", usual_list + "1,Ed,Red,09:30\n")
    caller = start_caller()
    expect caller.wait_for_exit(1s) == 2
    expect caller.stderr() == "start-caller: \"list.csv\": line 6: bib 1 is listed twice\n"
  })
}

test "changes to the list are followed, and a bad or missing list is ignored" with scenarios {
  with_list(() => {
    caller = start_caller()
    wait(5s)
    write_file("list.csv", usual_list + "5,Ed,Green,09:02\n")
    wait(5s)
    write_file("list.csv", usual_list + "5,Ed,Green,soon\n")
    wait(5s)
    remove_file("list.csv")
    wait(5s)
    expect caller.stderr().lines().last_items(3) == [
      "the start list now has 5 runners",
      "keeping the last good start list: line 6: soon isn't a start minute, such as 10:04",
      `keeping the last good start list: "list.csv": no such file or folder`,
    ]

    wait_until(2m + 1s)
    expect report(caller) == ["09:02 MISSED 1", "09:02 MISSED 5"]
  })
}

test "a list that's half saved withdraws nobody" with scenarios {
  with_list(() => {
    caller = start_caller()
    wait(each(5s, 5.5s))
    write_file("list.csv", "bib,name,course,start\n")
    wait(900ms)
    write_file("list.csv", usual_list)
    wait(5s)
    expect not caller.stderr().contains("start list")
  })
}

test "a list that's half saved at a restart withdraws nobody" with scenarios {
  with_list(() => {
    move_clock(2m + 5s)
    first = start_caller()
    expect ask(first, "late 1\nquit").contains("bib 1 is fitted in")

    write_file("list.csv", "bib,name,course,start\n")
    second = start_caller()
    wait(900ms)
    write_file("list.csv", usual_list)
    wait(5s)
    expect ask(second, "late 1").contains("isn't late")
  })
}

// Cuts the list short, for good or for a moment. Returns who is said to have lost a start, and then
// the status.
fn after_cutting_list(kept_rows: Int, is_for_good: Bool, is_restarted: Bool) -> List<Text> {
  write_file("list.csv", usual_list)
  command = "call list.csv --listen 127.0.0.1:8090 --state {is_restarted}"
  var caller = start_command(command)
  _ = ask(caller, if is_restarted { "late 1\nquit" } else { "late 1" })

  write_file("list.csv", usual_list.lines()[..1 + kept_rows].join("\n"))
  if is_restarted { caller = start_command(command) }
  wait(900ms)
  if not is_for_good { write_file("list.csv", usual_list) }
  wait(5s)

  losses = caller.stderr().lines().filter(line => line.contains("no longer")).join("\n")
  [losses, ask(caller, "status\nquit").cut(' ').1 else "no status"]
}

test "a restart takes a changed list just as a running caller does" with scenarios {
  (kept_rows, is_for_good) = (each(0..=4), each(false, true))
  with_list(() => {
    move_clock(2m + 5s)
    expect after_cutting_list(kept_rows, is_for_good, is_restarted: true)
      == after_cutting_list(kept_rows, is_for_good, is_restarted: false)
  })
}

test "a change to the list waits for the start beep to pass" with scenarios {
  with_list(() => {
    caller = start_caller()
    wait_until(57.5s)
    write_file("list.csv", usual_list + "5,Ed,Green,09:20\n")
    wait_until(60.9s)
    expect not caller.stderr().contains("5 runners")
    wait_until(62.5s)
    expect caller.stderr().contains("5 runners")
  })
}

test "a list on a share that has hung doesn't stall the caller" with scenarios {
  with_list(() => {
    caller = start_caller()
    wait(5s)
    set_disk_fault(:stalled("list.csv"))
    wait_until(2m + 1s)
    expect caller.stdout().ends_with("09:02,MISSED,1,Ann,BLUE,no beeper was connected\n")
    set_disk_fault(:ok)
  })
}

// Sends text on a named connection, and returns the lines that come back at once.
fn send(connection: Str, text: Str) -> List<Text> {
  write(connection, text, 300ms).map(reply => reply.body).join("").lines().map(line => copy line)
}

test "a board that reconnects is sent the present, and nothing that it missed" with scenarios {
  with_list(() => {
    _ = start_caller()
    wait_until(10s + 100ms)
    expect send("board", `{"box":2}` + "\n") == [
      `{"show":{"box":2,"clock":"09:00:10","start":"09:02","is_held":false,`
        + `"runners":[{"bib":"1","name":"Ann","course":"BLUE"}]}}`,
    ]

    close("board")
    wait_until(2m + 30s + 100ms)
    expect send("board", `{"box":2}` + "\n") == [
      `{"show":{"box":2,"clock":"09:02:30","start":"09:04","is_held":false,`
        + `"runners":[{"bib":"3","name":"Cy","course":"BLUE"}]}}`,
    ]
  })
}

test "a device that talks nonsense is turned away" with scenarios {
  with_list(() => {
    caller = start_caller()
    wait(1s)
    expect send("a", `{"box":4}` + "\n") == [`{"refused":"there's no box 4"}`]
    expect send("b", "hello\n") == [`{"refused":"that isn't a message"}`]
    expect send("c", "x".repeat(2000)) == [`{"refused":"that message is too long"}`]
    expect ask(caller, "status").ends_with("0 boards, 0 beepers")
  })
}

fn start_board(box: Int) -> HostProcess { start_command("board {box} --caller 127.0.0.1:8090") }

// Returns the words that a board drew last, after "BOX".
fn screen(display: HostProcess) -> Text {
  drawn = display.stdout()
  (drawn.split_text("BOX").last() else "").words().list().join(" ")
}

test "runners move through the boxes, and stay where they are in a hold" with scenarios {
  with_list(() => {
    caller = start_caller()
    boards = [1, 2, 3].map(box => start_board(box))
    wait_until(59.5s)
    expect boards.map(screen) == [
      "1 09:00:59 Start at 09:01 (vacant)",
      "2 09:00:59 Start at 09:02 1 Ann BLUE",
      "3 09:00:59 Start at 09:03 2 Bo RED",
    ]

    wait(1s)
    expect screen(boards[2]) == "3 09:01:00 Start at 09:04 3 Cy BLUE"
    _ = ask(caller, "hold")
    wait_until(3m + 500ms)
    expect boards.map(screen) == [
      "1 09:03:00 START HELD - please wait 1 Ann BLUE",
      "2 09:03:00 START HELD - please wait 2 Bo RED",
      "3 09:03:00 START HELD - please wait 3 Cy BLUE",
    ]
  })
}

test "a board that loses the caller says so, and comes back by itself" with scenarios {
  with_list(() => {
    caller = start_caller()
    display = start_board(1)
    wait(10s)
    caller.signal(:kill)
    wait_until(2m + 10s)
    expect screen(display).starts_with("1 NO CONNECTION")

    _ = start_caller()
    wait_until(2m + 12.5s)
    expect screen(display) == "1 09:02:12 Start at 09:03 2 Bo RED"
    expect not display.stdout().contains("Ann")
    expect start_board(4).wait_for_exit(1s) == 2
  })
}

fn start_beeper() -> HostProcess { start_command("beeper --caller 127.0.0.1:8090") }

// Returns the word that was printed with each ring of the bell.
fn rings(bell: HostProcess) -> Text {
  bell.stdout().lines().map(line => line.cut('\u{7}').1 else "silence").join(" ")
}

const one_start = "beep beep beep beep beep GO"

test "a start is given by every beeper, and reported once" with scenarios {
  with_list(() => {
    caller = start_caller()
    bells = [start_beeper(), start_beeper()]
    wait_until(2m - 100ms)
    expect report(caller).is_empty() and not rings(bells[0]).contains("GO")
    wait(350ms)
    expect bells.map(rings) == [one_start, one_start]
    wait(5s)
    expect report(caller) == ["09:02 given 1"]
  })
}

test "beeps that the clock jumps past are flagged, and not played" with scenarios {
  with_list(() => {
    caller = start_caller()
    bell = start_beeper()
    wait(10s)
    move_clock(3m)
    wait_until(4m + 1s)
    expect rings(bell) == one_start
    expect report(caller) == ["09:02 MISSED 1", "09:03 MISSED 2", "09:04 given 3"]
  })
}

test "a deadline is on the beeper's own clock, and its answer decides the report" with scenarios {
  (answer, row) = each(
    (`{"played":542}`, "09:02 given 1"),
    (`{"skipped":542}`, "09:02 MISSED 1"),
    (`{"played":541}`, "09:02 UNCONFIRMED 1"),
  )
  with_list(() => {
    caller = start_caller()
    wait_until(2m - 500ms)
    expect send("beeper", `{"clock":7000}` + "\n") == [`"alive"`]
    wait(500ms)
    order = json.parse(send("beeper", "")[0])
    expect order.at("beep").at("minute").int() == 542
    expect 7730 <= order.at("beep").at("until").int() < 7750
    _ = send("beeper", answer + "\n")
    wait(4s)
    expect report(caller) == [row]
  })
}

test "a beeper skips an order that was held up on its way" with scenarios {
  (delay, answer, rung) = each((0s, `{"played":542}`, "GO"), (1s, `{"skipped":542}`, ""))
  with_list(() => {
    listen_at("caller", 8090)
    bell = start_beeper()
    until = json.parse(send("caller", "")[0]).at("clock").int() + 1000
    wait(delay)
    order = protocol.ToDevice.beep(protocol.Order { minute: 542, tone: :long, until })
    expect send("caller", order.line()).has(answer)
    expect rings(bell) == rung
  })
}

// Returns the caller on "desk" and a beeper on "line", 10 s before Ann's start.
fn start_on_two_machines() -> (HostProcess, HostProcess) {
  (desk, line) = (host("desk"), host("line"))
  desk.write_file("list.csv", usual_list)
  line.move_clock(-7h)
  caller = desk.start_command("call list.csv --listen 0.0.0.0:8090 --state state")
  wait_until(2m - 10s)
  (caller, line.start_command("beeper --caller desk:8090"))
}

type Mishap = caller_freezes | beeper_freezes | network_fails | answers_are_held_up

// The mishap begins `lead` before Ann's start, and lasts until `overrun` after it. Returns whether
// her GO rang, and the report.
fn start_with(mishap: Mishap, overrun: Duration, lead: Duration = 1.5s) -> (Bool, List<Text>) {
  (caller, bell) = start_on_two_machines()
  (desk, line) = (host("desk"), host("line"))

  wait_until(2m - lead)
  match mishap {
    :caller_freezes => desk.pause(lead + overrun)
    :beeper_freezes => line.pause(lead + overrun)
    :network_fails => partition([line])
    :answers_are_held_up => line.block_traffic_to(desk)
  }

  var in_time = ""
  for at in [overrun, 250ms].sorted() {
    wait_until(2m + at)
    if at == overrun { heal_network() } else { in_time = rings(bell) }
  }

  wait(10s)
  expect rings(bell) == in_time
  (in_time.ends_with("GO"), report(caller))
}

test "across machines, a beep rings in time or never, and the report says which" with scenarios {
  (mishap, overrun, has_rung, status) = each(
    (Mishap.caller_freezes, 200ms, true, "given"),
    (Mishap.caller_freezes, 251ms, false, "MISSED"),
    (Mishap.beeper_freezes, 200ms, true, "given"),
    (Mishap.beeper_freezes, 251ms, false, "MISSED"),
    (Mishap.beeper_freezes, 4s, false, "UNCONFIRMED"),
    (Mishap.network_fails, 200ms, true, "given"),
    (Mishap.network_fails, 251ms, false, "MISSED"),
    (Mishap.network_fails, 4s, false, "UNCONFIRMED"),
    (Mishap.answers_are_held_up, 2s, true, "given"),
    (Mishap.answers_are_held_up, 4s, true, "UNCONFIRMED"),
  )
  with_list(() => {
    expect start_with(mishap, overrun) == (has_rung, ["09:02 {status} 1"])
  })
}

test "a stall that's over before the minute doesn't cost its start" with scenarios {
  with_list(() => {
    expect start_with(:caller_freezes, -100ms, lead: 900ms) == (true, ["09:02 given 1"])
  })
}

test "whatever went wrong, and for however long, a start is given if it's over" with scenarios {
  mishap = each(Mishap.all)
  (lead, overrun) = (each(900ms, 3.1s, 3.6s, 4.1s, 7.6s), each(-150ms, -600ms))

  // If the network lost a request to connect, TCP itself waits a second before it asks again.
  tcp_wait = if mishap is :network_fails | :answers_are_held_up and lead > 3.5s { 1s } else { 0s }
  with_list(() => {
    expect start_with(mishap, overrun - tcp_wait, lead + tcp_wait) == (true, ["09:02 given 1"])
  })
}

test "an answer that arrives while the caller is stalled still counts" with scenarios {
  stall = each(1s, 4s, 15s, 70s)
  with_list(() => {
    (caller, bell) = start_on_two_machines()
    wait_until(2m - 100ms)
    host("line").block_traffic_to(host("desk"))
    wait_until(2m + 50ms)
    host("desk").pause(stall)
    heal_network()
    wait(stall + 1s)
    expect rings(bell) == one_start and report(caller)[0] == "09:02 given 1"
  })
}

test "a restart flags the starts that it missed, and repeats none" with scenarios {
  with_list(() => {
    first = start_caller()
    bell = start_beeper()
    wait_until(2m + 5s)
    first.signal(:kill)
    wait_until(4m + 100ms)
    second = start_caller()
    wait_until(8m + 1s)
    expect report(first) == ["09:02 given 1"]
    expect report(second) == ["09:03 UNCONFIRMED 2", "09:04 MISSED 3", "09:08 given 4"]
    expect rings(bell) == "{one_start} {one_start}"
  })
}

fn fit_and_hold(caller: HostProcess) {
  caller.type_text("late 1\n")
  wait(100ms)
  caller.type_text("hold\n")
  wait(500ms)
}

fn check_replies_outlast_a_restart(with_faults: fn(HostProcess)) {
  with_list(() => {
    move_clock(2m + 5s)
    first = start_caller()
    wait(1s)
    with_faults(first)

    first.signal(:kill)
    wait(1s)
    second = start_caller()
    wait(1s)
    status = ask(second, "status")
    expect second.exit_code() is none

    promised = promises_of(first)
    if promised.contains("bib 1 is fitted in") {
      expect ask(second, "late 1").contains("isn't late")
    }

    if promised.contains("the start is held") { expect status.contains("HELD") }
  })
}

test "whatever fails, what the official was told outlasts a restart" with scenarios {
  check_replies_outlast_a_restart(caller => simulate(() => fit_and_hold(caller)))
}

test "a reply isn't shown without the warning that it wasn't saved" with scenarios {
  faults = "error(Disk.open_to_change, 1, failed(other)), error(Stderr.write, 1, failed(other)), "
    + "crash(Stdin.read, 2)"
  check_replies_outlast_a_restart(caller => simulate(replay: faults, () => fit_and_hold(caller)))
}

test "a disk that's full or has hung delays no beep" with scenarios {
  with_list(() => {
    caller = start_caller()
    bell = start_beeper()
    wait(5s)
    set_disk_fault(each(:full, :stalled("state")))
    wait_until(2m + 250ms)
    expect rings(bell) == one_start
    set_disk_fault(:ok)
    wait(1s)
    expect report(caller) == ["09:02 given 1"]
  })
}

test "a start that was given is in the report, whatever the state's disk does" with scenarios {
  with_list(() => {
    caller = start_caller()
    wait(5s)
    set_disk_fault(each(:full, :error, :slow(5m), :stalled("state")))
    wait_until(2m - 10s)
    _ = start_beeper()
    wait_until(3m + 1s)
    caller.signal(:kill)
    expect report(caller) == ["09:02 given 1", "09:03 given 2"]
    set_disk_fault(:ok)
  })
}

test "a stop saves what an earlier save couldn't" with scenarios {
  (fault, stop) = (each(DiskFault.full, DiskFault.error), each("quit", "Ctrl-C"))
  with_list(() => {
    first = start_caller()
    wait_until(2m + 5s)
    set_disk_fault(fault)
    expect ask(first, "late 1\nhold").contains("NOT SAVED")
    set_disk_fault(:ok)
    if stop == "quit" { first.type_text("quit\n") } else { first.signal(:int) }
    wait(1s)

    second = start_caller()
    expect ask(second, "status").contains("HELD") and ask(second, "late 1").contains("isn't late")
    expect first.exit_code() == 0
  })
}

test "a stop that hangs is ended by another signal, unless that comes at once" with scenarios {
  kind = each(unix.SignalKind.int, unix.SignalKind.term)
  with_list(() => {
    caller = start_caller()
    wait(1s)
    set_disk_fault(:stalled("state"))
    for pause in [50ms, 6s] {
      caller.signal(kind)
      wait(pause)
    }

    expect caller.exit_code() is none
    caller.signal(kind)
    expect caller.wait_for_exit(1s) == kind.exit_code()
    set_disk_fault(:ok)
  })
}

fn refusal(options: Str) -> Text {
  caller = start_caller(options)
  expect caller.wait_for_exit(1s) == 2
  caller.stderr()
}

test "a state that's in use, another race's or damaged is refused" with scenarios {
  with_list(() => {
    first = start_caller()
    wait(1s)
    expect refusal("").contains("another caller is using")
    expect run_command("call list.csv --listen 127.0.0.1:8090 --state other").exit_code == 2
    _ = ask(first, "quit")
    for options in ["--date 2027-03-02", "--interval 3"] {
      expect refusal(options).contains("is for --date 2027-03-01 --boxes 3 --interval 2")
    }

    // This puts Cy one minute behind Ann.
    state = read_file("state/state.json") else panic("it was saved")
    write_file("state/state.json", state.replace(`"minute":544`, `"minute":543`))
    expect refusal("").contains("is damaged")
  })
}

// Returns the rows that `starts` prints.
fn saved_starts() -> List<Text> {
  printed = run_command("starts --state state")
  expect printed.exit_code == 0 and printed.stdout.starts_with("bib,name,course,start,status\n")
  printed.stdout.lines()[1..].map(row => copy row)
}

test "the starts are listed while the caller runs, and days after it's killed" with scenarios {
  with_list(() => {
    caller = start_caller()
    wait_until(3m - 10s)
    bell = start_beeper()
    wait_until(3m + 1s)
    passed: List<Text> = ["1,Ann,BLUE,09:02,unsure", "2,Bo,RED,09:03,started"]
    expect saved_starts() == passed + ["3,Cy,BLUE,09:04,waiting", "4,Di,BLUE,09:08,waiting"]

    for process in [caller, bell] { process.signal(:kill) }
    move_clock(47h)
    state = read_file("state/state.json")
    expect saved_starts() == passed + ["3,Cy,BLUE,09:04,unsure", "4,Di,BLUE,09:08,unsure"]
    expect read_file("state/state.json") == state
  })
}

test "no starts are listed from a state that's missing or damaged" with scenarios {
  (folder, reason) = each(("elsewhere", "nothing is saved"), ("state", "is damaged"))
  with_list(() => {
    _ = ask(start_caller(), "quit")
    write_file("state/state.json", `{"date":"2027-03-01"`)
    printed = run_command("starts --state {folder}")
    expect printed.exit_code == 2 and printed.stdout == "" and printed.stderr.contains(reason)
  })
}

// This is from before there were standings. Ann has had her beep, and bibs 5 to 8 are flagged.
const older_state = `{"date":"2027-03-01","plan":{"rules":{"boxes":3,"interval":2},"next":543,`
  + `"delay":0,"starts":[`
  + `{"runner":{"bib":"1","name":"Ann","course":"BLUE","listed":542},"minute":542},`
  + `{"runner":{"bib":"8","name":"Hal","course":"RED","listed":510},"minute":540}]},`
  + `"is_held":false,"flagged":["5","6","7","8"],"unanswered":[]}`

test "an older state's passed starts are unsure, and nobody whom it flagged is lost"
    with scenarios {
  scenarios.run(main, autostart: false, files: [("state/state.json", older_state)], () => {
    move_clock(2m + 5s)
    booked: List<Text> = ["8,Hal,RED,09:00,unsure", "1,Ann,BLUE,09:02,unsure"]
    expect saved_starts() == ["5,,,,unsure", "6,,,,unsure", "7,,,,unsure"] + booked

    // Ed's row is as it was, Flo's and Hal's have changed, and bib 7's has gone.
    write_file("list.csv", "bib,name,course,start\n5,Ed,Red,8:50\n6,Flo,Red,9:30\n8,Hal,Red,9:01\n")
    caller = start_caller()
    expect ask(caller, "where 7").ends_with("bib 7: unsure, time unknown")
    write_file("list.csv", "bib,name,course,start\n")
    wait(5s)
    expect saved_starts() == ["6,,,,unsure", "7,,,,unsure", "5,Ed,RED,08:50,unsure"] + booked
    expect report(caller).is_empty()
  })
}

test "an absent runner leaves the board at once, and gets no beep after a restart" with scenarios {
  with_list(() => {
    first = start_caller()
    (display, bell) = (start_board(1), start_beeper())
    wait_until(1m + 30s + 100ms)
    expect ask(first, "absent 1") == "bib 1: absent, 09:02"
    expect screen(display) == "1 09:01:30 Start at 09:02 (vacant)"

    first.signal(:kill)
    wait(1s)
    second = start_caller()
    wait_until(2m + 5s)
    expect rings(bell) == "" and report(first) + report(second) == ["09:02 ABSENT 1"]
  })
}

// Cy has no time, and Di shares Bo's minute.
const standings_list =
  "bib,name,course,start\n1,Ann,Blue,10:00\n2,Bo,Blue,10:02\n3,Cy,Blue,\n10,Di,Red,10:02\n"

// Types the commands at a caller for that date, which has to give the reply, and returns its rows.
fn rows_on(date: Str, typed: Str, reply: Str) -> List<Text> {
  printed = run_command(
    "call list.csv --state state --listen 127.0.0.1:8090 --date {date}",
    input: "{typed}\nquit\n",
  )
  expect printed.exit_code == 0 and printed.stderr.contains(reply)
  expect printed.stdout.starts_with("start,status,bib,name,course,reason\n")
  printed.stdout.lines()[1..].map(row => copy row)
}

test "an absent runner's minute goes to a latecomer, and they come late themselves" with scenarios {
  with_list(() => {
    write_file("list.csv", standings_list)
    expect rows_on("2099-06-01", "absent 1\nlate 3 10:01\nlate 3 10:00", "bib 1: absent, 10:00")
      == ["10:00,ABSENT,1,Ann,BLUE,"]
    expect saved_starts() == [
      "1,Ann,BLUE,10:00,absent", "3,Cy,BLUE,10:00,waiting", "10,Di,RED,10:02,waiting",
      "2,Bo,BLUE,10:02,waiting",
    ]

    typed =
      "late 1 10:00\nleft 1\nleft 2\nhold\nlate 1 10:06\nabsent 10\nresume\nlate 1 10:04\nwhere 1"
    expect rows_on("2099-06-01", typed, "bib 1: waiting, 10:04") == ["10:02,ABSENT,10,Di,RED,"]
    expect saved_starts() == [
      "3,Cy,BLUE,10:00,waiting", "10,Di,RED,10:02,absent", "2,Bo,BLUE,10:02,waiting",
      "1,Ann,BLUE,10:04,waiting",
    ]
  })
}

test "flagged runners are confirmed or struck out, even after their rows have gone" with scenarios {
  with_list(() => {
    write_file("list.csv", standings_list)
    typed = "left 1\nabsent 2\nabsent 2\nabsent 3\nwhere 10"
    expect rows_on("2020-06-01", typed, "bib 10: unsure, 10:02") == [
      "10:00,MISSED,1,Ann,BLUE,the time passed before the runner was scheduled",
      "10:02,MISSED,2,Bo,BLUE,the time passed before the runner was scheduled",
      "10:02,MISSED,10,Di,RED,the time passed before the runner was scheduled",
      "10:00,LEFT,1,Ann,BLUE,",
      "10:02,ABSENT,2,Bo,BLUE,",
    ]

    write_file("list.csv", "bib,name,course,start\n3,Cy,Blue,\n")
    expect rows_on("2020-06-01", "left 2", "bib 2: started, 10:02") == ["10:02,LEFT,2,Bo,BLUE,"]
    expect saved_starts()
      == ["1,Ann,BLUE,10:00,started", "10,Di,RED,10:02,unsure", "2,Bo,BLUE,10:02,started"]
  })
}

test "whatever fails, the standings that the official was told are the ones saved" with scenarios {
  with_list(() => {
    move_clock(2m + 5s)
    caller = start_caller()
    wait(1s)
    simulate(() => {
      for command in ["left 1", "absent 3", "late 3 9:06"] {
        caller.type_text("{command}\n")
        wait(200ms)
      }
    })

    caller.signal(:kill)
    wait(1s)
    rows = saved_starts()
    expect rows.size == 4
    promised = promises_of(caller)
    if promised.contains("bib 1: started") { expect rows.has("1,Ann,BLUE,09:02,started") }
    if promised.contains("bib 3: absent") { expect not rows.has("3,Cy,BLUE,09:04,waiting") }
    if promised.contains("bib 3 is fitted in") { expect rows.has("3,Cy,BLUE,09:06,waiting") }
  })
}

test "the boards follow a swap at once, and its beeps come after a restart" with scenarios {
  with_list(() => {
    first = start_caller()
    (display, _) = (start_board(1), start_beeper())
    wait_until(1m + 30s + 100ms)
    expect ask(first, "swap 4 1")
      == "bib 4: waiting, 09:02, in box 1\nbib 1: waiting, 09:08, called at 09:05"
    expect screen(display) == "1 09:01:30 Start at 09:02 4 Di BLUE"
    expect ask(first, "swap").contains("swap BIB BIB")
    expect ask(first, "swap 4") == "not swapped: those aren't the bibs of two waiting runners"

    first.signal(:kill)
    wait(1s)
    second = start_caller()
    wait_until(8m + 1s)
    expect report(first) + report(second)
      == ["09:02 given 4", "09:03 given 2", "09:04 given 3", "09:08 given 1"]
  })
}

test "whatever fails, a restart has moved both runners or neither, and nobody else" with scenarios {
  with_list(() => {
    first = start_caller()
    wait(1s)
    before = saved_starts()
    simulate(() => {
      first.type_text("swap 1 4\n")
      wait(500ms)
    })

    first.signal(:kill)
    wait(1s)
    expect rows_on("2027-03-01", "status", "4 to start").is_empty()
    swapped: List<Text> = [
      "4,Di,BLUE,09:02,waiting",
      before[1],
      before[2],
      "1,Ann,BLUE,09:08,waiting",
    ]
    was_promised = promises_of(first).contains("bib 1: waiting")
    expect saved_starts() == swapped or (not was_promised and saved_starts() == before)
  })
}

// Di's bib has a space in it, and Ed has no time.
const swap_list = """
  bib,name,course,start
  1,Ann,Blue,10:00
  2,Bo,Blue,10:02
  3,Cy,Red,11:30
  A 4,Di,Blue,10:04
  5,Ed,Red,

  """

test "swaps last through restarts, until a row changes or a start is struck out" with scenarios {
  with_list(() => {
    write_file("list.csv", swap_list)
    expect rows_on("2099-06-01", "swap 1 3", "bib 1: waiting, 11:30").is_empty()
    expect saved_starts() == [
      "3,Cy,RED,10:00,waiting",
      "2,Bo,BLUE,10:02,waiting",
      "A 4,Di,BLUE,10:04,waiting",
      "1,Ann,BLUE,11:30,waiting",
    ]

    typed = "swap 2 2\nswap 2 5\nswap 2 99\nswap 2\nhold\nswap 1 2\nresume\n"
      + "swap A 4 2\nlate 5 10:40\nswap 5 2"
    expect rows_on("2099-06-01", typed, "bib 2: waiting, 10:40").is_empty()
    expect saved_starts() == [
      "3,Cy,RED,10:00,waiting",
      "A 4,Di,BLUE,10:02,waiting",
      "5,Ed,RED,10:04,waiting",
      "2,Bo,BLUE,10:40,waiting",
      "1,Ann,BLUE,11:30,waiting",
    ]

    write_file("list.csv", swap_list.replace("Ann", "Anna").replace("11:30", "12:00"))
    expect rows_on("2099-06-01", "absent A 4\nswap 2 A 4", "not swapped")
      == ["10:02,ABSENT,A 4,Di,BLUE,"]
    expect saved_starts() == [
      "A 4,Di,BLUE,10:02,absent",
      "5,Ed,RED,10:04,waiting",
      "2,Bo,BLUE,10:40,waiting",
      "1,Anna,BLUE,11:30,waiting",
      "3,Cy,RED,12:00,waiting",
    ]
  })
}

test "runners whose times have passed can't swap" with scenarios {
  with_list(() => {
    write_file("list.csv", swap_list)
    expect rows_on("2020-06-01", "left 3\nswap 1 2\nswap 1 3", "not swapped: bib 1 isn't waiting")
      == [
        "10:00,MISSED,1,Ann,BLUE,the time passed before the runner was scheduled",
        "10:02,MISSED,2,Bo,BLUE,the time passed before the runner was scheduled",
        "11:30,MISSED,3,Cy,RED,the time passed before the runner was scheduled",
        "10:04,MISSED,A 4,Di,BLUE,the time passed before the runner was scheduled",
        "11:30,LEFT,3,Cy,RED,",
      ]
    expect saved_starts() == [
      "1,Ann,BLUE,10:00,unsure",
      "2,Bo,BLUE,10:02,unsure",
      "A 4,Di,BLUE,10:04,unsure",
      "3,Cy,RED,11:30,started",
    ]
  })
}

// Only Ann has a time.
const late_list =
  "bib,name,course,start\n1,Ann,Blue,10:00\n4,Di,Blue,\n5,Ed,Blue,\n6,Flo,Blue,\n7,Gus,Red,\n"

test "an uncalled runner whose course changes keeps others away on the new one alone"
    with scenarios {
  with_list(() => {
    write_file("list.csv", late_list)
    expect rows_on("2099-06-01", "late 6 10:01\nwhere 6", "bib 6 has no start").is_empty()
    write_file("list.csv", late_list.replace("Ann,Blue", "Ann,Red"))
    expect rows_on("2099-06-01", "late 6 10:01\nlate 7 10:01\nlate 7 10:02", "too close").is_empty()
    expect saved_starts()
      == ["1,Ann,RED,10:00,waiting", "6,Flo,BLUE,10:01,waiting", "7,Gus,RED,10:02,waiting"]
  })
}

test "the official's word stands when rows change to other past times" with scenarios {
  with_list(() => {
    list = "bib,name,course,start\n1,\"Berg, Ann\",Blue,10:00\n2,Bo,Red,10:01\n"
    write_file("list.csv", list)
    expect rows_on("2020-06-01", "absent 1\nabsent 2\nleft 2", "bib 2: started") == [
      `10:00,MISSED,1,"Berg, Ann",BLUE,the time passed before the runner was scheduled`,
      "10:01,MISSED,2,Bo,RED,the time passed before the runner was scheduled",
      `10:00,ABSENT,1,"Berg, Ann",BLUE,`,
      "10:01,ABSENT,2,Bo,RED,",
      "10:01,LEFT,2,Bo,RED,",
    ]

    changed = list.replace("10:00", "09:58").replace("10:01", "10:10")
    write_file("list.csv", changed + "3,Cy,Red,11:30\n")
    expect rows_on("2020-06-01", "", "MISSED start of bib 3")
      == ["11:30,MISSED,3,Cy,RED,the time passed before the runner was scheduled"]
    expect saved_starts()
      == [`1,"Berg, Ann",BLUE,10:00,absent`, "2,Bo,RED,10:01,started", "3,Cy,RED,11:30,unsure"]
  })
}

test "before the race's date, a latecomer can have a minute up to 47:59" with scenarios {
  with_list(() => {
    write_file("list.csv", late_list)
    typed = "late 4 99:00\nlate 4 24:05\nlate 5 47:59\nlate 7 48:00\nwhere 4"
    expect rows_on("2099-06-01", typed, "bib 4: waiting, 00:05").is_empty()
    expect saved_starts()
      == ["1,Ann,BLUE,10:00,waiting", "4,Di,BLUE,00:05,waiting", "5,Ed,BLUE,23:59,waiting"]
  })
}

const spreadsheet_list = "\u{feff}Start;Club;Name;Bib;Course\r\n"
  + "10:00;OK;Åsa Öberg;7;blå  2\r\n"
  + "10:01;OK;Bo;8;BLÅ 2\r\n"
  + "10:02;;Vacant;9;Blå 2\r\n"
  + "10:04;;;;Blå 2\r\n"
  + "10:02:00;SK;Li, Wei;10;Blå 2\r\n"

test "a spreadsheet's list is called, and its clashing row is booked once there's room"
    with scenarios {
  with_list(() => {
    write_file("list.csv", spreadsheet_list)
    expect rows_on("2099-06-01", "late 9 10:30", "bib 8 isn't scheduled: too close").is_empty()
    expect saved_starts() == ["7,Åsa Öberg,BLÅ 2,10:00,waiting", `10,"Li, Wei",BLÅ 2,10:02,waiting`]

    closer = start_caller("--date 2099-06-01 --interval 1")
    expect closer.wait_for_exit(1s) == 2
    expect closer.stdout() == "" and closer.stderr().contains("--interval")

    typed = "absent 7\nabsent 10\nlate 7 10:02\nlate 7 10:03"
    expect rows_on("2099-06-01", typed, "10:02 is too close")
      == ["10:00,ABSENT,7,Åsa Öberg,BLÅ 2,", `10:02,ABSENT,10,"Li, Wei",BLÅ 2,`]
    expect saved_starts() == [
      "8,Bo,BLÅ 2,10:01,waiting",
      `10,"Li, Wei",BLÅ 2,10:02,absent`,
      "7,Åsa Öberg,BLÅ 2,10:03,waiting",
    ]
  })
}

test "a swap that makes room for a clashing row can't be swapped back" with scenarios {
  with_list(() => {
    write_file(
      "list.csv",
      "bib\tname\tcourse\tstart\n1\tAnn\tBlue\t23:58\n2\tBo\tBlue\t24:00\n3\tCy\tRed\t24:10\n",
    )
    caller = start_caller("--date 2099-06-01 --boxes 1 --interval 3")
    expect ask(caller, "swap 1 3\nswap 1 3\nquit")
      .ends_with("not swapped: bib 1 at 23:58 would be too close to another start on BLUE")
    expect caller.exit_code() == 0 and caller.stdout() == "start,status,bib,name,course,reason\n"
    expect saved_starts()
      == ["3,Cy,RED,23:58,waiting", "2,Bo,BLUE,00:00,waiting", "1,Ann,BLUE,00:10,waiting"]
  })
}

test "a bib that's listed twice is refused before anything is reported" with scenarios {
  with_list(() => {
    write_file("list.csv", "bib,name,course,start\n1,Ann,Blue,10:00\n1,Bo,Red,10:04\n")
    caller = start_caller("--date 2099-06-01")
    expect caller.wait_for_exit(1s) == 2
    expect caller.stdout() == "" and caller.stderr().contains("bib 1 is listed twice")
  })
}
