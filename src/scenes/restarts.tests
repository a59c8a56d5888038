// Carrying on from a state folder.
import server/scenarios { HostProcess, move_clock, read_file, run_command, wait, write_file }
import /src/main {
  ask, one_start, promises_of, report, rings, saved_starts, start_beeper, start_caller, wait_until,
  with_file, with_list,
}

// This is from before there were standings. Ann has had her beep, and bibs 5 to 8 are flagged.
const older_state = `{"date":"2027-03-01","plan":{"rules":{"boxes":3,"interval":2},"next":543,`
  + `"delay":0,"starts":[`
  + `{"runner":{"bib":"1","name":"Ann","course":"BLUE","listed":542},"minute":542},`
  + `{"runner":{"bib":"8","name":"Hal","course":"RED","listed":510},"minute":540}]},`
  + `"is_held":false,"flagged":["5","6","7","8"],"unanswered":[]}`

fn fit_and_hold(caller: HostProcess) {
  caller.type_text("late 1\n")
  wait(100ms)
  caller.type_text("hold\n")
  wait(500ms)
}

fn check_replies_outlast_a_restart(with_faults: fn(HostProcess)) {
  with_list(() => {
    move_clock(2m + 5s)
    first = start_caller()
    wait(1s)
    with_faults(first)

    first.signal(:kill)
    wait(1s)
    second = start_caller()
    wait(1s)
    status = ask(second, "status")
    expect second.exit_code() is none

    promised = promises_of(first)
    if promised.contains("bib 1 is fitted in") {
      expect ask(second, "late 1").contains("isn't late")
    }

    if promised.contains("the start is held") { expect status.contains("HELD") }
  })
}

fn refusal(options: Str) -> Text {
  caller = start_caller(options)
  expect caller.wait_for_exit(1s) == 2
  caller.stderr()
}

test "a restart flags the starts that it missed, and repeats none" with scenarios {
  with_list(() => {
    first = start_caller()
    bell = start_beeper()
    wait_until(2m + 5s)
    first.signal(:kill)
    wait_until(4m + 100ms)
    second = start_caller()
    wait_until(8m + 1s)
    expect report(first) == ["09:02 given 1"]
    expect report(second) == ["09:03 UNCONFIRMED 2", "09:04 MISSED 3", "09:08 given 4"]
    expect rings(bell) == "{one_start} {one_start}"
  })
}

test "whatever fails, what the official was told outlasts a restart" with scenarios {
  check_replies_outlast_a_restart(caller => simulate(() => fit_and_hold(caller)))
}

test "a reply isn't shown without the warning that it wasn't saved" with scenarios {
  faults = "error(Disk.open_to_change, 1, failed(other)), error(Stderr.write, 1, failed(other)), "
    + "crash(Stdin.read, 2)"
  check_replies_outlast_a_restart(caller => simulate(replay: faults, () => fit_and_hold(caller)))
}

test "a state that's in use, another race's or damaged is refused" with scenarios {
  with_list(() => {
    first = start_caller()
    wait(1s)
    expect refusal("").contains("another caller is using")
    expect run_command("call list.csv --listen 127.0.0.1:8090 --state other").exit_code == 2
    _ = ask(first, "quit")
    for options in ["--date 2027-03-02", "--interval 3"] {
      expect refusal(options).contains("is for --date 2027-03-01 --boxes 3 --interval 2")
    }

    // This puts Cy one minute behind Ann.
    state = read_file("state/state.json") else panic("it was saved")
    write_file("state/state.json", state.replace(`"minute":544`, `"minute":543`))
    expect refusal("").contains("is damaged")
  })
}

test "an older state's passed starts are unsure, and nobody whom it flagged is lost"
    with scenarios {
  with_file("state/state.json", older_state, () => {
    move_clock(2m + 5s)
    booked: List<Text> = ["8,Hal,RED,09:00,unsure", "1,Ann,BLUE,09:02,unsure"]
    expect saved_starts() == ["5,,,,unsure", "6,,,,unsure", "7,,,,unsure"] + booked

    // Ed's row is as it was, Flo's and Hal's have changed, and bib 7's has gone.
    write_file("list.csv", "bib,name,course,start\n5,Ed,Red,8:50\n6,Flo,Red,9:30\n8,Hal,Red,9:01\n")
    caller = start_caller()
    expect ask(caller, "where 7").ends_with("bib 7: unsure, time unknown")
    write_file("list.csv", "bib,name,course,start\n")
    wait(5s)
    expect saved_starts() == ["6,,,,unsure", "7,,,,unsure", "5,Ed,RED,08:50,unsure"] + booked
    expect report(caller).is_empty()
  })
}
