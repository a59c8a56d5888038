// Reading the start list, and following its changes.
import server/scenarios { move_clock, remove_file, set_disk_fault, start_command, wait, write_file }
import /src/main {
  ask, report, rows_on, saved_starts, start_caller, usual_list, wait_until, with_list,
}

const spreadsheet_list = "\u{feff}Start;Club;Name;Bib;Course\r\n"
  + "10:00;OK;Åsa Öberg;7;blå  2\r\n"
  + "10:01;OK;Bo;8;BLÅ 2\r\n"
  + "10:02;;Vacant;9;Blå 2\r\n"
  + "10:04;;;;Blå 2\r\n"
  + "10:02:00;SK;Li, Wei;10;Blå 2\r\n"

// Cuts the list short, for good or for a moment. Returns who is said to have lost a start, and then
// the status.
fn after_cutting_list(kept_rows: Int, is_for_good: Bool, is_restarted: Bool) -> List<Text> {
  write_file("list.csv", usual_list)
  command = "call list.csv --listen 127.0.0.1:8090 --state {is_restarted}"
  var caller = start_command(command)
  _ = ask(caller, if is_restarted { "late 1\nquit" } else { "late 1" })

  write_file("list.csv", usual_list.lines()[..1 + kept_rows].join("\n"))
  if is_restarted { caller = start_command(command) }
  wait(900ms)
  if not is_for_good { write_file("list.csv", usual_list) }
  wait(5s)

  losses = caller.stderr().lines().filter(line => line.contains("no longer")).join("\n")
  [losses, ask(caller, "status\nquit").cut(' ').1 else "no status"]
}

test "a spreadsheet's list is called, and its clashing row is booked once there's room"
    with scenarios {
  with_list(() => {
    write_file("list.csv", spreadsheet_list)
    expect rows_on("2099-06-01", "late 9 10:30", "bib 8 isn't scheduled: too close").is_empty()
    expect saved_starts() == ["7,Åsa Öberg,BLÅ 2,10:00,waiting", `10,"Li, Wei",BLÅ 2,10:02,waiting`]

    closer = start_caller("--date 2099-06-01 --interval 1")
    expect closer.wait_for_exit(1s) == 2
    expect closer.stdout() == "" and closer.stderr().contains("--interval")

    typed = "absent 7\nabsent 10\nlate 7 10:02\nlate 7 10:03"
    expect rows_on("2099-06-01", typed, "10:02 is too close")
      == ["10:00,ABSENT,7,Åsa Öberg,BLÅ 2,", `10:02,ABSENT,10,"Li, Wei",BLÅ 2,`]
    expect saved_starts() == [
      "8,Bo,BLÅ 2,10:01,waiting",
      `10,"Li, Wei",BLÅ 2,10:02,absent`,
      "7,Åsa Öberg,BLÅ 2,10:03,waiting",
    ]
  })
}

test "a bad list stops the caller from beginning" with scenarios {
  with_list(() => {
    write_file("list.csv", usual_list + "1,Ed,Red,09:30\n")
    caller = start_caller()
    expect caller.wait_for_exit(1s) == 2
    expect caller.stderr() == "start-caller: \"list.csv\": line 6: bib 1 is listed twice\n"
  })
}

test "a bib that's listed twice is refused before anything is reported" with scenarios {
  with_list(() => {
    write_file("list.csv", "bib,name,course,start\n1,Ann,Blue,10:00\n1,Bo,Red,10:04\n")
    caller = start_caller("--date 2099-06-01")
    expect caller.wait_for_exit(1s) == 2
    expect caller.stdout() == "" and caller.stderr().contains("bib 1 is listed twice")
  })
}

test "changes to the list are followed, and a bad or missing list is ignored" with scenarios {
  with_list(() => {
    caller = start_caller()
    wait(5s)
    write_file("list.csv", usual_list + "5,Ed,Green,09:02\n")
    wait(5s)
    write_file("list.csv", usual_list + "5,Ed,Green,soon\n")
    wait(5s)
    remove_file("list.csv")
    wait(5s)
    expect caller.stderr().lines().last_items(3) == [
      "the start list now has 5 runners",
      "keeping the last good start list: line 6: soon isn't a start minute, such as 10:04",
      `keeping the last good start list: "list.csv": no such file or folder`,
    ]

    wait_until(2m + 1s)
    expect report(caller) == ["09:02 MISSED 1", "09:02 MISSED 5"]
  })
}

test "a list that's half saved withdraws nobody" with scenarios {
  with_list(() => {
    caller = start_caller()
    wait(each(5s, 5.5s))
    write_file("list.csv", "bib,name,course,start\n")
    wait(900ms)
    write_file("list.csv", usual_list)
    wait(5s)
    expect not caller.stderr().contains("start list")
  })
}

test "a list that's half saved at a restart withdraws nobody" with scenarios {
  with_list(() => {
    move_clock(2m + 5s)
    first = start_caller()
    expect ask(first, "late 1\nquit").contains("bib 1 is fitted in")

    write_file("list.csv", "bib,name,course,start\n")
    second = start_caller()
    wait(900ms)
    write_file("list.csv", usual_list)
    wait(5s)
    expect ask(second, "late 1").contains("isn't late")
  })
}

test "a restart takes a changed list just as a running caller does" with scenarios {
  (kept_rows, is_for_good) = (each(0..=4), each(false, true))
  with_list(() => {
    move_clock(2m + 5s)
    expect after_cutting_list(kept_rows, is_for_good, is_restarted: true)
      == after_cutting_list(kept_rows, is_for_good, is_restarted: false)
  })
}

test "a change to the list waits for the start beep to pass" with scenarios {
  with_list(() => {
    caller = start_caller()
    wait_until(57.5s)
    write_file("list.csv", usual_list + "5,Ed,Green,09:20\n")
    wait_until(60.9s)
    expect not caller.stderr().contains("5 runners")
    wait_until(62.5s)
    expect caller.stderr().contains("5 runners")
  })
}

test "a list on a share that has hung doesn't stall the caller" with scenarios {
  with_list(() => {
    caller = start_caller()
    wait(5s)
    set_disk_fault(:stalled("list.csv"))
    wait_until(2m + 1s)
    expect caller.stdout().ends_with("09:02,MISSED,1,Ann,BLUE,no beeper was connected\n")
    set_disk_fault(:ok)
  })
}
