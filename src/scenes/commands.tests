// Typing at the caller, and the command `late`.
import server/scenarios { wait, write_file }
import /src/main { ask, rows_on, saved_starts, start_caller, wait_until, with_list }

// Only Ann has a time.
const late_list =
  "bib,name,course,start\n1,Ann,Blue,10:00\n4,Di,Blue,\n5,Ed,Blue,\n6,Flo,Blue,\n7,Gus,Red,\n"

test "the official's commands are answered" with scenarios {
  with_list(() => {
    caller = start_caller()
    wait_until(2m + 20s + 100ms)
    expect ask(caller, "status")
      == "09:02:20 running, 0 min behind, 3 to start, 0 boards, 0 beepers"
    expect ask(caller, "where 1") == "bib 1: unsure, 09:02"
    expect ask(caller, "late 1") == "bib 1 is fitted in: called at 09:03, to start at 09:06"
    expect ask(caller, "hold") == "the start is held"
    expect ask(caller, "go").starts_with("the commands are")
    wait(2m)
    expect ask(caller, "resume") == "resumed: the start is 2 min behind the list"
    expect ask(caller, "quit") == "" and caller.exit_code() == 0
    expect caller.stdout().lines()
      == ["start,status,bib,name,course,reason", "09:02,MISSED,1,Ann,BLUE,no beeper was connected"]
  })
}

test "an uncalled runner whose course changes keeps others away on the new one alone"
    with scenarios {
  with_list(() => {
    write_file("list.csv", late_list)
    expect rows_on("2099-06-01", "late 6 10:01\nwhere 6", "bib 6 has no start").is_empty()
    write_file("list.csv", late_list.replace("Ann,Blue", "Ann,Red"))
    expect rows_on("2099-06-01", "late 6 10:01\nlate 7 10:01\nlate 7 10:02", "too close").is_empty()
    expect saved_starts()
      == ["1,Ann,RED,10:00,waiting", "6,Flo,BLUE,10:01,waiting", "7,Gus,RED,10:02,waiting"]
  })
}

test "before the race's date, a latecomer can have a minute up to 47:59" with scenarios {
  with_list(() => {
    write_file("list.csv", late_list)
    typed = "late 4 99:00\nlate 4 24:05\nlate 5 47:59\nlate 7 48:00\nwhere 4"
    expect rows_on("2099-06-01", typed, "bib 4: waiting, 00:05").is_empty()
    expect saved_starts()
      == ["1,Ann,BLUE,10:00,waiting", "4,Di,BLUE,00:05,waiting", "5,Ed,BLUE,23:59,waiting"]
  })
}
