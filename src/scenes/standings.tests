// The commands `absent` and `left`, and what `starts` then lists.
import server/scenarios { move_clock, read_file, run_command, wait, write_file }
import /src/main {
  ask, promises_of, report, rings, rows_on, saved_starts, screen, start_beeper, start_board,
  start_caller, wait_until, with_list,
}

// Cy has no time, and Di shares Bo's minute.
const standings_list =
  "bib,name,course,start\n1,Ann,Blue,10:00\n2,Bo,Blue,10:02\n3,Cy,Blue,\n10,Di,Red,10:02\n"

test "the starts are listed while the caller runs, and days after it's killed" with scenarios {
  with_list(() => {
    caller = start_caller()
    wait_until(3m - 10s)
    bell = start_beeper()
    wait_until(3m + 1s)
    passed: List<Text> = ["1,Ann,BLUE,09:02,unsure", "2,Bo,RED,09:03,started"]
    expect saved_starts() == passed + ["3,Cy,BLUE,09:04,waiting", "4,Di,BLUE,09:08,waiting"]

    for process in [caller, bell] { process.signal(:kill) }
    move_clock(47h)
    state = read_file("state/state.json")
    expect saved_starts() == passed + ["3,Cy,BLUE,09:04,unsure", "4,Di,BLUE,09:08,unsure"]
    expect read_file("state/state.json") == state
  })
}

test "no starts are listed from a state that's missing or damaged" with scenarios {
  (folder, reason) = each(("elsewhere", "nothing is saved"), ("state", "is damaged"))
  with_list(() => {
    _ = ask(start_caller(), "quit")
    write_file("state/state.json", `{"date":"2027-03-01"`)
    printed = run_command("starts --state {folder}")
    expect printed.exit_code == 2 and printed.stdout == "" and printed.stderr.contains(reason)
  })
}

test "an absent runner leaves the board at once, and gets no beep after a restart" with scenarios {
  with_list(() => {
    first = start_caller()
    (display, bell) = (start_board(1), start_beeper())
    wait_until(1m + 30s + 100ms)
    expect ask(first, "absent 1") == "bib 1: absent, 09:02"
    expect screen(display) == "1 09:01:30 Start at 09:02 (vacant)"

    first.signal(:kill)
    wait(1s)
    second = start_caller()
    wait_until(2m + 5s)
    expect rings(bell) == "" and report(first) + report(second) == ["09:02 ABSENT 1"]
  })
}

test "an absent runner's minute goes to a latecomer, and they come late themselves" with scenarios {
  with_list(() => {
    write_file("list.csv", standings_list)
    expect rows_on("2099-06-01", "absent 1\nlate 3 10:01\nlate 3 10:00", "bib 1: absent, 10:00")
      == ["10:00,ABSENT,1,Ann,BLUE,"]
    expect saved_starts() == [
      "1,Ann,BLUE,10:00,absent", "3,Cy,BLUE,10:00,waiting", "10,Di,RED,10:02,waiting",
      "2,Bo,BLUE,10:02,waiting",
    ]

    typed =
      "late 1 10:00\nleft 1\nleft 2\nhold\nlate 1 10:06\nabsent 10\nresume\nlate 1 10:04\nwhere 1"
    expect rows_on("2099-06-01", typed, "bib 1: waiting, 10:04") == ["10:02,ABSENT,10,Di,RED,"]
    expect saved_starts() == [
      "3,Cy,BLUE,10:00,waiting", "10,Di,RED,10:02,absent", "2,Bo,BLUE,10:02,waiting",
      "1,Ann,BLUE,10:04,waiting",
    ]
  })
}

test "flagged runners are confirmed or struck out, even after their rows have gone" with scenarios {
  with_list(() => {
    write_file("list.csv", standings_list)
    typed = "left 1\nabsent 2\nabsent 2\nabsent 3\nwhere 10"
    expect rows_on("2020-06-01", typed, "bib 10: unsure, 10:02") == [
      "10:00,MISSED,1,Ann,BLUE,the time passed before the runner was scheduled",
      "10:02,MISSED,2,Bo,BLUE,the time passed before the runner was scheduled",
      "10:02,MISSED,10,Di,RED,the time passed before the runner was scheduled",
      "10:00,LEFT,1,Ann,BLUE,",
      "10:02,ABSENT,2,Bo,BLUE,",
    ]

    write_file("list.csv", "bib,name,course,start\n3,Cy,Blue,\n")
    expect rows_on("2020-06-01", "left 2", "bib 2: started, 10:02") == ["10:02,LEFT,2,Bo,BLUE,"]
    expect saved_starts()
      == ["1,Ann,BLUE,10:00,started", "10,Di,RED,10:02,unsure", "2,Bo,BLUE,10:02,started"]
  })
}

test "the official's word stands when rows change to other past times" with scenarios {
  with_list(() => {
    list = "bib,name,course,start\n1,\"Berg, Ann\",Blue,10:00\n2,Bo,Red,10:01\n"
    write_file("list.csv", list)
    expect rows_on("2020-06-01", "absent 1\nabsent 2\nleft 2", "bib 2: started") == [
      `10:00,MISSED,1,"Berg, Ann",BLUE,the time passed before the runner was scheduled`,
      "10:01,MISSED,2,Bo,RED,the time passed before the runner was scheduled",
      `10:00,ABSENT,1,"Berg, Ann",BLUE,`,
      "10:01,ABSENT,2,Bo,RED,",
      "10:01,LEFT,2,Bo,RED,",
    ]

    changed = list.replace("10:00", "09:58").replace("10:01", "10:10")
    write_file("list.csv", changed + "3,Cy,Red,11:30\n")
    expect rows_on("2020-06-01", "", "MISSED start of bib 3")
      == ["11:30,MISSED,3,Cy,RED,the time passed before the runner was scheduled"]
    expect saved_starts()
      == [`1,"Berg, Ann",BLUE,10:00,absent`, "2,Bo,RED,10:01,started", "3,Cy,RED,11:30,unsure"]
  })
}

test "whatever fails, the standings that the official was told are the ones saved" with scenarios {
  with_list(() => {
    move_clock(2m + 5s)
    caller = start_caller()
    wait(1s)
    simulate(() => {
      for command in ["left 1", "absent 3", "late 3 9:06"] {
        caller.type_text("{command}\n")
        wait(200ms)
      }
    })

    caller.signal(:kill)
    wait(1s)
    rows = saved_starts()
    expect rows.size == 4
    promised = promises_of(caller)
    if promised.contains("bib 1: started") { expect rows.has("1,Ann,BLUE,09:02,started") }
    if promised.contains("bib 3: absent") { expect not rows.has("3,Cy,BLUE,09:04,waiting") }
    if promised.contains("bib 3 is fitted in") { expect rows.has("3,Cy,BLUE,09:06,waiting") }
  })
}
