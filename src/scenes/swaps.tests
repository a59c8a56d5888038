// The command `swap`.
import server/scenarios { wait, write_file }
import /src/main {
  ask, promises_of, report, rows_on, saved_starts, screen, start_beeper, start_board, start_caller,
  wait_until, with_list,
}

// Di's bib has a space in it, and Ed has no time.
const swap_list = """
  bib,name,course,start
  1,Ann,Blue,10:00
  2,Bo,Blue,10:02
  3,Cy,Red,11:30
  A 4,Di,Blue,10:04
  5,Ed,Red,

  """

test "the boards follow a swap at once, and its beeps come after a restart" with scenarios {
  with_list(() => {
    first = start_caller()
    (display, _) = (start_board(1), start_beeper())
    wait_until(1m + 30s + 100ms)
    expect ask(first, "swap 4 1")
      == "bib 4: waiting, 09:02, in box 1\nbib 1: waiting, 09:08, called at 09:05"
    expect screen(display) == "1 09:01:30 Start at 09:02 4 Di BLUE"
    expect ask(first, "swap").contains("swap BIB BIB")
    expect ask(first, "swap 4") == "not swapped: those aren't the bibs of two waiting runners"

    first.signal(:kill)
    wait(1s)
    second = start_caller()
    wait_until(8m + 1s)
    expect report(first) + report(second)
      == ["09:02 given 4", "09:03 given 2", "09:04 given 3", "09:08 given 1"]
  })
}

test "swaps last through restarts, until a row changes or a start is struck out" with scenarios {
  with_list(() => {
    write_file("list.csv", swap_list)
    expect rows_on("2099-06-01", "swap 1 3", "bib 1: waiting, 11:30").is_empty()
    expect saved_starts() == [
      "3,Cy,RED,10:00,waiting",
      "2,Bo,BLUE,10:02,waiting",
      "A 4,Di,BLUE,10:04,waiting",
      "1,Ann,BLUE,11:30,waiting",
    ]

    typed = "swap 2 2\nswap 2 5\nswap 2 99\nswap 2\nhold\nswap 1 2\nresume\n"
      + "swap A 4 2\nlate 5 10:40\nswap 5 2"
    expect rows_on("2099-06-01", typed, "bib 2: waiting, 10:40").is_empty()
    expect saved_starts() == [
      "3,Cy,RED,10:00,waiting",
      "A 4,Di,BLUE,10:02,waiting",
      "5,Ed,RED,10:04,waiting",
      "2,Bo,BLUE,10:40,waiting",
      "1,Ann,BLUE,11:30,waiting",
    ]

    write_file("list.csv", swap_list.replace("Ann", "Anna").replace("11:30", "12:00"))
    expect rows_on("2099-06-01", "absent A 4\nswap 2 A 4", "not swapped")
      == ["10:02,ABSENT,A 4,Di,BLUE,"]
    expect saved_starts() == [
      "A 4,Di,BLUE,10:02,absent",
      "5,Ed,RED,10:04,waiting",
      "2,Bo,BLUE,10:40,waiting",
      "1,Anna,BLUE,11:30,waiting",
      "3,Cy,RED,12:00,waiting",
    ]
  })
}

test "runners whose times have passed can't swap" with scenarios {
  with_list(() => {
    write_file("list.csv", swap_list)
    expect rows_on("2020-06-01", "left 3\nswap 1 2\nswap 1 3", "not swapped: bib 1 isn't waiting")
      == [
        "10:00,MISSED,1,Ann,BLUE,the time passed before the runner was scheduled",
        "10:02,MISSED,2,Bo,BLUE,the time passed before the runner was scheduled",
        "11:30,MISSED,3,Cy,RED,the time passed before the runner was scheduled",
        "10:04,MISSED,A 4,Di,BLUE,the time passed before the runner was scheduled",
        "11:30,LEFT,3,Cy,RED,",
      ]
    expect saved_starts() == [
      "1,Ann,BLUE,10:00,unsure",
      "2,Bo,BLUE,10:02,unsure",
      "A 4,Di,BLUE,10:04,unsure",
      "3,Cy,RED,11:30,started",
    ]
  })
}

test "a swap that makes room for a clashing row can't be swapped back" with scenarios {
  with_list(() => {
    write_file(
      "list.csv",
      "bib\tname\tcourse\tstart\n1\tAnn\tBlue\t23:58\n2\tBo\tBlue\t24:00\n3\tCy\tRed\t24:10\n",
    )
    caller = start_caller("--date 2099-06-01 --boxes 1 --interval 3")
    expect ask(caller, "swap 1 3\nswap 1 3\nquit")
      .ends_with("not swapped: bib 1 at 23:58 would be too close to another start on BLUE")
    expect caller.exit_code() == 0 and caller.stdout() == "start,status,bib,name,course,reason\n"
    expect saved_starts()
      == ["3,Cy,RED,23:58,waiting", "2,Bo,BLUE,00:00,waiting", "1,Ann,BLUE,00:10,waiting"]
  })
}

test "whatever fails, a restart has moved both runners or neither, and nobody else" with scenarios {
  with_list(() => {
    first = start_caller()
    wait(1s)
    before = saved_starts()
    simulate(() => {
      first.type_text("swap 1 4\n")
      wait(500ms)
    })

    first.signal(:kill)
    wait(1s)
    expect rows_on("2027-03-01", "status", "4 to start").is_empty()
    swapped: List<Text> = [
      "4,Di,BLUE,09:02,waiting",
      before[1],
      before[2],
      "1,Ann,BLUE,09:08,waiting",
    ]
    was_promised = promises_of(first).contains("bib 1: waiting")
    expect saved_starts() == swapped or (not was_promised and saved_starts() == before)
  })
}
