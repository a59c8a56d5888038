// The boards, and their connections to the caller.
import server/scenarios { wait }
import /src/main { ask, screen, start_board, start_caller, wait_until, with_list }

test "runners move through the boxes, and stay where they are in a hold" with scenarios {
  with_list(() => {
    caller = start_caller()
    boards = [1, 2, 3].map(box => start_board(box))
    wait_until(59.5s)
    expect boards.map(screen) == [
      "1 09:00:59 Start at 09:01 (vacant)",
      "2 09:00:59 Start at 09:02 1 Ann BLUE",
      "3 09:00:59 Start at 09:03 2 Bo RED",
    ]

    wait(1s)
    expect screen(boards[2]) == "3 09:01:00 Start at 09:04 3 Cy BLUE"
    _ = ask(caller, "hold")
    wait_until(3m + 500ms)
    expect boards.map(screen) == [
      "1 09:03:00 START HELD - please wait 1 Ann BLUE",
      "2 09:03:00 START HELD - please wait 2 Bo RED",
      "3 09:03:00 START HELD - please wait 3 Cy BLUE",
    ]
  })
}

test "a board that loses the caller says so, and comes back by itself" with scenarios {
  with_list(() => {
    caller = start_caller()
    display = start_board(1)
    wait(10s)
    caller.signal(:kill)
    wait_until(2m + 10s)
    expect screen(display).starts_with("1 NO CONNECTION")

    _ = start_caller()
    wait_until(2m + 12.5s)
    expect screen(display) == "1 09:02:12 Start at 09:03 2 Bo RED"
    expect not display.stdout().contains("Ann")
    expect start_board(4).wait_for_exit(1s) == 2
  })
}
