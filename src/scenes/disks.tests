// Disks and streams that fail or hang.
import unix
import server/scenarios { DiskFault, set_disk_fault, wait }
import /src/main {
  ask, one_start, report, rings, start_beeper, start_caller, wait_until, with_list,
}

test "the start goes on without its keyboard or its report" with scenarios {
  with_list(() => {
    caller = start_caller()
    caller.close_input()
    caller.close_output()
    wait_until(3m + 1s)
    caller.signal(each(:int, :term))
    expect caller.wait_for_exit(1s) == 3
    expect caller.stderr().contains("09:03,MISSED,2,Bo")
  })
}

test "a disk that's full or has hung delays no beep" with scenarios {
  with_list(() => {
    caller = start_caller()
    bell = start_beeper()
    wait(5s)
    set_disk_fault(each(:full, :stalled("state")))
    wait_until(2m + 250ms)
    expect rings(bell) == one_start
    set_disk_fault(:ok)
    wait(1s)
    expect report(caller) == ["09:02 given 1"]
  })
}

test "a start that was given is in the report, whatever the state's disk does" with scenarios {
  with_list(() => {
    caller = start_caller()
    wait(5s)
    set_disk_fault(each(:full, :error, :slow(5m), :stalled("state")))
    wait_until(2m - 10s)
    _ = start_beeper()
    wait_until(3m + 1s)
    caller.signal(:kill)
    expect report(caller) == ["09:02 given 1", "09:03 given 2"]
    set_disk_fault(:ok)
  })
}

test "a stop saves what an earlier save couldn't" with scenarios {
  (fault, stop) = (each(DiskFault.full, DiskFault.error), each("quit", "Ctrl-C"))
  with_list(() => {
    first = start_caller()
    wait_until(2m + 5s)
    set_disk_fault(fault)
    expect ask(first, "late 1\nhold").contains("NOT SAVED")
    set_disk_fault(:ok)
    if stop == "quit" { first.type_text("quit\n") } else { first.signal(:int) }
    wait(1s)

    second = start_caller()
    expect ask(second, "status").contains("HELD") and ask(second, "late 1").contains("isn't late")
    expect first.exit_code() == 0
  })
}

test "a stop that hangs is ended by another signal, unless that comes at once" with scenarios {
  kind = each(unix.SignalKind.int, unix.SignalKind.term)
  with_list(() => {
    caller = start_caller()
    wait(1s)
    set_disk_fault(:stalled("state"))
    for pause in [50ms, 6s] {
      caller.signal(kind)
      wait(pause)
    }

    expect caller.exit_code() is none
    caller.signal(kind)
    expect caller.wait_for_exit(1s) == kind.exit_code()
    set_disk_fault(:ok)
  })
}
