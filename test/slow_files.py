#!/usr/bin/env python3
"""Sends output to files that are slow, as on a share that hangs."""
import socket
import time
from concurrent.futures import ThreadPoolExecutor

from race import Race


def slowing(race, name, calls, delay):
    """With -D, the program is still this script's child, and so is killed at the end."""
    return [
        "strace", "-D", "-f", "-o", "trace", "-P", str((race.folder / name).resolve()),
        "-e", f"inject={calls}:delay_enter={delay}"]


def slow_write_before_a_beep(race, name, command):
    caller = race.caller(under=slowing(race, name, "write,writev", "5s"))
    race.wait_until(-6)
    race.beeper()
    race.board(1)
    race.wait_until(-3)
    caller.stdin.write(command)
    race.expect("caller.stdout", ",1,Ann")
    assert "10:00,given,1,Ann,BLUE," in race.read("caller.stdout"), race.read("caller.stdout")
    assert "NO CONNECTION" not in race.read("beeper.stderr") + race.read("board.stdout")


def caller_never_waits_for(race, name, calls):
    """Whichever command leads to those calls on that file, it keeps answering."""
    caller = race.caller(under=slowing(race, name, calls, "2s"))
    race.wait_until(-2)
    commands = [
        "status", "absent 3", "late 3", "left 1", "late 1", "swap 1 3", "where 1", "hold", "resume",
        "nonsense"]
    with socket.create_connection(race.address.split(":"), timeout=1) as beeper:
        replies = beeper.makefile()
        for command in commands:
            caller.stdin.write(f"{command}\n".encode())
            for _ in range(10):
                beeper.sendall(b'{"clock":0}\n')
                assert any("alive" in line for line in replies)
                time.sleep(0.1)
    assert "DELAYED" in race.read("trace")


def beeper_never_waits_for(race, name):
    race.wait_until(-4)
    race.beeper(under=slowing(race, name, "write,writev", "5s"))
    race.wait_until(-3)
    race.caller()
    race.expect("caller.stdout", ",1,Ann")
    assert "10:00,given,1,Ann,BLUE," in race.read("caller.stdout"), race.read("caller.stdout")
    race.expect(name, "NO CONNECTION")


def run(index, case):
    check, *arguments = case
    with Race(f"slow{index}", ["1,Ann,Blue,10:00", "3,Cy,Red,11:30"], 12, index) as race:
        check(race, *arguments)


cases = [
    (slow_write_before_a_beep, "caller.stdout", b"absent 3\n"),
    (slow_write_before_a_beep, "caller.stderr", b"status\n"),
    (caller_never_waits_for, "caller.stdout", "all"),
    (caller_never_waits_for, "caller.stderr", "all"),
    (caller_never_waits_for, "state", "/rename|sync"),
    (beeper_never_waits_for, "beeper.stderr"),
]
with ThreadPoolExecutor(len(cases)) as pool:
    list(pool.map(run, range(len(cases)), cases))
