#!/usr/bin/env python3
"""Freezes real processes and terminals across a start."""
import os
import pty
import select
import signal
import socket
import termios
from concurrent.futures import ThreadPoolExecutor

from race import Race


def freeze_across_the_start(race, process):
    race.expect("caller.stderr", "a beeper is connected")
    race.wait_until(-1.5)
    process.send_signal(signal.SIGSTOP)
    race.wait_until(0.6)
    process.send_signal(signal.SIGCONT)


def paused_terminal():
    screen, terminal = pty.openpty()
    termios.tcflow(terminal, termios.TCOOFF)
    return screen, terminal


def frozen_caller(race):
    caller = race.caller()
    race.beeper()
    race.board(1)
    freeze_across_the_start(race, caller)
    race.expect("caller.stdout", "10:00,MISSED,1,Ann,BLUE,the caller was stalled")
    race.expect("board.stdout", "Start at 10:01")
    race.wait_until(2)
    assert "GO" not in race.read("beeper.stdout")


def caller_frozen_before_the_answer(race):
    caller = race.caller()
    race.wait_until(-2)
    with socket.create_connection(race.address.split(":"), timeout=30) as beeper:
        beeper.sendall(b'{"clock":0}\n')
        assert any('"long"' in line for line in beeper.makefile())
        caller.send_signal(signal.SIGSTOP)
        race.wait_until(0.5)
        beeper.sendall(b'{"played":600}\n')
    race.wait_until(4)
    caller.send_signal(signal.SIGCONT)
    race.expect("caller.stdout", "10:00,given,1,Ann,BLUE,")


def frozen_beeper(race):
    race.caller()
    freeze_across_the_start(race, race.beeper())
    race.expect("caller.stdout", "10:00,MISSED,1,Ann,BLUE,the beeper couldn't play it in time")
    assert "GO" not in race.read("beeper.stdout")


def paused_beeper_terminal(race):
    screen, terminal = paused_terminal()
    race.caller()
    race.beeper(stdout=terminal)
    race.wait_until(0.6)
    termios.tcflow(terminal, termios.TCOON)
    race.wait_until(2)
    assert not select.select([screen], [], [], 0)[0], os.read(screen, 999)
    race.expect("caller.stdout", "10:00,MISSED,1,Ann,BLUE,the beeper couldn't play it in time")


def paused_official_terminal_and_frozen_board(race):
    _, terminal = paused_terminal()
    caller = race.caller(stderr=terminal)
    race.beeper()
    board = race.board(1)
    race.wait_until(-3)
    board.send_signal(signal.SIGSTOP)
    race.expect("beeper.stdout", "GO")
    race.expect("caller.stdout", "10:00,given,1,Ann,BLUE,")
    caller.stdin.write(b"hold\n")
    race.expect("state/state.json", '"is_held":true')


def run(index, case):
    with Race(case.__name__, ["1,Ann,Blue,10:00", "2,Bo,Red,10:01"], 8, index) as race:
        case(race)


cases = [
    frozen_caller, caller_frozen_before_the_answer, frozen_beeper, paused_beeper_terminal,
    paused_official_terminal_and_frozen_board]
with ThreadPoolExecutor(len(cases)) as pool:
    list(pool.map(run, range(len(cases)), cases))
