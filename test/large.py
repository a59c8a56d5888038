#!/usr/bin/env python3
"""Runs a 10,000-runner start through a beep, each command, a redraw and a restart."""
import time
from collections import Counter

from race import Race

COURSES, RUNNERS = 50, 10_000


def draw(bibs):
    minutes = (600 + 2 * (index // COURSES) for index in range(RUNNERS))
    return [
        f"{bib},Runner {bib},Course {bib % COURSES},{minute // 60}:{minute % 60:02}"
        for bib, minute in zip(bibs, minutes)]


def timed_reply(race, reply):
    began = time.monotonic()
    race.expect("caller.stderr", reply)
    print(f"{time.monotonic() - began:.2f} s: {reply}")


with Race("large", draw(range(RUNNERS)), 15) as race:
    caller = race.caller()
    race.beeper()
    timed_reply(race, "a beeper is connected")
    race.expect("caller.stdout", "Runner 49")
    assert race.read("caller.stdout").count("10:00,given") == COURSES, race.read("caller.stdout")

    caller.stdin.write(b"late 0\n")
    timed_reply(race, "bib 0 is fitted in: called at 16:37, to start at 16:40")
    for command, reply in [
            ("absent 1", "bib 1: absent, 10:00"), ("left 1", "bib 1: started, 10:00"),
            ("absent 52", "bib 52: absent, 10:02"), ("late 2 10:02", "bib 2 is fitted in"),
            ("where 2", "bib 2: waiting, 10:02"), ("swap 2 9952", "bib 9952: waiting, 10:02"),
            ("swap 2 0", "not swapped: bib 0 at 16:38 would be too close"),
            ("swap" + " 7" * RUNNERS, "not swapped: those aren't"),
            ("swap 9952 2", "bib 9952: waiting, 16:38")]:
        caller.stdin.write(f"{command}\n".encode())
        timed_reply(race, reply)

    assert race.start("starts", "starts", "--state", "state").wait(30) == 0
    statuses = Counter(row.split(",")[-1] for row in race.read("starts.stdout").splitlines()[1:])
    assert statuses == {"started": 48, "absent": 1, "waiting": 9951}, statuses

    caller.stdin.write(b"hold\n")
    race.write_list(draw([*range(100), *reversed(range(100, RUNNERS))]))
    timed_reply(race, "the start list now has")
    assert "no longer" not in race.read("caller.stderr")
    caller.kill()
    caller.wait()

    caller = race.caller()
    caller.stdin.write(b"status\nquit\n")
    timed_reply(race, "HELD, 0 min behind, 9951 to start")
    assert caller.wait(30) == 0
