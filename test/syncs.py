#!/usr/bin/env python3
"""Checks that rows reach the disk before the state that counts them as reported.

A simulated power cut can't show this, since its standard output isn't on a disk.
"""
import re

from race import Race

STRACE = ["strace", "-f", "-y", "-e", "trace=write,writev,fsync,fdatasync", "-o", "trace"]

with Race("syncs", ["1,Ann,Blue,9:00"], 30) as race:
    caller = race.caller(under=STRACE)
    caller.stdin.write(b"quit\n")
    assert caller.wait(30) == 0, race.read("caller.stderr")
    assert "09:00,MISSED,1,Ann" in race.read("caller.stdout")

    calls = re.findall(r"(write|sync)v?\(\d+<[^>]*(caller.stdout|state.json)", race.read("trace"))
    first_save = calls.index(("sync", "state.json"))
    assert calls[:first_save][-1:] == [("sync", "caller.stdout")], calls
    assert ("write", "caller.stdout") not in calls[first_save:], calls
