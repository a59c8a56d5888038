#!/usr/bin/env python3
"""Cuts the report's rows short. A limit on file size stands in for a full disk."""
import csv
import ctypes
import itertools
import resource
import signal
import subprocess

from race import Race

# This makes the report larger than the state, which can then still be saved.
PADDING = "earlier\n" * 20_000


def obey_file_modes():
    """Gives up root's right to read any file. Other users don't have it, and the calls just fail."""
    drop_capability, dac_override, dac_read_search = 24, 1, 2
    for capability in (dac_override, dac_read_search):
        ctypes.CDLL(None).prctl(drop_capability, capability, 0, 0, 0)


class Caller:
    def __init__(self, race, mode=0o600):
        self.report = race.folder / "report.csv"
        if not self.report.exists():
            self.report.write_text(PADDING)
        self.reader = race.enter_context(open(self.report, newline="", encoding="utf-8"))
        self.report.chmod(mode)
        with open(self.report, "a") as report:
            self.process = race.caller(
                stdout=report, stderr=subprocess.PIPE, restore_signals=False,
                preexec_fn=obey_file_modes)
        self.ask("where 1")

    def ask(self, command, room=None):
        """Gives the report that many more bytes, and returns the rows shown to the official."""
        limit = resource.RLIM_INFINITY if room is None else self.report.stat().st_size + room
        resource.prlimit(self.process.pid, resource.RLIMIT_FSIZE, (limit, resource.RLIM_INFINITY))
        self.process.stdin.write(f"{command}\n".encode())
        shown = []
        for line in map(bytes.decode, self.process.stderr):
            if line.startswith("bib "):
                return list(csv.reader(shown))
            if line.startswith("not in the report"):
                shown.append(line.partition("): ")[2])
        raise AssertionError("the caller has ended")

    def rows(self):
        self.reader.seek(len(PADDING))
        return list(csv.reader(self.reader, strict=True))


def cut_at_every_byte(race, is_restarted=False, mode=0o600):
    """A second write is cut too, so that whatever ends the first is itself cut at each byte."""
    race.write_list(['1,"Å, ""Ann"" \u0800\ud7a3𠮷",Blue,9:00', '2,"Lind, Bo",Red,9:00'])
    runners = {"1": ['Å, "Ann" \u0800\ud7a3𠮷', "BLUE"], "2": ["Lind, Bo", "RED"]}
    commands = {bib: itertools.cycle(["absent", "left"]) for bib in runners}
    caller = Caller(race, mode)

    def add_row(bib, room):
        command = next(commands[bib])
        row = ["09:00", command.upper(), bib, *runners[bib], ""]
        shown = caller.ask(f"{command} {bib}", room)
        if shown and room is not None:
            assert shown == [row], shown
        else:
            assert not shown and caller.rows()[-1] == row, caller.rows()[-2:]

    for room, more_room in itertools.product(range(52), [0] if is_restarted else range(7)):
        add_row("1", room)
        add_row("1", more_room)
        if is_restarted:
            caller.process.kill()
            caller.process.wait()
            caller = Caller(race, mode)
            assert caller.rows()[-1] == caller.rows()[0], caller.rows()[-2:]
        add_row("2", None)
    assert [] not in caller.rows()


signal.signal(signal.SIGXFSZ, signal.SIG_IGN)

with Race("one_cut", ["1,Ann,Blue,10:00", "2,Bo,Red,10:01"], 600) as race:
    caller = Caller(race)
    assert caller.ask("absent 1", room=15) == [["10:00", "ABSENT", "1", "Ann", "BLUE", ""]]
    assert caller.ask("absent 2") == []
    assert caller.rows()[1:] == [
        ["10:00", "ABSENT", "1", ""], ["10:01", "ABSENT", "2", "Bo", "RED", ""]], caller.rows()
    caller.process.stdin.write(b"quit\n")
    assert caller.process.wait(30) == 3

with Race("every_cut", [], 600) as race:
    cut_at_every_byte(race)

with Race("restarted", [], 600) as race:
    cut_at_every_byte(race, is_restarted=True)

with Race("unreadable", [], 600) as race:
    cut_at_every_byte(race, mode=0o200)
