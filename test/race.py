"""Runs the built program for the scripts beside this file."""
import contextlib
import os
import pathlib
import subprocess
import time


class Race(contextlib.ExitStack):
    """A race whose time zone is chosen so that 10:00 is `lead` seconds away."""

    def __init__(self, name, rows, lead, port_offset=0):
        super().__init__()
        self.folder = pathlib.Path(name)
        self.folder.mkdir()
        self.write_list(rows)
        self.address = f"127.0.0.1:{int(os.environ['PORT']) + port_offset}"
        self.ten = int(time.time()) + 1 + lead
        behind = self.ten % 86400 - 10 * 3600
        offset = time.strftime("%H:%M:%S", time.gmtime(abs(behind)))
        self.zone = f"RACE{'-' if behind < 0 else '+'}{offset}"

    def write_list(self, rows):
        (self.folder / "list.csv").write_text("\n".join(["bib,name,course,start", *rows, ""]))

    def start(self, name, *arguments, under=(), **streams):
        for stream in ("stdout", "stderr"):
            streams.setdefault(stream, self.enter_context(open(self.folder / f"{name}.{stream}", "w")))
        process = subprocess.Popen(
            [*under, os.environ["PROGRAM"], *arguments], cwd=self.folder, bufsize=0,
            env={**os.environ, "TZ": self.zone}, stdin=subprocess.PIPE, **streams)
        self.callback(process.wait)
        self.callback(process.kill)
        return process

    def caller(self, **streams):
        return self.start(
            "caller", "call", "list.csv", "--state", "state", "--listen", self.address, **streams)

    def beeper(self, **streams):
        return self.start("beeper", "beeper", "--caller", self.address, **streams)

    def board(self, box):
        return self.start("board", "board", str(box), "--caller", self.address)

    def wait_until(self, seconds_past_ten):
        time.sleep(max(0, self.ten + seconds_past_ten - time.time()))

    def read(self, name):
        return (self.folder / name).read_text()

    def expect(self, name, text):
        deadline = time.monotonic() + 30
        while text not in self.read(name):
            assert time.monotonic() < deadline, (
                f"no {text!r} in {self.folder / name}: {self.read(name)[-500:]!r}")
            time.sleep(0.02)
