#!/usr/bin/env python3
"""Types into the built program, $PROGRAM, on pseudo-terminals, and checks the results file."""
import fcntl
import json
import os
import pty
import signal
import struct
import subprocess
import termios
import threading
import time


class Clerk:
    def __init__(self, *arguments):
        self.keyboard, terminal = pty.openpty()
        fcntl.ioctl(terminal, termios.TIOCSWINSZ, struct.pack("4H", 24, 80, 0, 0))
        command = [os.environ["PROGRAM"], *arguments]
        self.program = subprocess.Popen(command, stdin=terminal, stdout=terminal)
        os.close(terminal)

        screen = b""
        while b"calling?" not in screen:
            screen += os.read(self.keyboard, 4096)
        threading.Thread(target=self.watch, daemon=True).start()

    def watch(self):
        try:
            while os.read(self.keyboard, 65536):
                pass
        except OSError:
            pass  # The program has closed its terminal.

    def type(self, keys):
        os.write(self.keyboard, keys.encode())

    def leave(self):
        self.type("\x11")
        assert self.program.wait() == 0


def results(folder):
    with open(f"{folder}/results.json") as file:
        return json.load(file)


def bad_command_lines():
    os.mkdir("empty")
    for arguments in [[], ["--old", "night"]]:
        command = [os.environ["PROGRAM"], *arguments]
        ended = subprocess.run(command, cwd="empty", capture_output=True)
        assert ended.returncode == 2 and os.listdir("empty") == [], (ended, os.listdir("empty"))


def sample_night():
    clerk = Clerk("--new", "sample")
    clerk.type("11\rt410\r220\r70\r35\ry")
    clerk.type("10\rt900\r500\r160\r80\ry")
    clerk.type("21\rt2900\r700\r300\r70\ry")
    clerk.leave()
    assert results("sample")["counted"] == 1640, results("sample")


def large_night(area_count, clerk_count, calls_each):
    """Clerks work at once, 10,000 calls into a night with 1,000 places and 12 candidates."""
    folder = f"large{area_count}"
    size = 1000 // area_count
    names = [f"Candidate {at}" for at in range(12)]
    codes = [[f"{10 + area}{place:04}" for place in range(size + 1)] for area in range(area_count)]
    areas = [
        {"code": area, "name": area, "places": [{"code": c, "name": c, "electorate": 5000} for c in places]}
        for area, *places in codes
    ]
    events = []
    for call in range(10_000):
        source = {"area": call % 1000 // size, "place": call % size}
        report = {"kind": "running_total", "figures": [10 * (call // 1000 + 1)] * 12}
        events += [{"taken": [source, report]}, {"aired": call + 1}]
    history = [{"at": "2027-01-07T22:00:00Z", "event": event} for event in events]

    os.mkdir(folder)
    with open(f"{folder}/district.json", "w") as file:
        json.dump({"name": "Large", "candidates": names, "areas": areas}, file)
    with open(f"{folder}/calls.json", "w") as file:
        json.dump({"layout": {"candidates": names, "codes": codes}, "history": history}, file)

    clerks = [Clerk(folder) for _ in range(clerk_count)]
    calls = clerk_count * calls_each
    callers = [code for area in codes for code in area[1:]]
    start = time.monotonic()
    for at, code in enumerate(callers[:calls]):
        clerks[at % clerk_count].type(f"{code}\ra" + "7\r" * 12 + "y")
    for clerk in clerks:
        clerk.leave()
    print(f"{calls} calls took {time.monotonic() - start:.2f} s")
    votes = [each["votes"] for each in results(folder)["candidates"]]
    assert votes == [100_000 + 7 * calls] * 12, votes


def corrections_in_a_large_area(folder):
    """Carries on a large night with one area, whose last places have 100 votes for everyone."""
    clerk = Clerk(folder)
    start = time.monotonic()
    area_total = "100000\rt" + "150000 " * 12 + "y"
    clerk.type(area_total)
    clerk.type("100999\rc" + "90 " * 12 + "ym")
    clerk.type("101000\rc" + "70 " * 12 + "yw")
    clerk.type(area_total)
    clerk.leave()
    print(f"2 corrections and 2 area totals took {time.monotonic() - start:.2f} s")
    votes = [each["votes"] for each in results(folder)["candidates"]]
    assert votes == [150_000 - 30] * 12, votes


def names_in_a_large_area(folder):
    """Carries on that night with totals that leave out the first place, which has 107 each."""
    clerk = Clerk(folder)
    start = time.monotonic()
    clerk.type("100000\rt" + "160000 " * 12 + "pa \ry")
    clerk.type("\t\x1b[Bry\t\t")  # It's held for the withdrawal, below the last total.
    clerk.type("100001\ra" + "5 " * 12 + "y")
    clerk.type("100000\rt" + "170000 " * 12 + "pa \ry")
    clerk.leave()
    print(f"2 totals that name 999 places, a release and a batch took {time.monotonic() - start:.2f} s")
    votes = [each["votes"] for each in results(folder)["candidates"]]
    assert votes == [170_000 + 107 + 5] * 12, votes
    assert results(folder)["places_reporting"] == 1000


def same_as_before_in_a_large_area(folder):
    """Carries on that night, keeping the 999 names and all but the first figure."""
    clerk = Clerk(folder)
    start = time.monotonic()
    rest = "=" * 11
    clerk.type(f"100000\rtp=\r171000 {rest}y")
    clerk.type(f"100000\rc170990 {rest}yw")
    clerk.type(f"100001\ra3 {rest}y")
    clerk.leave()
    print(f"a total, a correction and a batch keyed with = took {time.monotonic() - start:.2f} s")
    votes = [each["votes"] for each in results(folder)["candidates"]]
    assert votes == [170_990 + 112 + 3] + [170_000 + 112] * 11, votes


def held_calls_in_a_large_area(folder):
    """Carries on that night, amending a held total into a batch, and releasing a withdrawal."""
    clerk = Clerk(folder)
    start = time.monotonic()
    rest = "=" * 11
    clerk.type(f"100998\rt5 {rest}y")
    clerk.type(f"100998\rc60 {rest}fyw")
    clerk.type(f"100001\rt2 {rest}y")
    clerk.type("\t\x1b[Feay")  # End chooses the last held call.
    clerk.type("\t\x1b[Fry")
    clerk.leave()
    print(f"3 held calls, an amendment and a release took {time.monotonic() - start:.2f} s")
    votes = [each["votes"] for each in results(folder)["candidates"]]
    assert votes == [170_990 - 40 + 115 + 2] + [170_000 + 112] * 11, votes


signal.alarm(240)
bad_command_lines()
sample_night()
large_night(area_count=20, clerk_count=4, calls_each=5)
large_night(area_count=1, clerk_count=8, calls_each=3)
corrections_in_a_large_area("large1")
names_in_a_large_area("large1")
same_as_before_in_a_large_area("large1")
held_calls_in_a_large_area("large1")
