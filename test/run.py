#!/usr/bin/env python3
"""Types into the built program, $PROGRAM, on pseudo-terminals, and checks the results file."""
import fcntl
import json
import os
import pty
import signal
import struct
import subprocess
import tempfile
import termios
import threading
import time


class Clerk:
    def __init__(self, *arguments):
        self.keyboard, terminal = pty.openpty()
        fcntl.ioctl(terminal, termios.TIOCSWINSZ, struct.pack("4H", 24, 80, 0, 0))
        command = [os.environ["PROGRAM"], *arguments]
        self.program = subprocess.Popen(command, stdin=terminal, stdout=terminal)
        os.close(terminal)

        screen = b""
        while b"calling?" not in screen:
            screen += os.read(self.keyboard, 4096)
        threading.Thread(target=self.watch, daemon=True).start()

    def watch(self):
        try:
            while os.read(self.keyboard, 65536):
                pass
        except OSError:
            pass  # The program has closed its terminal.

    def type(self, keys):
        os.write(self.keyboard, keys.encode())

    def leave(self):
        self.type("\x11")
        assert self.program.wait() == 0


def results(folder):
    with open(f"{folder}/results.json") as file:
        return json.load(file)


def bad_command_lines():
    os.mkdir("empty")
    for arguments in [[], ["--old", "night"]]:
        command = [os.environ["PROGRAM"], *arguments]
        ended = subprocess.run(command, cwd="empty", capture_output=True)
        assert ended.returncode == 2 and os.listdir("empty") == [], (ended, os.listdir("empty"))


def sample_night():
    clerk = Clerk("--new", "sample")
    clerk.type("11\rt410\r220\r70\r35\ry")
    clerk.type("10\rt900\r500\r160\r80\ry")
    clerk.type("21\rt2900\r700\r300\r70\ry")
    clerk.leave()
    assert results("sample")["counted"] == 1640, results("sample")


CANDIDATES = 12
AT_EACH_PLACE = 100
DOWN, END = "\x1b[B", "\x1b[F"
REST_AS_BEFORE = "=" * (CANDIDATES - 1)
NAMING_ALL_BUT_THE_FIRST = "pa \r"


def each_has(votes):
    return f"{votes} " * CANDIDATES


def large_night(area_count):
    """Saves a night of 10,000 calls, after which each of 1,000 places has 100 votes for everyone.

    The first area is 100000, and its places are numbered from 100001. Returns the folder.
    """
    size = 1000 // area_count
    names = [f"Candidate {at}" for at in range(CANDIDATES)]
    codes = [[f"{10 + area}{place:04}" for place in range(size + 1)] for area in range(area_count)]
    areas = [
        {"code": area, "name": area, "places": [{"code": c, "name": c, "electorate": 5000} for c in places]}
        for area, *places in codes
    ]
    events = []
    for call in range(10_000):
        source = {"area": call % 1000 // size, "place": call % size}
        report = {"kind": "running_total", "figures": [10 * (call // 1000 + 1)] * CANDIDATES}
        events += [{"taken": [source, report]}, {"aired": call + 1}]
    history = [{"at": "2027-01-07T22:00:00Z", "event": event} for event in events]

    folder = tempfile.mkdtemp(dir=".")
    with open(f"{folder}/district.json", "w") as file:
        json.dump({"name": "Large", "candidates": names, "areas": areas}, file)
    with open(f"{folder}/calls.json", "w") as file:
        json.dump({"layout": {"candidates": names, "codes": codes}, "history": history}, file)

    return folder


def check(what, folder, keys_by_clerk, first, others):
    """Times clerks who type at once, and checks the first candidate's votes and the others'."""
    clerks = [Clerk(folder) for _ in keys_by_clerk]
    start = time.monotonic()
    for clerk, keys in zip(clerks, keys_by_clerk):
        clerk.type(keys)
    for clerk in clerks:
        clerk.leave()
    print(f"{what} took {time.monotonic() - start:.2f} s")

    published = results(folder)
    votes = [each["votes"] for each in published["candidates"]]
    assert votes == [first] + [others] * (CANDIDATES - 1), (what, votes)
    assert published["places_reporting"] == 1000, what

    os.remove(f"{folder}/results.json")
    Clerk(folder).leave()
    assert results(folder) == published, f"{what} read back differently"


def one_large_area(earlier_keys):
    """A large night with every place in one area, at which an earlier clerk typed these keys."""
    folder = large_night(area_count=1)
    clerk = Clerk(folder)
    clerk.type(earlier_keys)
    clerk.leave()
    return folder


def clerks_at_once(area_count, clerk_count, calls_each):
    calls = clerk_count * calls_each
    batches = [f"{100001 + at}\ra{each_has(7)}y" for at in range(calls)]
    keys = ["".join(batches[clerk::clerk_count]) for clerk in range(clerk_count)]
    votes = 1000 * AT_EACH_PLACE + 7 * calls
    check(f"{calls} calls", large_night(area_count), keys, votes, votes)


def corrections():
    """Only the `w` comes off the area's total, which is held when it's given again."""
    area_total = f"100000\rt{each_has(150_000)}y"
    keys = area_total + f"100999\rc{each_has(90)}ym" + f"101000\rc{each_has(70)}yw" + area_total
    votes = 150_000 - (AT_EACH_PLACE - 70)
    check("2 corrections and 2 area totals", large_night(area_count=1), [keys], votes, votes)


def named_places():
    """The first place, with its batch, is added on top of the totals that leave it out."""
    area_total = f"100000\rt{each_has(150_000)}y"
    folder = one_large_area(area_total + f"101000\rc{each_has(70)}yw" + area_total)
    keys = (
        f"100000\rt{each_has(160_000)}{NAMING_ALL_BUT_THE_FIRST}y"
        f"\t{DOWN}ry\t\t"  # It's held for the withdrawal, below the last total.
        f"100001\ra{each_has(5)}y"
        f"100000\rt{each_has(170_000)}{NAMING_ALL_BUT_THE_FIRST}y"
    )
    votes = 170_000 + AT_EACH_PLACE + 5
    check("2 totals that name 999 places, a release and a batch", folder, [keys], votes, votes)


def same_as_before():
    """`=` keeps the 999 names, and all but the first figure."""
    folder = one_large_area(f"100000\rt{each_has(170_000)}{NAMING_ALL_BUT_THE_FIRST}y")
    keys = (
        f"100000\rtp=\r171000 {REST_AS_BEFORE}y"
        f"100000\rc170990 {REST_AS_BEFORE}yw"
        f"100001\ra3 {REST_AS_BEFORE}y"
    )
    first, others = 170_990 + AT_EACH_PLACE + 3, 170_000 + AT_EACH_PLACE
    check("a total, a correction and a batch keyed with =", folder, [keys], first, others)


def held_calls():
    """Three calls are held. The last is amended into a batch, and then the `w` is released."""
    folder = one_large_area(f"100000\rt{each_has(170_000)}{NAMING_ALL_BUT_THE_FIRST}y")
    keys = (
        f"100998\rt5 {REST_AS_BEFORE}y"
        f"100998\rc60 {REST_AS_BEFORE}fyw"
        f"100001\rt2 {REST_AS_BEFORE}y"
        f"\t{END}eay"
        f"\t{END}ry"
    )
    withdrawn, batch = AT_EACH_PLACE - 60, 2
    others = 170_000 + AT_EACH_PLACE
    check("3 held calls, an amendment and a release", folder, [keys], others - withdrawn + batch, others)


signal.alarm(240)
bad_command_lines()
sample_night()
clerks_at_once(area_count=20, clerk_count=4, calls_each=5)
clerks_at_once(area_count=1, clerk_count=8, calls_each=3)
corrections()
named_places()
same_as_before()
held_calls()
