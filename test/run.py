#!/usr/bin/env python3
"""Types into the built program, $PROGRAM, on pseudo-terminals, and checks the results file."""
import fcntl
import json
import os
import pty
import signal
import struct
import subprocess
import termios
import threading


class Clerk:
    def __init__(self, *arguments):
        self.keyboard, terminal = pty.openpty()
        fcntl.ioctl(terminal, termios.TIOCSWINSZ, struct.pack("4H", 24, 80, 0, 0))
        command = [os.environ["PROGRAM"], *arguments]
        self.program = subprocess.Popen(command, stdin=terminal, stdout=terminal)
        os.close(terminal)

        screen = b""
        while b"calling?" not in screen:
            screen += os.read(self.keyboard, 4096)
        threading.Thread(target=self.watch, daemon=True).start()

    def watch(self):
        try:
            while os.read(self.keyboard, 65536):
                pass
        except OSError:
            pass  # The program has closed its terminal.

    def type(self, keys):
        os.write(self.keyboard, keys.encode())

    def leave(self):
        self.type("\x11")
        assert self.program.wait() == 0


def results(folder):
    with open(f"{folder}/results.json") as file:
        return json.load(file)


def sample_night():
    clerk = Clerk("--new", "sample")
    clerk.type("11\rt410\r220\r70\r35\ry")
    clerk.type("10\rt900\r500\r160\r80\ry")
    clerk.type("21\rt2900\r700\r300\r70\ry")
    clerk.leave()
    assert results("sample")["counted"] == 1640, results("sample")


signal.alarm(240)
sample_night()
