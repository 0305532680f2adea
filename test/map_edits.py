#!/usr/bin/env python3
"""Keeps one advisor open while its map is edited, and never restarts the library by hand."""
import os
import signal
import subprocess
from pathlib import Path

OUTLETS = "A1 3 web\nA2 4 db\nA3 1 web\nA4 1 db\nA5 0\nA6 0\n"
MOVE = "move web from A1 (branch B1, L1) to A5 (branch B3, L3): strip A goes from 7/2/0 A to 4/2/3 A"
NO_MOVE = "no move: none lowers a strip's highest phase within the rules"
NO_FILE = "no advice: the outlet map is unavailable: MapError: can't read the file: No such file or directory"

MAP = Path("hall/outlets.map")
EXAMPLE = b"A B1 L1 16 A1 A2\nA B2 L2 16 A3 A4\nA B3 L3 16 A5 A6\n"


def send(text):
    advisor.stdin.write(text)
    advisor.stdin.flush()


def expect(expected):
    send(OUTLETS + "end\n")
    answer = advisor.stdout.readline().rstrip("\n").partition(": ")[2]
    assert answer == expected, "got %r, and not %r" % (answer, expected)


def give_up(*_):
    raise TimeoutError("the advisor is stuck")


signal.signal(signal.SIGALRM, give_up)
signal.alarm(120)
os.mkdir("hall")
MAP.write_bytes(EXAMPLE)
advisor = subprocess.Popen([os.environ["PROGRAM"], "hall"], stdin=subprocess.PIPE, stdout=subprocess.PIPE, text=True)
try:
    expect(MOVE)
    MAP.write_bytes(EXAMPLE.replace(b"L3 16", b"L3 1"))
    expect(NO_MOVE)
    MAP.unlink()
    expect(NO_FILE)
    MAP.write_bytes(EXAMPLE)
    expect(MOVE)

    advisor.stdin.close()
    assert advisor.stdout.read() == "" and advisor.wait() == 0
finally:
    advisor.kill()
