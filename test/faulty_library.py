#!/usr/bin/env python3
"""Runs a copy of the advisor whose library gives answers that the real one never would."""
import os
import shutil
import signal
import subprocess
import time
from decimal import Decimal
from pathlib import Path

READING = "A1 3 web\nA2 4 db\nA3 1 web\nA4 1 db\nA5 0\nA6 0\nend\n"
MOVE = "move web from A1 (branch B1, L1) to A5 (branch B3, L3): strip A goes from 7/2/0 A to 4/2/3 A"
NO_MOVE = "no move: none lowers a strip's highest phase within the rules"
TOO_SLOW = "no advice: the outlet map is unavailable: the library didn't answer in time"
BAD_PHASE = "no advice: the outlet map is unavailable: the library crashed, or gave an impossible answer"
BAD_RATING = "no advice: the outlet map is unavailable: the library gave an impossible answer"
SPLIT = "no advice: the outlet map is unavailable: the library gave branch B3 of strip A more than one phase or rating"

# Faults that never finish. The second holds Python's own lock, so no other thread can run.
HANGS = ["__import__('threading').Event().wait()", "re.match('(a+)+$', 'a' * 99 + 'b')"]

# This goes at the end of the library. On each call, the file named fault says which fields of
# which branches or outlets to get wrong.
FAULTY_LIBRARY = """
class FaultyMap(OutletMap):
    def branch_of(self, outlet):
        branch = super().branch_of(outlet)
        fault = self.fault()
        return branch._replace(**fault.get(branch.name, {}), **fault.get(outlet, {}))

    def phase_of(self, outlet):
        return self.branch_of(outlet).phase

def load(path, real_load=load):
    from pathlib import Path
    faulty = FaultyMap(real_load(path)._branches)
    faulty.fault = lambda: eval(Path(path).with_name("fault").read_text())
    return faulty
"""


def copy_with_faulty_library():
    shutil.copy(os.environ["PROGRAM"], "main")
    shutil.copytree(os.environ["PROGRAM"] + ".foreign", "main.foreign", symlinks=True)
    [library] = Path("main.foreign").glob("*/project/outletmap.py")
    library.write_text(library.read_text() + FAULTY_LIBRARY)
    shutil.rmtree(library.with_name("__pycache__"), ignore_errors=True)


def ask(fault, reading=READING):
    Path("hall/fault").write_text(str(fault))
    advisor.stdin.write(reading)
    advisor.stdin.flush()
    return advisor.stdout.readline().rstrip("\n").partition(": ")[2]


def expect(fault, expected, reading=READING):
    answer = ask(fault, reading)
    assert answer == expected, "with %r, got %r, and not %r" % (fault, answer, expected)


def give_up(*_):
    raise TimeoutError("the advisor is stuck")


signal.signal(signal.SIGALRM, give_up)
signal.alarm(120)
copy_with_faulty_library()
os.mkdir("hall")
Path("hall/outlets.map").write_text("A B1 L1 16 A1 A2\nA B2 L2 16 A3 A4\nA B3 L3 16 A5 A6\n")
advisor = subprocess.Popen(["./main", "hall"], stdin=subprocess.PIPE, stdout=subprocess.PIPE, text=True)
try:
    expect({}, MOVE)

    # One wrong branch spoils the whole map, even if the move wouldn't touch it, and for that
    # reading alone.
    for branch in ["B1", "B2", "B3"]:
        for phase in ["L4", "L0", "l3", "L3 ", "", None]:
            expect({branch: {"phase": phase}}, BAD_PHASE)
            expect({}, MOVE)

        # Rounding 2.9996 up would let the 3 A cord onto B3.
        for rating in ["-0.001", "1000.001", "2.9996", "1e30", "NaN", "Infinity"]:
            expect({branch: {"rating": Decimal(rating)}}, BAD_RATING)
            expect({}, MOVE)

    # A rating that's in range is believed, to the milliamp.
    expect({"B3": {"rating": Decimal("1000")}}, MOVE)
    expect({"B3": {"rating": Decimal("3")}}, MOVE)
    expect({"B3": {"rating": Decimal("2.999")}}, NO_MOVE)

    # B3 carries 4 A at A6. A 3 A cord at A5 would trip its breaker, whichever rating is the true one.
    loaded = "A1 3 web\nA2 9 db\nA3 1 web\nA4 1 db\nA5 0\nA6 4 app\nend\n"
    expect({"A5": {"rating": Decimal("5")}, "A6": {"rating": Decimal("5.5")}}, SPLIT, loaded)
    expect({"A6": {"phase": "L2"}}, SPLIT, loaded)
    expect({}, MOVE)

    # However the library hangs, advice comes back with nobody's help.
    for hang in HANGS:
        expect(hang, TOO_SLOW)
        deadline = time.monotonic() + 20
        while (answer := ask({})) != MOVE:
            assert answer.startswith("no advice"), answer
            assert time.monotonic() < deadline, "there's still no advice after %s" % hang

    # A hang at the end of the feed doesn't change the exit code.
    expect(HANGS[0], TOO_SLOW)
    advisor.stdin.close()
    assert advisor.wait() == 0
finally:
    advisor.kill()
