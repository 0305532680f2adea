#!/usr/bin/env python3
"""Runs a copy of the advisor whose library gives answers that the real one never would."""
import os
import shutil
import time
from decimal import Decimal
from pathlib import Path

from harness import CRASHED, EXAMPLE_MAP, MOVE, NO_MOVE, PROGRAM, READING, TOO_SLOW, UNAVAILABLE, Advisor, give_up_after

BAD_PHASE = CRASHED  # A broken guarded claim is a panic.
BAD_RATING = UNAVAILABLE + "the library gave an impossible answer"
INCONSISTENT = UNAVAILABLE + "the library gave branch B3 of strip A more than one phase or rating"

# Faults that never finish. The second holds Python's own lock, so no other thread can run.
HANGS = ["__import__('threading').Event().wait()", "re.match('(a+)+$', 'a' * 99 + 'b')"]

# This goes at the end of the library. On each call, the file named fault says which fields of
# which branches or outlets to get wrong.
FAULTY_LIBRARY = """
class FaultyMap(OutletMap):
    def branch_of(self, outlet):
        branch = super().branch_of(outlet)
        fault = self.fault()
        return branch._replace(**fault.get(branch.name, {}), **fault.get(outlet, {}))

    def phase_of(self, outlet):
        return self.branch_of(outlet).phase

def load(path, real_load=load):
    from pathlib import Path
    faulty = FaultyMap(real_load(path)._branches)
    faulty.fault = lambda: eval(Path(path).with_name("fault").read_text())
    return faulty
"""


def copy_with_faulty_library():
    shutil.copy(PROGRAM, "main")
    shutil.copytree(PROGRAM + ".foreign", "main.foreign", symlinks=True)
    [library] = Path("main.foreign").glob("*/project/outletmap.py")
    library.write_text(library.read_text() + FAULTY_LIBRARY)
    shutil.rmtree(library.with_name("__pycache__"), ignore_errors=True)


def set_fault(fault):
    Path("hall/fault").write_text(str(fault))


def expect(fault, expected, reading=READING):
    set_fault(fault)
    advisor.expect(expected, reading, case=fault)


give_up_after(120)
copy_with_faulty_library()
os.mkdir("hall")
Path("hall/outlets.map").write_text(EXAMPLE_MAP)
with Advisor("hall", program="./main") as advisor:
    expect({}, MOVE)

    # One wrong branch spoils the whole map, even if the move wouldn't touch it, and for that
    # reading alone.
    for branch in ["B1", "B2", "B3"]:
        for phase in ["L4", "L0", "l3", "L3 ", "", None]:
            expect({branch: {"phase": phase}}, BAD_PHASE)
            expect({}, MOVE)

        # Rounding 2.9996 up would let the 3 A cord onto B3.
        for rating in ["-0.001", "1000.001", "2.9996", "1e30", "NaN", "Infinity"]:
            expect({branch: {"rating": Decimal(rating)}}, BAD_RATING)
            expect({}, MOVE)

    # A rating that's in range is believed, to the milliamp.
    expect({"B3": {"rating": Decimal("1000")}}, MOVE)
    expect({"B3": {"rating": Decimal("3")}}, MOVE)
    expect({"B3": {"rating": Decimal("2.999")}}, NO_MOVE)

    # B3 carries 4 A at A6. A 3 A cord at A5 would trip its breaker, whichever rating is the true one.
    loaded = "A1 3 web\nA2 9 db\nA3 1 web\nA4 1 db\nA5 0\nA6 4 app\nend\n"
    expect({"A5": {"rating": Decimal("5")}, "A6": {"rating": Decimal("5.5")}}, INCONSISTENT, loaded)
    expect({"A6": {"phase": "L2"}}, INCONSISTENT, loaded)
    expect({}, MOVE)

    # However the library hangs, advice comes back with nobody's help.
    for hang in HANGS:
        expect(hang, TOO_SLOW)
        set_fault({})
        deadline = time.monotonic() + 20
        while (answer := advisor.ask()) != MOVE:
            assert answer.startswith("no advice"), answer
            assert time.monotonic() < deadline, "there's still no advice after %s" % hang

    # A hang at the end of the feed doesn't change the exit code.
    expect(HANGS[0], TOO_SLOW)
