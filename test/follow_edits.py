#!/usr/bin/env python3
"""Edits the map while an advisor is following a move, which no fixed input can do."""
import os
from contextlib import contextmanager
from pathlib import Path

from harness import EXAMPLE_MAP, MOVE, NO_MOVE, READING, UNAVAILABLE, Advisor, give_up_after

MAP = Path("hall/outlets.map")

# The cord that MOVE is for is in its old outlet, out, or in its new one.
IN = READING
OUT = "A1 0\nA2 4 db\nA3 4 web\nA4 1 db\nA5 0\nA6 0\nend\n"
MOVED = "A1 0\nA2 4 db\nA3 1 web\nA4 1 db\nA5 3 web\nA6 0\nend\n"

NO_MAP = UNAVAILABLE + "MapError: the file lists no outlets"
WITHDRAWN = "withdrawn: web from A1 to A5; "
WAITING = "waiting: web is out of A1: "
INTO = WAITING + "plug it into A5 (branch B3, L3)"
BACK = WAITING + "plug it back into A1 (branch B1, L1)"
SPARE = WAITING + "plug it into A6 (branch B3, L3)"
NEITHER = WAITING + "neither A5 nor A1 is safe"

LOW_RATING = EXAMPLE_MAP.replace("L3 16", "L3 2.999")
A5_ON_L2 = EXAMPLE_MAP.replace("A4", "A4 A5").replace("A5 A6", "A6")
A5_ON_STRIP_B = EXAMPLE_MAP.replace("A5 A6", "A6\nB B3 L3 16 A5")
WITHOUT_A5 = EXAMPLE_MAP.replace("A5 ", "")
PHASES_SWAPPED = "A B1 L3 16 A1 A2\nA B2 L2 16 A3 A4\nA B3 L1 16 A5 A6\n"


@contextmanager
def following():
    """Gives a function that checks the next answer of an advisor that has suggested MOVE."""
    with Advisor("--follow", "hall") as advisor:

        def expect(outlet_map, reading, answer):
            MAP.write_text(outlet_map)
            advisor.expect(answer, reading, case=outlet_map)

        expect(EXAMPLE_MAP, IN, MOVE)
        yield expect


give_up_after(120)
os.mkdir("hall")

# A cord that's out only goes where the map as it stands says that it's safe.
with following() as expect:
    expect(EXAMPLE_MAP.replace("L3 16", "L3 3"), OUT, INTO)
    expect(LOW_RATING, OUT, BACK)
    expect(LOW_RATING.replace("L1 16", "L1 6.999"), OUT, NEITHER)
    expect(LOW_RATING.replace("L1 16", "L1 3"), OUT, NEITHER + "; OVER THE BREAKER RATING: branch B1 of strip A")
    expect(EXAMPLE_MAP.replace("B3", "C3"), OUT, INTO.replace("B3", "C3"))
    expect(A5_ON_L2, OUT, BACK)
    expect(A5_ON_STRIP_B, OUT, BACK)
    expect(WITHOUT_A5, OUT.replace("A5 0\n", ""), BACK)
    expect(LOW_RATING.replace("A1 ", ""), OUT.replace("A1 0\n", ""), NEITHER)
    expect(EXAMPLE_MAP.replace("L2", "L3"), OUT, BACK)
    expect(PHASES_SWAPPED, OUT, SPARE.replace("L3", "L1"))
    expect(PHASES_SWAPPED, OUT.replace("A6 0", "A6 0 log"), NEITHER)
    expect(EXAMPLE_MAP.replace("A B", "a B"), OUT, NEITHER)
    expect("", OUT, NO_MAP)
    expect(EXAMPLE_MAP, OUT, INTO)
    expect(A5_ON_L2, MOVED, "stop: web in A5 shares L2 with another of its cords")
    expect(EXAMPLE_MAP, MOVED, "done: web is in A5; " + NO_MOVE)

# A move that the new map forbids isn't repeated.
for edited, reading, fresh in [
    (LOW_RATING, IN, NO_MOVE),
    (A5_ON_L2, IN, MOVE.replace("A5", "A6")),
    (A5_ON_STRIP_B, IN, MOVE.replace("A5", "A6")),
    (WITHOUT_A5, IN.replace("A5 0\n", ""), MOVE.replace("A5", "A6")),
]:
    with following() as expect:
        expect(edited, reading, WITHDRAWN + fresh)

# One that it allows is repeated on the new phases, which are then the remembered ones.
with following() as expect:
    swapped = "move web from A1 (branch B1, L3) to A5 (branch B3, L1): strip A goes from 0/2/7 A to 3/2/4 A"
    expect(PHASES_SWAPPED, IN, swapped)
    expect(PHASES_SWAPPED, OUT, INTO.replace("L3", "L1"))
    expect(EXAMPLE_MAP, OUT, SPARE)
