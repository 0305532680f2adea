#!/usr/bin/env python3
"""Follows the advisor's moves in a hall of 48,000 outlets, and checks each against the rules."""
import os
import random
import re
from collections import Counter

from harness import Advisor, give_up_after

RACKS, BRANCHES, OUTLETS_PER_BRANCH, SERVERS_PER_RACK, RATING = 500, 6, 8, 30, 16_000

rng = random.Random(1)
wiring = {}  # outlet: (strip, branch, phase)
cords = {}  # outlet: (server, milliamps)

os.mkdir("hall")
with open("hall/outlets.map", "w") as file:
    for rack in range(RACKS):
        for strip in ["r%d-a" % rack, "r%d-b" % rack]:
            outlets = []
            for branch in range(BRANCHES):
                phase = "L%d" % (branch % 3 + 1)
                names = ["%s/%d.%d" % (strip, branch, n) for n in range(OUTLETS_PER_BRANCH)]
                print(strip, branch, phase, RATING // 1000, *names, file=file)
                wiring.update((name, (strip, branch, phase)) for name in names)
                outlets += names
            for server, outlet in enumerate(rng.sample(outlets, SERVERS_PER_RACK)):
                cords[outlet] = ("s%d-%d" % (rack, server), rng.randrange(2000))


def reading():
    lines = ["%s %.3f %s" % (outlet, current / 1000, server) for outlet, (server, current) in cords.items()]
    return "\n".join(lines + [outlet + " 0" for outlet in wiring if outlet not in cords] + ["end\n"])


def loads(key):
    totals = Counter()
    for outlet, (_, current) in cords.items():
        totals[key(*wiring[outlet])] += current
    return totals


def phase_loads(of_strip):
    totals = loads(lambda strip, _, phase: (strip, phase))
    return [totals[of_strip, phase] for phase in ["L1", "L2", "L3"]]


def milliamps(text):
    return [round(float(amps) * 1000) for amps in text.split("/")]


give_up_after(120)
with Advisor("hall") as advisor:
    for _ in range(5):
        line = advisor.ask(reading())
        found = re.match(r"move (\S+) from (\S+) .* to (\S+) \(.* strip (\S+) goes from (\S+) A to (\S+) A", line)
        assert found, line
        server, source, target, strip, shown_before, shown_after = found.groups()
        assert cords[source][0] == server and target not in cords
        assert wiring[source][0] == wiring[target][0] == strip

        # A third of the servers have both cords on one phase, so every move is a split.
        left = wiring[source][2]
        assert [wiring[outlet][2] for outlet, (owner, _) in cords.items() if owner == server] == [left, left]
        assert line.endswith(". This splits its cords, which are all on %s" % left), line

        before = phase_loads(strip)
        cords[target] = cords.pop(source)
        after = phase_loads(strip)
        assert (milliamps(shown_before), milliamps(shown_after)) == (before, after)
        assert max(after) < max(before) and sum(after) == sum(before)
        assert len({wiring[outlet][2] for outlet, (owner, _) in cords.items() if owner == server}) == 2
        assert max(loads(lambda strip, branch, _: (strip, branch)).values()) <= RATING

# With --follow, each move is repeated, waited for and done, or else watched.
with Advisor("--follow", "--least-gain", "0.5", "hall") as advisor:
    move = advisor.ask(reading())
    for _ in range(2):
        server, source, target = re.match(r"move (\S+) from (\S+) .* to (\S+) \(", move).groups()
        advisor.expect(move, reading())

        cord = cords.pop(source)
        _, branch, phase = wiring[target]
        waiting = "waiting: %s is out of %s: plug it into %s (branch %s, %s)" % (server, source, target, branch, phase)
        advisor.expect(waiting, reading())

        cords[target] = cord
        done, _, move = advisor.ask(reading()).partition("; ")
        assert done == "done: %s is in %s" % (server, target)

    # The next move is withdrawn, its cord is pulled anyway, and both of its outlets are taken.
    server, source, target = re.match(r"move (\S+) from (\S+) .* to (\S+) \(", move).groups()
    cords[source] = (server, 0)
    assert advisor.ask(reading()).startswith("withdrawn: %s from %s to %s; " % (server, source, target))

    cords[source] = cords[target] = ("newcomer", 0)
    line = advisor.ask(reading())
    found = re.match(r"waiting: %s is out of %s: plug it into (\S+) " % (server, source), line)
    assert found, line
    assert found[1] not in cords and wiring[found[1]][0::2] == wiring[target][0::2]

# One server has every outlet on L1, so there are 64,000 splits, and none of them gains enough.
cords = {outlet: ("s", rng.randrange(1, 900)) for outlet, (_, _, phase) in wiring.items() if phase == "L1"}
give_up_after(15)
with Advisor("--least-gain", "5", "hall") as advisor:
    line = advisor.ask(reading())
    assert line.endswith(". This splits its cords, which are all on L1"), line
