# Outlet Move Advisor
Watches the per-outlet currents of three-phase power strips, and suggests one cord move at a time to even out a strip's phases. The layout comes from a Python library, python/outletmap.py, which is restarted and reloads its map file if it dies.

## Running it
Building needs Python 3.11 or later and a C compiler. Keep the folder main.foreign beside the program.

    $ stet build
    $ tmp/main example < example/feed.txt
    reading 1: move web from A1 (branch B1, L1) to A5 (branch B3, L3): strip A goes from 7/2/0 A to 4/2/3 A
    reading 2: no move: none lowers a strip's highest phase within the rules

The currents are those of L1/L2/L3. For live use, pipe the meter's feed in. Each reading gets one line, which replaces all earlier advice. A line ends in a CAUTION if unplugging the cord would power its server off, or might overload the branch of its other cord.

**The map** is outlets.map, in the folder that you name. It has a line for each branch. An outlet's name is unique in the file.

    # strip  branch  phase  breaker (A)  outlets
    A        B1      L1     16           A1 A2

**The feed** is a series of readings. Each has a line for every outlet in the map, in any order, and then `end`. A line is `OUTLET AMPS SERVER`, or `OUTLET 0` for a free outlet. Amps run from 0 to 1000, with at most three decimals. The map has to include every strip that a server is plugged into, or its other cord can't be seen.

A bad reading or an unavailable map gets `no advice` and the reason, and the advisor carries on. It exits with 0 when the feed ends, with 1 if that's partway through a reading or input or output fails, and with 2 for a wrong command line.

## How sure it is
**Proved,** for any set of cords, with no rounding:
- A suggested move stays on its strip, strictly lowers that strip's highest phase current, and raises no other strip's.
- It leaves each strip's total current the same.
- It never puts a cord on a phase that another cord of its server is on. A server that could survive the loss of any one phase still can.
- After it, no branch is over its breaker rating.
- A move is only suggested for a reading if asking for the layout, for that same reading, succeeded.

**Checked on every answer from the library:** each outlet's phase is L1, L2 or L3, and each rating is in range. Otherwise the map counts as unavailable. Beyond that, the library is taken at its word.

**Only tested:**
- Reading the map and the feed, and matching them up into cords and free outlets.
- That a move is found whenever there is one, and that it's the best. Both are compared with a slow model.
- The cautions, and the wording and numbers of each line.
- That a crash, a hang or a bad map file counts as unavailable, and the reload afterward. A script kills the real library.

A reading of 48,000 outlets takes about 0.2 s.
