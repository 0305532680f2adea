# Outlet Move Advisor
This command helps a technician even out the load on three-phase power strips. It reads the current at every outlet, and suggests one cord to move at a time. Each move lowers a strip's highest phase current, without overloading a breaker or putting two of a server's cords on one phase.

## Running it
The advisor needs a map of the wiring and a feed of readings. The map is a file called outlets.map, with a line for each branch of a strip. The feed gives each outlet's amps and server, and closes each reading with `end`.

Building needs Stet, Python 3.11 or later and a C compiler. It writes tmp/main and the folder tmp/main.foreign, which have to be kept side by side.

    $ stet build
    $ cat example/outlets.map
    # strip  branch  phase  breaker (A)  outlets
    A        B1      L1     16           A1 A2
    A        B2      L2     16           A3 A4
    A        B3      L3     16           A5 A6
    $ cat example/feed.txt
    A1 3 web
    A2 4 db
    A3 1 web
    A4 1 db
    A5 0
    A6 0
    end

    A1 0
    A2 4 db
    A3 1 web
    A4 1 db
    A5 3 web
    A6 0
    end
    $ tmp/main example < example/feed.txt
    reading 1: move web from A1 (branch B1, L1) to A5 (branch B3, L3): strip A goes from 7/2/0 A to 4/2/3 A
    reading 2: no move: none lowers a strip's highest phase within the rules

In the first reading, the phases L1/L2/L3 carry 7/2/0 A, so the advisor suggests moving one of web's cords from L1 to L3. By the second, the technician has done that.

For live use, name the folder that has your map, and pipe the meter's feed in. Each reading gets one line, which replaces all earlier advice. A bad reading or an unavailable map gets `no advice` and the reason, and the advisor carries on. A Python library reads the map, and is restarted if it dies or hangs.

A move's line ends in a CAUTION if the cord is its server's only one, or if the server's other cords all draw exactly 0 A, since their supplies may be dead. A further CAUTION follows if unplugging the cord might overload another cord's branch.

There are two options, which work alone or together. `--least-gain AMPS` skips moves that gain little, and `--follow` sees each move through before it suggests another.

## What is proved, and what is only tested
These things are **proved** for any reading, and any map that the library reports, with no rounding:
- A move takes a cord from where the reading shows it to a free outlet of the same strip.
- It strictly lowers that strip's highest phase current, raises no other strip's, and changes no strip's total. The currents worked out for it are the strip's, before and after.
- It leaves no branch over its rating, and never puts a cord on a phase with another of its server's. A server on two or more phases stays on two or more.
- It has a caution about losing power exactly when no other cord of its server draws current. It has no caution exactly when one does, and every other branch that feeds the server has room for the moved current.
- It is marked as a split exactly when its server has two or more cords, all on one phase, and it then leaves them on two. If a split with no caution is allowed, fresh advice is such a split.
- It gains at least `--least-gain`, apart from the exceptions given below.
- The advice is `no move` only if these rules allow none, and it then lists exactly the branches that are over their ratings.
- The map is asked for at every reading. The reading is judged exactly when the map is usable, no line was refused, and it names just the map's outlets. No move comes from a reading or a map that spells a server, a strip or a branch with different capitals.
- A reading holds just what its own lines said. Apart from `--help`, standard output gets only each reading's line.

These are **proved for `--follow`**, however the map has changed:
- A repeated move has the same server and outlets, and keeps the rules above on its own reading and map. Any other advice is what the reading would get without the option.
- No move is suggested while the cord of the move in hand, or of the watched one, is out. A judged reading gets `waiting` exactly then, unless it gets `stop` for the move in hand. If both cords are out, the move in hand comes first.
- `waiting` offers a safe outlet if there is one, in the order given below. That a spare outlet is the map's first is only tested.
- `done` names an outlet that has the server, on a phase with none of its other cords, and `stop` names one on a phase that has another. `waiting` and `stop` list exactly the branches that are over their ratings.
- Each line changes the move in hand, its "before" and the watched move as described below. That they are carried on to the next reading is only tested.

The proofs take the library's word for the wiring and the feed's for which cord is whose, and assume that a moved cord draws the same current. They don't show that a server stays up when a phase fails, since its other supply may be dead, or that supply's breaker may have no room. They end before the advice is put into words, and don't show that the advisor never crashes.

Every answer from the library is **checked as it arrives**. Each phase has to be L1, L2 or L3, and each rating 0 to 1000 A with at most three decimals. A branch's outlets have to agree on both, and each strip and branch has to have one spelling. Otherwise the map counts as unavailable.

The rest is **only tested**:
- Whole lines are compared with a slow model's, in random halls and sessions. That covers which move is best, which cautions it gets and the wording. It also covers whether a followed move is repeated, withdrawn or taken as plugged in, and which outlet is then named.
- Other tests cover reading the options, the feed and the map file, and which mistake is reported. Every Unicode character is tried in a name.
- Scripts edit the map, replace its folders, and kill, hang and doctor the real library. They check that each answer comes from the map as it stands, that a crash, a hang or a bad file makes the map unavailable, and that advice then comes back.

To check all of this, run `stet prove --thorough` and then `stet test --thorough --scripts`.

## The fine points
### The feed and the map
A reading has a line for every outlet in the map, in any order. A line is `OUTLET AMPS SERVER`, or `OUTLET 0` for a free outlet. Amps run from 0 to 1000, with at most three decimals. A cord that draws 0 A still takes up its outlet and its phase.

An outlet's name is unique in the map. The map has to include every strip that a server is plugged into, or its other cord can't be seen. You can edit or replace the map at any time, and each reading is judged by the map as it stands at its `end`. While the file is missing or has a mistake, there is no advice.

A reading of 48,000 outlets takes 0.2 to 0.3 s, and about 0.1 s more if the map has just been edited.

### Names
A reading is refused if two of its servers' names differ only in the case of the letters A to Z, though the next reading may spell a server differently. The map is unavailable if two strips' names differ only in that way, or two branches' names on one strip. Outlets' names, and all other letters, are compared exactly. So `büro` and `bÜro` count as two servers, whose cords may be put on one phase, and so do names with look-alike letters or differently typed accents.

A character that can't be seen spoils the reading if it's in a server's name, and the map if it's in a strip's or a branch's. That means what Unicode 17 counts as a space, a control, a format character, ignorable, private or unassigned, and also U+2800, U+FFFC, U+16FE4 and U+1D159. Any other character makes a different name, even if your font shows nothing for it, as with U+13441.

### Splits
A server whose cords are all on one phase goes down if that phase fails. A split moves one of two or more such cords to another phase. Every cord counts, on any strip, idle or not. The line then has `. This splits its cords, which are all on L1` before any caution.

A split with no caution comes ahead of any other move, and one with a caution gets no preference. A split has to keep the same rules as any move, so some servers are never split.

### `--least-gain AMPS`
Without this option, even a milliamp counts as a gain. With it, a move has to lower the higher of its two phases by AMPS, though the strip's peak may fall by less. That doesn't apply to a split with no caution, to a repeated move, or while any branch is over its rating. AMPS is written as in the feed, and 0 changes nothing. If no move is left, the line is like `no move: none gains 0.5 A within the rules`.

### `--follow`
The advisor remembers the last move, which is the *move in hand*, as the latest reading gave it. Say that it takes web from A1 to A5. *Fresh advice* is what a reading would get without this option. *Before* is the reading that showed web with the most cords, of those that have given the move since it was fresh advice, and the latest of them in a tie. The first of these cases that fits decides the line.

1. If web is still in A1, the move is repeated, with this reading's currents and cautions, and is called a split if it now is one. But if it's no longer allowed, or has a caution while the fresh advice is a move with none, the line is `withdrawn: web from A1 to A5; ` and the fresh advice.
2. If web is in A5, or has at least as many cords as before, the line is `done: web is in A5; ` or `done: web is in A4, not A5; ` and the fresh advice. But if that outlet's phase has another of web's cords, it is `stop: web in A4 shares L2 with another of its cords`, and the move is kept.
3. Otherwise the cord is out, and the line begins `waiting: web is out of A1: `. It offers A5 if that is safe, or else A1, or else a spare outlet. With none of those, it says `neither A5 nor A1 is safe`.

An outlet is safe if it's free, the map still has it on the same strip and phase, none of web's cords is on that phase, and its branch has room for the cord's remembered current. A spare meets the same tests, but may be on any phase of the strip. It is the map's first on A5's remembered phase, or else the map's first, and offering it doesn't change the move.

Between readings, a server is the same whatever its capitals from A to Z. `no advice` forgets nothing, but restarting the advisor gives up the move.

The latest withdrawn move is *watched*, as it was remembered, in case its cord is pulled all the same. If a reading shows that cord out, the move gets `waiting` and replaces any move in hand, which is forgotten. But `no advice`, or `waiting` or `stop` for the move in hand, comes first. The watch ends when the move is taken up, or a line says `done` or suggests a move from the same outlet.

Nothing is said if the cord of a move that's no longer watched is pulled, or if a watched cord is plugged in elsewhere before any reading shows it out. A watch has no time limit, and the advisor can't tell why a cord has gone. So taking away or renaming the server of either move gets `waiting` until a restart.

### The folder
The folder is found by its full path, as that was at the start, even if you gave a relative one. You can replace it, or any folder above it, at any time. After a rename, the map is missing until there is one at that path again. There are three limits:
- A link on the way to the folder that is added, removed or repointed may need a restart.
- The program and main.foreign have to stay where they are, or the library can't be restarted.
- A change in the first few milliseconds may count as made before the start, or give exit code 2. A folder that is gone for the whole first second may give that code too.

### Exit codes
The advisor exits with 0 when the feed ends, and with 1 if it ends partway through a reading, or if input or output fails. It exits with 2 for a wrong command line, a folder that isn't there or a library that can't start at all. It exits with 101 if the helper process that restarts the library is killed.
