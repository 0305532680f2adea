# Outlet Move Advisor
Watches the per-outlet currents of three-phase power strips, and suggests one cord move at a time to even out a strip's phases. The layout comes from a Python library, python/outletmap.py, which is restarted and reloads its map file if it dies or hangs.

## Running it
Building needs Python 3.11 or later and a C compiler. Keep the folder main.foreign beside the program.

    $ stet build
    $ tmp/main example < example/feed.txt
    reading 1: move web from A1 (branch B1, L1) to A5 (branch B3, L3): strip A goes from 7/2/0 A to 4/2/3 A
    reading 2: no move: none lowers a strip's highest phase within the rules

The currents are those of L1/L2/L3. For live use, pipe the meter's feed in. Each reading gets one line, which replaces all earlier advice. A line ends in a CAUTION if the cord is its server's only one, or if all of its other cords draw exactly 0 A, since their supplies may be dead. It also gets one, after that, if unplugging the cord might overload the branch of another of the server's cords.

**Splits.** A server with two or more cords, all on one phase, goes down if that phase fails. A split moves one of them to another phase. Every cord counts, on any strip, idle or not. A split with no caution comes ahead of any other move, and one with a caution gets no preference. Like any move, a split has to lower its strip's highest phase and leave every branch within its rating, so some such servers are never split. Its line has `. This splits its cords, which are all on L1` after the currents and before any caution, naming the phase that the cord leaves.

**The map** is outlets.map, in the folder that you name. It has a line for each branch. An outlet's name is unique in the file. You can edit or replace it while the advisor runs, and each reading is judged by the map as it stands at that reading's `end`. While the file is missing or has a mistake, there's no advice.

    # strip  branch  phase  breaker (A)  outlets
    A        B1      L1     16           A1 A2

**The folder** is found by its full path, as that was at the start, even if you gave a relative one. You can replace it, or any folder above it, at any time. After a rename, the map is missing until there's one at that path again. There are three limits:
- A link on the way to the folder that's added, removed or repointed may need a restart.
- The program and main.foreign have to stay where they are, or the library can't be restarted.
- The start takes a moment. A change in its first few milliseconds may count as made before it, or give exit code 2, and so may a folder that's gone for the whole first second.

**The feed** is a series of readings. Each has a line for every outlet in the map, in any order, and then `end`. A line is `OUTLET AMPS SERVER`, or `OUTLET 0` for a free outlet. Amps run from 0 to 1000, with at most three decimals. The map has to include every strip that a server is plugged into, or its other cord can't be seen.

**Names** have to be spelled one way. A reading is refused if two of its servers' names differ only in the case of the letters A to Z, though the next reading may spell a server differently. The map is unavailable if two strips' names differ only in that way, or two branches' names on one strip. Outlets' names are compared exactly, and so are all other letters. So `büro` and `bÜro` count as two servers, whose cords may be put on one phase, and so do two ways of typing an accent, or look-alike letters.

A server's, a strip's or a branch's name is refused if it has a character that can't be seen. Those are the ones that Unicode 17 counts as spaces, controls, format characters, ignorable, private or unassigned, and also U+2800, U+FFFC, U+16FE4 and U+1D159. Unicode has no list of what's drawn blank, so any other character is accepted and makes a different name, even if your font shows nothing for it, as with the hieroglyphic blank U+13441.

A bad reading or an unavailable map gets `no advice` and the reason, and the advisor carries on. It exits with 0 when the feed ends, with 1 if that's partway through a reading or input or output fails, and with 2 for a wrong command line or a folder that isn't there. It also exits with 2 if the library can't start at all, and with 101 if the helper process that restarts the library is killed.

## Options
These work alone or together.

**`--least-gain AMPS`** skips moves that lower the higher of their two phases by less than AMPS, unless some branch is over its rating. It never skips a split with no caution. AMPS is written as in the feed, and 0 changes nothing. If no move is left, the line is like `no move: none gains 0.5 A within the rules`.

**`--follow`** sees each move through before it suggests another. It remembers the last move, with the current, the spelling and the map of the latest reading that gave it. Below, that's web from A1 to A5, and fresh advice is what the reading would get without this option. "Before" is the reading that showed web with the most cords, of those that have given the move since it was fresh advice, and the latest of them in a tie. The first row that fits decides.

| The reading shows | The line |
|-|-|
| web still in A1 | The same move, with this reading's currents and cautions, and called a split if it now is one, however little it gains. But if it's no longer allowed, or has a caution while the fresh advice is a move with none, `withdrawn: web from A1 to A5; ` and the fresh advice. |
| web in A5, or with as many cords as before or more | `done: web is in A5; ` or `done: web is in A4, not A5; `, and the fresh advice. But if that outlet's phase has another of web's cords, `stop: web in A4 shares L2 with another of its cords`, and the move is kept. |
| the cord out | `waiting: web is out of A1: `, and then `plug it into A5 (branch B3, L3)` if A5 is safe, `plug it back into A1 (branch B1, L1)` if only A1 is, `plug it into A6 (branch B3, L3)` if another outlet will do, or `neither A5 nor A1 is safe`. |

An outlet is safe if it's free, the map still has it on the same strip and phase, none of web's cords is on that phase, and its branch has room for the cord's remembered current. Another outlet has to meet the same tests, but may be on any phase of the remembered strip. It's the map's first such on A5's remembered phase, or else its first such, and the remembered move doesn't change. A `waiting` or `stop` line ends by naming any branches that are over their ratings. Between readings, a server is the same whatever its capitals from A to Z. `no advice` forgets nothing, but a restart gives up the move.

**A withdrawn move is watched,** as it was remembered, in case its cord is pulled all the same. If a reading shows that cord out, the move replaces any move in hand, and gets `waiting`. But `no advice`, or `waiting` or `stop` for the move in hand, comes first, and the watch goes on. It ends when the move is taken up like that, or a line says `done` or suggests a move from the same outlet.

Only the latest withdrawn move is watched, and a move in hand that it replaces is forgotten. So nothing is said if the cord of an older move is pulled, or one whose watch has ended, or if a watched cord is plugged in elsewhere before any reading shows it out. A watch has no time limit, and can't tell why a cord has gone, so taking its server away gets `waiting` until a restart.

## How sure it is
**Proved,** for any reading and any map that the library reports, counting every cord, idle or not, and with no rounding:
- A suggested move takes a cord from where the reading shows it to an outlet of the same strip that the reading shows as free.
- It strictly lowers that strip's highest phase current, and raises no other strip's.
- It leaves each strip's total current the same.
- It never puts a cord on a phase that another cord of its server is on. A server with cords on two or more phases still has them afterward.
- After it, no branch is over its breaker rating.
- It has a caution about losing power if and only if the reading shows no other cord of its server drawing current.
- It has no caution at all if and only if another cord of its server draws current, and every other branch that feeds the server has room for the moved cord's current.
- It's marked as a split if and only if its server has two or more cords, all on one phase. A split leaves them on two phases.
- The currents that are worked out for it are the strip's, before and after the move.
- It gains at least `--least-gain`, unless it's a repeat, it's a split with no caution, or some branch is over its rating. At 0, every allowed move gains enough.
- If these rules allow a split with no caution, then fresh advice is such a split, whatever `--least-gain` says.
- The advice is `no move` only if these rules allow none, and it then lists exactly the branches that are over their ratings.
- The library is asked for the map at every reading. The reading is judged if and only if that gives a usable map, none of its lines was refused, and it names just the map's outlets. Otherwise it gets `no advice`.
- No move comes from a reading or a map that spells a server, a strip or a branch with different capitals, from A to Z.
- A reading holds what its lines said. None is dropped, overwritten or carried over to the next, and an outlet is free only if its line names no server.
- Apart from `--help`, all that goes to standard output is each reading's line.

**Proved for `--follow`,** whatever is remembered, and however the map has changed since:
- A repeated move has the same server and outlets, and keeps the rules above on the reading and the map that it's repeated for. Any other move, or `no move`, is what the reading would get without the option.
- No move is suggested while the cord of the move in hand, or of the watched one, is out. That's when its server is in neither of the move's outlets, and has fewer cords than before.
- A reading that's judged gets `waiting` if and only if one of those cords is out, unless it gets `stop` for the move in hand. If both are out, the line is for the move in hand.
- That line sends the cord to its new outlet if that's safe, back if only the old one is, and otherwise to another outlet of the remembered strip if any will do, on the new outlet's remembered phase if it can. That it's the map's first such is only tested.
- A cord that's out is only sent to a free outlet, on a phase with none of its server's cords, and on a branch with room for its remembered current.
- `done` names an outlet that has the server, on a phase with none of its other cords. `stop` names one on a phase that has another. That a plugged-in cord gets one of these lines is only tested.
- `waiting` and `stop` list exactly the branches that are over their ratings.
- The move in hand is the last one suggested or waited for, and there's none after `no move`. A suggested move's reading becomes "before", unless it's a repeat that shows the server with fewer cords.
- A withdrawn move is watched as it was remembered, until it's taken up, another is withdrawn, or a line says `done` or suggests a move from its outlet. That these two moves are kept from one reading to the next is only tested.

**Where the proofs stop.**
- They take the library's word for the wiring and the feed's for which cord is whose, and assume that a cord draws the same current after it's moved.
- They don't show that a server stays up when a phase fails. Its other cord's supply may be dead, or that cord's breaker may have no room for the extra load.
- They end before the advice is put into words, and don't show that the advisor never crashes.

**Checked on every answer from the library:** each outlet's phase is L1, L2 or L3, each rating is 0 to 1000 A with at most three decimals, a branch's outlets all have the same phase and rating, and each strip and branch has one spelling. Otherwise the map counts as unavailable. Tests try each check with doctored answers.

**Only tested:**
- The Python library: reading the map file, and refusing one that lists an outlet or a branch twice, or spells a name in two ways.
- That a valid line of the feed is accepted, that its amps are read as the right number, and which bad line and mistake are named.
- That the options are read as they were typed, and that no line or reading of the feed is skipped.
- That a server, a strip or a branch is refused if its name has a character that can't be seen. Every character in Unicode is tried.
- The rest of each line of advice. Whole lines are compared with a slow model's, on random halls, which checks:
  - which of several splits or other moves is best, including that a move with no caution comes before one with a caution
  - which of the two cautions about losing power a move gets, whether it also gets the one about a rating, and which branch that one names
  - the wording, including the numbers, the cautions, and the sentence about a split with its phase
- With `--follow`, whether a move is repeated, withdrawn or treated as plugged in, and which outlet `done` or `stop` names. Whole lines are compared with a slow model's, in random sessions that fumble moves, act on withdrawn ones and edit the map. A script also edits the real map while a move is being followed.
- That the library's answer comes from the file as it stands. A script edits the map in five ways during a run, and compares each answer with a new advisor's.
- That the map is read from the folder's full path. A script renames, removes and replaces folders, between readings and while the library starts, for six ways to name the folder.
- That a working library counts as available, that a crash, a hang or a bad map file doesn't, and the reload afterward. Scripts kill the real library, and make it hang.

A reading of 48,000 outlets takes 0.2 to 0.3 s, with or without the options, and about 0.1 s more if the map has just been edited.
