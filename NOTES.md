# Notes

## Rules that must always hold
A repeated move keeps the same rules as a new one, on the reading and the map that it's repeated for.

1. A move strictly lowers the highest phase current of its strip, and leaves the total over all phases the same.
2. A cord is only ever sent to a free outlet of its own strip, on a phase that has no other cord of its server.
3. After a move, no branch of any strip is over its breaker rating, even one that was over it before.
4. A move with no caution leaves its server another cord that is drawing current.
5. A move's line says that it splits a server's cords if and only if the server has two or more, all on one phase. Every cord counts, on any strip, idle or not.
6. No move is suggested from a reading or a map that spells one server, strip or branch with different capitals.
7. Nothing is suggested while the outlet map is unavailable, or from a map that was changed or removed before the reading ended.
8. No change of folders leaves the advisor using an old map, or unable to read a good one. Links are an exception, and the program and main.foreign have to stay where they are.
9. With `--follow`, no move is suggested while the cord of the move in hand, or of the watched one, is out. A reading that can be judged then gets `waiting`, unless it gets `stop` for the move in hand. A cord is out if its server is in neither of the move's outlets, and has fewer cords than before, as README.md defines that.
10. A cord that's out is only sent where rule 2 allows by the map as it stands, and to a branch with room for its remembered current. The move's own two outlets also have to be on the same phases as before. This isn't a new move, so rules 1, 3 and 4 don't apply to it.

## Other rules
**Choosing a move**
- Each strip is balanced by itself, so a move can raise the hall's highest phase. A strip gets no move while two of its phases share its peak.
- L1 to L3 are the same phases on every strip, so rule 2 also keeps apart cords that are on different strips.
- Splits with no caution come first, then other moves with none, and then moves with any number of cautions. Within each group, the strip with the highest peak wins, then the lowest new peak, and then the highest new lowest phase. A tie goes to the outlets that come first in the map.
- A server whose cords already share a phase gets no warning, and doesn't stop other servers' cords from being moved.

**Following a move**
- A repeat has its reading's spelling of the server and its map's branches. `withdrawn`, `done`, `stop` and `waiting` have the remembered spelling.
- Between readings, a branch may be renamed or get a new rating. A strip that's respelled counts as another strip, so a cord that's out of it is offered no outlet.
- If another of the server's cords goes missing, the move is still done once the cord is in the new outlet, on a phase of its own. In any third outlet, even one that was offered, it gets `waiting` until the missing cord is back or the server is in one of the move's outlets.
- When neither of a move's own outlets is safe, the other outlet that's offered is never one of those two.
- Any `done` ends the watch, and so does any server's move from the watched outlet, even one on the `withdrawn` line itself. An earlier withdrawn move isn't then watched again.

**Mistakes in the feed and the map**
- An outlet that draws current with no server named spoils its reading, since it may be some server's other cord.
- Other capitals are the last mistake that's looked for on a line, in the feed and in the map. An unavailable map is reported ahead of a bad line of the feed, and that ahead of an outlet that isn't in the map.

**The folder and the library**
- The map is read when the advisor gets to a reading's `end`. If readings have queued up, that may be a newer map than the one that stood when it was sent.
- Replacing the folder restarts the library, which shows as a crash on standard error, and the same reading is answered from the new folder. If the folder is replaced again during each of 20 restarts in a row, that reading gets `no advice`, and the next one tries afresh.
- Any `..` in FOLDER is resolved at the start, so the folders that it climbs out of needn't stay. outlets.map can't be a link out of its folder.
- The exit with 2 for a missing FOLDER takes about a second. A folder that's made just after the start gets the same exit, and so does a FOLDER with a newline or bytes that aren't UTF-8 in it, since the library could never read those.
- The library has 5 seconds to answer. The map is unavailable while a call is overdue, and one that takes 10 seconds ends the library, which is then restarted. A library that's been stopped by a signal stays stopped.
