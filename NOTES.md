# Notes

## Open questions about the spec
- Does rule 15 cover the folder that the program itself is in? It's taken not to. The library is restarted from where main.foreign was at the start, so once that's moved or removed, the next restart leaves the map unavailable until it's put back.

## Rules that must always hold
1. A suggested move strictly lowers the highest phase current of its strip.
2. A move leaves the total current over all phases the same.
3. A move never puts a cord on a phase that another cord of its server is on.
4. After a move, no branch is over its breaker rating.
5. Nothing is suggested while the outlet map is unavailable.
6. A cord is only sent to a free outlet of its own strip.
7. Advice never comes from a map that was changed or removed before the reading ended.
8. No move is suggested from a reading or a map that spells one server, strip or branch with different capitals.
9. A move with no caution leaves its server another cord that is drawing current.
10. With `--follow`, no move is suggested while the cord of the move in hand, or of the watched one, is out.
11. A cord that's out is only ever sent to a free outlet, which the map as it stands has on the remembered strip, with none of the server's cords on its phase, and with room on its branch for the cord's remembered current. The move's own two outlets also have to be on the same phases as before. This isn't a new move, so rules 1, 2, 4 and 9 don't apply to it.
12. A repeated move keeps rules 1 to 9, on the reading and the map that it's repeated for.
13. A move's line says that it splits a server's cords if and only if it does. A split takes one cord of a server that has two or more, all on one phase, to another phase. Every cord counts, on any strip, idle or not.
14. With `--follow`, a reading that can be judged gets `waiting` if a move's cord is out, unless it gets `stop` for the move in hand. A cord is out if its server is in neither of the move's outlets, and has fewer cords than before. "Before" is the reading that showed it with the most cords, of those that have given this move since it was fresh advice, and the latest of them in a tie.
15. Links aside, no change of folders leaves the advisor using an old map, or unable to read a good one.

## Other rules
- The highest phase current is each strip's own. The hall's totals aren't balanced, so a move can raise the hall's highest phase.
- L1 to L3 are the same phases on every strip, so a server's cords are kept on different phases even when they're on different strips.
- While a branch is over its rating, the only moves suggested, on any strip, are those that leave no branch over.
- Of the allowed moves, splits with no caution come first, and then other moves with no caution. Two cautions count the same as one, and a split with a caution is ranked like any other move. Within each group, first come those on the strip with the highest peak, then the lowest new peak, and then the highest new lowest phase. A tie goes to the outlets that come first in the map.
- A cord is assumed to draw the same current after it's moved. Without `--least-gain`, any gain counts, even a milliamp.
- A move's gain is measured on the two phases that it touches, so the strip's peak may fall by less than `--least-gain`. That option is ignored while any branch, on any strip, is over its rating, for a split with no caution, and for a repeated move.
- If two phases share a strip's peak, no single move lowers it, so that strip gets none.
- A split keeps rules 1 to 9. So a server whose cords are all on one phase is left there, with no warning, unless that phase alone is the highest on one of its strips, and moving a cord lowers it.
- A server whose cords already share a phase doesn't stop other servers' cords from being moved.
- When there's no move, the line names any branches that are over their ratings.
- A repeated move is worded as a new one is, with this reading's spelling of the server and this map's branches, and those are then what's remembered. `withdrawn`, `done`, `stop` and `waiting` use the remembered spelling.
- Any `done` ends the watch, and so does any server's move from the watched outlet, even one on the `withdrawn` line itself. An earlier withdrawn move isn't then watched again.
- Between readings, only a server's name may change its capitals. If the map respells a strip while a cord is out, it counts as another strip, so no outlet is offered. A branch may be renamed or get a new rating.
- A move is done once its server is in the new outlet, on a phase of its own, even if another of its cords is missing by then.
- If another of the server's cords goes missing while a move is being repeated, and the cord is then moved to a third outlet, even one that was offered, the line is `waiting` until the missing cord is back, or the server is in one of the move's outlets.
- A split's cord that's out isn't sent back to its old outlet while the server's other cords are on that phase, since rule 11 doesn't count that as safe.
- The other outlet that's offered when neither of a move's own is safe is never one of those two, even if all that's wrong with it is that the map has changed its phase.
- If a cord that's out never comes back, as when its server is taken away or renamed, the advisor waits until it's restarted. That goes for a watched move's cord too, however long ago the move was withdrawn.
- An outlet that draws current with no server named spoils its reading, since it may be some server's other cord. A cord that draws 0 A still takes up its outlet and its phase.
- A server's name with a character that can't be seen, such as a no-break space, a joiner, a control character or the empty Braille pattern, spoils its reading. One in a strip's or a branch's name makes the map unavailable.
- Other capitals are the last mistake that's looked for on a line, in the feed and in the map. A bad line of the feed is reported ahead of any outlet that isn't in the map.
- The map is read when the advisor gets to a reading's `end`. If readings have queued up, that may be a newer map than the one that stood when it was sent, but never an older one.
- Replacing the whole folder counts as an edit too. It restarts the library, which shows as a crash on standard error, and the same reading is answered from the new folder. If the folder is replaced again during each of 20 restarts in a row, that reading gets `no advice`, and the next one tries afresh.
- Any `..` in FOLDER is resolved at the start, so the folders that it climbs out of needn't stay.
- FOLDER has to exist as the advisor starts, though it may then be missing for about a second while it's replaced. So the exit with 2 takes that long. A folder that's made just after the start gets the same exit, and so does a FOLDER with a newline or bytes that aren't UTF-8 in it, since the library could never read those.
- outlets.map can't be a link out of its folder. If a link on the way to the folder is added, removed or pointed elsewhere, the map may be unavailable until the advisor is restarted.
- The library has 5 seconds to answer. The map is unavailable while a call is overdue, and one that takes 10 seconds ends the library, which is then restarted. A library that's been stopped by a signal stays stopped.
