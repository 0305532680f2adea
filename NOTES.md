# Notes

## Open questions about the spec
None.

## Rules that must always hold
1. A suggested move strictly lowers the highest phase current of its strip.
2. A move leaves the total current over all phases the same.
3. A move never puts a cord on a phase that another cord of its server is on.
4. After a move, no branch is over its breaker rating.
5. Nothing is suggested while the outlet map is unavailable.
6. A cord is only sent to a free outlet of its own strip.
7. Advice never comes from a map that was changed or removed before the reading ended.
8. No move is suggested from a reading or a map that spells one server, strip or branch with different capitals.
9. A move with no caution leaves its server another cord that is drawing current.

## Other rules
- The highest phase current is each strip's own. The hall's totals aren't balanced, so a move can raise the hall's highest phase.
- L1 to L3 are the same phases on every strip, so a server's cords are kept on different phases even when they're on different strips.
- While a branch is over its rating, the only moves suggested, on any strip, are those that leave no branch over.
- Of the allowed moves, those with no caution come first, and two cautions count the same as one. Then come those on the strip with the highest peak, then the lowest new peak, and then the highest new lowest phase. A tie goes to the outlets that come first in the map.
- A cord is assumed to draw the same current after it's moved. Any gain counts, even a milliamp.
- If two phases share a strip's peak, no single move lowers it, so that strip gets none.
- A server whose cords already share a phase doesn't stop other servers' cords from being moved.
- When there's no move, the line names any branches that are over their ratings.
- An outlet that draws current with no server named spoils its reading, since it may be some server's other cord. A cord that draws 0 A still takes up its outlet and its phase.
- A server's name with a character that can't be seen, such as a no-break space, a joiner or a control character, spoils its reading. One in a strip's or a branch's name makes the map unavailable.
- Other capitals are the last mistake that's looked for on a line, in the feed and in the map. A bad line of the feed is reported ahead of any outlet that isn't in the map.
- The map is read when the advisor gets to a reading's `end`. If readings have queued up, that may be a newer map than the one that stood when it was sent, but never an older one.
- Replacing the whole folder counts as an edit too. It restarts the library, which shows as a crash on standard error, and the same reading is answered from the new folder.
- outlets.map can't be a link out of its folder. If the folder is a link, restart the advisor after pointing it elsewhere, since the map is unavailable until then.
- The library has 5 seconds to answer. The map is unavailable while a call is overdue, and one that takes 10 seconds ends the library, which is then restarted. A library that's been stopped by a signal stays stopped.
