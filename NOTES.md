# Notes

## Open questions about the spec
- **Whose highest phase current, if the map has several strips?** We take it to be the strip's own. A cord stays on its strip, and the move lowers that strip's highest phase. The hall's totals aren't balanced.
- **Is L1 on one strip the same phase as L1 on another?** We take it to be, so a server's cords are kept on different phases even when they're on different strips.
- **What if a branch is already over its rating?** We read "no branch exceeds its breaker rating" to the letter. Until that branch is relieved, the only moves suggested, on any strip, are those that bring it back within its rating.

## Rules that must always hold
1. A suggested move strictly lowers the highest phase current of its strip.
2. A move leaves the total current over all phases the same.
3. A move never puts a cord on a phase that another cord of its server is on.
4. After a move, no branch is over its breaker rating.
5. Nothing is suggested while the outlet map is unavailable.
6. A cord is only sent to a free outlet of its own strip.
