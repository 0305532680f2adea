# Reviews

## 2027-01-07, at 60041ab
**No bug found.** Everything below was run through the built program.

### What was tried
- 30,000 readings in 250 random sessions, against a model written for this review from the spec, the tickets and NOTES.md. They had both options, splits, ties, wrong cords, changed capitals and map edits. Every line matched.
- Odd amps, ratings, names and `--least-gain` values; CR LF and byte-order marks; a map or a feed that's cut short or given twice; the program piped into itself; and a full disk.
- Replacing the folder or its parent, links, a stopped or stalled library, an old map that arrives late, and 150 kills of the library while a cord was out. Memory stayed level over 60,000 readings.
- Halls of 48,000 outlets took 0.2 to 0.7 s a reading, and 480,000 took 3 to 4 s. Three shapes that no real hall has did badly: one server with 16,000 cords, or one strip with 6,000 branches, took 30 s, and a map of 1,440,000 outlets never loaded in time.

### For the owner to decide
Each of these follows the rules as written, but could hurt a user. The worst is first. The map is example/outlets.map, and outlets that aren't listed are free.

1. **A server with all its cords on one phase can be left there, with no warning.** `A1 1 web`, `A2 1 web`, `A3 3 db`, `A5 3 db` gets `no move: none lowers a strip's highest phase within the rules`. Moving a cord of web to A4 or A6 would protect it, far within the ratings. Should that be suggested, or at least the server be named? This is the open question in NOTES.md.
2. **Cords on two phases may not keep a server up.** With B3 rated 4 A, `A1 3 web`, `A2 4 db`, `A3 3 web`, `A4 1 log` moves web from A1 to A5, with no caution. If L2 then fails, all of web's 6 A is on that 4 A breaker. Before the move, web would have survived. Should such a move get a caution?
3. **`waiting` can be wrong, and last until a restart.** With `--follow`, and `A2 4 db` and `A4 1 log` throughout, give `A1 3 web` and `A3 1 web`, then only `A1 4 web`, and then only `A6 4 web`. The last gets `waiting: web is out of A1: plug it back into A1 (branch B1, L1)`, and so does the next like it. But the cord is in A6, and is web's only one, so obeying turns web off, with no caution. A server that's renamed during a move gets `waiting` too.
4. **A split's cord can be left with nowhere to go.** Add A7 to B1. With `--follow`, `A1 1 web`, `A2 1 web`, `A7 4 db`, `A3 2 db` splits web from A1 to A5. If the cord is pulled and `A5 1 log` appears, the line is `waiting: web is out of A1: neither A5 nor A1 is safe`. That leaves web on one cord, though A1 is no worse than before, and A4 and A6 are free.
5. **Which cord is whose rests on the names alone.** `A1 3 büro`, `A2 4 db`, `A3 2 log`, `A4 1 büro`, `A5 0.5 bÜro` moves büro to A6, beside its cord on L3, with no caution. So does another way of typing the ü. And two one-cord servers that are both called `unknown` count as one, so either can be unplugged with no caution.
6. **If the folder is given as `.`, replacing it goes unnoticed.** Start the advisor in the map's folder, rename that folder, and make a new one of the old name, with B3 rated 1 A. The example's first reading still sends 3 A to B3. `.` does still name the old folder, but NOTES.md says that replacing the folder counts as an edit, and doesn't give this exception.
7. **A supply that's all but dead counts as a backup.** `A1 3 web`, `A2 4 db`, `A3 0.001 web`, `A4 1 log` unplugs A1 with no caution. Should there be a threshold for meter noise?
8. **`done` doesn't mean that the cord has power.** With `--follow`, after the example's first reading, `A2 4 db`, `A3 4 web`, `A4 1 db`, `A5 0 web` gets `done: web is in A5` and the next move, though A5 may be dead.
9. **A cord that's pulled by mistake isn't always mentioned.** With `--follow`, after the example's first reading, `A1 4 web`, `A2 4 db`, `A4 1 db` gets `withdrawn: web from A1 to A5; move db …`. Nothing says that web is down to one cord.
