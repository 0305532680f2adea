# Reviews

## 2027-01-07, at 60041ab
**No bug found.** Everything below was run through the built program.

### What was tried
- 30,000 readings in 250 random sessions, against a model written for this review from the spec, the tickets and NOTES.md. They had both options, splits, ties, wrong cords, changed capitals and map edits. Every line matched.
- Odd amps, ratings, names and `--least-gain` values; CR LF and byte-order marks; a map or a feed that's cut short or given twice; the program piped into itself; and a full disk.
- Replacing the folder or its parent, links, a stopped or stalled library, an old map that arrives late, and 150 kills of the library while a cord was out. Memory stayed level over 60,000 readings.
- Halls of 48,000 outlets took 0.2 to 0.7 s a reading, and 480,000 took 3 to 4 s. Three shapes that no real hall has did badly: one server with 16,000 cords, or one strip with 6,000 branches, took 30 s, and a map of 1,440,000 outlets never loaded in time.

### For the owner to decide
Each of these follows the rules as written, but could hurt a user. The worst is first. The map is example/outlets.map, and outlets that aren't listed are free.

1. **A server with all its cords on one phase can be left there, with no warning.** `A1 1 web`, `A2 1 web`, `A3 3 db`, `A5 3 db` gets `no move: none lowers a strip's highest phase within the rules`. Moving a cord of web to A4 or A6 would protect it, far within the ratings. Should that be suggested, or at least the server be named? This is the open question in NOTES.md.
2. **Cords on two phases may not keep a server up.** With B3 rated 4 A, `A1 3 web`, `A2 4 db`, `A3 3 web`, `A4 1 log` moves web from A1 to A5, with no caution. If L2 then fails, all of web's 6 A is on that 4 A breaker. Before the move, web would have survived. Should such a move get a caution?
3. **`waiting` can be wrong, and last until a restart.** With `--follow`, and `A2 4 db` and `A4 1 log` throughout, give `A1 3 web` and `A3 1 web`, then only `A1 4 web`, and then only `A6 4 web`. The last gets `waiting: web is out of A1: plug it back into A1 (branch B1, L1)`, and so does the next like it. But the cord is in A6, and is web's only one, so obeying turns web off, with no caution. A server that's renamed during a move gets `waiting` too.
4. **A split's cord can be left with nowhere to go.** Add A7 to B1. With `--follow`, `A1 1 web`, `A2 1 web`, `A7 4 db`, `A3 2 db` splits web from A1 to A5. If the cord is pulled and `A5 1 log` appears, the line is `waiting: web is out of A1: neither A5 nor A1 is safe`. That leaves web on one cord, though A1 is no worse than before, and A4 and A6 are free.
5. **Which cord is whose rests on the names alone.** `A1 3 büro`, `A2 4 db`, `A3 2 log`, `A4 1 büro`, `A5 0.5 bÜro` moves büro to A6, beside its cord on L3, with no caution. So does another way of typing the ü. And two one-cord servers that are both called `unknown` count as one, so either can be unplugged with no caution.
6. **If the folder is given as `.`, replacing it goes unnoticed.** Start the advisor in the map's folder, rename that folder, and make a new one of the old name, with B3 rated 1 A. The example's first reading still sends 3 A to B3. `.` does still name the old folder, but NOTES.md says that replacing the folder counts as an edit, and doesn't give this exception.
7. **A supply that's all but dead counts as a backup.** `A1 3 web`, `A2 4 db`, `A3 0.001 web`, `A4 1 log` unplugs A1 with no caution. Should there be a threshold for meter noise?
8. **`done` doesn't mean that the cord has power.** With `--follow`, after the example's first reading, `A2 4 db`, `A3 4 web`, `A4 1 db`, `A5 0 web` gets `done: web is in A5` and the next move, though A5 may be dead.
9. **A cord that's pulled by mistake isn't always mentioned.** With `--follow`, after the example's first reading, `A1 4 web`, `A2 4 db`, `A4 1 db` gets `withdrawn: web from A1 to A5; move db …`. Nothing says that web is down to one cord.

## 2027-01-07, at 48b1497
**Three bugs found.** This second review looked where the first didn't, mostly at what happens while the library is starting or restarting. Everything below was run through the built program. The map is example/outlets.map, and outlets that aren't listed are free.

### Bugs
1. **Replacing the folder while the library is starting stops all advice.**
   - **Input:** with `hall` as a copy of example/,

         (sleep 0.02; rm -r hall; cp -r example hall; sleep 1; cat example/feed.txt) | tmp/main hall

   - **Right answer:** the example's two lines. A good map has been in place for a second. NOTES.md says that replacing the folder counts as an edit, and README.md that each reading is judged by the map as it stands.
   - **What it did:** `no advice: the outlet map is unavailable: MapError: can't read the file: Permission denied`, in 10 runs of 10, of a file that anyone can read. It still said so after 200 more readings, and after the map was edited and replaced. A new advisor on the same folder gave advice, and so did this one once its library was killed by hand.
   - **When:** here, from 2 to 30 ms after the library began to start, and not at 50 ms. That's any start, including one after a crash. So it also happens if a missing folder is put back just then. And with readings arriving back to back, running `rm -rf hall; cp -r example hall` twice in a row did it in 20 runs of 20. Running it once never did.
2. **After the working folder is renamed, the map is never reloaded when the library dies.**
   - **Input:** in a folder `site`, start the advisor on `hall`, a relative path. Rename `site` to `site2`, and leave the map alone. The example's first reading still gets its move. Kill the library's process, and send that reading again.
   - **Right answer:** the same move. SPEC.md says that the advisor reloads the map when the library dies, and `hall/outlets.map` still names the same good file.
   - **What it did:** the same `Permission denied` line, for 50 readings. Neither editing the map nor killing the library again helped. A new advisor, started in the same place with the same command, gave advice. The folders `.` and `../hall` did the same, and so did replacing `hall` after the rename, with no kill. No timing is needed.
3. **A blank character in a name gets past the check, and two of a server's cords are put on one phase.** This is last since it's unlikely to be typed, though it could be pasted.
   - **Input:** `A1 3 web`, `A2 4 db`, `A3 2 log`, `A4 1 web`, `A5 0.5 web`, with U+2800 (the blank Braille pattern, which looks like a space) after the last `web`.
   - **Right answer:** `no advice: line 5 of the feed: a name has a character that can't be seen`, as for a no-break space. NOTES.md says that such a character spoils its reading, or makes the map unavailable.
   - **What it did:** `move web from A1 (branch B1, L1) to A6 (branch B3, L3): …`, with no caution, which is beside its cord in A5. A strip's or a branch's name may have it too. U+1D159, U+16FE4 and U+FFFC also pass in a server's or a branch's name. Every control, format and space character in Unicode 14 was refused in the middle of one.

### What else was tried, and held
- Killing the library while it restarts, and about 800 times at random during 18,000 readings, with `--follow` and a map edit before each. No advice came from an old map, and the advisor never ended.
- 1,200 replacements of the folder, one between each two readings, with no growth in memory, threads or open files. A folder that's rolled back, put inside its replacement, or briefly a file. A hard link, and a map that's swapped through a chain of links.
- Four signals to the advisor, which left no process behind, and six to the library. Closed standard streams, an empty environment, other locales, stray Python files, and running the program through a link.
- Odd folder names and ways to write the options. A folder with a newline or bytes that aren't UTF-8 in its name gets only `no advice`.
- A 300 MB line, UTF-16, bare CRs, an empty reading, and a server or an outlet called `end`.
- 48,000 outlets with ties everywhere, every branch overloaded, long Chinese names, one outlet to a branch, or one placeholder name for every server. Each took under 0.8 s a reading.

### For the owner to decide
These follow the rules as written, and go on from the nine above.

10. **A move that's withdrawn just as its cord is pulled is forgotten.** With `--follow`, `A1 3 web`, `A2 1 log`, `A3 1 web`, `A4 2.999 db` moves web from A1 to A5. If db then reads 3 A, the move is withdrawn. If the technician pulls A1 before seeing that, `A2 1 log`, `A3 4 web`, `A4 3 db` gets `move web from A3 …`, which is its last cord. It has the caution about an only cord, but nothing says to plug the other back. Should a withdrawn move be watched for a while?
11. **Case 6 applies to any relative path.** Start the advisor on `hall` in `site`, rename `site`, and make a new `site/hall` with B3 rated 1 A. The example's first reading still sends 3 A to B3.
12. **One overloaded branch can't be relieved unless its phase is the highest.** With B2 rated 4 A, `A1 3 web`, `A2 4 db`, `A3 3 log`, `A4 2 mail` gets `no move: OVER THE BREAKER RATING: branch B2 of strip A`, though moving A4 to the empty B3 would cure it. Should that be an exception to lowering the peak?
13. **`--least-gain` can still turn a server off for a milliamp of peak.** With `--least-gain 1`, `A1 3 web`, `A2 4 db`, `A3 6.999 log` unplugs web's only cord, with its caution, to take the peak from 7 A to 6.999 A.
14. **Old readings get advice with no sign of their age.** With a reading each second, and a map file that stalled for 24 s, the lines fell over 20 s behind. Then the backlog was answered at once, with moves for a cord that had since been pulled. Should a reading that's been overtaken get `no advice`?
15. **Two more uses of links need a restart.** NOTES.md says so of a folder that's a link. The same `Permission denied` comes if the folder is `current/hall` and `current` is pointed elsewhere, or if a real folder is replaced by a link to another.
