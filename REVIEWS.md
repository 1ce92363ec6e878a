# Reviews

## 2027-01-08, of 997a25b
**No bug was found.**

### What was tried
All of it was over TCP, against the built server.
- About 1,500 random sessions of 150 steps, with books, drops, fields, corrections, renumberings and
  restarts. After each step, the replies were checked against a separate model.
- 300 villages with blunders on a quarter of their lines, measured again until the list was empty, which
  took at most 9 rounds. 100 instruments with a known error, each of which `SUGGEST` found.
- Numbers and requests at their limits, Devanagari names, control characters, requests and books that were
  cut off, a stranger, a crew that gives orders, and the last free place in a full survey.
- About 50 kills and shutdowns while crews raced with the same serials, and the supervisor renumbered.
  Nothing that was acknowledged was lost or saved twice, and no reply showed part of a renumbering.
- A disk that refuses writes, a second server on one folder, a folder that's linked, removed or replaced
  while in use, a damaged journal, and data from the build before serials.
- 72 surveys of close to 50,000 lines: grids, strips, rings and hubs, with errors near the tolerance or a
  bad instrument. The slowest reply took 21 s, which is within what README.md says.

### For the owner to decide
Each of these was seen, and could hurt a user. They look deliberate, or can't be avoided, so none is counted
as a bug. The worst is first. "The square" is `1 2 100 90`, `2 3 100 0`, `3 4 100 270` and `4 1 100 180`.

1. **Errors that cancel give a wrong area with no mark.** Send the square with 110 m for both 1-2 and 3-4.
   Its field is `closed 11000.00`, and the list is empty. Likewise `CORRECT asha 0 1.1` turns a square that
   asha measured alone into `closed 12100.00`.
2. **Two readings of a line that disagree aren't reported.** Asha sends `LINE 1 2 100 90 serial=1`, and bala
   sends `LINE 2 1 130 270 serial=1`. Both get `OK open remeasure=0`. Stone 2 is put at 130 m with no mark,
   and no request shows asha's reading any more. So a misread stone number can quietly replace a good line.
3. **Two devices with one name can lose a reading.** One sends `LINE 1 2 100 90 serial=1`. The other sends
   `LINE 7 8 50 0 serial=1`, and gets `ERR serial last=1`, just as a saved retry would. Line 7-8 isn't saved.
4. **A late retry with no serial undoes newer work.** Asha sends 110 m for 1-2 of the square, bala mends it
   to 100 m, and asha's request comes again. The blunder is back, and the field is open.
5. **A repeated `RENUMBER` can move another stone.** After `RENUMBER 1 50`, a crew uses the free number in
   `LINE 1 7 20 0`. `RENUMBER 1 50` again gets `OK lines=1 fields=0`, and merges that stone with 50.
6. **Dropping a good line can clear the list and leave the blunder.** Send the square with 110 m for 1-2, and
   all four lines are listed. After `DROP LINE 3 4`, `STONES` has stone 2 at 110 m, with no mark.
7. **Two blunders can get good lines listed in their place.** In a grid of 7 by 7 stones, put both 34-41 and
   40-41 10 m too far east. Only 35-42 and 47-48 are listed, each with `among=1`, which reads as certain. The
   field between the blunders is `closed 10500.00 provisional`, where 10000.00 is right.
8. **A row that's pasted twice in a numbered book confirms itself,** even if it's a blunder of 10 m.
9. **A journal that's cut short after a crash loses acknowledged lines.** With 20 lines saved, the server was
   killed and its journal cut in half, as by a bad copy. It started with one line. The log usually mentions
   torn bytes, but once said nothing. After a clean stop, the same cut keeps the server from starting.
10. **`CORNERS` doesn't show its origin.** Two fields that no line joins can get the same coordinates, with
    no mark. Only `STONES` shows that they're measured from different stones.
11. **One piece of land can be counted twice.** `FIELD a 1 2 3 4` and `FIELD b 4 3 2 1` each get the square's area.
12. **`ERR clash` doesn't say which line or field is in the way.** Whether it should refuse at all is the open
    question in NOTES.md.
