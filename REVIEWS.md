# Reviews
Five of the gaps below have since been closed: 4 in the review of 667158e, and 2, 10, 11 and 12 in that of
997a25b. README.md describes the replies as they are now.

## 2027-01-08, of 667158e
**No bug was found.** Two made-up surveys take longer than README.md says, and are the first two gaps below.
This review looked where the one before it didn't, and that one's twelve gaps still stand.

### What was tried
All of it was over TCP, against the built server.
- 600 small villages of uneven fields, at ratios from 100 to 1,000,000. Their coordinates agreed to the
  millimetre with a direct solution of the least squares. Of 9,000 lone blunders, from twice the allowance
  up and with none, half or all of the lines confirmed, each was listed exactly when it spoiled a loop.
- About 80 large surveys, most of them near 50,000 lines, with other ratios, other ways of numbering the
  stones, misread stone numbers, and blunders that all lie along one seam. Those of uneven fields in a
  village 2 or 9 km across took at most 1.3 s for a reply.
- Clients that half-close, use CRLF, trickle their requests, take three minutes over a reply or stay silent
  for two. Books that are too slow, or have a row more or less than they say. Odd tokens, names and numbers.
- 9,000 books of 1,000 rows, with a kill after every 1,500. No restart lost a line, and neither memory nor the
  folder kept growing.
- Small memory limits, and a query and a shutdown while eight names each had a slow reply under way.

### For the owner to decide
Each of these was seen. The first two aren't counted as bugs, since no village has those shapes, and NOTES.md
sets no limit on a reply's time. Their times are from an otherwise idle machine with four cores.

1. **Blunders along one seam make every `LINE` take over a minute.** README.md gives 0.5 to 2 s for as many
   blunders on random lines, and 30 s as the slowest case that's known.
   - Take 6 rows of 4,500 stones, numbered row by row from 1. Join each to the next by `60 90`, and to the one
     in the next row by `60 0`. That's 49,494 lines.
   - For each `a` from 9021 to 13500, make the line to `a + 4500` a blunder, with a distance of
     `200 + a * 7919 % 1800` and a bearing of `a * 137 % 360`.
   - `REMEASURE` rightly lists just those 4,480 lines, but takes 71 s. `LINE 900001 900002 5 0` takes 79 s.
     With as many such blunders on random lines, `REMEASURE` takes 0.4 s.
2. **The map can take 55 s with no blunder at all, just from how the stones are numbered.** README.md gives
   up to 15 s where lines of a metre are mixed with lines of kilometres.
   - For each `i` from 0 to 16665, join stone `2i + 1` to `2i + 2`, by 1 m plus `i % 5` mm at a bearing of 0.
   - From `i` = 1, join stones `2i - 1` and `2i` to the ones numbered two higher, at a bearing of 90. Both
     distances are `1 + i * 7919 % 9000` m, and the even stone's is `i % 7` mm longer.
   - `STONES` takes 55 s. If one side is numbered first and then the other, it takes 0.1 s. With a road's
     lengths, 3 to 4 m across and 30 to 300 m along, odd and even sides took about 14 s.
3. **With too small a `STET_MEMORY`, the survey outgrows the replies.** README.md advises setting it, but gives
   no size. At `32M`, the 37th book of a grid of 158 by 158 stones was saved, but its connection was reset with
   no `ERR`. So was each `REMEASURE` and `STONES` after it. `48M` was enough for all 49,612 lines, with no fields.
4. **A field's name that's used twice loses the first boundary.** `FIELD a 1 2 3` after `FIELD a 1 2 3 4` gets a
   plain `OK`, as a new field does. No request shows the earlier corners.
5. **A misspelled instrument is corrected without a word.** If the lines were sent `with=TS1`, `CORRECT ts1 1 1`
   gets `OK` and corrects none of them. Only `INSTRUMENTS` shows it, by `lines=0`.

## 2027-01-08, of 997a25b
**No bug was found.**

### What was tried
All of it was over TCP, against the built server.
- About 1,500 random sessions of 150 steps, with books, drops, fields, corrections, renumberings and
  restarts. After each step, the replies were checked against a separate model.
- 300 villages with blunders on a quarter of their lines, measured again until the list was empty, which
  took at most 9 rounds. 100 instruments with a known error, each of which `SUGGEST` found.
- Numbers and requests at their limits, Devanagari names, control characters, requests and books that were
  cut off, a stranger, a crew that gives orders, and the last free place in a full survey.
- About 50 kills and shutdowns while crews raced with the same serials, and the supervisor renumbered.
  Nothing that was acknowledged was lost or saved twice, and no reply showed part of a renumbering.
- A disk that refuses writes, a second server on one folder, a folder that's linked, removed or replaced
  while in use, a damaged journal, and data from the build before serials.
- 72 surveys of close to 50,000 lines: grids, strips, rings and hubs, with errors near the tolerance or a
  bad instrument. The slowest reply took 21 s, which is within what README.md says.

### For the owner to decide
Each of these was seen, and could hurt a user. They look deliberate, or can't be avoided, so none is counted
as a bug. The worst is first. "The square" is `1 2 100 90`, `2 3 100 0`, `3 4 100 270` and `4 1 100 180`.

1. **Errors that cancel give a wrong area with no mark.** Send the square with 110 m for both 1-2 and 3-4.
   Its field is `closed 11000.00`, and the list is empty. Likewise `CORRECT asha 0 1.1` turns a square that
   asha measured alone into `closed 12100.00`.
2. **Two readings of a line that disagree aren't reported.** Asha sends `LINE 1 2 100 90 serial=1`, and bala
   sends `LINE 2 1 130 270 serial=1`. Both get `OK open remeasure=0`. Stone 2 is put at 130 m with no mark,
   and no request shows asha's reading any more. So a misread stone number can quietly replace a good line.
3. **Two devices with one name can lose a reading.** One sends `LINE 1 2 100 90 serial=1`. The other sends
   `LINE 7 8 50 0 serial=1`, and gets `ERR serial last=1`, just as a saved retry would. Line 7-8 isn't saved.
4. **A late retry with no serial undoes newer work.** Asha sends 110 m for 1-2 of the square, bala mends it
   to 100 m, and asha's request comes again. The blunder is back, and the field is open.
5. **A repeated `RENUMBER` can move another stone.** After `RENUMBER 1 50`, a crew uses the free number in
   `LINE 1 7 20 0`. `RENUMBER 1 50` again gets `OK lines=1 fields=0`, and merges that stone with 50.
6. **Dropping a good line can clear the list and leave the blunder.** Send the square with 110 m for 1-2, and
   all four lines are listed. After `DROP LINE 3 4`, `STONES` has stone 2 at 110 m, with no mark.
7. **Two blunders can get good lines listed in their place.** In a grid of 7 by 7 stones, put both 34-41 and
   40-41 10 m too far east. Only 35-42 and 47-48 are listed, each with `among=1`, which reads as certain. The
   field between the blunders is `closed 10500.00 provisional`, where 10000.00 is right.
8. **A row that's pasted twice in a numbered book confirms itself,** even if it's a blunder of 10 m.
9. **A journal that's cut short after a crash loses acknowledged lines.** With 20 lines saved, the server was
   killed and its journal cut in half, as by a bad copy. It started with one line. The log usually mentions
   torn bytes, but once said nothing. After a clean stop, the same cut keeps the server from starting.
10. **`CORNERS` doesn't show its origin.** Two fields that no line joins can get the same coordinates, with
    no mark. Only `STONES` shows that they're measured from different stones.
11. **One piece of land can be counted twice.** `FIELD a 1 2 3 4` and `FIELD b 4 3 2 1` each get the square's area.
12. **`ERR clash` doesn't say which line or field is in the way.** Whether it should refuse at all is the open
    question in NOTES.md.
