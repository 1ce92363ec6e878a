# Closing the Field Boundaries

A TCP server for crews who are remeasuring a village's farmland. They send the distance and bearing
between numbered corner stones. It joins the lines, tests every loop, spreads small errors by least
squares, and sets aside the lines that the bad loops share. The supervisor gets the fields' areas and
a list of lines to measure again, and can correct an instrument that's always off.

## Running it
`stet build` writes tmp/main. Give each crew a random token. The name `supervisor` is special.

    ASHA=$(openssl rand -hex 16) SUPERVISOR=$(openssl rand -hex 16)
    TOKENS=asha:$ASHA,supervisor:$SUPERVISOR tmp/main --listen 127.0.0.1:7400 --data data

Connect with any line-based TCP client. Nothing is encrypted, so use a private network or a tunnel.
Here are two fields side by side, with a 10 m blunder in the line between them:

    > HELLO $SUPERVISOR
    OK supervisor
    > FIELD 42/1 1 2 5 4
    OK
    > FIELD 42/2 2 3 6 5
    OK
    > BOOK 5
    > 1 2 100 90
    > 2 3 100 90
    > 3 6 100 0
    > 6 5 100 270
    > 5 4 100 270
    OK remeasure=0
    > LINE 4 1 100 180:00:00
    OK closed remeasure=0
    > LINE 2 5 110 0
    OK suspect remeasure=1
    > REMEASURE
    OK 1
    2 5 supervisor among=1 miss=10.000 tolerance=0.245
    > AREAS
    OK 2
    42/1 open
    42/2 open
    > LINE 2 5 100.05 0
    OK closed remeasure=0 differs=1
    > AREAS
    OK 2
    42/1 closed 10002.00
    42/2 closed 10002.00

## The tolerance
Each line has an allowance of 10 mm plus 1 part in 2,000 of its length, which `--ratio N` changes. A
loop is bad if its northing or its easting misses by more than the sum of its lines' allowances. No
loop can show errors that cancel out, such as a short tape that was used for a whole area.

## The protocol
A request is one line of words. The reply is `OK …` or `ERR word`, and a listing is `OK n` followed by
n rows.

| Request | Reply |
|-|-|
| `HELLO token` | `OK name`. This has to come first. |
| `LINE from to metres bearing [serial=N] [with=NAME]` | `OK standing remeasure=N [differs=1]`, where N is the length of the list. It replaces any earlier reading between those stones. |
| `BOOK n [serial=N] [with=NAME]`, and n rows of `from to metres bearing` | `OK remeasure=N [differs=N]`, or `ERR word row=K` and none is saved. |
| `REMEASURE` | Rows of `stone stone crew among=N miss=M tolerance=T`. The line is one of N that could be why a loop missed by M metres. The row ends with `confirmed` if its last two readings agree. |
| `AREAS` | Rows of `field closed square-metres [duplicate]`, `field open`, or `field crossed` if its boundary crosses itself. |
| `SIDES field` | Rows of `stone stone standing`, or `stone stone unmeasured`. |
| `CORNERS field` | Each corner's row of `STONES`, in the field's order, or `ERR open`. |
| `STONES` | Rows of `stone north east origin=S`, in metres from the lowest stone that it's joined to. Coordinates with different origins can't be compared. |
| `LINES` | Rows of `from to metres bearing crew [with=NAME] [was=…]`, as they were sent. It has `with=` if its instrument isn't named after its crew, and `was=` if the line differs. |
| `FIELD name stone stone stone …` | `OK [was=stone,stone,…]`. It names or replaces a field, by its corners in order. Only the supervisor may. |
| `DROP LINE stone stone`, `DROP FIELD name` | `OK`. Only the supervisor may. |
| `INSTRUMENTS` | Rows of `name lines=N listed=N turn=T scale=S`, for each instrument that has a correction or some line's latest reading. It counts those lines, and those of them that are on the list. |
| `SUGGEST instrument` | `OK turn=T scale=S fields=N remeasure=M`, or `ERR unclear`. That correction comes from N fields, and would leave M lines on the list. Nothing is saved. |
| `CORRECT instrument turn scale` | `OK`. It replaces that instrument's correction, and `0 1` removes it. Only the supervisor may. |
| `RENUMBER old new` | `OK lines=N fields=M`. The N lines and M fields that had stone `old` now have `new`. Only the supervisor may. |

- While any line of the survey is on the list, each `closed` or `crossed` row of `AREAS`, and each row
  of `CORNERS` and `STONES`, ends with the word `provisional`. While the list is empty, none does.
- A `closed` row has `duplicate` exactly if another field has the same set of sides, from any corner and in
  either direction. **Fields that merely overlap aren't marked,** nor is the same land under other stones.
- If `FIELD` replaces a field, `was=` has the earlier corners in their order, unless they're the very same
  in the very same order. **They're told only once,** and aren't kept, so a lost reply loses them too.
- A line's standing is `suspect` if it's on the list, `closed` if it's in a loop of lines that aren't,
  and otherwise `open`. If every line that's blamed for a loop is confirmed, the whole loop is listed.
- Stones go from 1 to 999999999. A distance is up to 10,000 m, to three places. A bearing is clockwise
  from north and under 360, in degrees to six places (`47.25`) or as `47:15:00`.
- A turn is from -90 to 90 degrees, and a scale is from 0.9 to 1.1, each to six places.
- There's room for 50,000 lines, 20,000 fields and 1,000 corrections. A field has up to 200 corners, a
  field's or an instrument's name has up to 64 bytes, a book has up to 1,000 rows, and a request has up
  to 4,096 bytes.
- src/rejection.stet explains the `ERR` words, but for `long` (the request is too long) and `down`
  (the disk failed). The connection is closed after those two, `token` and `unknown`.
- Each name's replies are worked out one at a time, however many connections it has. One that has
  waited five minutes for its turn is `ERR busy`.
- After `ERR down`, `ERR busy` or no reply, a write may or may not have been saved, so send it again,
  with the same serial. A `LINE` gets `ERR missing` if it was saved, but the supervisor dropped it, or
  renumbered one of its stones, before it was tested.

## When two readings differ
A line *differs* if it has two readings and isn't confirmed, under the current corrections. That is, their
northings or their eastings are further apart than their two allowances. Here Asha sent `LINE 1 2 100 90`,
and Bala sends:

    > LINE 2 1 130 270
    OK open remeasure=0 differs=1
    > LINES
    OK 1
    2 1 130.000 270.000000 bala was=1,2,100.000,90.000000,asha

`differs=N` counts the request's own lines that differ when its reply is worked out, each once, even in a
retry. It's left out if there are none. `was=from,to,metres,bearing,instrument` is the previous reading as
it was sent, under today's stone numbers.
- The latest reading is still the one that's used, and differing puts no line on the list. A blunder that
  has been mended differs too, until another reading confirms the line.
- **Only a line's last two readings are compared.** A third pushes out the first, so a wrong reading that's
  confirmed leaves no sign of a good one before it.
- `ERR serial` has no count, so if a numbered request's reply was lost, look in `LINES`.
- Data from before instruments doesn't say who sent a previous reading, so `was=` names the latest one's crew.

## Serials
A crew should number each `LINE` and `BOOK`, so that it's safe to send again. Each name counts for
itself, across all of its connections, from 1 up to 999999999. A book has one serial, and its rows have
none.
- The right serial is one more than the name's last that was saved. Every reading in that request is
  a new measurement, so even the very same figures confirm their line.
- Any other saves nothing, and gets `ERR serial last=M`, which says that the name's requests 1 to M were
  each saved whole. The connection stays open. Only the number is compared, so two devices that share a
  name have to share its count.
- A serial is used up exactly when its request is saved, whatever the reply. Restarts and `DROP` don't
  change the count.
- A malformed reading is reported before a wrong serial, and a wrong serial before `ERR full`.

A request with no serial leaves the count alone, and has two risks. If it's sent again late, it can undo
a newer correction, bring back a line that was dropped, or falsely confirm one. And a crew's very same
figures, from the same instrument, count as a retry and confirm nothing, unless it sends them from the
line's other end.

Data from before serials opens with every count at 0. Back it up first if you may go back to the earlier
build, which refuses the new data.

## Repairing an instrument's error
Each reading belongs to the instrument that its request names by `with=NAME`, before or after any serial,
or else to the one that's named after its sender. Crews may share an instrument.

If an instrument is always off, measuring again only confirms its lines, and the list never empties. Here
are three fields in a row. Asha measured all but their northern sides, and Bala sends those:

    > BOOK 3 with=ts1
    > 5 6 102.4 91
    > 7 6 102.4 271
    > 7 8 102.4 91
    OK remeasure=8

1. See which instruments have lines on the list. The one at fault needn't have the most.

       > INSTRUMENTS
       OK 2
       asha lines=7 listed=6 turn=0.000000 scale=1.000000
       ts1 lines=3 listed=2 turn=0.000000 scale=1.000000

2. Ask what would fit each to its neighbors. A much shorter list points to an instrument's error.

       > SUGGEST ts1
       OK turn=-0.999933 scale=0.976566 fields=3 remeasure=0
       > SUGGEST asha
       OK turn=0.999933 scale=1.023996 fields=3 remeasure=0

3. **Check one of them against a known line first. Loops show that two instruments disagree, but not
   which is right.** Either of those corrections empties the list, but the first gives each field
   10000.00 square metres, and the second gives it 10485.68.
4. Say that ts1 is the one that's off. The supervisor corrects it, and no line has to be sent again.

       > CORRECT ts1 -0.999933 0.976566
       OK
       > AREAS
       OK 3
       a closed 10000.00
       b closed 10000.00
       c closed 10000.00

A correction applies to all of that instrument's readings, past and future. **So once an instrument has
been mended or reset, give it a new name.** The turn is added to each bearing, wrapping at 360. Each
distance is multiplied by the scale and rounded to a millimetre, with halves going up, and may then pass
10,000 m. Allowances, loops, confirming, the list, coordinates and areas all use the corrected readings.
The saved ones don't change, so `CORRECT ts1 0 1` undoes it all.

`SUGGEST` walks around each named field whose sides are all measured, listed or not. It adds up the
instrument's own sides as they were sent, and the other sides as corrected. If both sums are at least 10 m
long, the field counts, and has the turn and the scale that would make them cancel. The answer is the
median turn and the median scale, or the lower middle one of an even count. It's `ERR unclear` if fewer
than three fields count, or if the answer is out of range. A field that one instrument measured alone never
counts.

In data from before instruments, both of a line's readings belong to the one that's named after its crew.
Back that data up first if you may go back to the earlier build, which refuses the new data.

## Giving a stone another number
If a crew misreads a stone's number, or makes one up for a stone that has one, its lines don't join the
others. Say that stone 5 was taken for 50, in one line and one field:

    > RENUMBER 50 5
    OK lines=1 fields=1

The new number may be in use or free, and the old one is then free for another stone. Each line keeps its
last two readings, with their figures, instruments and the ends that they were measured from, and so stays
confirmed if it was. It keeps its crew too, and each field keeps its name and the order of its corners. It
works in a full survey, and changes no serial or correction. **Two numbers that have become one can't be
split again,** except by dropping and resending lines and naming fields afresh.

A refusal changes nothing. In order, they are `ERR args`, `ERR stone` (which covers the same number twice),
`ERR denied`, `ERR missing` if no line or field has the old number, and `ERR clash`. A clash means that a
measurement would be lost or a field spoiled. Check that the two really are one stone, and clear it first:

| The reply | The clash | To clear it |
|-|-|-|
| `ERR clash line=A,B` | That line goes from the old number to a stone that the new one has a line to. | `DROP LINE` whichever of the two you trust less. |
| `ERR clash line=A,B` | That line joins the two numbers. | `DROP LINE A B`. |
| `ERR clash field=NAME` | That field has both as corners. | Name it again with just one of them, or drop it. |

A is the lower stone. A reply names only one thing, which is the first such line in `LINES`, or if there's
none, the first such field in `AREAS`. So the next try may name another.

If a `RENUMBER` got no reply, sending it again gets `ERR missing` if it was saved, so long as nobody has
used the old number since.

## How long it takes
Each reply is worked out afresh, so its time depends on the survey's size and on its blunders. These
were measured on four cores, with close to 50,000 lines.

| Blunders, on random lines unless it says otherwise | One `LINE`, `BOOK`, `REMEASURE`, `INSTRUMENTS` or `SUGGEST` |
|-|-|
| Up to 100 | 0.05 s |
| 3% of the lines, of 1 to 20 m | 0.2 to 0.7 s |
| 10% of the lines, of 100 to 2,000 m | 0.5 to 2 s |
| Most of the lines | 1 to 3 s |
| Thousands, where hundreds of lines meet at a stone | Up to 30 s |
| Thousands, all along one seam of a long strip | About 80 s, which is the slowest case that's known |

`AREAS`, `CORNERS` and `STONES` take about 2 s more, or up to 15 s where lines of a metre are mixed with
lines of several kilometres. One such strip took 55 s, because of how its stones were numbered. A reply also
holds up to 15 MB until it has been read, and nothing limits a crew's connections, so set `STET_MEMORY` on
a small machine.

`RENUMBER` takes about 0.01 s, or 0.4 s for a stone that's in all 50,000 lines and 20,000 fields. Other
requests wait meanwhile.

## Why figures are provisional
Every bad loop has a line on the list, and the plan moves no line by more than its allowance. **That
doesn't put every blunder on the list.** Where two are close together:
- One can hide behind the other. Once its neighbor is set aside, it may be left in no loop, or only
  in longer ones that allow it. In the first case its standing is `open`, and the stones beyond it
  are off by the whole blunder. In the second it's `closed`, and is spread among those loops' lines.
  A field whose own loop it spoils stays open, but other fields' stones shift.
- Two that cancel out can pass for blunders in one or more good lines. Those are listed, and the
  search only widens once they're confirmed. A field that has both as sides can get a wrong area
  meanwhile.

So don't rely on a figure that's marked `provisional`. **An unmarked figure can still change,** since a
later line can shift it or show up a blunder. It only says that every loop measured so far closes within
its tolerance. No loop shows errors that cancel, so it can even be wrong.

This is what became of 792 blunders, on 3% of the lines of forty made-up villages of 203 brick-shaped
fields. Once the lists were empty, no blunder over 0.37 m was left in any loop.

| Blunders of | Not on the first list | Of those, spread | Good lines on it | Most rounds to empty it |
|-|-|-|-|-|
| 0.3 to 20 m | 45 | 1 | 332 | 2 |
| 0.3 to 2 m | 72 | 37 | 618 | 3 |

## How sure it is
Here "the list" is the list of lines to measure again. "The plan" is the stones' coordinates, and the lines
that they come from.

**Checked on every call.** If one of these checks failed, the request would end with no answer. The proofs
below are about requests that pass them.
- The plan, which is made for `AREAS`, `CORNERS` and `STONES`, stretches no line by more than its allowance.
  Both ends of a line have the same origin. That origin is at zero, and its number is no higher than theirs.
- Each listed line is blamed for a real bad loop. The loop is made of saved lines, comes back to its start
  without visiting a stone twice, and misses by more than its tolerance.
- No line comes twice in a survey.
- Each line that `RENUMBER` moves was filed under the two stones of its reading.

**Proved of the list, the plan and the areas:**
- A correction adds its turn to the bearing, and scales the distance to the nearest millimetre. A reading
  whose instrument has no correction is used as it was sent. The lines and the corrections that go into a
  reply are from the same moment.
- Each line on the plan is the latest reading of a saved line, corrected once for its own instrument. Its
  allowance is 10 mm plus its share of the corrected length.
- Each saved line is on the plan or on the list, and never on both. A stone with no line on the plan has no
  coordinates.
- Every loop on the plan closes within the tolerance, however it's walked, and every bad loop of corrected
  readings has a line on the list.
- A listed line's miss and tolerance are those of a bad loop that it's on. It's confirmed exactly if its
  last two readings differ by no more than their two allowances, once each has its own instrument's
  correction.
- The count for `differs=` has each line that it's asked about once, exactly if that has two readings and
  isn't confirmed. That it's asked about the request's own lines is only tested.
- A field is open exactly while one of its sides is unmeasured or on the list. It never gets an area
  from sides that miss by more than the tolerance.
- A field that isn't open is crossed exactly if it encloses nothing, or two sides that don't follow each
  other touch or cross. Otherwise its area is that of its corners on the plan.
- Each row that's made for `CORNERS` is one of those that `STONES` would have at that moment. That they're
  the field's own corners, in order, is only tested.
- On one plan, two fields have identical coordinates for a shared stone.
- Each row of figures that's made for `AREAS`, `CORNERS` or `STONES` ends with `provisional` exactly if the
  list has a line on it. So does a `crossed` row. No other reply makes a plan.

**Proved of each change to the saved data,** assuming that Stet's store works as it says. That a request
makes the change that it asks for, and makes it just once, is only tested.
- A `LINE` or `BOOK` that's accepted leaves each of its lines with the last reading that it gave, its
  sender's name and its instrument. That it's accepted whenever its serial is right and there's room is only
  tested.
- When a reading is saved, the one that it replaces becomes the previous reading, and keeps its own
  instrument. But the same crew's very same figures, with the same instrument and no serial, change nothing.
- Saving readings touches no other line, and no field or correction. Dropping a line takes away just that
  line. Naming or dropping a field touches nothing else.
- None of the supervisor's requests changes a field's corners with just a plain `OK`.
- A correction replaces that instrument's earlier one, and `0 1` removes it. It's refused only if it's a new
  one and there's no room. It touches no reading, field or serial, and no other instrument.
- A renumbering loses no line and makes none up. Each line that had the old number keeps its crew, and both
  readings' figures, instruments and starting ends. Each field keeps its name and the order of its corners.
  No other line or corner changes, nor any serial or correction, and nothing has the old number afterward.
- A well-formed renumbering from the supervisor is refused exactly if nothing has the old number, which is
  `missing`, or the two numbers clash. It then changes nothing. The line or field that it names is really in
  the way, and it's a field only if no line is. That it's the first of several is only tested.
- A well-formed request is refused for its serial exactly if that isn't one more than its sender's last. It
  then changes nothing, and the refusal has that last serial. If it's accepted, its serial is saved in the
  same change as its readings.
- A name's last serial only ever goes up, by one, so no serial is accepted twice. A request that's refused or
  has no serial, another name's request, `FIELD` and `DROP` all leave it alone.
- Only the supervisor can drop a line, name or drop a field, change a correction or renumber a stone. A line
  that's dropped is the one that was asked for. A query, such as `SUGGEST`, saves nothing.
- A write gets `OK` only after the store has finished its change.
- A line is always filed under the two stones of its latest reading.

**Proved of each connection:**
- A reply isn't held back while the next request is carried out.
- The reply to a query, a `LINE` or a `BOOK` waits for its turn before it's worked out. That turns go by
  name, so that one crew can't hold up another, is only tested. Saving doesn't wait for a turn, and nor does
  `RENUMBER`'s search of the survey.

**Only tested,** besides what's named above:
- Which of a bad loop's lines are listed, their `among`, and that confirming them widens the search. The
  list is compared with trying every loop of small surveys, both tangled and brick-shaped. A lone blunder is
  listed whenever it spoils a loop, even if lines are confirmed. If no line is confirmed, a gross blunder
  lists just the lines that all the bad loops share.
- That the checks above never fail, that the search ends, and that measuring again empties the list.
- The trigonometry that turns a reading into a northing and an easting, which the proofs take as given.
- The least squares, whether a line is `open` or `closed`, and that a stone is joined to its origin.
- Reading requests, and signing in.
- That the text of each reply shows the list and the plan that the proofs are about. The server is
  compared with a plain model, and its replies with each other.
- That `LINES` shows a previous reading exactly while its line differs, and that `differs=` is in the reply.
- The corners in `FIELD`'s `was=`, and which fields are marked `duplicate`.
- The figures of `SUGGEST`, which are compared with a plain version, and the counts of `INSTRUMENTS`.
- That a correction gives the same replies as recalculating and resending its lines, and that they're all
  as before once it's removed.
- The counts in `RENUMBER`'s reply, that a confirmed line stays so, that it works in a full survey, and
  that no reply shows part of one.
- That acknowledged writes survive a crash, and that a book or a renumbering is saved whole or not at all.
- That a serial is saved along with its readings through races, crashes and disk failures, and that
  `last=M` is only said once request M is on disk.
- That replies come in good time.
