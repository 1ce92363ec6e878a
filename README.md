# Closing the Field Boundaries

This is a TCP server for crews who are remeasuring a village's farmland. They send it *lines*, each of
which is the distance and bearing from one numbered corner stone to another. A walk around any loop of lines
should come back to its start, so the server tests every loop. It spreads small errors by least squares,
and puts the lines that the bad loops share on *the list* to measure again. The other lines make *the plan*,
which gives each stone its coordinates and each field its area.

## A first survey
Run these commands in bash, from this folder. They give each person a random token, start the server, and
define a small client called `ask`, which signs in with a token and sends each of its other arguments as a
line. Only the person who's named `supervisor` may name fields.

    stet build
    ASHA=$(openssl rand -hex 16) BALA=$(openssl rand -hex 16) SUPERVISOR=$(openssl rand -hex 16)
    export TOKENS=asha:$ASHA,bala:$BALA,supervisor:$SUPERVISOR
    tmp/main --listen 127.0.0.1:7400 --data data > server.log 2>&1 &
    sleep 1
    ask() (
      exec 3<>/dev/tcp/127.0.0.1/7400
      printf '%s\n' "HELLO $1" "${@:2}" >&3
      read -r hello <&3; [[ $hello == OK* ]] || echo "$hello"
      while read -r -t 1 reply <&3; do echo "$reply"; done
    )

Here are two fields side by side, with a 10 m blunder in the line between them. Type what follows each `$`.
The later examples go on from this one, and `kill %1` stops the server.

    $ ask $SUPERVISOR 'FIELD 42/1 1 2 5 4'
    OK
    $ ask $SUPERVISOR 'FIELD 42/2 2 3 6 5'
    OK
    $ ask $ASHA 'BOOK 5' '1 2 100 90' '2 3 100 90' '3 6 100 0' '6 5 100 270' '5 4 100 270'
    OK remeasure=0
    $ ask $ASHA 'LINE 4 1 100 180:00:00'
    OK closed remeasure=0
    $ ask $ASHA 'LINE 2 5 110 0'
    OK suspect remeasure=1
    $ ask $SUPERVISOR REMEASURE
    OK 1
    2 5 asha among=1 miss=10.000 tolerance=0.245
    $ ask $SUPERVISOR AREAS
    OK 2
    42/1 open
    42/2 open
    $ ask $ASHA 'LINE 2 5 100.05 0'
    OK closed remeasure=0 differs=1
    $ ask $SUPERVISOR AREAS
    OK 2
    42/1 closed 10002.00
    42/2 closed 10002.00

`ask` only waits a second, so use another line-based client, such as netcat, for a large survey. Nothing is
encrypted, so crews should connect over a private network or a tunnel.

## How lines are judged
Each line has an *allowance* of 10 mm plus 1 part in 2,000 of its length, which `--ratio N` changes. A loop
is bad if its northing or its easting misses by more than its *tolerance*, which is the sum of its lines'
allowances. A line's *standing* is `suspect` if it's on the list, `closed` if it's in a loop of lines that
aren't, and otherwise `open`. A field has an area once all of its sides are measured and none is on the list.

A line's latest reading is the one that's used. The line is *confirmed* if its last two readings agree within
their two allowances, and it *differs* if they don't. Differing puts no line on the list, and a blunder that
has been mended differs too, until another reading confirms it.

While any line is on the list, every area and coordinate ends with the word `provisional`. **Don't rely on
such a figure,** because one blunder can hide behind another until that has been measured again.

## Requests
A request is one line of words. The reply is `OK …` or `ERR word`, and a listing is `OK n` followed by n rows.
Only the supervisor may send the last four requests of this table.

| Request | Reply |
|-|-|
| `HELLO token` | `OK name`. This has to come first. |
| `LINE from to metres bearing [serial=N] [with=NAME]` | `OK standing remeasure=N [differs=1]`, where N is the length of the list. It replaces any earlier reading between those stones. |
| `BOOK n [serial=N] [with=NAME]`, and n rows of `from to metres bearing` | `OK remeasure=N [differs=N]`, which counts the book's lines that differ. It's saved whole or not at all. |
| `REMEASURE` | Rows of `stone stone crew among=N miss=M tolerance=T [confirmed]`. The line is one of N that could be why a loop missed by M metres. |
| `AREAS` | Rows of `field closed square-metres [duplicate]`, `field open`, or `field crossed` if its boundary crosses itself. A duplicate has the same set of sides as another field. |
| `SIDES field` | Rows of `stone stone standing`, or `stone stone unmeasured`. |
| `STONES` | Rows of `stone north east origin=S`, in metres from the lowest stone that it's joined to. Coordinates with different origins can't be compared. |
| `CORNERS field` | Each corner's row of `STONES`, in the field's order. |
| `LINES` | Rows of `from to metres bearing crew [with=NAME] [was=from,to,metres,bearing,instrument]`, as they were sent. `with=` names an instrument that isn't named after its crew, and `was=` is the previous reading of a line that differs. |
| `INSTRUMENTS` | Rows of `name lines=N listed=N turn=T scale=S`, for each instrument that has a correction or some line's latest reading. It counts those lines, and those of them that are on the list. |
| `SUGGEST instrument` | `OK turn=T scale=S fields=N remeasure=M`. That correction comes from N fields, and would leave M lines on the list. Nothing is saved. |
| `FIELD name stone stone stone …` | `OK [was=stone,stone,…]`. It names a field by its corners in order. If that changes a field, `was=` has the earlier corners, which aren't kept. |
| `DROP LINE stone stone`, `DROP FIELD name` | `OK`. |
| `CORRECT instrument turn scale` | `OK`. It replaces that instrument's correction, and `0 1` removes it. |
| `RENUMBER old new` | `OK lines=N fields=M`. The N lines and M fields that had stone `old` now have `new`. |

A book with a bad row gets `ERR word row=K`, counting from 1. These are the words that can follow `ERR`:

| Word | What it means |
|-|-|
| `token` | The first request wasn't `HELLO` with a valid token. The connection is closed. |
| `unknown` | There's no such request. The connection is closed. |
| `long` | The request has over 4,096 bytes. The connection is closed. |
| `down` | The disk failed. The connection is closed. |
| `busy` | The server can't take this now, but may later. It's also the reply after five minutes of waiting for a turn. |
| `denied` | Only the supervisor may do that. |
| `args` | A word is missing or extra, a `serial=` or a `with=` is malformed, or a book has over 1,000 rows. |
| `stone` | A stone isn't a number from 1 to 999999999, or is given twice. |
| `distance` | The distance isn't above 0 and up to 10,000 m, with at most three places. |
| `bearing` | The bearing isn't under 360 degrees, with at most six places (`47.25`) or as `47:15:00`. Bearings go clockwise from north. |
| `name` | A field's or an instrument's name has over 64 bytes, or a character that can't be printed. |
| `corners` | The field has fewer than 3 corners, or more than 200. |
| `turn`, `scale` | The turn isn't from -90 to 90 degrees, or the scale from 0.9 to 1.1, with at most six places. |
| `missing` | There's no such line or field, or none has that stone. |
| `open` | The field's boundary hasn't closed, so `CORNERS` has no answer. |
| `unclear` | Fewer than three fields show the instrument's error, or it's too large to correct. |
| `full` | The survey already has 50,000 lines, 20,000 fields or 1,000 corrections. |
| `serial last=M` | The serial isn't M + 1. The sender's requests 1 to M were each saved whole. |
| `clash line=A,B` | `RENUMBER` would lose that line, which either joins the two numbers, or goes to a stone that the new number has a line to. Drop it, or that other line. |
| `clash field=NAME` | That field has both of `RENUMBER`'s numbers as corners. Name it again with just one, or drop it. |

## Sending a request again
After `ERR down`, `ERR busy` or no reply, a write may or may not have been saved. So a crew should number
each `LINE` and `BOOK`, from `serial=1` upward, and send it again with the same serial. It's then saved at
most once. Each name has one count for all of its connections, so two devices that share a name have to share
its count. A serial is used up exactly when its request is saved, whatever the reply.

A request with no serial has two risks. If it's sent again late, it can undo a newer reading, bring back a line
that was dropped, or falsely confirm one. And a crew's very same figures, from the same instrument, count as a
retry and confirm nothing, unless it sends them from the line's other end.

## Repairing an instrument's error
A reading belongs to the instrument that its request names by `with=NAME`, or else to the one that's named
after its sender. If an instrument is always off, measuring again only confirms its lines, and the list never
empties. Here are three more fields in a row. Asha measures all but their northern sides, and Bala sends those.

    $ ask $SUPERVISOR 'FIELD a 11 12 16 15' 'FIELD b 12 13 17 16' 'FIELD c 13 14 18 17'
    OK
    OK
    OK
    $ ask $ASHA 'BOOK 3' '11 12 100 90' '12 13 100 90' '13 14 100 90'
    OK remeasure=0
    $ ask $ASHA 'BOOK 4' '11 15 100 0' '12 16 100 0' '13 17 100 0' '14 18 100 0'
    OK remeasure=0
    $ ask $BALA 'BOOK 3 with=ts1' '15 16 102.4 91' '17 16 102.4 271' '17 18 102.4 91'
    OK remeasure=8

See which instruments have lines on the list, and ask what would fit each to its neighbors. The one at fault
needn't have the most. A much shorter list points to an instrument's error.

    $ ask $SUPERVISOR INSTRUMENTS
    OK 2
    asha lines=14 listed=6 turn=0.000000 scale=1.000000
    ts1 lines=3 listed=2 turn=0.000000 scale=1.000000
    $ ask $SUPERVISOR 'SUGGEST ts1' 'SUGGEST asha'
    OK turn=-0.999933 scale=0.976566 fields=3 remeasure=0
    OK turn=0.999933 scale=1.023996 fields=3 remeasure=0

**Loops show that two instruments disagree, but not which is right, so check one against a known line.** If
ts1 is the one that's off, the supervisor corrects it, and no line has to be sent again.

    $ ask $SUPERVISOR 'CORRECT ts1 -0.999933 0.976566' AREAS
    OK
    OK 5
    42/1 closed 10002.00
    42/2 closed 10002.00
    a closed 10000.00
    b closed 10000.00
    c closed 10000.00

A correction adds its turn to each bearing and multiplies each distance by its scale, for all of that
instrument's readings, past and future. **So once an instrument has been mended or reset, give it a new name.**
The saved readings don't change, so `CORRECT ts1 0 1` undoes it all.

## Giving a stone another number
If a crew takes stone 5 for 50, its lines don't join the others. `RENUMBER 50 5` moves them, along with any
fields, and 50 is then free for another stone. Check first that the two really are one stone, because **two
numbers that have become one can't be split again,** except by resending lines and naming fields afresh. A
refusal changes nothing. `ERR clash` names only the first thing in the way, so the next try may name another.

## Limits
**An unmarked figure can still change, or be wrong.** It only says that every loop measured so far closes.
- A later line can shift a figure, or show up a blunder and open a field again.
- No loop shows errors that cancel out, such as a short tape that was used for a whole area.
- Dropping a good line of a bad loop can empty the list, and leave the blunder unmarked.
- Only a line's last two readings are kept, so a wrong one that's confirmed leaves no sign of a good one.
- Fields that merely overlap aren't marked `duplicate`, and nor is the same land under other stones.
- `CORRECT` accepts a misspelled instrument, which corrects nothing, and shows in `INSTRUMENTS` with `lines=0`.
  It also replaces an earlier correction with a plain `OK`.
- A journal that's cut short after a crash, as by a bad copy of the data folder, loses acknowledged lines.

**The first list can miss a blunder that's close to another.** Once its neighbor is set aside, it may be in no
loop, and misplace the stones beyond it, or only in longer loops that allow it, and be spread among them. Two
that cancel out can get good lines listed in their place, and the search only widens once those are confirmed.
This is what became of 792 blunders, on 3% of the lines of forty made-up villages of 203 fields. Once the lists
were empty, no blunder over 0.37 m was left in any loop.

| Blunders of | Not on the first list | Of those, spread | Good lines on it | Most rounds to empty it |
|-|-|-|-|-|
| 0.3 to 20 m | 45 | 1 | 332 | 2 |
| 0.3 to 2 m | 72 | 37 | 618 | 3 |

**A reply takes longer when there are many blunders,** since each is worked out afresh, one at a time for each
name. These times were measured on four cores, with close to 50,000 lines.

| Blunders, on random lines unless it says otherwise | One `LINE`, `BOOK`, `REMEASURE`, `INSTRUMENTS` or `SUGGEST` |
|-|-|
| Up to 100 | 0.05 s |
| 3% of the lines, of 1 to 20 m | 0.2 to 0.7 s |
| 10% of the lines, of 100 to 2,000 m | 0.5 to 2 s |
| Most of the lines | 1 to 3 s |
| Thousands, where hundreds of lines meet at a stone | Up to 30 s |
| Thousands, all along one seam of a long strip | 71 to 130 s, which is the slowest case that's known |

`AREAS`, `CORNERS` and `STONES` take about 2 s more, or up to 15 s where lines of a metre are mixed with lines
of several kilometres. One such strip has taken from 55 to 75 s, because its stones were odd on one side and
even on the other. `RENUMBER` takes about 0.02 s, or 0.7 s for a stone that's in every line and field, and other
requests wait meanwhile.

**With too small a `STET_MEMORY`, writes are saved but connections are reset.** That variable limits the server's
memory, and at `32M` the resets began at 37,000 lines. With five names asking at once, `256M` was enough for a
full survey of 50,000 lines and 20,000 four-cornered fields, and `128M` wasn't. With the longest names and 200
corners to each field, `1G` was enough and `512M` wasn't. Each reply also holds up to 15 MB until it has been
read, and nothing limits a crew's connections.

## Older data
Data from earlier builds still opens. Back it up first if you may go back to a build from before serials or
instruments, since those refuse the new data. In data from before serials, every name's count starts at 0. In
data from before instruments, both of a line's readings belong to the instrument that's named after its latest
crew, so that's the name that `was=` gives.

## What's proved, and what's only tested
`stet prove` checks the proofs, and `stet test --scripts` runs the tests, including full surveys on the built
server. slow/noisy_surveys.sh has the surveys that take longer.

**These rules are checked on every call.** If a check failed, the request would end with no answer. The proofs
below are about requests that pass them.
- The plan stretches no line by more than its allowance. Both ends of a line have the same origin, which is at
  zero and has no higher number than theirs.
- Each listed line is blamed for a real bad loop of saved lines, which visits no stone twice.
- No line comes twice in a survey, and each line that `RENUMBER` moves was filed under its own two stones.

**These are proved of the list, the plan and the areas.**
- Each saved line is on the plan or on the list, and never on both. A stone with no line on the plan has no
  coordinates, and on one plan, two fields have identical coordinates for a shared stone.
- Every loop on the plan closes within the tolerance, and every bad loop has a line on the list. A listed line's
  miss and tolerance are those of a bad loop that it's on.
- The plan uses each line's latest reading, corrected once for its own instrument, with the allowance of its
  corrected length. A correction adds its turn and scales to the nearest millimetre, and a reading that has none
  is used as it was sent. A reply's lines and corrections are from the same moment.
- A line is confirmed exactly if its last two readings, once corrected, agree within their allowances. The count
  for `differs=` has each line that it's asked about once, exactly if that has two readings and isn't confirmed.
- A field is open exactly while one of its sides is unmeasured or on the list, and never gets an area from sides
  that miss by more than the tolerance. Otherwise it's crossed exactly if it encloses nothing, or two sides that
  don't follow each other touch or cross. If it's neither, its area is that of its corners on the plan.
- Each row that's made for `CORNERS` is one that `STONES` would have at that moment. Those rows, and the ones
  for `AREAS` that aren't `open`, end with `provisional` exactly if the list has a line on it. No other reply
  makes a plan.

**These are proved of each change to the saved data,** assuming that Stet's store works as it says. That a
request makes the change that it asks for, and makes it just once, is only tested.
- A `LINE` or `BOOK` that's accepted leaves each of its lines with the last reading that it gave, its sender's
  name and its instrument. The reading that it replaces becomes the previous one, and keeps its own instrument.
  But the same crew's very same figures, with the same instrument and no serial, change nothing.
- A well-formed request is refused for its serial exactly if that isn't one more than its sender's last. It then
  changes nothing, and the refusal has that last serial. An accepted serial is saved in the same change as its
  readings. Nothing else changes a name's count, which only goes up by one, so no serial is accepted twice.
- Saving readings, dropping a line, naming or dropping a field and correcting an instrument each touch no other
  line, field or correction. A line is always filed under the two stones of its latest reading.
- A correction replaces that instrument's earlier one, and `0 1` removes it. It's refused only if it's a new one
  and there's no room.
- A renumbering loses no line and makes none up. Each line and field that had the old number keeps all but that
  number, nothing has it afterward, and nothing else changes.
- A well-formed renumbering from the supervisor is refused exactly if nothing has the old number, or the two
  numbers clash. It then changes nothing. What a clash names is really in the way, and is a field only if no
  line is.
- Only the supervisor can drop a line, name or drop a field, change a correction or renumber a stone. A line
  that's dropped is the one that was asked for, and no order changes a field's corners with just a plain `OK`.
- A write gets `OK` only after the store has finished its change, and a query saves nothing.

**Two things are proved of each connection.** A reply isn't held back while the next request is carried out. The
reply to a query, a `LINE` or a `BOOK` waits for its turn before it's worked out, though saving doesn't wait, and
nor does `RENUMBER`'s search of the survey.

**The rest is only tested.** The server is compared with a plain model, and its list with trying every loop of
small surveys. Crashes, disk failures and races are simulated. The tests alone show:
- Which of a bad loop's lines are listed, their `among`, and that confirming them widens the search. A lone
  blunder is listed whenever it spoils a loop. If no line is confirmed, a gross one lists just the lines that all
  the bad loops share.
- That the checks above never fail, that the search ends, and that measuring again empties the list.
- That the trigonometry and the least squares are right, whether a line is `open` or `closed`, and that a stone
  is joined to its origin.
- That requests are read rightly, that signing in works, and that a `LINE` or `BOOK` is accepted whenever its
  serial is right and there's room.
- That each reply's text shows the list and the plan that the proofs are about, and that `CORNERS` has the
  field's own corners in order.
- That `was=`, `differs=` and `duplicate` appear when they should, with the right figures, as do those of
  `SUGGEST`, `INSTRUMENTS` and `RENUMBER`, and that a clash names the first of several.
- That a correction gives the same replies as resending its lines recalculated, and leaves no trace once removed.
- That a renumbering keeps a line confirmed and works in a full survey, and that no reply shows part of one.
- That acknowledged writes survive a crash, that a book with its serial or a renumbering is saved whole or not at
  all, and that `last=M` is only said once request M is on disk.
- That replies come in good time, and that one crew can't hold up another.
