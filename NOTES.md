# Notes

## What must always hold
1. Neighboring fields use identical coordinates for a stone that they share. Its row in `CORNERS` is
   identical to its row in `STONES` at the same moment.
2. Every loop that misses by more than its tolerance has a line on the list to measure again, and no crew
   is sent back to a line that isn't on such a loop. Every line that isn't on the list is on the plan,
   which stretches none by more than its allowance.
3. While any line is on the list, every area and coordinate is marked `provisional`, and otherwise none is.
   A reply's marks and figures come from the same moment.
4. A field gets no area until its boundary has closed.
5. A measurement that the server has acknowledged is kept until it's replaced or dropped.
6. A numbered request is saved at most once, however often, however late and on however many connections
   it's sent. If the server says `last=M`, that name's requests 1 to M were each saved whole.
7. Each reply applies the corrections of one moment, each exactly once, and only to its own instrument's
   readings. Rules 1 to 4 hold of the corrected readings. A correction never alters a saved reading, so
   once it's removed, every reply is as if it had never been set.
8. A renumbering touches only the lines and fields that had the old number. It's saved whole or not at all,
   even through a crash, and no reply shows part of one.
9. `LINES` shows a line's previous reading exactly while that line differs.

## Other rules
These are the ones that neither SPEC.md nor README.md gives.

**The list and the figures**
- A loop's two axes are each held to the tolerance, so a diagonal miss can pass at up to 1.41 times as much.
- If several lines are shared by the bad loops, all of them are listed, and none is used. If none is
  shared, enough lines are listed to break every bad loop. Other lines may explain the readings as well
  or better, and those stay in use until a later round. If every line that's blamed for a loop is
  confirmed, the whole loop is listed.
- A blunder's neighbors can be listed with it. The search for loops that would clear them goes about
  2,000 stones out from the bad loop.
- The list depends only on the readings that are kept, their corrections and the ratio, and not on the
  order in which different lines arrived. Restarting with another ratio judges every line afresh.
- A field whose own loop is spoiled by a hidden blunder stays open.
- Only a `closed` field is marked `duplicate`, whichever corner and direction the two were named from.

**Lines and books**
- `serial=` and `with=` may come in either order. Crews may share an instrument.
- Serials go up to 999999999, and a book has one for all of its rows, even if there are none. Only the number
  is compared, and `ERR serial` has no `differs=`. Restarts and `DROP` don't change a name's count.
- A malformed reading is reported before a wrong serial, and a wrong serial before `ERR full`.
- After a `BOOK` that gets a plain `ERR args`, the rows aren't read as a book's, so the first one gets
  `ERR unknown`.
- A book may have a line twice, and its rows then count as readings in that order. With the right serial,
  every reading is a new measurement, so even a row that's repeated confirms its line.
- A reply goes by the stones that its request named, as they are when it's worked out. `differs=N` counts
  each such line once, even in a retry, or if another crew's reading has made it differ. If a line has been
  dropped or renumbered by then, a book doesn't count it, and a `LINE` gets `ERR missing` though it was saved.
- A previous reading is shown under today's stone numbers. Dropping a line forgets both of its readings.

**The supervisor's orders**
- A malformed order is reported before `ERR denied`, and any other refusal after it.
- A loop of lines is only a field once the supervisor has named it, since it may as well be a pond, a
  road or half of a field. One field may lie inside another, overlap it or have the very same sides.
- `FIELD` leaves out `was=` only if the field is new, or has the very same corners in the very same order.
- `RENUMBER`'s new number may be in use or free. Two lines clash even if their figures are the same, or one
  is on the list. A clash names the first such line in `LINES`, lower stone first, or else field in `AREAS`.
- `RENUMBER` has no serial, and a stone's old number isn't remembered. So one that's sent again gets
  `ERR missing`, or moves whatever has that number by then. An unnumbered `LINE` that's sent again brings the
  old number back.

**Instruments**
- A turn may have a minus sign. Neither a turn nor a scale may have a plus sign or an exponent. As in a
  reading, zeros after the last place that counts are ignored.
- A corrected bearing wraps at 360. A corrected distance is rounded to a millimetre, with halves going up,
  and may pass 10,000 m.
- Replacing or removing a correction needs no room, and removing one that isn't there is `OK`. `SUGGEST`
  answers even if there's no room for its correction.
- `SUGGEST` walks around each field whose sides are all measured, listed or not. It adds up the sides whose
  latest reading is the instrument's own, as they were sent, and the others as corrected. If both sums are at
  least 10 m long, the field counts, and has the turn and the scale that would make them cancel.
- The suggestion is the median turn and the median scale, or the lower middle one of an even count. A scale
  that's halfway between two millionths is rounded up, and the ranges are tested after rounding.

**Connections**
- A blank request, or one that isn't UTF-8, gets `ERR unknown`.
- A connection is closed after an hour of silence, or if a request or a book takes over a minute to
  arrive.
- There's no limit on how long a reply takes to work out, even if its client has gone.
