# Notes

## What must always hold
1. Neighboring fields use identical coordinates for a stone that they share. Its row in `CORNERS` is
   identical to its row in `STONES` at the same moment.
2. Every loop that misses by more than its tolerance has a line on the list to measure again, and no crew
   is sent back to a line that isn't on such a loop. Every line that isn't on the list is on the plan,
   which stretches none by more than its allowance.
3. While any line is on the list, every area and coordinate is marked `provisional`, and otherwise none is.
   A reply's marks and figures come from the same moment.
4. A field gets no area until its boundary has closed.
5. A measurement that the server has acknowledged is kept until it's replaced or dropped.
6. A numbered request is saved at most once, however often, however late and on however many connections
   it's sent. If the server says `last=M`, that name's requests 1 to M were each saved whole.
7. Each reply applies the corrections of one moment, each exactly once, and only to its own instrument's
   readings. Rules 1 to 4 hold of the corrected readings. A correction never alters a saved reading, so
   once it's removed, every reply is as if it had never been set.
8. A renumbering touches only the lines and fields that had the old number. It's saved whole or not at all,
   even through a crash, and no reply shows part of one.
9. `LINES` shows a line's previous reading exactly while that line differs.

## Other rules
These are the ones that neither SPEC.md nor README.md gives.

**The list**
- If several lines are shared by the bad loops, all of them are listed, and none is used. If none is
  shared, enough lines are listed to break every bad loop. Other lines may explain the readings as well
  or better, and those stay in use until a later round.
- A blunder's neighbors can be listed with it. The search for loops that would clear them goes about
  2,000 stones out from the bad loop.
- The list depends only on the readings that are kept, their corrections and the ratio, and not on the
  order in which different lines arrived. Restarting with another ratio judges every line afresh.

**Lines and books**
- A book may have a line twice, and its rows then count as readings in that order. So in a numbered
  book, a row that's repeated confirms its line.
- A numbered book of no rows uses up its serial.
- A serial that's malformed or out of range is just an extra word, and gets `ERR args`. After a `BOOK` that
  gets a plain `ERR args`, the rows aren't read as a book's, so the first one gets `ERR unknown`.
- Dropping a line forgets both of its readings.
- `differs=N` goes by the stones that the request named. So a book's line isn't counted if it was dropped or
  renumbered before the reply was worked out, and is if another crew's reading has made it differ by then.

**The supervisor's orders**
- A malformed order is reported before `ERR denied`.
- A loop of lines is only a field once the supervisor has named it, since it may as well be a pond, a
  road or half of a field. One field may lie inside another, overlap it or have the very same sides.
- Two lines clash in `RENUMBER` even if their figures are the same, or one is on the list.
- `RENUMBER` has no serial, and a stone's old number isn't remembered. So one that's sent again moves
  whatever has that number by then, and an unnumbered `LINE` that's sent again brings the old number back.

**Instruments**
- A turn may have a minus sign. Neither a turn nor a scale may have a plus sign or an exponent. As in a
  reading, zeros after the last place that counts are ignored.
- A malformed instrument in `CORRECT` or `SUGGEST` is `ERR name`.
- Replacing or removing a correction needs no room, and removing one that isn't there is `OK`. `SUGGEST`
  answers even if there's no room for its correction.
- To `SUGGEST`, a side belongs to the instrument of its latest reading. A scale that's halfway between
  two millionths is rounded up, and the ranges are tested after rounding.

**Connections**
- A blank request, or one that isn't UTF-8, gets `ERR unknown`.
- A connection is closed after an hour of silence, or if a request or a book takes over a minute to
  arrive.
- There's no limit on how long a reply takes to work out, even if its client has gone.
