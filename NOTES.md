# Notes

## What must always hold
1. Neighboring fields use identical coordinates for a stone that they share.
2. Every loop that misses by more than its tolerance has a line on the list to measure again, and the
   map stretches no line by more than its allowance. A blunder can still hide behind a listed line, so
   while any line is on the list, every area and coordinate is marked `provisional`, and otherwise none
   is. A reply's marks and figures come from the same moment.
3. A field gets no area until its boundary has closed.
4. A line that's left out of the map is on the list to measure again, and no crew is sent back to a
   line that isn't on a bad loop.
5. A measurement that the server has acknowledged is kept until it's replaced or dropped.
6. A numbered request is saved at most once, however often, however late and on however many
   connections it's sent.
7. If the server says `last=M`, that name's requests 1 to M were each saved whole.
8. A correction never alters a saved reading. Once it's removed, every reply is as if it had never been
   set.
9. Each reply applies the corrections of one moment, each exactly once, and only to its own instrument's
   readings. Rules 1 to 4 hold of the corrected readings.
10. A renumbering is saved whole or not at all, even through a crash, and no reply shows part of one.
11. A renumbering touches no line and no field that didn't have the old number.
12. `LINES` shows a line's previous reading exactly while that line differs.
13. A stone's row in `CORNERS` is identical to its row in `STONES` at the same moment.

## Other rules
- A loop's northing and easting are each held to the tolerance separately, so a diagonal miss can pass
  at up to 1.41 times as much.
- A loop of lines is only a field once the supervisor has named it, since it may as well be a pond, a
  road or half of a field.
- If several lines are shared by the bad loops, all of them are listed, and none is used. If none is
  shared, enough lines are listed to break every bad loop. Other lines may explain the readings as well
  or better, and those stay in use until a later round.
- Coordinates are local to the village, and aren't tied to a map grid.
- The list depends only on the readings that are kept, their corrections and the ratio, and not on the
  order in which different lines arrived. Restarting with another ratio judges every line afresh.
- Where blunders are close together, some may be listed only after their neighbors have been
  measured again. Until then they're in no accepted loop, or are within the tolerance of each.
- A blunder's neighbors can be listed with it. The search for loops that would clear them goes about
  2,000 stones out from the bad loop.
- A line is confirmed if its last two readings differ by no more than their two allowances, once each
  has its own instrument's correction. The same crew sending a line's latest reading again, with the same
  instrument and no serial, is taken for a retry, and confirms nothing. With the right serial, every
  reading is a new measurement.
- Each name's serials start at 1 and go up by one. A serial is used up exactly when its request is
  saved, even if that's a book of no rows. Nothing else changes the count.
- A serial that's malformed or out of range is just an extra word. After a `BOOK` that gets a plain
  `ERR args`, for that or for a bad `with=`, the rows aren't read as a book's, so the first one gets
  `ERR unknown`.
- A turn may have a minus sign. Neither a turn nor a scale may have a plus sign or an exponent. As in a
  reading, zeros after the last place that counts are ignored.
- A malformed instrument in `CORRECT` or `SUGGEST` is `ERR name`. As with `FIELD`, a malformed `CORRECT`
  is reported before `ERR denied`.
- Replacing or removing a correction needs no room, and removing one that isn't there is `OK`.
- To `SUGGEST`, a side belongs to the instrument of its latest reading. A scale that's halfway between
  two millionths is rounded up, and the ranges are tested after rounding.
- `SUGGEST` answers as if there were room for its correction, even if `CORRECT` would get `ERR full`.
- Two lines clash in `RENUMBER` even if their figures are the same, or one is on the list.
- `RENUMBER` has no serial, and a stone's old number isn't remembered. So one that's sent again moves
  whatever has that number by then, and an unnumbered `LINE` that's sent again brings the old number back.
- `differs=N` goes by the stones that the request named. So a book's line isn't counted if it was dropped or
  renumbered before the reply was worked out, and is if another crew's reading has made it differ by then.
- Only a line's last two readings are kept. Dropping the line forgets both.
- An area is never final. A later line can shift it slightly, or open its field again.
- A book may have a line twice, and its rows then count as readings in that order. So in a numbered
  book, a row that's repeated confirms its line.
- A stone whose lines are all on the list has no coordinates.
- One field may lie inside another, overlap it or have the very same sides. None of those is refused.
- There's no limit on how long a reply takes to work out, even if its client has gone.
- A blank request, or one that isn't UTF-8, gets `ERR unknown`, which closes the connection.
- A connection is closed after an hour of silence, or if a request or a book takes over a minute to
  arrive.
