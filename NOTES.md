# Notes

## Open questions about the spec
- **Should a reading carry a time or a serial number?** Here it doesn't, so a retry can't be told from
  a new measurement. A crew that gets its very same figures again confirms nothing, and a late retry
  replaces another crew's newer reading. A number would settle both, but crews would have to send it.
- **What is the tolerance?** The spec gives none. Here a loop may miss by 10 mm for each of its
  lines plus 1 part in 2,000 of its length, and the ratio is a setting. The northing and the easting
  are each held to that separately, so a diagonal miss can pass at up to 1.41 times as much.
- **Who says what a field is?** Here the supervisor names each field's corner stones, since a loop of
  lines may as well be a pond, a road or half of a field.
- **What if no one line is shared by the bad loops, or several are?** If several are, it lists
  them all, and uses none of them. If none is, it lists enough lines to break every bad loop. Other
  lines may explain the readings as well or better, and those stay in use until a later round.
- **Is there a map grid to tie into?** None is mentioned, so coordinates are local to the village.

## What must always hold
1. Neighboring fields use identical coordinates for a stone that they share.
2. Every loop that misses by more than its tolerance has a line on the list to measure again, and the
   map stretches no line by more than its allowance. A blunder can still hide behind a listed line, so
   while any line is on the list, every area and coordinate is marked `provisional`, and otherwise none
   is. A reply's marks and figures come from the same moment.
3. A field gets no area until its boundary has closed.
4. A line that's left out of the map is on the list to measure again, and no crew is sent back to a
   line that isn't on a bad loop.
5. A measurement that the server has acknowledged is kept until it's replaced or dropped.

## Other rules
- The list depends only on the readings that are kept and the ratio, and not on the order in which
  different lines arrived. Restarting with another ratio judges every line afresh.
- Where blunders are close together, some may be listed only after their neighbors have been
  measured again. Until then they're in no accepted loop, or are within the tolerance of each.
- A blunder's neighbors can be listed with it. The search for loops that would clear them goes about
  2,000 stones out from the bad loop.
- A line is confirmed if its last two readings differ by no more than their two allowances. The same
  crew sending a line's latest reading again is taken for a retry, and confirms nothing.
- Only a line's last two readings are kept. Dropping the line forgets both.
- An area is never final. A later line can shift it slightly, or open its field again.
- A book may have a line twice, and its rows then count as readings in that order.
- A stone whose lines are all on the list has no coordinates.
- Fields aren't compared with each other, so one may lie inside another or overlap it.
- There's no limit on how long a reply takes to work out, even if its client has gone.
- A blank request, or one that isn't UTF-8, gets `ERR unknown`, which closes the connection.
- A connection is closed after an hour of silence, or if a request or a book takes over a minute to
  arrive.
