# Notes

## Open questions about the spec
- **What is the tolerance?** The spec gives none. Here a loop may miss by 10 mm for each of its
  lines plus 1 part in 2,000 of its length, and the ratio is a setting. The northing and the easting
  are each held to that separately, so a diagonal miss can pass at up to 1.41 times as much.
- **Who says what a field is?** Here the supervisor names each field's corner stones, since a loop of
  lines may as well be a pond, a road or half of a field.
- **What if no one line is shared by the bad loops, or several are?** The server doesn't guess. It
  lists every line that could hold the error, and uses none of them.
- **Is there a map grid to tie into?** None is mentioned, so coordinates are local to the village.

## What must always hold
1. Neighboring fields use identical coordinates for a stone that they share.
2. An error beyond the tolerance is never spread among good measurements.
3. A field gets no area until its boundary has closed.
4. A line that's left out of the map is on the list to measure again, and no crew is sent back to a
   line that isn't on a bad loop.
5. A measurement that the server has acknowledged is kept until it's replaced or dropped.
