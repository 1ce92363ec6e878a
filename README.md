# Closing the Field Boundaries

A TCP server for crews who are remeasuring a village's farmland. They send the distance and bearing
between numbered corner stones. It joins the lines, tests every loop, spreads small errors by least
squares, and sets aside the lines that the bad loops share. The supervisor gets the fields' areas and
a list of lines to measure again.

## Running it
`stet build` writes tmp/main. Give each crew a random token. The name `supervisor` is special.

    ASHA=$(openssl rand -hex 16) SUPERVISOR=$(openssl rand -hex 16)
    TOKENS=asha:$ASHA,supervisor:$SUPERVISOR tmp/main --listen 127.0.0.1:7400 --data data

Connect with any line-based TCP client. Nothing is encrypted, so use a private network or a tunnel.
Here are two fields side by side, with a 10 m blunder in the line between them:

    > HELLO $SUPERVISOR
    OK supervisor
    > FIELD 42/1 1 2 5 4
    OK
    > FIELD 42/2 2 3 6 5
    OK
    > BOOK 5
    > 1 2 100 90
    > 2 3 100 90
    > 3 6 100 0
    > 6 5 100 270
    > 5 4 100 270
    OK remeasure=0
    > LINE 4 1 100 180:00:00
    OK closed remeasure=0
    > LINE 2 5 110 0
    OK suspect remeasure=1
    > REMEASURE
    OK 1
    2 5 supervisor among=1 miss=10.000 tolerance=0.245
    > AREAS
    OK 2
    42/1 open
    42/2 open
    > LINE 2 5 100.05 0
    OK closed remeasure=0
    > AREAS
    OK 2
    42/1 closed 10002.00
    42/2 closed 10002.00

## The tolerance
Each line has an allowance of 10 mm plus 1 part in 2,000 of its length, which `--ratio N` changes. A
loop is bad if its northing or its easting misses by more than the sum of its lines' allowances. No
loop can show errors that cancel out, such as a short tape that was used for a whole area.

## The protocol
A request is one line of words. The reply is `OK …` or `ERR word`, and a listing is `OK n` followed by
n rows.

| Request | Reply |
|-|-|
| `HELLO token` | `OK name`. This has to come first. |
| `LINE from to metres bearing` | `OK standing remeasure=N`, where N is the length of the list. It replaces any earlier reading between those stones. |
| `BOOK n`, and n rows of `from to metres bearing` | `OK remeasure=N`, or `ERR word row=K` and none is saved. |
| `REMEASURE` | Rows of `stone stone crew among=N miss=M tolerance=T`. The line is one of N that could be why a loop missed by M metres. The row ends with `confirmed` if its last two readings agree. |
| `AREAS` | Rows of `field closed square-metres`, `field open`, or `field crossed` if its boundary crosses itself. |
| `SIDES field` | Rows of `stone stone standing`, or `stone stone unmeasured`. |
| `CORNERS field` | Rows of `stone north east`, or `ERR open`. |
| `STONES` | Rows of `stone north east origin=S`, in metres from the lowest stone that it's joined to. |
| `LINES` | Rows of `from to metres bearing crew`, as they were sent. |
| `FIELD name stone stone stone …` | `OK`. It names or replaces a field, by its corners in order. Only the supervisor may. |
| `DROP LINE stone stone`, `DROP FIELD name` | `OK`. Only the supervisor may. |

- A line's standing is `suspect` if it's on the list, `closed` if it's in a loop of lines that aren't,
  and otherwise `open`. If every line that's blamed for a loop is confirmed, the whole loop is listed.
- Stones go from 1 to 999999999. A distance is up to 10,000 m, to three places. A bearing is clockwise
  from north and under 360, in degrees to six places (`47.25`) or as `47:15:00`.
- There's room for 50,000 lines and 20,000 fields. A field has up to 200 corners and a name of up to
  64 bytes, a book has up to 1,000 rows, and a request has up to 4,096 bytes.
- src/rejection.stet explains the `ERR` words, but for `long` (the request is too long) and `down`
  (the disk failed). The connection is closed after those two, `token` and `unknown`.
- After `ERR down`, `ERR busy` or no reply, a write may or may not have been saved, so send it again.
  A `LINE` gets `ERR missing` if the supervisor dropped it before it was tested.

In a full village with 100 blunders, a `LINE` takes about 35 ms and `AREAS` 0.6 s. If most of its
readings are bad, each takes up to 3 s.

## How sure it is
**Checked on every call:** the adjusted map stretches no line by more than its allowance. If it did,
the request would end with no answer.

**Proved,** given that check:
- Every loop of lines on the map closes within the tolerance, however it's walked.
- A field is open exactly until all of its sides are on the map, and never gets an area from sides
  that miss by more than the tolerance.
- On one map, two fields have identical coordinates for a shared stone. Each reply uses one map.

It's also proved that recording a reading keeps it unless the survey is full, and changes no other
line.

**Only tested:** parsing, turning readings into offsets and allowances, the least squares, the
arithmetic of areas, the text of replies, sign-in, and that acknowledged writes survive a crash. So is
the choice of lines to list, which is compared with trying every loop of small random surveys: a lone
blunder is listed whenever it spoils a loop, a gross one lists just the lines that all the bad loops
share, and every listed line is on a bad loop.
