#!/usr/bin/env python3
"""Runs the built server on the largest surveys that it takes. The runner sets PROGRAM and PORT."""
import math
import os
import random
import socket
import statistics
import subprocess
import sys
import time
from concurrent.futures import ThreadPoolExecutor
from contextlib import contextmanager
from decimal import ROUND_HALF_UP, Decimal
from types import SimpleNamespace

MAX_LINES, MAX_FIELDS, MAX_CORNERS, MAX_BOOK_ROWS = 50_000, 20_000, 200, 1_000
MAX_CORRECTIONS = 1_000
PATIENCE = 10  # seconds, for a reply that should take a small part of that
CREWS = ["asha", "bala", "chitra", "dev"]
LONGEST_NAME = "c" * 64
PORT = int(os.environ["PORT"])
rng = random.Random(1)


@contextmanager
def server(folder):
    """Ends by killing the server, so whatever comes next has only what was on disk."""
    names = CREWS + [LONGEST_NAME, "supervisor"]
    tokens = ",".join(f"{name}:the-test-token-of-{name}" for name in names)
    command = [os.environ["PROGRAM"], "--listen", f"127.0.0.1:{PORT}", "--data", folder]
    process = subprocess.Popen(command, env={**os.environ, "TOKENS": tokens}, stdout=subprocess.PIPE)
    try:
        assert process.stdout.readline().startswith(b"listening")
        yield Client("supervisor")
    finally:
        process.kill()
        process.wait()


@contextmanager
def timed(what, count=1):
    """Prints how long the block took, or each of its `count` steps. That's then in `seconds`."""
    timing, began = SimpleNamespace(), time.monotonic()
    yield timing
    timing.seconds = (time.monotonic() - began) / count
    print(f"  {what}: {timing.seconds:.3f} s{' each' if count > 1 else ''}", flush=True)


@contextmanager
def in_good_time(what):
    with timed(what) as timing:
        yield timing
    assert timing.seconds < PATIENCE, f"{what} took {timing.seconds:.0f} s"


class Client:
    def __init__(self, name):
        self.stream = socket.create_connection(("127.0.0.1", PORT), timeout=120).makefile("rw")
        assert self.ask(f"HELLO the-test-token-of-{name}") == f"OK {name}"

    def send(self, request):
        self.stream.write(request + "\n")
        self.stream.flush()

    def ask(self, request):
        self.send(request)
        return self.stream.readline().strip()

    def rows(self, request):
        with timed(request):
            head = self.ask(request)
            assert head.startswith("OK "), (request, head)
            return [self.stream.readline().split() for _ in range(int(head[3:]))]

    def send_book(self, rows, tags=""):
        reply = self.ask("\n".join([f"BOOK {len(rows)} {tags}"] + rows))
        assert reply.startswith("OK "), reply
        return reply


def in_parallel(names, items, send):
    def work(index):
        client = Client(names[index])
        for item in items[index :: len(names)]:
            send(client, item)

    with ThreadPoolExecutor(len(names)) as pool:
        list(pool.map(work, range(len(names))))


def upload(readings, senders=CREWS, tags=""):
    books = [readings[at : at + MAX_BOOK_ROWS] for at in range(0, len(readings), MAX_BOOK_ROWS)]
    in_parallel(senders, books, lambda client, rows: client.send_book(rows, tags))


def name_fields(fields):
    def send(client, name):
        assert client.ask(f"FIELD {name} {' '.join(map(str, fields[name]))}") == "OK"

    in_parallel(["supervisor"] * 16, list(fields), send)


def measure(truth, a, b, blunder=0.0, noise=0.005, scale=1.0):
    """A reading with up to `noise` metres of error on each axis, scaled, and `blunder` too long."""
    north, east = (truth[b][axis] - truth[a][axis] + rng.uniform(-noise, noise) for axis in (0, 1))
    bearing = round(math.degrees(math.atan2(east, north)), 6) % 360
    return f"{a} {b} {math.hypot(north, east) * scale + blunder:.3f} {bearing:.6f}"


def true_area(truth, stones):
    pairs = zip(stones, stones[1:] + stones[:1])
    return abs(sum(truth[a][0] * truth[b][1] - truth[a][1] * truth[b][0] for a, b in pairs)) / 2


def grid(rows, columns):
    """Returns the stones' true places, and the lines of four-sided fields between them."""
    truth, lines = {}, []
    for row in range(rows):
        for column in range(columns):
            stone = row * columns + column + 1
            truth[stone] = (60 * row + rng.uniform(-15, 15), 60 * column + rng.uniform(-15, 15))
            lines += [(stone - 1, stone)] * (column > 0) + [(stone - columns, stone)] * (row > 0)
    return truth, lines


def grid_fields(size):
    """The corners of a square grid's fields, from the southwest, for as many as there's room for."""
    firsts = [stone for stone in range(1, size * (size - 1)) if stone % size][:MAX_FIELDS]
    return {f"f{s}": [s, s + 1, s + size + 1, s + size] for s in firsts}


def bricks(rows, columns):
    """Returns the places, lines and corners of six-sided fields that are laid like bricks."""
    truth, lines = grid(rows, columns)
    assert columns % 2 == 1
    firsts = [s for s in range(1, (rows - 1) * columns, 2) if (s - 1) % columns < columns - 2]
    fields = {f"f{s}": [s, s + 1, s + 2, s + columns + 2, s + columns + 1, s + columns] for s in firsts}
    return truth, [(a, b) for a, b in lines if b == a + 1 or a % 2 == 1], fields


def numbered_at_random(truth, lines):
    """The same village, with its stones numbered at random."""
    new = dict(zip(truth, rng.sample(list(truth), len(truth))))
    return {new[stone]: place for stone, place in truth.items()}, [(new[a], new[b]) for a, b in lines]


def village():
    """Four crews fill the survey, with 100 scattered blunders. Each check goes on from the last."""
    size = 158
    truth, lines = grid(size, size)
    fields = grid_fields(size)
    diagonals = [(stones[0], stones[2]) for stones in fields.values()]
    lines += diagonals[: MAX_LINES - len(lines)]
    spots = [row * size + column for row in range(10, 150, 14) for column in range(10, 150, 14)]
    blunders = {(stone, stone + 1): rng.uniform(1, 20) for stone in spots}

    with server("village") as supervisor:
        upload([measure(truth, *line, blunders.get(line, 0)) for line in lines])
        name_fields(fields)
        check_no_room(supervisor)

    with server("village") as supervisor:
        assert len(supervisor.rows("LINES")) == MAX_LINES
        check_blunders_listed(supervisor, fields, blunders)
        check_measuring_again(supervisor, truth, fields, blunders)
        check_renumbering(supervisor, truth, fields, spots[0])


def check_no_room(supervisor):
    assert supervisor.ask("LINE 900001 900002 5 0") == "ERR full"
    assert supervisor.ask("FIELD one-more 1 2 3") == "ERR full"

    # The first row fits, but it has to be undone, or it would show up as another blunder.
    assert supervisor.ask("BOOK 2\n1 2 500 0\n900001 900002 5 0") == "ERR full"


def check_blunders_listed(supervisor, fields, blunders):
    """Just the blunders are listed, and just the fields to their north and south are open."""
    assert [(int(row[0]), int(row[1])) for row in supervisor.rows("REMEASURE")] == sorted(blunders)
    held = {name for name, (a, b, c, d) in fields.items() if (a, b) in blunders or (d, c) in blunders}
    areas = supervisor.rows("AREAS")
    assert {row[0] for row in areas if row[1] == "open"} == held
    assert {row[0] for row in areas if row[-1] != "provisional"} == held
    assert {row[-1] for row in supervisor.rows("STONES")} == {"provisional"}


def check_measuring_again(supervisor, truth, fields, blunders):
    """Each good reading takes one line off the list, and then the figures are the true ones."""
    crew = Client("asha")
    with timed("LINE", len(blunders)):
        for done, line in enumerate(sorted(blunders), 1):
            reply = crew.ask(f"LINE {measure(truth, *line)}")
            assert reply == f"OK closed remeasure={len(blunders) - done} differs=1", reply

    check_areas(supervisor, truth, fields)
    for stone, north, east, _ in supervisor.rows("STONES"):
        place = (truth[1][0] + float(north), truth[1][1] + float(east))
        assert math.dist(place, truth[int(stone)]) < 0.03, stone


def check_renumbering(supervisor, truth, fields, stone):
    """A renumbering needs no room, and spoils no area."""
    with timed("RENUMBER"):
        assert supervisor.ask(f"RENUMBER {stone} 900001") == "OK lines=4 fields=4"
    check_areas(supervisor, truth, fields)


def check_areas(supervisor, truth, fields):
    for name, _, area in supervisor.rows("AREAS"):
        assert abs(float(area) - true_area(truth, fields[name])) < 1.5, name


def brick_village():
    """The blunders are on any lines at all, so some may only be listed in a later round."""
    truth, lines, fields = bricks(182, 183)
    blunders = {line: rng.uniform(1, 20) for line in rng.sample(lines, 100)}
    with server("bricks") as supervisor:
        upload([measure(truth, *line, blunders.get(line, 0)) for line in lines])
        name_fields(fields)
        for name, status, *area in supervisor.rows("AREAS"):
            assert status == "open" or abs(float(area[0]) - true_area(truth, fields[name])) < 3, name

        crew, good = Client("asha"), [line for line in lines if line not in blunders][:10]
        with timed("LINE", len(good)):
            for line in good:
                assert crew.ask(f"LINE {measure(truth, *line)}").startswith("OK "), line

        sent_back = []
        while listed := [(int(row[0]), int(row[1])) for row in supervisor.rows("REMEASURE")]:
            sent_back += listed
            assert len(sent_back) < 2 * len(blunders)
            crew.send_book([measure(truth, *line) for line in listed])

        assert set(blunders) <= set(sent_back)
        assert [row[1] for row in supervisor.rows("AREAS")] == ["closed"] * len(fields)


def numbered_books():
    """A crew numbers its books, and sends every one of them on each of four connections."""
    readings = [f"{stone} {stone + 1} 100 90" for stone in range(1, MAX_LINES + 1)]
    count, saved = MAX_LINES // MAX_BOOK_ROWS, []

    def send(client, serial):
        rows = readings[(serial - 1) * MAX_BOOK_ROWS : serial * MAX_BOOK_ROWS]
        reply = client.ask("\n".join([f"BOOK {len(rows)} serial={serial}"] + rows))
        if reply == "OK remeasure=0":
            saved.append(serial)
        else:
            assert int(reply.removeprefix("ERR serial last=")) >= serial, reply

    with server("numbered"):
        in_parallel(["asha"] * 4, sorted([*range(1, count + 1)] * 4), send)
        assert sorted(saved) == [*range(1, count + 1)]

    with server("numbered") as supervisor:
        # The survey is full. A wrong serial is reported before that, and the right one stays free.
        crew, rows = Client("asha"), "1 2 500 0\n900001 900002 5 0"
        assert crew.ask(f"BOOK 2 serial={count}\n{rows}") == f"ERR serial last={count}"
        assert crew.ask(f"BOOK 2 serial={count + 1}\n{rows}") == "ERR full"
        assert crew.ask(f"LINE 900001 900002 5 0 serial={count + 1}") == "ERR full"
        assert [row[2] for row in supervisor.rows("LINES")] == ["100.000"] * MAX_LINES
        assert crew.ask(f"LINE 1 2 500 0 serial={count + 1}") == "OK open remeasure=0 differs=1"


def rounded(number, places):
    return Decimal(number).quantize(Decimal(10) ** -places, ROUND_HALF_UP) + 0


def by_hand(reading, turn, scale):
    """The reading as it would be recalculated and sent again."""
    a, b, distance, bearing = reading.split()
    distance = rounded(Decimal(distance) * Decimal(scale), 3)
    return f"{a} {b} {distance} {(Decimal(bearing) + Decimal(turn) + 360) % 360:.6f}"


def plain_suggestion(own, others, fields):
    """The turn, the scale and the count of fields, from compass bearings and long decimals."""
    steps, turns, scales = {}, [], []
    for part, readings in enumerate([own, others]):
        for a, b, distance, bearing in map(str.split, readings):
            mm, angle = int(Decimal(distance) * 1000), math.radians(float(bearing))
            step = complex(rounded(mm * math.cos(angle), 0), rounded(mm * math.sin(angle), 0))
            steps[int(a), int(b)], steps[int(b), int(a)] = (part, step), (part, -step)

    for stones in fields.values():
        sides = [steps.get(side) for side in zip(stones, stones[1:] + stones[:1])]
        if None in sides:
            continue
        a, b = (sum(step for part, step in sides if part == wanted) for wanted in (0, 1))
        if min(abs(a), abs(b)) >= 10_000:
            clockwise = math.degrees(math.atan2(-b.imag, -b.real) - math.atan2(a.imag, a.real))
            turns.append(180 - (180 - clockwise) % 360)
            squares = [Decimal(int(end.real) ** 2 + int(end.imag) ** 2) for end in (a, b)]
            scales.append((squares[1] / squares[0]).sqrt())
    return *(rounded(statistics.median_low(values), 6) for values in (turns, scales)), len(turns)


def bad_instrument(size=40):
    """An instrument is off on a quarter of the lines. Correcting it has to do just what resending
    them would, while another's correction and a few blunders are there too."""
    truth, lines = grid(size, size)
    fields = {name: stones[:: rng.choice([1, -1])] for name, stones in grid_fields(size).items()}
    blunders = {line: rng.uniform(1, 20) for line in rng.sample(lines, size // 4)}
    readings = [measure(truth, *rng.sample(line, 2), blunders.get(line, 0)) for line in lines]
    rng.shuffle(readings)
    del readings[-size:]  # Some fields lack a side.
    name, share = "t" * 64, len(readings) // 4
    own = [by_hand(reading, "0.5", "1.005") for reading in readings[:share]]
    known = [by_hand(reading, "-30", "0.95") for reading in readings[share : 2 * share]]
    others = [by_hand(reading, "30", "1.052632") for reading in known] + readings[2 * share :]
    turn, scale, count = plain_suggestion(own, others, fields)
    assert abs(turn + Decimal("0.5")) < 0.001 and abs(float(scale) * 1.005 - 1) < 0.00001

    with server(f"instrument-{size}") as supervisor:
        assert supervisor.ask("CORRECT known 30 1.052632") == "OK"
        upload(readings[2 * share :], ["asha"])
        upload(known, ["asha"], "with=known")
        upload(own, ["asha"], f"with={name}")
        name_fields(fields)
        sent, stuck = supervisor.rows("LINES"), supervisor.rows("REMEASURE")
        counts = [int(row[2].removeprefix("listed=")) for row in supervisor.rows("INSTRUMENTS")]
        assert sum(counts) == len(stuck)
        with in_good_time("a suggestion"):
            suggestion = supervisor.ask(f"SUGGEST {name}")

        assert supervisor.ask(f"CORRECT {name} {turn} {scale}") == "OK"
        for number in range(MAX_CORRECTIONS - 2):
            assert supervisor.ask(f"CORRECT {number:064} 90 1.1") == "OK"
        assert supervisor.ask("CORRECT one-more 1 1") == "ERR full"

    with server(f"instrument-{size}") as supervisor:
        replies = [supervisor.rows(query) for query in ("REMEASURE", "STONES", "AREAS")]
        assert len(blunders) // 2 < len(replies[0]) < 2 * len(blunders) < len(stuck)
        assert suggestion == f"OK turn={turn} scale={scale} fields={count} remeasure={len(replies[0])}"
        assert supervisor.ask(f"SUGGEST {name}") == suggestion
        assert supervisor.ask("SUGGEST asha").startswith("OK ")  # There's no room to save it.
        assert len(supervisor.rows("INSTRUMENTS")) == MAX_CORRECTIONS + 1
        assert supervisor.rows("LINES") == sent
        assert supervisor.ask(f"CORRECT {name} 0 1") == "OK"
        assert supervisor.rows("REMEASURE") == stuck

    with server(f"by-hand-{size}") as supervisor:
        upload(others + [by_hand(reading, turn, scale) for reading in own], ["asha"])
        name_fields(fields)
        assert [supervisor.rows(query) for query in ("REMEASURE", "STONES", "AREAS")] == replies


def largest_bad_instrument():
    bad_instrument(158)


def largest_renumbering():
    """One stone is in every line and field of a full survey, and each is as large as it can be."""
    hub, new, others = 999_900_000, 999_999_999, range(999_900_001, 999_900_001 + MAX_LINES)
    corners = [hub, *others[: MAX_CORNERS - 1]]
    fields = {f"{number:064}": corners for number in range(MAX_FIELDS)}
    done = f"OK lines={MAX_LINES} fields={MAX_FIELDS}"

    with server("hub") as supervisor:
        for instrument in ("p" * 64, "t" * 64):
            upload([f"{hub} {other} 9999.999 359.999999" for other in others], [LONGEST_NAME], f"with={instrument}")
        name_fields(fields)
        sent = supervisor.rows("LINES")
        moved = [[str(new), *row[1:]] for row in sent]
        assert supervisor.ask(f"RENUMBER {hub} {others[-1]}") == f"ERR clash line={hub},{others[-1]}"
        with in_good_time("a renumbering") as renumbering:
            assert supervisor.ask(f"RENUMBER {hub} {new}") == done

    with server("hub") as supervisor:
        assert supervisor.rows("LINES") == moved
        supervisor.send(f"RENUMBER {new} {hub}")
        time.sleep(renumbering.seconds * 0.8)  # It may be killed before, during or after its write.

    with server("hub") as supervisor:
        lines = supervisor.rows("LINES")
        assert lines in (sent, moved)
        assert supervisor.ask(f"RENUMBER {new} {hub}") == (done if lines == moved else "ERR missing")
        assert supervisor.ask(f"RENUMBER {hub} 1") == done
        assert supervisor.ask(f"FIELD {0:064} 1 2 3") == f"OK was=1,{','.join(map(str, corners[1:]))}"


def largest_differences():
    """Every line of a full survey differs, and its row is as long as it can be."""
    firsts, earlier, later = range(999_900_000, 999_900_000 + MAX_LINES), "p" * 64, "t" * 64
    readings = [f"{stone + 1} {stone} 10000.000 359.999999" for stone in firsts]
    with server("differences") as supervisor:
        upload([f"{stone} {stone + 1} 10000 359.999999" for stone in firsts], tags=f"with={earlier}")
        crew = Client(LONGEST_NAME)
        with timed("BOOK", MAX_LINES // MAX_BOOK_ROWS):
            for at in range(0, MAX_LINES, MAX_BOOK_ROWS):
                reply = crew.send_book(readings[at : at + MAX_BOOK_ROWS], f"with={later}")
                assert reply == f"OK remeasure=0 differs={MAX_BOOK_ROWS}", reply

        with in_good_time("the lines"):
            rows = supervisor.rows("LINES")
        for stone, reading, row in zip(firsts, readings, rows, strict=True):
            was = f"was={stone},{stone + 1},10000.000,359.999999,{earlier}"
            assert row == [*reading.split(), LONGEST_NAME, f"with={later}", was], row


def long_traverse():
    """One loop through every stone, which can't tell which of its lines holds a blunder."""
    turns = {stone: stone / MAX_LINES * math.tau for stone in range(1, MAX_LINES + 1)}
    truth = {stone: (7e7 * math.cos(turn), 7e7 * math.sin(turn)) for stone, turn in turns.items()}
    with server("traverse") as supervisor:
        upload([measure(truth, stone, stone % MAX_LINES + 1) for stone in truth])
        assert len(supervisor.rows("STONES")) == MAX_LINES


def ladder():
    """A strip of fields, all of which have the most corners. The last 4,000 repeat the first."""
    columns = (MAX_LINES + 2) // 3
    truth, lines = grid(2, columns)
    fields = {}
    for number in range(MAX_FIELDS):
        south = [number % 16_000 + step for step in range(1, MAX_CORNERS // 2 + 1)]
        north = [stone + columns for stone in south]
        fields[f"f{number}"] = south + north[::-1] if number < 16_000 else north + south[::-1]

    with server("ladder") as supervisor:
        upload([measure(truth, *line) for line in lines])
        name_fields(fields)
        areas = supervisor.rows("AREAS")
        assert [row[1] for row in areas] == ["closed"] * MAX_FIELDS
        for name, _, _, *marks in areas:
            assert marks == ["duplicate"] * (int(name[1:]) % 16_000 < 4_000), name
        assert len(supervisor.rows("SIDES f15999")) == MAX_CORNERS
        stones = {int(row[0]): row for row in supervisor.rows("STONES")}
        assert supervisor.rows("CORNERS f15999") == [stones[stone] for stone in fields["f15999"]]
        with in_good_time("a suggestion"):
            assert supervisor.ask("SUGGEST nobody") == "ERR unclear"


def two_tapes():
    """A strip of fields runs northeast, and each bank has its own tape. Both are good enough."""
    columns = (MAX_LINES + 2) // 3
    _, lines = grid(2, columns)
    truth = {
        bank * columns + step + 1: (70 * (step + bank), 70 * (step - bank))
        for bank in (0, 1)
        for step in range(columns)
    }
    with server("two-tapes") as supervisor:
        upload([measure(truth, a, b, scale=1.0005 if a > columns else 0.9995) for a, b in lines])
        with in_good_time("the list"):
            assert supervisor.rows("REMEASURE") == []


def eager_crew():
    """One crew sends all of its books at once, and then asks for the plan on 200 connections."""
    truth, lines = grid(158, 158)
    with server("eager") as supervisor:
        upload([measure(truth, *line) for line in lines], ["asha"] * 50)
        bala, connections = Client("bala"), [Client("asha") for _ in range(200)]
        for connection in connections:
            connection.send("STONES")

        time.sleep(2)
        with in_good_time("serving the others"):
            assert bala.ask(f"LINE {measure(truth, 1, 2)}") == "OK closed remeasure=0"
            assert supervisor.rows("REMEASURE") == []


def sloppy():
    """Every reading may be off by three times its allowance, so there are thousands of bad loops."""
    truth, lines = grid(158, 158)
    with server("sloppy") as supervisor:
        upload([measure(truth, *line, noise=0.12) for line in lines])
        assert len(supervisor.rows("REMEASURE")) > len(lines) // 4
        supervisor.rows("STONES")


def gross_blunders():
    """One line in ten is far out, while the rest hold together."""
    truth, lines, _ = bricks(182, 183)
    blunders = {line: rng.uniform(100, 2_000) for line in rng.sample(lines, len(lines) // 10)}
    with server("gross-blunders") as supervisor:
        upload([measure(truth, *line, blunders.get(line, 0)) for line in lines])
        assert len(supervisor.rows("REMEASURE")) > len(blunders) // 2
        supervisor.rows("STONES")


def any_village():
    """Whatever a village's shape, numbering and errors, the list comes in good time."""
    shapes = [grid(rows, MAX_LINES // (2 * rows - 1)) for rows in (2, 3, 10, 158)]
    shapes += [bricks(rows, 33_000 // rows | 1)[:2] for rows in (4, 181)]
    for number, (truth, lines) in enumerate(shapes + [numbered_at_random(*shape) for shape in shapes]):
        middle = sum(north for north, _ in truth.values()) / len(truth)
        kinds = {
            "tapes": lambda a, b: {"scale": 1.0004 if truth[a][0] > middle else 0.9996},
            "noise": lambda a, b: {"noise": 0.05},
            "slips": lambda a, b: {"blunder": rng.uniform(1, 20) * (rng.random() < 0.03)},
            "gross": lambda a, b: {"blunder": rng.uniform(100, 2_000) * (rng.random() < 0.1)},
        }
        for kind, error in kinds.items():
            with server(f"{kind}-{number}") as supervisor:
                upload([measure(truth, *line, **error(*line)) for line in lines])
                with in_good_time(f"the list for shape {number} with {kind}"):
                    supervisor.rows("REMEASURE")


def nonsense():
    """Every reading is a blunder."""
    shapes = {"grid": grid(158, 158)[1], "ladder": grid(2, 16_667)[1]}
    shapes["tangle"] = [rng.sample(range(1, 20_000), 2) for _ in range(MAX_LINES)]
    for shape, lines in shapes.items():
        with server(f"nonsense-{shape}") as supervisor:
            upload([f"{a} {b} {rng.uniform(1, 9_999):.3f} {rng.randrange(360)}" for a, b in lines])
            assert len(supervisor.rows("REMEASURE")) > len(lines) // 4
            supervisor.rows("STONES")


if __name__ == "__main__":
    quick = [village, numbered_books, long_traverse, ladder, brick_village, two_tapes, eager_crew]
    quick += [bad_instrument, largest_renumbering, largest_differences]
    slow = [sloppy, nonsense, gross_blunders, any_village, largest_bad_instrument]
    for case in slow if "--slow" in sys.argv else quick:
        print(case.__name__, flush=True)
        with timed("in all"):
            case()
