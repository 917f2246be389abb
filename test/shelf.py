#!/usr/bin/env python3
"""Holds the built program's --shelf against a plain model, which works from the saved SVG files.

In the model, a figure matches a line if, turned or flipped, it has the same angles at its corners as
the line's walk, and each side's share of the way round is within 0.02 of the walk's. It works in
floating point, and shares nothing with the program.

Usage: PROGRAM=path shelf.py
"""
import cmath
import math
import os
import random
import resource
import sys
from pathlib import Path

sys.dont_write_bytecode = True
from pages import area, polygons, sides
from program import finish_run, run, start_run

POINTS = ["E", "NE", "N", "NW", "W", "SW", "S", "SE"]
LINE_ENDS = ["\n", "\r", "\r\n", "\v", "\f", "\x85", "\u2028", "\u2029"]
SPACES = " \t\xa0\u1680\u202f\u205f\u3000\ufeff" + "".join(map(chr, range(0x2000, 0x200B)))


def walk_on(card):
    """The silhouette's sides as (eighths of a turn from east, millimeters). A page's y points down."""
    [silhouette] = polygons(card).values()
    scale = 80 / math.sqrt(area(silhouette))
    spans = [(end - start).conjugate() * scale for start, end in sides(silhouette)]
    return [(round(cmath.phase(span) * 4 / math.pi) % 8, abs(span)) for span in spans]


def parse(line):
    name, steps = line.rsplit(":", 1)
    return name, [(POINTS.index(point), float(length)) for point, length in map(str.split, steps.split(","))]


def written(name, walk):
    return f"{name}: " + ", ".join(f"{POINTS[way]} {length:.9f}" for way, length in walk) + "\n"


def retyped(text, rng):
    """The same lines, each after a comment, with any line ends and any spaces."""
    def spaces(least):
        return "".join(rng.choices(SPACES, k=rng.randint(least, 2)))

    lines = [line for entry in text.splitlines() for line in ("# Next", entry)]
    return "".join(
        spaces(0) + "".join(spaces(1) if char == " " else char for char in line) + spaces(0)
        + rng.choice(LINE_ENDS)
        for line in lines
    )


def backward(walk):
    return [((way + 4) % 8, length) for way, length in reversed(walk)]


def shape(walk):
    """Each side's share of the way round, and the inside angle at its end."""
    turns = [(after[0] - side[0] + 4) % 8 - 4 for side, after in sides(walk)]
    sense, whole = math.copysign(1, sum(turns)), sum(length for _, length in walk)
    return [(length / whole, 180 - 45 * sense * turn) for (_, length), turn in zip(walk, turns)]


def misfit(figure, walk):
    """The largest difference between paired shares, in the best pairing that has the same angles."""
    theirs, misfits = shape(walk), [math.inf]
    if len(figure) == len(walk):
        for ours in (shape(figure), shape(backward(figure))):
            for start in range(len(ours)):
                pairs = list(zip(ours[start:] + ours[:start], theirs))
                if all(a[1] == b[1] for a, b in pairs):
                    misfits.append(max(abs(a[0] - b[0]) for a, b in pairs))
    return min(misfits)


def closing_error(walk):
    """How far the walk ends from its start, as a share of its whole length."""
    end = sum(cmath.rect(length, way * math.pi / 4) for way, length in walk)
    return abs(end) / sum(length for _, length in walk)


def mismeasured(figure, rng):
    """A walk that closes, with shares that are clearly inside the limit or clearly outside it."""
    whole = sum(length for _, length in figure)
    while True:
        slip = whole * rng.uniform(0.015, 0.03)
        walk = [(way, length + rng.uniform(-slip, slip)) for way, length in figure]
        if min(length for _, length in walk) > 0 and closing_error(walk) < 0.0199:
            if abs(misfit(figure, walk) - 0.02) > 0.0002:
                break
    turn, face, unit = rng.randrange(8), rng.choice([1, -1]), 10 ** rng.uniform(-3, 6)
    start = rng.randrange(len(walk))
    walk = [((face * way + turn) % 8, length * unit) for way, length in walk[start:] + walk[:start]]
    return rng.choice([walk, backward(walk)])


def check_run(plain, figures, entries, count, box, rng):
    """Runs series 1 with a shelf of these entries. `plain` is its listing with no shelf."""
    before = retyped("".join(written(name, walk) for name, walk in entries), rng).encode()
    Path("shelf").write_bytes(before)
    listing = run("deck", f"-n {count}", "shelf", box)
    after = Path("shelf").read_bytes()
    assert after.startswith(before)
    added = [parse(line) for line in after[len(before):].decode().split("\n")[:-1]]
    assert len(added) == count

    expected, entries = [], list(entries)
    for line, (name, figure) in zip(plain, figures.items()):
        if not added:
            break
        matches = [other for other, walk in entries if misfit(figure, walk) <= 0.02]
        if not matches:
            expected.append(line)
            entries.append(added.pop(0))
            check_saved(name, figure, entries[-1], box)
        elif name not in [other.split()[-1] for other in matches]:
            expected.append(f"skipped {name}: on the shelf as {matches[0]}")
    assert not added and listing == expected, (listing, expected)
    return listing


def check_saved(name, figure, entry, box):
    assert entry[0] == " ".join([*(box or "").split(), name]), entry
    assert [way for way, _ in entry[1]] == [way for way, _ in figure], entry
    assert all(abs(a[1] - b[1]) < 0.07 for a, b in zip(figure, entry[1])), entry
    for page in (f"card-{name}.svg", f"key-{name}.svg"):
        assert Path("deck", page).read_bytes() == Path("plain", page).read_bytes(), page


def check_near_misses(plain, figures, rng, box):
    entries = [
        (
            rng.choice([name, f"Box {copy}: {name}", f"Bought {name} {copy}", f"Gift {copy}{name}"]),
            mismeasured(figure, rng),
        )
        for name, figure in list(figures.items())[:30] for copy in range(2)
    ]
    rng.shuffle(entries)
    listing = check_run(plain, figures, entries, 18, box, rng)
    assert sum(line.startswith("skipped") for line in listing) >= 3


def check_odd_boxes():
    """The last is about the longest argument that Linux passes on."""
    long = "#: " + "N 1, " * 26_000 + "end"
    for box, listed in [("#3", "#3"), (b"Caf\xe9", "Caf\ufffd"), (long, long)]:
        Path("odd").write_text("")
        run("boxed", "--series 18 --first 8 -n 1", "odd", box)
        listing = run("boxed", "--series 8 --first 3 -n 1", "odd")
        assert listing[0] == f"skipped 8-003: on the shelf as {listed} 18-008", listing[0][:80]


def check_runs_add_up():
    Path("twelve").touch()
    Path("sixes").touch()
    assert run("a", "-n 12", "twelve") == run("b", "-n 6", "sixes") + run("b", "-n 6", "sixes")
    assert Path("twelve").read_bytes() == Path("sixes").read_bytes()


def check_a_line_counts_at_once():
    """These two cards differ by less than the limit. Such pairs in one series are rare."""
    Path("own").touch()
    listing = run("long", "--series 2 --first 124 -n 149", "own")
    assert [line for line in listing if "skipped" in line] == ["skipped 2-272: on the shelf as 2-124"]


def check_pipes_and_devices_are_refused():
    """Nothing writes to it a second time, so a run that read it again would never end."""
    os.mkfifo("pipe")
    process = start_run("piped", shelf="pipe")
    Path("pipe").write_text("# Bought cards\n")
    code, listing, messages = finish_run(process, timeout=60)
    assert (code, listing) == (1, []) and "it's a pipe" in messages, messages
    code, _, messages = finish_run(start_run("piped", shelf=os.devnull))
    assert code == 1 and "or a device" in messages, messages
    assert os.listdir("piped") == ["set-80mm.svg"]


def seconds(options, shelf=None):
    before = resource.getrusage(resource.RUSAGE_CHILDREN).ru_utime
    assert len(run("timed", options, shelf)) == 12
    return resource.getrusage(resource.RUSAGE_CHILDREN).ru_utime - before


def check_speed(figures, rng):
    """The slowest lines have a card's own corners, so that their lengths have to be compared."""
    lines, firsts = [], list(figures.values())[:12]
    while len(lines) < 2000:
        figure = rng.choice(firsts)
        walk = mismeasured(figure, rng)
        if misfit(figure, walk) > 0.02:
            lines.append(written(f"Box 2: birds, mostly 9-{len(lines):03}", walk))
    extras = []
    for _ in range(3):
        Path("large").write_text("".join(lines))
        extras.append(seconds("", "large") - seconds(""))
        if extras[-1] < 1:
            return
    raise AssertionError(f"2,000 lines added {extras} seconds")


def main():
    plain = run("plain", "-n 50")
    figures = {f"1-{number:03}": walk_on(f"plain/card-1-{number:03}.svg") for number in range(1, 51)}
    rng = random.Random(1)
    for box in [None, "  Box 2:  birds, (mostly) "]:
        check_near_misses(plain, figures, rng, box)
    check_odd_boxes()
    check_runs_add_up()
    check_a_line_counts_at_once()
    check_pipes_and_devices_are_refused()
    check_speed(figures, rng)


main()
