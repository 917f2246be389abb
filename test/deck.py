#!/usr/bin/env python3
"""Has the built program make a deck, and checks the rules from its SVG files alone.

Usage: PROGRAM=path deck.py [COUNT]
"""
import itertools
import math
import os
import re
import subprocess
import sys
import xml.etree.ElementTree as xml

TOLERANCE = 0.05  # Page units. Coordinates are rounded to 0.01, and a short edge is 40 long.
SVG = "{http://www.w3.org/2000/svg}"


def polygons(path):
    """Each polygon's corners, as complex numbers, by its color."""
    found = list(xml.parse(path).iter(SVG + "polygon"))
    by_color = {
        each.get("fill"): [complex(*map(float, pair.split(","))) for pair in each.get("points").split()]
        for each in found
    }
    assert len(by_color) == len(found), f"{path}: a color is used twice"
    return by_color


def captions(path):
    return [each.text for each in xml.parse(path).iter(SVG + "text")]


def sides(polygon):
    return list(zip(polygon, polygon[1:] + polygon[:1]))


def perimeter(polygon):
    return sum(abs(end - start) for start, end in sides(polygon))


def relative(point, side):
    """The point as seen from a side: real is along it, and imaginary is off it."""
    start, end = side
    return (point - start) * abs(end - start) / (end - start)


def shared_length(side, other):
    a, b = (relative(point, side) for point in other)
    if max(abs(a.imag), abs(b.imag)) > 4 * TOLERANCE:
        return 0
    return max(0, min(abs(side[1] - side[0]), max(a.real, b.real)) - max(0, min(a.real, b.real)))


def seam_length(one, other):
    return sum(shared_length(a, b) for a in sides(one) for b in sides(other))


def is_outside(one, other):
    """Whether `other` lies wholly beyond one of the sides of `one`."""
    center = sum(one) / len(one)
    return any(
        all(relative(point, side).imag * math.copysign(1, relative(center, side).imag) < 4 * TOLERANCE
            for point in other)
        for side in sides(one)
    )


def is_congruent(one, other):
    if len(one) != len(other) or abs(perimeter(one) - perimeter(other)) > 1:
        return False
    target = [relative(point, sides(one)[0]) for point in one]
    for face in (other, [point.conjugate() for point in reversed(other)]):
        for start, side in enumerate(sides(face)):
            laid = [relative(point, side) for point in face[start:] + face[:start]]
            if all(abs(a - b) < 0.5 for a, b in zip(target, laid)):
                return True
    return False


def check_card(name, silhouette, key, cut_out):
    assert key.keys() == cut_out.keys(), f"{name}: it doesn't use each piece once"
    for color, piece in key.items():
        assert is_congruent(piece, cut_out[color]), f"{name}: a piece doesn't match the set"

    pieces = list(key.values())
    pairs = list(itertools.combinations(pieces, 2))
    assert all(is_outside(a, b) or is_outside(b, a) for a, b in pairs), f"{name}: pieces overlap"

    reached = pieces[:1]
    for piece in reached:
        reached += [other for other in pieces if other not in reached and seam_length(piece, other) > 1]
    assert len(reached) == 7, f"{name}: it hangs by a point"

    # The outline lies along the pieces' edges, and is just what's left of them without the seams.
    border = sum(map(perimeter, pieces)) - 2 * sum(seam_length(a, b) for a, b in pairs)
    traced = sum(seam_length(silhouette, piece) for piece in pieces)
    assert abs(perimeter(silhouette) - border) < 1 and abs(traced - border) < 1, f"{name}: wrong outline"
    for side, following in sides(sides(silhouette)):
        assert abs(relative(following[1], side).imag) > 1, f"{name}: a corner marks a seam"


def corners(polygon):
    """Each corner, with unit steps along the sides that come before and after it."""
    return [
        (at, (before - at) / abs(before - at), (after - at) / abs(after - at))
        for (before, at), (_, after) in sides(sides(polygon))
    ]


def count_clues(silhouette, pieces):
    """The exposed edges and corners, as README.md defines them."""
    edges = sum(
        all(shared_length(side, theirs) < TOLERANCE
            for other in pieces if other is not piece for theirs in sides(other))
        for piece in pieces for side in sides(piece)
    )
    shown = sum(
        any(all(abs(a - b) < TOLERANCE for a, b in zip(corner, theirs)) for theirs in corners(silhouette))
        for piece in pieces for corner in corners(piece)
    )
    return edges, shown


def grade_for(clues):
    return "easy" if clues >= 16 else "medium" if clues >= 13 else "hard" if clues >= 10 else "expert"


def with_noun(count, noun):
    return f"{count} {noun}" + ("" if count == 1 else "s")


def check_rating(line, card, key):
    """The list, the card and the key all give the grade and the counts of the pieces in the key."""
    [silhouette] = polygons(card).values()
    edges, shown = count_clues(silhouette, list(polygons(key).values()))
    grade = grade_for(edges + shown)
    name = os.path.basename(card)
    assert line == f"{name}  {grade:6}  exposed edges {edges:2}, corners {shown:2}", f"{card}: wrongly listed"

    series, number = map(int, re.findall(r"\d+", name))
    assert grade == ["easy", "medium", "hard", "expert"][(number - 1) % 4], f"{card}: it's out of turn"
    title = f"Series {series}, No. {number}"
    assert captions(card)[:2] == [title, grade.title()], f"{card}: wrong captions"
    note = (f"{grade.title()}: the outline shows {with_noun(edges, 'edge')} and "
            f"{with_noun(shown, 'corner')}, out of 23 of each.")
    assert captions(key)[:3] == [title, "Key", note], f"{key}: wrong captions"


def main():
    count = int(sys.argv[1]) if len(sys.argv) > 1 else 120
    listing = subprocess.check_output([os.environ["PROGRAM"], "deck", "-n", str(count)], text=True)
    names = [line.split()[0] for line in listing.splitlines()]
    assert len(names) == count and len(os.listdir("deck")) == 2 * count + 1

    cut_out = polygons("deck/set-80mm.svg")
    assert len(cut_out) == 7
    earlier = []
    for name, line in zip(names, listing.splitlines()):
        card, key = f"deck/{name}", f"deck/{name.replace('card', 'key')}"
        [silhouette] = polygons(card).values()
        check_card(name, silhouette, polygons(key), cut_out)
        check_rating(line, card, key)
        assert not any(is_congruent(silhouette, other) for other in earlier), f"{name}: it's a repeat"
        earlier.append(silhouette)


main()
