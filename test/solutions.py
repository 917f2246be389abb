#!/usr/bin/env python3
"""Solves saved cards from their SVG files alone, and checks that no solution tells more than the key.

It shares nothing with the program's solver, and works in floating point.

Usage: PROGRAM=path solutions.py [COUNT], where COUNT is how many cards to take from each series.
"""
import cmath
import math
import sys

sys.dont_write_bytecode = True
from pages import TOLERANCE, count_clues, polygons, sides
from program import run

NEAR = 2 * TOLERANCE
DIRECTIONS = [cmath.rect(1, eighths * math.pi / 4) for eighths in range(8)]
# One in the middle of each eighth of a turn, so that none lies along an edge.
PROBES = [cmath.rect(0.5, (eighths + 0.5) * math.pi / 4) for eighths in range(8)]


def triangle(leg):
    return [0, leg, leg * 1j]


# The shape of each piece, in page units.
PIECES = [triangle(80)] * 2 + [triangle(40 * math.sqrt(2))] + [triangle(40)] * 2
PIECES += [[0, 40, 40 + 40j, 40j], [0, 40, 80 + 40j, 40 + 40j]]


def covers(polygon, point):
    """Counts the sides that a ray from the point crosses."""
    return sum(
        (a.imag > point.imag) != (b.imag > point.imag)
        and point.real < a.real + (point.imag - a.imag) / (b.imag - a.imag) * (b.real - a.real)
        for a, b in sides(polygon)
    ) % 2 == 1


def ways_to_lay(shape):
    """The shape on either face and at every turn, with any one of its corners at the origin."""
    ways = {}
    # Both faces go the same way round as a saved polygon, which is how count_clues takes them.
    for face in (shape[::-1], [point.conjugate() for point in shape]):
        for turn in DIRECTIONS:
            for corner in face:
                way = [(point - corner) * turn for point in face]
                ways[frozenset((round(point.real), round(point.imag)) for point in way)] = way
    return list(ways.values())


# For each piece and each probe, the ways to lay the piece over that probe.
WAYS = [{probe: [way for way in ways_to_lay(shape) if covers(way, probe)] for probe in PROBES} for shape in PIECES]


def extents(points):
    """Where a piece or a side begins and ends, in four directions."""
    reaches = [[(point / direction).real for point in points] for direction in DIRECTIONS[:4]]
    return [(min(reach), max(reach)) for reach in reaches]


def overlap(one, other):
    return all(a[0] + NEAR < b[1] and b[0] + NEAR < a[1] for a, b in zip(one, other))


def rightward(point):
    """The slight tilt puts the corners of an upright side in order."""
    return point.real + 0.1 * point.imag


def first_bare_spot(silhouette, laid, done):
    """The leftmost corner that has bare silhouette beside it, and a probe that lands there."""
    for corner in sorted((point for point in sum(laid, silhouette) if rightward(point) > done), key=rightward):
        for probe in PROBES:
            if not any(covers(piece, corner + probe) for piece in laid) and covers(silhouette, corner + probe):
                return corner, probe


def solutions(silhouette, obstacles, laid=(), left=tuple(range(7)), done=-math.inf):
    """`obstacles` has the extents of the silhouette's sides, and of the pieces that are laid.

    All that's to the left of `done` is covered already.
    """
    if not left:
        yield laid
        return
    corner, probe = first_bare_spot(silhouette, laid, done)
    for index in left:
        if index - 1 in left and PIECES[index - 1] == PIECES[index]:
            continue
        for way in WAYS[index][probe]:
            piece = [corner + point for point in way]
            room = extents(piece)
            if not any(overlap(room, obstacle) for obstacle in obstacles):
                rest = tuple(each for each in left if each != index)
                yield from solutions(silhouette, [*obstacles, room], (*laid, piece), rest, rightward(corner) - NEAR)


def telling(silhouette, pieces):
    """More clues tell more, and on a tie, more edges do."""
    edges, corners = count_clues(silhouette, pieces)
    return edges + corners, edges


def check_key(card, key):
    [silhouette] = polygons(card).values()
    shown = telling(silhouette, list(polygons(key).values()))
    walls = [extents(side) for side in sides(silhouette)]
    best = max(telling(silhouette, pieces) for pieces in solutions(silhouette, walls))
    assert shown == best, f"{key}: its clues and edges are {shown}, but the best are {best}"


def main():
    count = int(sys.argv[1]) if len(sys.argv) > 1 else 30
    for series in (1, 2):
        run("solved", f"--series {series} -n {count}")
        for number in range(1, count + 1):
            check_key(f"solved/card-{series}-{number:03}.svg", f"solved/key-{series}-{number:03}.svg")


main()
