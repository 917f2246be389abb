"""Reads the saved SVG pages back, and measures their shapes in floating point."""
import xml.etree.ElementTree as xml

TOLERANCE = 0.05  # Page units. Coordinates are rounded to 0.01, and a short edge is 40 long.
SVG = "{http://www.w3.org/2000/svg}"


def polygons(path):
    """Each polygon's corners, as complex numbers, by its color."""
    found = list(xml.parse(path).iter(SVG + "polygon"))
    by_color = {
        each.get("fill"): [complex(*map(float, pair.split(","))) for pair in each.get("points").split()]
        for each in found
    }
    assert len(by_color) == len(found), f"{path}: a color is used twice"
    return by_color


def captions(path):
    return [each.text for each in xml.parse(path).iter(SVG + "text")]


def sides(polygon):
    return list(zip(polygon, polygon[1:] + polygon[:1]))


def relative(point, side):
    """The point as seen from a side: real is along it, and imaginary is off it."""
    start, end = side
    return (point - start) * abs(end - start) / (end - start)


def shared_length(side, other):
    a, b = (relative(point, side) for point in other)
    if max(abs(a.imag), abs(b.imag)) > 4 * TOLERANCE:
        return 0
    return max(0, min(abs(side[1] - side[0]), max(a.real, b.real)) - max(0, min(a.real, b.real)))


def area(polygon):
    return abs(sum((start.conjugate() * end).imag for start, end in sides(polygon))) / 2


def corners(polygon):
    """Each corner, with unit steps along the sides that come before and after it."""
    return [
        (at, (before - at) / abs(before - at), (after - at) / abs(after - at))
        for (before, at), (_, after) in sides(sides(polygon))
    ]


def count_clues(silhouette, pieces):
    """The exposed edges and corners, as README.md defines them."""
    edges = sum(
        all(shared_length(side, theirs) < TOLERANCE
            for other in pieces if other is not piece for theirs in sides(other))
        for piece in pieces for side in sides(piece)
    )
    shown = sum(
        any(all(abs(a - b) < TOLERANCE for a, b in zip(corner, theirs)) for theirs in corners(silhouette))
        for piece in pieces for corner in corners(piece)
    )
    return edges, shown
