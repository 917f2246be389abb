#!/usr/bin/env python3
"""Has the built program make several decks, and checks the rules from their SVG files alone.

Usage: PROGRAM=path deck.py [COUNT], where COUNT is the size of the first deck, from 120 up.
"""
import hashlib
import itertools
import math
import os
import re
import sys
import xml.etree.ElementTree as xml

sys.dont_write_bytecode = True
from pages import SVG, TOLERANCE, area, captions, count_clues, polygons, relative, shared_length, sides
from program import finish_run, run, start_run

CLEARANCE = 10  # A quarter of a short edge.


def perimeter(polygon):
    return sum(abs(end - start) for start, end in sides(polygon))


def seam_length(one, other):
    return sum(shared_length(a, b) for a in sides(one) for b in sides(other))


def distance(point, side):
    seen = relative(point, side)
    return abs(seen - min(max(seen.real, 0), abs(side[1] - side[0])))


def gap(side, other):
    """The shortest distance between two sides."""
    def straddles(one, line):
        return relative(one[0], line).imag * relative(one[1], line).imag < -TOLERANCE

    if straddles(side, other) and straddles(other, side):
        return 0
    return min(distance(point, far) for near, far in ((side, other), (other, side)) for point in near)


def is_outside(one, other):
    """Whether `other` lies wholly beyond one of the sides of `one`."""
    center = sum(one) / len(one)
    return any(
        all(relative(point, side).imag * math.copysign(1, relative(center, side).imag) < 4 * TOLERANCE
            for point in other)
        for side in sides(one)
    )


def is_congruent(one, other):
    if len(one) != len(other) or abs(perimeter(one) - perimeter(other)) > 1:
        return False
    target = [relative(point, sides(one)[0]) for point in one]
    for face in (other, [point.conjugate() for point in reversed(other)]):
        for start, side in enumerate(sides(face)):
            laid = [relative(point, side) for point in face[start:] + face[:start]]
            if all(abs(a - b) < 0.5 for a, b in zip(target, laid)):
                return True
    return False


def check_card(name, silhouette, key, cut_out):
    assert key.keys() == cut_out.keys(), f"{name}: it doesn't use each piece once"
    for color, piece in key.items():
        assert is_congruent(piece, cut_out[color]), f"{name}: a piece doesn't match the set"

    pieces = list(key.values())
    pairs = list(itertools.combinations(pieces, 2))
    assert all(is_outside(a, b) or is_outside(b, a) for a, b in pairs), f"{name}: pieces overlap"

    reached = pieces[:1]
    for piece in reached:
        reached += [other for other in pieces if other not in reached and seam_length(piece, other) > 1]
    assert len(reached) == 7, f"{name}: it hangs by a point"

    # The outline lies along the pieces' edges, and is just what's left of them without the seams.
    border = sum(map(perimeter, pieces)) - 2 * sum(seam_length(a, b) for a, b in pairs)
    traced = sum(seam_length(silhouette, piece) for piece in pieces)
    assert abs(perimeter(silhouette) - border) < 1 and abs(traced - border) < 1, f"{name}: wrong outline"
    for side, following in sides(sides(silhouette)):
        assert abs(relative(following[1], side).imag) > 1, f"{name}: a corner marks a seam"


def check_outline(name, silhouette):
    assert len(silhouette) >= 7, f"{name}: it's as plain as a convex classic"
    for a, b in itertools.combinations(range(len(silhouette)), 2):
        if 2 <= b - a <= len(silhouette) - 2:
            width = gap(sides(silhouette)[a], sides(silhouette)[b])
            assert width > CLEARANCE - TOLERANCE, f"{name}: it has a slit or a narrow neck"


def check_page(path, size):
    """The shapes stay inside the border and between the captions, and print at the right size."""
    page = xml.parse(path).getroot()
    left, top, width, height = map(float, page.get("viewBox").split())
    border = {name: float(page.find(SVG + "rect").get(name)) for name in ("x", "y", "width", "height")}
    assert left < border["x"] and border["x"] + border["width"] < left + width, f"{path}: it's cut off"
    assert top < border["y"] and border["y"] + border["height"] < top + height, f"{path}: it's cut off"
    upper_rule, lower_rule = map(float, re.findall(r"M\S+ (\S+?)H", page.find(SVG + "path").get("d")))
    assert border["y"] < upper_rule < lower_rule < border["y"] + border["height"], f"{path}: wrong rules"

    shapes = polygons(path).values()
    for point in itertools.chain(*shapes):
        assert border["x"] < point.real < border["x"] + border["width"], f"{path}: it crosses the border"
        assert upper_rule < point.imag < lower_rule, f"{path}: it runs into the captions"

    for attribute, units in (("width", width), ("height", height)):
        scale = float(page.get(attribute).removesuffix("mm")) / units
        assert abs(math.sqrt(sum(map(area, shapes))) * scale / size - 1) < 0.001, f"{path}: wrong scale"
    assert f" {size} mm. " in captions(path)[-1], f"{path}: it names the wrong size"


def warning_for(path):
    """What a run that saved this page should have said about its size."""
    page = xml.parse(path).getroot()
    width, height = (math.ceil(float(page.get(name).removesuffix("mm"))) for name in ("width", "height"))
    if width <= 190 and height <= 277:
        return ""
    return (f"tangram: each page is {width} by {height} mm, too large for A4; "
            "print at actual size on larger paper\n")


def check_nothing_else_shows(card):
    """A puzzle side has its frame, its captions and one plain shape."""
    page = xml.parse(card).getroot()
    drawn = [each.tag.removeprefix(SVG) for each in page.iter() if each.tag != SVG + "text"]
    assert drawn == ["svg", "title", "rect", "path", "polygon"], f"{card}: something else is drawn"
    assert page.find(SVG + "polygon").keys() == ["points", "fill"], f"{card}: the shape isn't plain"


def grade_for(clues):
    return "easy" if clues >= 16 else "medium" if clues >= 14 else "hard" if clues >= 12 else "expert"


def with_noun(count, noun):
    return f"{count} {noun}" + ("" if count == 1 else "s")


def check_rating(line, card, key):
    """The list, the card and the key all give the grade and the counts of the pieces in the key."""
    [silhouette] = polygons(card).values()
    edges, shown = count_clues(silhouette, list(polygons(key).values()))
    grade = grade_for(edges + shown)
    name = os.path.basename(card)
    assert line == f"{name}  {grade:6}  exposed edges {edges:2}, corners {shown:2}", f"{card}: wrongly listed"

    series, number = map(int, re.findall(r"\d+", name)[:2])
    title = f"Series {series}, No. {number}"
    assert captions(card)[:2] == [title, grade.title()], f"{card}: wrong captions"
    note = (f"{grade.title()}: the outline shows {with_noun(edges, 'edge')} and "
            f"{with_noun(shown, 'corner')}, out of 23 of each.")
    assert captions(key)[:3] == [title, "Key", note], f"{key}: wrong captions"


def check_deck(folder, series, numbers, size=80, options=""):
    """Makes a deck that should have the cards with these numbers, and returns their silhouettes."""
    code, listing, messages = finish_run(start_run(folder, f"-n {len(numbers)} {options}"))
    assert code == 0, messages
    suffix = "" if size == 80 else f"-{size}mm"
    cards = [f"{folder}/card-{series}-{number:03}{suffix}.svg" for number in numbers]
    keys = [f"{folder}/key-{series}-{number:03}{suffix}.svg" for number in numbers]
    cut_out = f"{folder}/set-{size}mm.svg"
    saved = [f"{folder}/{name}" for name in os.listdir(folder)]
    assert len(listing) == len(numbers) and sorted(saved) == sorted(cards + keys + [cut_out])

    for path in saved:
        check_page(path, size)
        assert messages == warning_for(path), f"{path}: wrong warning: {messages}"
    assert len(polygons(cut_out)) == 7

    silhouettes = {}
    for line, card, key in zip(listing, cards, keys):
        [silhouette] = polygons(card).values()
        check_card(card, silhouette, polygons(key), polygons(cut_out))
        check_outline(card, silhouette)
        check_nothing_else_shows(card)
        check_rating(line, card, key)
        silhouettes[card] = silhouette
    return silhouettes


def check_no_repeats(silhouettes):
    for (earlier, one), (later, other) in itertools.combinations(silhouettes.items(), 2):
        assert not is_congruent(one, other), f"{later}: it repeats {earlier}"


def check_series_is_unchanged(silhouettes, printed):
    """If a new version dealt other cards, --first could repeat those that are printed already."""
    digest = hashlib.sha256(repr(list(silhouettes.values())[:120]).encode()).hexdigest()
    assert digest.startswith(printed), "a series no longer has the same cards"


def main():
    count = int(sys.argv[1]) if len(sys.argv) > 1 else 120
    assert count >= 120
    silhouettes = check_deck("deck", 1, range(1, count + 1))
    check_no_repeats(silhouettes)
    check_series_is_unchanged(silhouettes, "87b29de46759a94f")

    # A series that's carried on in a later run, at another size.
    silhouettes = check_deck("small", 0, range(1, 17), 20, "--series 0 --size 20")
    silhouettes |= check_deck("large", 0, range(17, 33), 1000, "--series 0 --size 1000 --first 17")
    check_no_repeats(silhouettes)
    check_series_is_unchanged(silhouettes, "98253e3ace66ee7f")

    # --grade picks out just the cards that the whole series lists with that grade.
    last = 2**63 - 1
    whole = run("whole", f"--series {last} -n 44")
    experts = [number for number, line in enumerate(whole, 1) if number >= 5 and "expert" in line]
    assert len(experts) == 8
    options = f"--series {last} --grade expert --first 5"
    check_no_repeats(check_deck("experts", last, experts, 80, options))


main()
