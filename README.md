# Silhouettes From Seven Pieces

A tangram maker. It joins the seven pieces edge to edge into new silhouettes, grades each by how much
its outline gives away, and saves SVG cards, keys with the seams drawn, and a matching set to cut out.

## Running it
`stet build` writes the program to tmp/main.

    tmp/main deck                            # cards 1 to 12, three of each grade
    tmp/main deck --first 13 -n 8            # eight more, none of which repeats the first twelve
    tmp/main experts --grade expert -n 5     # only the hardest
    tmp/main small --series 2 --size 60      # another series, for pieces that make a 60 mm square

The first of those saves `card-1-001.svg`, `key-1-001.svg` and so on, with `set-80mm.svg`, in the
folder `deck`. It lists each card:

    card-1-001.svg  easy    exposed edges 12, corners  6
    card-1-002.svg  medium  exposed edges  9, corners  5

Print at actual size, and the pieces cover each silhouette exactly. At the usual 80 mm, a page fits
A4 or Letter. To use a set that you already have, give the side of its square as `--size`.

A series always has the same cards, and never repeats a figure, even turned or flipped. Two series
may share figures, so carry on with `--first` when the regulars want more. A thousand cards take
about 100 seconds, and later ones come more slowly.

## Grades
The pieces have 23 edges and 23 corners. An edge is exposed if no other piece lies along it, and a
corner is exposed if it's also a corner of the outline, with the same angle. Each is one clue.

| Grade  | Clues      |
|--------|------------|
| easy   | 16 or more |
| medium | 13 to 15   |
| hard   | 10 to 12   |
| expert | 9 or fewer |

## What's proved, and what's tested
Proved:
- Every figure has each of the seven pieces once, and no point lies inside two of them.
- Each piece after the first lies against an earlier one along a stretch of edge, so no figure hangs
  together by only a point.
- No side of an outline runs along a seam.
- Coordinates are numbers of the form a + b√2, and the comparison that fits pieces together is exact.
- A figure with more clues never gets a harder grade. Counting the clues is only tested.
- A series never deals a figure that it recognizes as an earlier one. That it recognizes every turn
  and reflection is only tested.

Only tested, against plain floating-point geometry and by reading the saved SVG files back:
- The pieces have their traditional shapes, and the card, the key and the set match in size.
- The outline covers just what the pieces do, and has no corner that only marks a seam.
- The search finds figures of every grade.

Each outline is checked for holes, slits and narrow necks as it's made. That check is only tested.
