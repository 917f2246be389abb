# Silhouettes From Seven Pieces

A tangram maker. It joins the seven pieces edge to edge into new silhouettes, grades each by how much
its outline gives away, and saves SVG cards, keys with the seams drawn, and a matching set to cut out.

## Running it
`stet build` writes the program to tmp/main.

    tmp/main deck                            # cards 1 to 12, in a mix of grades
    tmp/main deck --first 13 -n 8            # eight more, none of which repeats the first twelve
    tmp/main experts --grade expert -n 5     # only the hardest
    tmp/main small --series 2 --size 60      # another series, for pieces that make a 60 mm square

The first of those saves `card-1-001.svg`, `key-1-001.svg` and so on, with `set-80mm.svg`, in the
folder `deck`. It lists each card:

    card-1-001.svg  easy    exposed edges 12, corners  7
    card-1-002.svg  medium  exposed edges  9, corners  5

An option that's given twice is refused, even with the same value. The run saves nothing and exits
with 2. `-n` and `--count` are one option.

Print at actual size, and the pieces cover each silhouette exactly. To use a set that you already
have, give the side of its square as `--size`. Any size but the usual 80 mm goes in the names, as in
`card-2-001-60mm.svg`, so one folder can hold several.

A page is 2.3 times the size across, and 3 times down, so up to about 82 mm it fits A4 or Letter.
Above that, a browser would shrink the page to fit, and the pieces wouldn't match. So the run warns:

    tangram: each page is 230 by 301 mm, too large for A4; print at actual size on larger paper

A series always has the same cards, and never repeats a figure, even turned or flipped. Two series
often share figures, so keep a shelf, or carry on with `--first`, when the regulars want more. Either
deals the earlier cards again, without saving them. A thousand take about 100 seconds, and later ones
come more slowly.

## The shelf
A shelf is a text file of the cards that you have. A run skips the figures that are on it, and adds
each card that it saves, so the same command next month gives the next new cards.

    touch shelf.txt                          # an empty shelf, since a missing one is refused
    tmp/main deck --shelf shelf.txt

**Leave the shelf alone during a run.** If an editor or another run changes it, the run leaves it as it
is, and stops with 1 before it saves, shelves or lists another card:

    tangram: shelf.txt changed during the run, so cards already listed may be missing from it

A card that was being saved just then may stay in the folder, unlisted. Saving the same bytes isn't a
change. **An old copy that's saved after a run's last card goes unnoticed,** and loses the run's lines,
so open the shelf afresh after each run. And an editor's save is lost if it lands in the instant between
the run's last look at the shelf and its replacing the file.

A skipped card doesn't count toward `-n`, and the others keep their numbers. It's listed as below,
unless it's on the shelf under a name whose last word is its own, as in `1-007` or `Blue box 1-007`:

    skipped 2-019: on the shelf as 1-007

A figure is on the shelf if, turned or flipped, it has the same corners as some line's walk, and each
side's share of the way round is within 0.02 of the walk's. Names and units don't matter.

### Saying which box a card went in
Give `--box` what's written on the lid. Each line that the run adds then begins with it:

    tmp/main deck --shelf shelf.txt --box "Blue box"

    Blue box 1-007: NW 23.4, N 40.0, NW 56.6, SW 56.6, S 40.0, SW 23.4, E 113.1

So a later run tells you where to fetch the card:

    skipped 2-019: on the shelf as Blue box 1-007

The text keeps its capitals, digits, accents and punctuation, and loses only its extra spaces. If it
begins with `#`, its lines get a backslash in front, as in `\#3 1-007`, so that they aren't comments.
The run saves nothing and exits with 2 if there's no `--shelf`, if the text is blank, or if it has a
colon and then the steps of a walk, which would look like two lines run together.

### Entering a bought card
Lay the card with any side running across, and call the top N. Start at any corner and go either way
round, measuring each side with a ruler, in any unit. Add a line with a name, a colon and the steps:

    # Bought cards
    Old house: E 57, NW 12, N 20, NW 28, SW 28, S 20, SW 12

Each step is N, NE, E, SE, S, SW, W or NW, a space and a length, such as 12 or 28.3. The walk has to
end within 2% of its whole length from its start. Blank lines, and lines that begin with `#`, are
ignored. If a line is bad, the run names it, saves nothing and exits with 2.

So `#12 House: …` is a comment, and its figure can be dealt. **Put a backslash before a name that
begins with `#`.** This card is listed as `#12 House`:

    \#12 House: E 57, NW 12, N 20, NW 28, SW 28, S 20, SW 12

A line ends at a line feed, a carriage return, the two together, or any of Unicode's other line breaks:
U+000B, U+000C, U+0085, U+2028 and U+2029. A file may mix them. Within a line, a tab, a no-break space, any other
kind of space or a byte order mark counts as a space, and a name is listed with plain ones. So you can
paste lines in, or join two shelves end to end. Before you join them, see that the first one's last line
has its line end, or it will run into the second's first.

### Entering a deck that's already printed
There's no need to measure it. Run the command that made it again, with the shelf and a spare folder.
For cards 1 to 20 of series 2:

    tmp/main spare --series 2 -n 20 --shelf shelf.txt

Then look at the end of the list. If some of those figures were on the shelf already, the run has gone
on past card 20 to make up the count. Print those extra cards from `spare`, or delete their lines from
the end of shelf.txt.

## Grades
The pieces have 23 edges and 23 corners. An edge is exposed if no other piece lies along it, and a
corner is exposed if it's also a corner of the outline, with the same angle. Each is one clue.

A silhouette often has several solutions, which are all the ways to cover it exactly with the seven
pieces, either side up. It's rated by the most telling, which has the most clues, or on a tie the most
exposed edges. That's the one that its key shows. About a quarter of the cards get each grade.

| Grade  | Clues       |
|--------|-------------|
| easy   | 16 or more  |
| medium | 14 or 15    |
| hard   | 12 or 13    |
| expert | 11 or fewer |

## What's proved, and what's tested
Proved, in exact coordinates of the form a + b√2:
- **The pieces.** Every figure has each of the seven once, each with its traditional lengths and
  angles, and no point lies inside two of them.
- **The joins.** Each piece after the first lies against an earlier one along a stretch of edge, so
  no figure hangs together by only a point.
- **The seams.** Wherever two edges face each other at more than a point, the whole seam is found,
  and no side of the outline runs along it.
- **The outline.** It's one closed loop, which has all of the pieces' edges but for the seams, and
  nothing else. At each corner it really turns, and neither runs straight on nor doubles back. Sides
  that aren't neighbors stay at least a quarter of a small triangle's short edge apart.
- **No repeats.** A series never deals an outline that's an earlier one moved, flipped or turned by
  any multiple of 45 degrees. Only such copies are taken for repeats.
- **The grades.** A card's silhouette, its counts and the way up that it stands all come from its own
  figure. A figure with more clues never gets a harder grade.
- **The keys.** No solution that the program finds is more telling than a card's key. If none beats
  the way that the pieces were first laid, that's the key. Any other key is checked, on every card, to
  have just the same outline.
- **A run.** It saves cards from one series, in order, and none twice. Each has the grade that was
  asked for, and doesn't come before `--first`. A card's key is saved first, then its puzzle side, and
  only then is it listed. A run that ends without an error has saved as many cards as were asked for,
  and no save failed.
- **The shelf.** A figure matches a line just when, turned or flipped, it has the same corners as the
  line's walk, and each side's share of the way round is within 0.02 of the walk's. No card is saved
  that matches a line that the run read when it began. A card goes on the shelf only once it's saved,
  and is listed as saved only after that.
- **A changed shelf.** Before a card is saved or listed as skipped, the shelf is read again, and the run
  goes on only if it holds just the bytes that were read and added. A line is added only by a library
  call that's told to expect those bytes, and to keep them at the start of the file.
- **Silent skips.** A card counts as being on the shelf under its own name just when that's the last
  word of a matching line's name.
- **The comparisons** that fit pieces together are exact, in all eight directions.

Overlaps, joins, holes, slits, necks and repeats are checked on every figure as it's made, and one
that fails is dropped. What's proved is that those checks let nothing bad through, and that no figure
gets around them. The proofs don't say that the search finds anything, or that it never crashes. That
coordinates stay in range, and that an outline has no loose ends, is checked as the program runs.

The rules above rely on these jobs, which are only tested:
- Counting the clues, and finding every solution of a silhouette.
- Drawing the pages, since the proofs stop where exact coordinates become floating point.
- Reading the options and the shelf's lines, with any line ends and spaces, handing them to the run,
  and giving the exit code and the message.
- Checking the shelf that was named, and writing the right line to it, with its box.
- That the library call leaves a changed shelf alone. That's tried with a change, and with a second
  run, before each of a run's file operations. It misses an editor's save in the last instant.

These are only tested too:
- `--series` picks the series, and a series and number always give the same card.
- A run skips only what's on the shelf. It lists each skip that isn't silent, with the name of the
  first line that matches, and so with the right box.
- The card, the key and the set match in size and print at the size that's asked for, each figure
  fits inside its border, and the puzzle side has nothing but the one shape and its captions.
- The grades and counts, as listed and as printed, are those of the pieces in the key.
- A silhouette gets the same grade and counts however it's laid, turned or flipped, and wherever along
  their edges its pieces meet.
- The search finds figures of every grade. Series 1 keeps its first 120 silhouettes, and series 0 its
  first 32, each in its place on the page.
- A run that's stopped by a failed save or a power cut leaves each card, key and set whole, and no
  card without its key. One whose series runs out says so, and keeps the earlier cards. That's tried
  with one search for each card, in place of 500.
- An option that's given twice is refused, and saving a shelf's own bytes over it never stops a run.
- A run warns just when its pages are too large for A4.
- Two runs never save different pages under one name.
- A card's line on the shelf walks its silhouette as the card shows it, and counts at once. A card and
  its key are the same with or without a shelf.
- A box changes no card, key or file's name. Whatever punctuation it has, its lines are read back
  under its own words.
- A full disk, a disk fault or a power cut at any step leaves the shelf's old bytes and whole new
  lines, with one for each card that was listed.

test/deck.py rechecks the geometry and the grades from the saved SVG files alone, on 160 cards of
three series. test/solutions.py solves 60 saved cards with a solver of its own, and checks that each
key is the most telling. slow/thousand.sh runs each on a thousand cards, in about ten minutes.
test/shelf.py checks the skips against a plain model, on walks that are mismeasured by about the limit,
with and without a box, and with any line ends and spaces. It also times a shelf of 2,000 lines.
