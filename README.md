# Silhouettes From Seven Pieces

This program makes new tangram puzzles for a library's puzzle table, whose regulars know all the old
cards. It joins the seven pieces edge to edge into new silhouettes, and grades each by how much its
outline gives away. It saves SVG files to print: a card for each puzzle, a key with the seams drawn,
and a matching set of pieces to cut out.

## Making cards
Run `stet build`, which writes the program to tmp/main. Then give the program a folder to save in. The
examples on this page run in order, and show each command after a `$`, with what it prints below it.

    $ tmp/main deck -n 3
    card-1-001.svg  easy    exposed edges 12, corners  7
    card-1-002.svg  medium  exposed edges  9, corners  5
    card-1-003.svg  hard    exposed edges  9, corners  4

The folder `deck` now holds those three cards, their keys (`key-1-001.svg` and so on) and the pieces
(`set-80mm.svg`). Print them at actual size, and the pieces cover each silhouette exactly.

A card is named by its series and its number, so 1-003 is the third card of series 1. A series always
has the same cards, and never repeats a figure, even turned or flipped. Two series often share
figures. So when the regulars want more, keep a [shelf](#keeping-a-shelf), or carry on with `--first`:

    $ tmp/main deck --first 4 --grade expert -n 2
    card-1-004.svg  expert  exposed edges  7, corners  2
    card-1-008.svg  expert  exposed edges  8, corners  3

To use pieces that you already have, give the side of their square as `--size`. Any size but the usual
80 mm goes in the files' names, so one folder can hold several. A page is 2.3 times the size across and
3 times down, so up to about 82 mm it fits A4 or Letter. Above that, a browser would shrink the page to
fit, and the pieces wouldn't match, so the run warns you:

    $ tmp/main deck --size 100 -n 1
    tangram: each page is 230 by 301 mm, too large for A4; print at actual size on larger paper
    card-1-001-100mm.svg  easy    exposed edges 12, corners  7

## Options and exit codes
The command is `tmp/main FOLDER`, with any of these options. An option that's given twice is refused,
even with the same value.

| Option              | What it does                                                          | Default   |
|---------------------|-----------------------------------------------------------------------|-----------|
| `-n N`, `--count N` | It saves this many cards.                                             | 12        |
| `--series N`        | It deals from this series, which is 0 or more.                        | 1         |
| `--first N`         | It starts at this card.                                               | 1         |
| `--grade NAME`      | It saves only cards of this grade, which keep their numbers.          | any grade |
| `--size MM`         | It draws for pieces that make a square of this many millimeters.      | 80        |
| `--shelf FILE`      | It skips the figures in this file, and adds the new cards to it.      | no shelf  |
| `--box TEXT`        | It says on the shelf which box the new cards go in. It needs a shelf. | no box    |
| `-h`, `--help`      | It prints the options, and saves nothing.                             |           |

| Code | What it means                                                                                   |
|------|-------------------------------------------------------------------------------------------------|
| 0    | Every card that you asked for was saved.                                                        |
| 1    | The run stopped, because a file couldn't be saved, the shelf changed or the series ran out. A pipe or a device as the shelf gives this too. The cards that were listed stay saved. |
| 2    | Nothing was saved, because an option was wrong, or the shelf couldn't be read or had a bad line. |
| 101  | The list couldn't be written, though the cards were saved, or else the program crashed.         |
| 141  | The list's reader went away, as `head` does, so the run stopped quietly.                        |

## Grades
The pieces have 23 edges and 23 corners. An edge is exposed if no other piece lies along it, and a
corner is exposed if it's also a corner of the outline, with the same angle. Each is one clue.

A silhouette often has several solutions, which are all the ways to cover it exactly with the seven
pieces, either side up. It's rated by the most telling, which has the most clues, or on a tie the most
exposed edges. That's the one that its key shows. About a quarter of the cards get each grade.

| Grade  | Clues       |
|--------|-------------|
| easy   | 16 or more  |
| medium | 14 or 15    |
| hard   | 12 or 13    |
| expert | 11 or fewer |

## Keeping a shelf
A shelf is a text file of the cards that you have. A run skips the figures that are on it, and adds
each card that it saves, so the same command next month gives the next new cards. Start with an empty
file, since a missing one is refused, and leave it alone during a run.

    $ touch shelf.txt
    $ tmp/main deck --shelf shelf.txt -n 3
    card-1-001.svg  easy    exposed edges 12, corners  7
    card-1-002.svg  medium  exposed edges  9, corners  5
    card-1-003.svg  hard    exposed edges  9, corners  4
    $ tmp/main deck --shelf shelf.txt -n 3
    card-1-004.svg  expert  exposed edges  7, corners  2
    card-1-005.svg  easy    exposed edges 12, corners  6
    card-1-006.svg  medium  exposed edges 10, corners  4

Each line of the shelf has a name and a *walk*, which gives the direction and the length of each side
of the silhouette. A figure is on the shelf if, turned or flipped, it has the same corners as some
line's walk, and each side's share of the way round is within 0.02 of the walk's. Names and units don't
matter.

### Saying which box a card went in
Give `--box` what's written on the lid. Each line that the run adds then begins with it:

    $ tmp/main deck --shelf shelf.txt --box "Blue box" -n 1
    card-1-007.svg  hard    exposed edges  8, corners  4
    $ tail -n 1 shelf.txt
    Blue box 1-007: NW 23.4, N 40.0, NW 56.6, SW 56.6, S 40.0, SW 23.4, E 113.1

When a later run skips that figure, it tells you where to fetch the card:

    $ tmp/main deck --shelf shelf.txt --series 2 --first 18 -n 2
    card-2-018.svg  easy    exposed edges 11, corners  5
    skipped 2-019: on the shelf as Blue box 1-007
    card-2-020.svg  expert  exposed edges  8, corners  3

A skipped card doesn't count toward `-n`, and the others keep their numbers. The skip isn't listed if
the figure is on the shelf under a name whose last word is the card's own, as `Blue box 1-007` is for
card 1-007.

### Entering a bought card
Lay the card with any side running across, and call the top N. Start at any corner and go either way
round, measuring each side with a ruler, in any unit. Add a line with a name, a colon and the steps:

    $ echo "Old barn: NE 28, N 40, NW 57, SW 57, S 40, SW 28, E 80" >> shelf.txt
    $ tmp/main deck --shelf shelf.txt -n 1
    skipped 1-008: on the shelf as Old barn
    card-1-009.svg  easy    exposed edges 12, corners  6

Each step is N, NE, E, SE, S, SW, W or NW, a space and a length, such as 12 or 28.3. The walk has to
end within 2% of its whole length from its start. If a line is bad, the run gives its number and saves
nothing. Blank lines are ignored, and so are comments, which begin with `#`.

### Entering a deck that's already printed
There's no need to measure it. Run the command that made it again, with the shelf and a spare folder.
This enters cards 1 and 2 of series 5:

    $ tmp/main spare --series 5 -n 2 --shelf shelf.txt
    card-5-001.svg  easy    exposed edges 11, corners  5
    card-5-002.svg  medium  exposed edges  9, corners  6

Then look at the end of the list. If some of those figures were on the shelf already, the run has gone
on past your last card to make up the count. Print those extra cards from `spare`, or delete their
lines from the end of shelf.txt.

### Rare cases
**A name that begins with `#` needs a backslash.** A line that begins `#12 House:` is a comment, so its
figure can be dealt. Write `\#12 House:`, and the card is listed as `#12 House`. A run adds the
backslash itself for a box that begins with `#`.

**A box's text loses only its extra spaces.** It keeps its capitals, digits, accents and punctuation.
It's refused if it's blank, or if it has a colon and then the steps of a walk, which would look like two
lines run together.

**You can paste lines in, or join two shelves end to end.** A line ends at a line feed, a carriage
return, the two together, or any of Unicode's other line breaks, which are U+000B, U+000C, U+0085,
U+2028 and U+2029. A file may mix them. Within a line, a tab, a no-break space, any other kind of space
or a byte order mark counts as a space, and a name is listed with plain ones. So a byte order mark
doesn't end a line, even a comment. Before you join two shelves, see that the first one's last line has
its line end, or it will run into the second's first.

**A run stops if an editor or another run changes its shelf.** It leaves the file as it is, and saves,
shelves and lists no more cards. It says that the shelf "changed during the run, so cards already
listed may be missing from it". A card that was being saved just then may stay in the folder, unlisted.
Saving the same bytes isn't a change.

**Two kinds of edit go unnoticed.** An old copy that's saved after a run's last card loses the run's
lines, so open the shelf afresh after each run. And an editor's save is lost if it lands in the instant
between the run's last look at the shelf and its replacing the file.

## Limits
- A run waits silently while it deals the series' earlier cards again. Reaching card 1,000 has taken
  150 seconds, and later cards come more slowly. Another `--series`, with the same shelf, avoids the
  wait.
- A figure that's only close to a shelved one is skipped too, as 1275-011 is for 1196-003.
- A wrong compass point on a very short side can pass the 2% check, and that figure can then be dealt.
- A deck that was printed with `--grade` before the grades changed has to be entered by its cards'
  numbers, as with `--first 20 -n 1`, since its old command now picks other cards.
- After a disk fault, the last card may be saved and shelved, but not listed.
- On a FAT or exFAT stick, a power cut can lose the shelf.
- A shelf behind a link that's in the cards' folder, and leads out of it, is refused.

## What's proved, and what's only tested
The program works in exact coordinates of the form a + b√2, and these rules are proved of it:
- **The pieces.** Every figure has each of the seven once, each with its traditional lengths and
  angles, and no point lies inside two of them.
- **The joins.** Each piece after the first lies against an earlier one along a stretch of edge, so
  no figure hangs together by only a point.
- **The seams.** Wherever two edges face each other at more than a point, the whole seam is found,
  and no side of the outline runs along it.
- **The outline.** It's one closed loop, which has all of the pieces' edges but for the seams, and
  nothing else. At each corner it really turns, and neither runs straight on nor doubles back. Sides
  that aren't neighbors stay at least a quarter of a small triangle's short edge apart.
- **No repeats.** A series never deals an outline that's an earlier one moved, flipped or turned by
  any multiple of 45 degrees. Only such copies are taken for repeats.
- **The grades.** A card's silhouette, its counts and the way up that it stands all come from its own
  figure. A figure with more clues never gets a harder grade.
- **The keys.** No solution that the program finds is more telling than a card's key. If none beats
  the way that the pieces were first laid, that's the key. Any other key is checked, on every card, to
  have just the same outline.
- **A run.** It saves cards from one series, in order, and none twice. Each has the grade that was
  asked for, and doesn't come before `--first`. A card's key is saved first, then its puzzle side, and
  only then is it listed. A run that ends without an error has saved as many cards as were asked for,
  and no save failed.
- **The shelf.** A figure matches a line just when, turned or flipped, it has the same corners as the
  line's walk, and each side's share of the way round is within 0.02 of the walk's. No card is saved
  that matches a line that the run read when it began. A card goes on the shelf only once it's saved,
  and is listed as saved only after that.
- **A changed shelf.** Before a card is saved or listed as skipped, the shelf is read again, and the run
  goes on only if it holds just the bytes that were read and added. A line is added only by a library
  call that's told to expect those bytes, and to keep them at the start of the file.
- **Silent skips.** A card counts as being on the shelf under its own name just when that's the last
  word of a matching line's name.
- **The comparisons.** Those that fit pieces together are exact, in all eight directions.

Overlaps, joins, holes, slits, necks and repeats are checked on every figure as it's made, and one
that fails is dropped. What's proved is that those checks let nothing bad through, and that no figure
gets around them. The proofs don't say that the search finds anything, or that it never crashes. That
coordinates stay in range, and that an outline has no loose ends, is checked as the program runs.

The rules above rely on the following, which is only tested:
- The clues are counted rightly, and every solution of a silhouette is found.
- The pages are drawn rightly. The proofs stop where exact coordinates become floating point.
- The options and the shelf's lines, with any line ends and spaces, are read rightly and handed to the
  run, and the run gives the right exit code and message.
- The file that's checked is the shelf that was named, and the right line is written to it, with its box.
- The library call leaves a changed shelf alone. That's tried with a change, and with a second run,
  before each of a run's file operations. It misses an editor's save in the last instant.

These are only tested too:
- `--series` picks the series, and a series and number always give the same card.
- A run skips only what's on the shelf. It lists each skip that isn't silent, with the name of the
  first line that matches, and so with the right box.
- The card, the key and the set match in size and print at the size that's asked for, each figure
  fits inside its border, and the puzzle side has nothing but the one shape and its captions.
- The grades and counts, as listed and as printed, are those of the pieces in the key.
- A silhouette gets the same grade and counts however it's laid, turned or flipped, and wherever along
  their edges its pieces meet.
- The search finds figures of every grade. Series 1 keeps its first 120 silhouettes, and series 0 its
  first 32, each in its place on the page.
- A run that's stopped by a failed save or a power cut leaves each card, key and set whole, and no
  card without its key. One whose series runs out says so, and keeps the earlier cards. That's tried
  with one search for each card, in place of 500.
- An option that's given twice is refused, and saving a shelf's own bytes over it never stops a run.
- A run warns just when its pages are too large for A4.
- Two runs never save different pages under one name.
- A card's line on the shelf walks its silhouette as the card shows it, and counts at once. A card and
  its key are the same with or without a shelf.
- A box changes no card, key or file's name. Whatever punctuation it has, its lines are read back
  under its own words.
- A full disk, a disk fault or a power cut at any step leaves the shelf's old bytes and whole new
  lines, with one for each card that was listed.

`stet prove --thorough` checks the proofs, and `stet test --thorough --scripts` runs the tests. Those in
src/runs/ run the whole command on a simulated machine, and the scripts run the built program.
test/deck.py rechecks the geometry and the grades from the saved SVG files alone, on 160 cards of
three series. test/solutions.py solves 60 saved cards with a solver of its own, and checks that each
key is the most telling. slow/thousand.sh runs each on a thousand cards, in about ten minutes.
test/shelf.py checks the skips against a plain model, on walks that are mismeasured by about the limit,
with and without a box, and with any line ends and spaces. It also times a shelf of 2,000 lines.
