# Notes

## Rules that must always hold
1. Every figure uses all seven pieces, each once.
2. No two pieces overlap.
3. A figure never hangs together by only a point.
4. No seam shows on the puzzle side.
5. I'm never dealt a figure that's just an earlier one of its series turned or flipped over.
6. The pieces that I cut out cover the silhouette exactly, in the way that its key shows.
7. The more edges and corners a figure gives away, the easier its grade.
8. A card's series and number always mean the same silhouette, under the same file name and in the
   same place on the page, since cards have been printed already.
9. The same silhouette, however it's turned or flipped, always gets the same grade and counts, and no
   solution of it gives away more than its key does.
10. I'm never dealt a figure that's on my shelf, however it's turned, flipped or scaled, and
    whichever line ends and spaces it was typed with.
11. Every card listed as saved is on the shelf, and no failed save or power cut loses or damages a
    line there, except that a power cut can lose a shelf that's on a FAT or exFAT stick.
12. A series and number give the same card, key and file names on every run, with or without a shelf
    or a box.
13. A run never adds a line to a shelf that changed since it last read or wrote it, except that an
    editor's save can be lost if it lands in the last instant, between the run's last look at the
    shelf and its replacing the file.

## Other rules
### Figures
- An edge is exposed if no other piece lies along any part of it. A corner is exposed if the outline
  turns there by the piece's own angle, along the piece's own two edges.
- A piece is laid against another so that two edges meet at their ends or at their middles. The
  search may then move the other piece, and any stretch of edge that's still shared counts as a join.
- A figure is dropped if it doesn't fit its card at full size, or has fewer than seven sides. That
  leaves out the square and the other convex classics.
- The search takes turns at four kinds of figure, from sprawling to compact. So the grades are mixed,
  but don't strictly take turns.
- Cards 1, 4, 7 and so on try to be symmetric, and settle for any figure if they can't.
- A symmetric figure stands upright if it fits that way. Any other stands on its widest footing.

### A run
- If a page is wider than 190 mm or taller than 277 mm, the run warns once on standard error, after it
  reads the shelf and before it makes the folder. The warning gives the size that the files state,
  rounded up to whole millimeters. The run goes on even if the warning can't be written.
- Saving replaces files of the same name, and leaves the rest of the folder alone.
- A series runs out when 500 searches in a row find no new figure for a card. The message names the
  card's number, and no grade.
- An option that's given twice is named by its long name, so `-n` is called `--count`.
- A card that `--first` or `--grade` leaves out is never listed as skipped, or put on the shelf.
- A card's line counts at once, so it can cause a later card of the same run to be skipped.

### The shelf's text
- A length is digits with at most one decimal point, so `.5` is one and `1e3` isn't. It may have any
  number of digits. A walk that's off by exactly 2%, or a share by exactly 0.02, is within the limit. A
  comma at the end of a walk makes a bad line.
- A box's text has the same spaces as a line of the shelf, and a line break in it is one too. In both,
  spaces at the ends are dropped and a run counts as one, so a comment may be indented. The zero-width
  characters U+200B to U+200D and U+2060 aren't spaces, but a box or a line with nothing else is blank.
- Bytes that aren't UTF-8 are fine in a name, a comment or a box's text, and are read as U+FFFD.
- A box's text may begin with a dash.
- A name runs to its line's last colon if the word before that is a card's name, which is digits, a
  hyphen and digits. But two lines that have run together are still a bad line. They're told by a walk
  after an earlier colon: steps in two directions, each followed by a comma.
- A name that begins with backslashes and then `#` loses one backslash as it's read, and gains one as
  it's written.
- An added line ends in a line feed, whatever the other lines end in. A last line that has no line end
  of any kind first gets a line feed, unless the file holds only a byte order mark.

### The shelf's file
- A shelf that's removed or moved during a run has changed, and isn't made again.
- A pipe or a device as the shelf stops the run before any card is saved.
- The shelf is replaced whole for each card, so its folder has to be writable too. A symbolic link to
  it is followed, but for the one case in README.md's limits. Another hard link keeps the old lines.
