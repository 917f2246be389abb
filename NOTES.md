# Notes

## Open questions about the spec
- **Should a comment end at a byte order mark?** If a shelf's last line is a comment with no line end,
  and another shelf is joined to it, that one's first line becomes part of the comment. If it's a card,
  its figure can be dealt. For now a mark is a space there too, and README.md warns of this.

## Rules that must always hold
1. Every figure uses all seven pieces, each once.
2. No two pieces overlap.
3. A figure never hangs together by only a point.
4. No seam shows on the puzzle side.
5. I'm never dealt a figure that's just an earlier one turned or flipped over.
6. The pieces that I cut out cover the silhouette exactly, in the way that its key shows.
7. The more edges and corners a figure gives away, the easier its grade.
8. A card's series and number always mean the same silhouette, under the same file name and in the
   same place on the page, since cards have been printed already.
9. The same silhouette, however it's turned or flipped, always gets the same grade and counts, and no
   solution of it gives away more than its key does.
10. I'm never dealt a figure that's on my shelf, however it's turned, flipped or scaled, and
    whichever line ends and spaces it was typed with.
11. Every card listed as saved is on the shelf, and no failed save or power cut loses or damages a
    line there.
12. A series and number give the same card and key, with or without a shelf.
13. A box never changes a card, a key or a file's name.
14. A run never adds a line to a shelf that changed since it last read or wrote it.

## Other rules
- The "earlier" figures are those with lower numbers in the same series. Two series may share a figure.
- An edge is exposed if no other piece lies along any part of it. A corner is exposed if the outline
  turns there by the piece's own angle, along the piece's own two edges.
- A join along part of an edge is fine, wherever on the edge it lies.
- A piece is laid against another so that two edges meet at their ends or at their middles. The
  search may then move the other piece, and any stretch of edge that's still shared counts as a join.
- A figure is dropped if it has a hole, or if two sides that aren't neighbors come within about a
  quarter of a small triangle's short edge, since that would print like a seam or a point.
- A figure is dropped if it doesn't fit its card at full size, or has fewer than seven sides. That
  leaves out the square and the other convex classics.
- A key shows the pieces as the search laid them, unless another solution is more telling. Then it
  shows one of the most telling, and the same one on every run.
- The search takes turns at four kinds of figure, from sprawling to compact. So the grades are mixed,
  but don't strictly take turns. `--grade` keeps the series' own card numbers.
- Cards 1, 4, 7 and so on try to be symmetric, and settle for any figure if they can't.
- A symmetric figure stands upright if it fits that way. Any other stands on its widest footing.
- If a page is wider than 190 mm or taller than 277 mm, the run warns once on standard error, before it
  saves anything. The warning gives the size that the files state, rounded up to whole millimeters. It
  changes nothing else, even if it can't be written.
- Saving replaces files of the same name, and leaves the rest of the folder alone.
- A run stops at the first file that can't be saved, and that includes the shelf. A key is saved before
  its card. The card's line then goes on the shelf, if there is one, and only then is the card listed.
- If 500 searches in a row find no new figure for a card, the series ends there. The message names
  the card's number, and no grade. The earlier cards stay saved, and the exit code is 1, as it is when
  a file can't be saved. A wrong option gives 2, and so does a shelf that's refused.
- If the list's reader goes away, as with `| head`, the run stops quietly with 141, and the later cards
  aren't made. If the list can't be written, the cards are still saved, and the exit code is 101.
- A shelf's lines are read before the warning about A4 and before the folder is made. Its bytes are
  compared again before each card is saved or skipped, and as each line is added. Once a card's line
  has been added, that card is listed.
- An option that's given twice is named by its long name, so `-n` is called `--count`.
- A shelf that's removed or moved during a run has changed, and isn't made again. A pipe or a device
  is refused with 1, before any card is saved.
- A length on the shelf is digits with at most one decimal point, so `.5` is one and `1e3` isn't. It
  may have any number of digits. A walk that's off by exactly 2%, or a share by exactly 0.02, is within
  the limit. A comma at the end of a walk makes a bad line.
- On the shelf, a run of spaces counts as one, even inside a name. A comment may be indented.
  Bytes that aren't UTF-8 are fine in a name or a comment, and are listed as U+FFFD.
- A card is skipped if it pairs with the line of an earlier card of its own series, even from the same
  run. A card that `--first` or `--grade` leaves out is never listed as skipped, or put on the shelf.
- An added line ends in a line feed, whatever the other lines end in. A last line that has no line end
  of any kind first gets a line feed.
- The shelf is replaced whole for each card, so its folder has to be writable too. A symbolic link to
  it is followed, unless the link is in the cards' folder and leads out of it, which is refused. Another
  hard link to it keeps the old lines.
- A card is skipped silently if the last word of any matching line's name is the card's own name.
- A line that's added with `--box` begins with the box's text, a space and the card's own name. A blank
  text is refused with 2, before anything is saved, and so is `--box` without `--shelf`.
- In a box's text, a tab, a line break, any other kind of space or a byte order mark counts as a space.
  Those at its ends are dropped, and a run becomes one. The text may begin with a dash. Bytes that
  aren't UTF-8 become U+FFFD.
- The zero-width characters U+200B to U+200D and U+2060 aren't spaces, in a box or on the shelf. But a
  box or a line that has nothing else is blank.
- A name runs to its line's last colon if the word before that is a card's name, which is digits, a
  hyphen and digits. But two lines that have run together are still a bad line. They're told by a walk
  after an earlier colon: steps in two directions, each followed by a comma.
- A name that begins with backslashes and then `#` loses one backslash as it's read. So a box like
  that gains one as it's written, just as a box that begins with `#` does.
