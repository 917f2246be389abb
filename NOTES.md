# Notes

## Open questions about the spec
None.

## Rules that must always hold
1. Every figure uses all seven pieces, each once.
2. No two pieces overlap.
3. A figure never hangs together by only a point.
4. No seam shows on the puzzle side.
5. I'm never dealt a figure that's just an earlier one turned or flipped over.
6. The pieces that I cut out cover the silhouette exactly, in the way that its key shows.
7. The more edges and corners a figure gives away, the easier its grade.
8. A card's series and number always mean the same silhouette, under the same file name and in the
   same place on the page, since cards have been printed already.
9. The same silhouette, however it's turned or flipped, always gets the same grade and counts, and no
   solution of it gives away more than its key does.

## Other rules
- The "earlier" figures are those with lower numbers in the same series. Two series may share a figure.
- An edge is exposed if no other piece lies along any part of it. A corner is exposed if the outline
  turns there by the piece's own angle, along the piece's own two edges.
- A join along part of an edge is fine, wherever on the edge it lies.
- A piece is laid against another so that two edges meet at their ends or at their middles. The
  search may then move the other piece, and any stretch of edge that's still shared counts as a join.
- A figure is dropped if it has a hole, or if two sides that aren't neighbors come within about a
  quarter of a small triangle's short edge, since that would print like a seam or a point.
- A figure is dropped if it doesn't fit its card at full size, or has fewer than seven sides. That
  leaves out the square and the other convex classics.
- A key shows the pieces as the search laid them, unless another solution is more telling. Then it
  shows one of the most telling, and the same one on every run.
- The search takes turns at four kinds of figure, from sprawling to compact. So the grades are mixed,
  but don't strictly take turns. `--grade` keeps the series' own card numbers.
- Cards 1, 4, 7 and so on try to be symmetric, and settle for any figure if they can't.
- A symmetric figure stands upright if it fits that way. Any other stands on its widest footing.
- If a page is wider than 190 mm or taller than 277 mm, the run warns once on standard error, before it
  saves anything. The warning gives the size that the files state, rounded up to whole millimeters. It
  changes nothing else, even if it can't be written.
- Saving replaces files of the same name, and leaves the rest of the folder alone.
- A run stops at the first file that can't be saved. A key is saved before its card, and a card is
  listed only once both are saved.
- If 500 searches in a row find no new figure for a card, the series ends there. The message names
  the card's number, and no grade. The earlier cards stay saved, and the exit code is 1, as it is when
  a file can't be saved. A wrong option gives 2.
- If the list's reader goes away, as with `| head`, the run stops quietly with 141, and the later cards
  aren't made. If the list can't be written, the cards are still saved, and the exit code is 101.
