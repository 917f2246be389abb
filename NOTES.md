# Notes

## Open questions about the spec
- **What counts as exposed?** An edge does if no other piece lies along any part of it. A corner does
  if the outline turns there by the piece's own angle, along the piece's own two edges.
- **A silhouette may have several solutions.** It's rated by the one in its key.
- **Must "edge to edge" join whole edges?** Here it needn't, as on traditional cards.
- **Which figures are "earlier ones"?** Those with lower numbers in the same series. The program
  remembers nothing between runs, and it doesn't know the cards that the library already has.

## Rules that must always hold
1. Every figure uses all seven pieces, each once.
2. No two pieces overlap.
3. A figure never hangs together by only a point.
4. No seam shows on the puzzle side.
5. I'm never dealt a figure that's just an earlier one turned or flipped over.
6. The pieces that I cut out cover the silhouette exactly, in the way that its key shows.
7. The more edges and corners a figure gives away, the easier its grade.
