# Reviews

## 2027-01-07, of 44fbadb
**No bug was found.**

### What was tried
- **The cards.** 10,222 cards of 202 series were rechecked from their SVG files, by test/deck.py's
  checks. No series repeated a figure, and a figure that two series shared always had the same grade
  and counts. On 615 different silhouettes, test/solutions.py found nothing more telling than the key.
  600 cards of 20 series have the same silhouette and place as at c81e8d0, before the regrading.
- **Long runs.** Two series each saved over 2,300 cards onto a shelf in 22 minutes, and were then
  stopped. Twelve cards took under 2 seconds with a shelf of 11,088 lines.
- **Boxes.** All of the given cases, and two dozen odd texts that look like options, comments, card names
  or walks, or have backslashes or emoji.
- **The shelf's text.** Lines that are cut short or run together, odd numbers, control characters,
  other line ends, and UTF-16.
- **The shelf's file.** Links, pipes, a folder, the listing sent into it, an edit during a run, two
  runs at once, and 40 runs that were killed at random. After the kills, every listed card was on the
  shelf, and every line had its key.

### For the owner to decide
None of these is called a bug, since each is documented or falls outside what was asked for.

1. **A deck that was printed with `--grade` before the regrading is entered wrongly.** README.md says
   to run the command that made it again. `--grade expert -n 5` used to give cards 4, 8, 12, 16 and 20,
   and now gives 4, 8, 12, 15 and 16. So card 15 goes on the shelf though it was never printed, and the
   next expert run deals card 20 again. Do you have such a deck? If so, enter its cards by their
   numbers, as in `--first 20 -n 1`.
2. **Editing the shelf during a run can lose lines, with no warning.** An editor that opened the shelf
   before the run, and saved it during the run, wiped out the lines for 1-001 and 1-002. Both were
   listed as saved, and the run exited with 0. Also, a line that's added during a run stays but doesn't
   count yet: `Old house` was added early in a run, which still dealt the same figure as 1-007.
   README.md warns of a second run, but not of an editor.
3. **Two runs at once both deal the same cards,** as README.md says they may. With `--box Red` and
   `--box Blue`, cards 1 to 6 each went on the shelf twice, once in each box. Should the second run be
   refused?
4. **Some lines that are meant as cards are taken for comments, and their figures are dealt.** One is a
   hand-written `#12 House: …`. README.md gives the backslash only for boxes. Another is a whole shelf
   whose lines end in a carriage return alone, as on old Macs, if it begins with `# Bought cards`.
5. **A box such as `Stacks: N 12, W 3, spare` is refused,** though the ticket refuses only blank ones.
   NOTES.md already asks about this, and about the backslash before `#`.
6. **A byte order mark is ignored only at the top of the shelf.** So where two shelves that each have
   one are joined, a comment just after the join is a bad line. A card there is listed as
   `skipped 1-007: on the shelf as 1-007`, and not skipped silently.
7. **The shelf may not be safe from a power cut on a USB stick.** It's replaced by a rename, and
   `stet doc io.save` says that on FAT or exFAT a power cut then can lose both the old file and the
   new. This wasn't tried.
