# Reviews

## 2027-01-07, of 44fbadb
**No bug was found.**

### What was tried
- **The cards.** 10,222 cards of 202 series were rechecked from their SVG files, by test/deck.py's
  checks. No series repeated a figure, and a figure that two series shared always had the same grade
  and counts. On 615 different silhouettes, test/solutions.py found nothing more telling than the key.
  600 cards of 20 series have the same silhouette and place as at c81e8d0, before the regrading.
- **Long runs.** Two series each saved over 2,300 cards onto a shelf in 22 minutes, and were then
  stopped. Twelve cards took under 2 seconds with a shelf of 11,088 lines.
- **Boxes.** All of the given cases, and two dozen odd texts that look like options, comments, card names
  or walks, or have backslashes or emoji.
- **The shelf's text.** Lines that are cut short or run together, odd numbers, control characters,
  other line ends, and UTF-16.
- **The shelf's file.** Links, pipes, a folder, the listing sent into it, an edit during a run, two
  runs at once, and 40 runs that were killed at random. After the kills, every listed card was on the
  shelf, and every line had its key.

### For the owner to decide
None of these is called a bug, since each is documented or falls outside what was asked for.

1. **A deck that was printed with `--grade` before the regrading is entered wrongly.** README.md says
   to run the command that made it again. `--grade expert -n 5` used to give cards 4, 8, 12, 16 and 20,
   and now gives 4, 8, 12, 15 and 16. So card 15 goes on the shelf though it was never printed, and the
   next expert run deals card 20 again. Do you have such a deck? If so, enter its cards by their
   numbers, as in `--first 20 -n 1`.
2. **Editing the shelf during a run can lose lines, with no warning.** An editor that opened the shelf
   before the run, and saved it during the run, wiped out the lines for 1-001 and 1-002. Both were
   listed as saved, and the run exited with 0. Also, a line that's added during a run stays but doesn't
   count yet: `Old house` was added early in a run, which still dealt the same figure as 1-007.
   README.md warns of a second run, but not of an editor.
3. **Two runs at once both deal the same cards,** as README.md says they may. With `--box Red` and
   `--box Blue`, cards 1 to 6 each went on the shelf twice, once in each box. Should the second run be
   refused?
4. **Some lines that are meant as cards are taken for comments, and their figures are dealt.** One is a
   hand-written `#12 House: …`. README.md gives the backslash only for boxes. Another is a whole shelf
   whose lines end in a carriage return alone, as on old Macs, if it begins with `# Bought cards`.
5. **A box such as `Stacks: N 12, W 3, spare` is refused,** though the ticket refuses only blank ones.
   NOTES.md already asks about this, and about the backslash before `#`.
6. **A byte order mark is ignored only at the top of the shelf.** So where two shelves that each have
   one are joined, a comment just after the join is a bad line. A card there is listed as
   `skipped 1-007: on the shelf as 1-007`, and not skipped silently.
7. **The shelf may not be safe from a power cut on a USB stick.** It's replaced by a rename, and
   `stet doc io.save` says that on FAT or exFAT a power cut then can lose both the old file and the
   new. This wasn't tried.

## 2027-01-07, of 64373fc
**No bug was found.** The code is the same as in the review above, so this one looked elsewhere.

### What was tried
- **The printed page.** Sixteen cards, their keys and the set were looked at in Chromium, as were the
  captions of the largest series. Printed to a Letter PDF at sizes 60, 80, 82 and 83, a card came out
  on one page, within 0.1% of its size.
- **Options and paths.** Numbers at and past their limits, options that are repeated or in another
  order, odd folder names, `..`, linked folders, a folder or a link where a page should go, and closed
  or full output.
- **Failing disks, in the built program.** Each file operation of a two-card run was made to fail in
  turn, in 257 runs. No page or shelf line was damaged, every listed card was on the shelf, and the
  next run always worked.
- **Unseen characters in a box.** Each of 134 controls, spaces and marks, alone and around a `#`, was
  refused as blank or read back from the shelf. No line became a comment.
- **Rulers.** 100 cards were entered to the nearest millimeter, eighth of an inch, half centimeter and
  centimeter. All were skipped, but for nine walks from the two coarsest rulers that didn't close.
- **More series.** 7,200 cards of series 1000 to 1449, and series 5 up to card 1,958, were dealt with
  no failure. Of the 1,820 symmetric figures among the 7,200, each stands upright if it fits that way.

### For the owner to decide
None of these is called a bug, since each follows a ticket or falls outside what was asked for.

8. **A second `--shelf` replaces the first, with no warning.** With README.md's `Old house` in
   bought.txt, `--first 7 -n 1 --shelf bought.txt --shelf ours.txt` dealt that figure as 1-007, and
   exited with 0. Any option that's given twice keeps its last value. Should this one be refused?
9. **A wrong compass point on a short side can go unnoticed, and the figure is then dealt.** The line
   `Bought: E 80, N 40, NE 28, E 8, N 57, SW 80, W 32, SW 28, S 40` keeps 1317-008 from being dealt.
   With `SE 8` for `E 8`, it still ends within 2% of its start, so it's accepted, and the card is
   saved. About one card in 300 has a side that's short enough for this.
10. **A skip can name a card that's a different puzzle.** With 1196-003 on the shelf, a run lists
    `skipped 1275-011: on the shelf as 1196-003`. Two of their sides differ by 6 mm, and one is expert
    while the other is hard. That's within the ticket's 0.02. Among 4,593 different figures, 18 pairs
    matched like this, and two of those pairs had different grades.
11. **The monthly run gets slow as the shelf grows,** since it deals all of the series' earlier cards
    again, and prints nothing meanwhile. With series 1's first 500 cards on the shelf, the next twelve
    took 97 seconds, where the first twelve took 2. `--first 1000 -n 1` took 168 seconds, where
    README.md says about 100. Moving on to another `--series`, with the same shelf, avoids the wait.
12. **A card can go on the shelf and never be listed.** If the disk reports a fault just after the
    shelf is replaced, the run exits with 1, with the card saved and shelved but not listed. The next
    run skips it silently. So if you print from the list, look in the folder after a failed run.
13. **A shelf that's reached through a linked folder is refused when the cards go in `.`.** With `lnk`
    leading to a folder elsewhere, `. --shelf lnk/s.txt` exits with 2, says that access is denied, and
    advises editing package.stet. `deck --shelf lnk/s.txt` works. NOTES.md gives the rule, but
    README.md doesn't.
14. **A no-break space in a walk makes a bad line that looks right.** After the colon, it gives "step 1
    doesn't begin with N, NE, E, …" for a step that seems to. Text that's pasted from a web page or a
    word processor may have one. `--box` takes it for a space.
