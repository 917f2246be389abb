// Searches for figures that are worth a card. Pieces that are joined at random make ragged lumps,
// so this keeps moving a few of them, and holds on to the changes that tidy the outline.
import random { Rng }
import ./assemble { Snugness }
import ./figure { Cluster, Figure }
import ./outline { Outline }
import ./pose { Pose }
import ./rating { Exposure }
import ./solver
import ./surd { Surd }

pub type Puzzle {
  pub readonly figure: Figure,
  pub readonly silhouette: Outline,
  pub readonly exposure: Exposure,
  pub readonly pose: Pose,
}
  // The silhouette is this figure's own, and so are the counts and the pose.
  claim every side in @silhouette.sides { outline.is_open(side, @figure.edges()) }
  claim outline.traces(@silhouette.sides, @figure.edges())
  claim @exposure == rating.exposure(@figure, @silhouette)
  claim identical(Pose.of(@silhouette), some(@pose))

// Returns none if the figure has no clean outline, or doesn't fit on a card.
pub fn Puzzle.of(take figure: Figure) -> Puzzle? {
  claim if result is some(puzzle) { puzzle.figure == old figure }

  silhouette = try Outline.of(figure)
  pose = try Pose.of(silhouette)
  exposure = rating.exposure(figure, silhouette)
  Puzzle { figure, silhouette, exposure, pose }
}

// Whether none of the solutions has more clues than the puzzle, or as many and more edges.
spec fn Puzzle.tells_as_much_as(self, solutions: [Figure]) -> Bool {
  every solution in solutions {
    seen = rating.exposure(solution, @silhouette)
    lead = @exposure.edges + @exposure.corners - seen.edges - seen.corners
    lead > 0 or (lead == 0 and @exposure.edges >= seen.edges)
  }
}

pub spec fn Puzzle.is_most_telling(self) -> Bool {
  @tells_as_much_as(solver.solutions(@silhouette))
}

// The same silhouette, with the solution that gives most away.
pub fn Puzzle.most_telling(self) -> Puzzle {
  claim result.is_most_telling()
  claim result.silhouette == @silhouette and identical(result.pose, @pose)

  // Keys have been printed, so one is replaced only by a more telling one.
  claim if @is_most_telling() { result.figure == @figure }

  var best = self
  solutions = solver.solutions(@silhouette)
  for at, solution in solutions {
    invariant best.silhouette == @silhouette and best.tells_as_much_as(solutions[..at])
    invariant if @tells_as_much_as(solutions) { identical(best, self) }

    if not rating.exposure(solution, @silhouette).tells_more_than(best.exposure) { continue }
    best = Puzzle.of(solution) else panic("a solution has an outline that fits")
    if best.silhouette != @silhouette { panic("a solution covers its silhouette exactly") }
  }

  best
}

pub type Style = free | symmetric

// How closely a search packs the pieces, and how many clues it wants them to show as they're laid.
// These aren't the grades. A change to any number here changes the cards of every series.
pub table Aim | snugness: Snugness | fewest_sides: Int | fewest_clues: Int | most_clues: Int {
  sprawling   | 2                  | 11                | 16                | 46
  loose       | 3                  | 9                 | 13                | 15
  snug        | 5                  | 8                 | 10                | 12
  compact     | 8                  | 7                 | 0                 | 9
}

// How many clues a figure would have to gain or lose to meet this aim.
fn Aim.clues_off(self, seen: Exposure) -> Int {
  max(0, max(@fewest_clues - seen.clues(), seen.clues() - @most_clues))
}

// What one search looks for. Without a number of sides to aim at, most searches would end on the
// same few plain shapes.
data Brief { aim: Aim, style: Style, sides: Int }

// A side that's shorter than this looks like a slip, and not like a feature.
const shortest_tidy_side = Surd { roots: 2 }

// How far a puzzle is from what was asked for. The weights were chosen by looking at the cards.
fn flaws(puzzle: Puzzle, brief: Brief) -> Int {
  sides = puzzle.silhouette.sides
  nicks = sides.count(side => side.length().rank() < shortest_tidy_side.rank())
  misshapen = match brief.style {
    :free => (sides.size - brief.sides).abs()
    // Symmetry is rare enough that any number of sides will do, if it isn't too plain.
    :symmetric => pose.asymmetry(puzzle.silhouette) + max(0, brief.aim.fewest_sides - sides.size)
  }

  2 * brief.aim.clues_off(puzzle.exposure) + nicks + misshapen
}

// The square and the twelve other convex tangrams are on every set of cards, and have at most six
// sides.
const most_sides_of_a_classic = 6

fn is_worth_a_card(puzzle: Puzzle, brief: Brief) -> Bool {
  brief.aim.clues_off(puzzle.exposure) == 0
    and puzzle.silhouette.sides.size > most_sides_of_a_classic
    and (brief.style == :free or pose.asymmetry(puzzle.silhouette) == 0)
}

// Lifts up to three pieces, and any that only they held on, and lays them all again.
fn rearranged(figure: Figure, aim: Aim, edit rng: Rng) -> Figure {
  kept = rng.sample(figure.tiles, 4 + rng.below(3))
  assemble.complete(Cluster.gather(kept), aim.snugness, edit rng)
}

fn first_draft(aim: Aim, edit rng: Rng) -> Puzzle {
  loop {
    if Puzzle.of(assemble.complete(Cluster(), aim.snugness, edit rng)) is some(draft) {
      return draft
    }
  }
}

const rearrangements = 1500

// Returns none if the search ends on a puzzle that doesn't meet this aim and style.
pub fn search(aim: Aim, style: Style, edit rng: Rng) -> Puzzle? {
  claim if result is some(puzzle) {
    aim.fewest_clues <= puzzle.exposure.clues() <= aim.most_clues
  }

  claim if result is some(puzzle) { puzzle.silhouette.sides.size >= 7 }

  brief = Brief { aim, style, sides: aim.fewest_sides + rng.below(5) }
  var current = first_draft(aim, edit rng), current_flaws = flaws(current, brief)
  for _ in 0..rearrangements {
    if current_flaws == 0 { break }
    draft = Puzzle.of(rearranged(current.figure, aim, edit rng)) else continue
    draft_flaws = flaws(draft, brief)

    // Taking ties, and now and then a step back, lets the search wander out of a dead end.
    slack = if rng.below(5) == 0 { 2 } else { 0 }
    if draft_flaws <= current_flaws + slack {
      current = draft
      current_flaws = draft_flaws
    }
  }

  if is_worth_a_card(current, brief) { current } else { none }
}
