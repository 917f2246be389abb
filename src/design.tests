import ./model
import ./plane { Turn }
import ./samples

fn found(aim: Aim, style: Style) -> Puzzle {
  var rng = random.new(1)
  for _ in 0..20 {
    if search(aim, style, edit rng) is some(puzzle) { return puzzle }
  }

  panic("twenty searches found nothing")
}

test "every aim can be met, by more than a convex classic" {
  (aim, fewest, most) =
    each((Aim.sprawling, 16, 46), (Aim.loose, 13, 15), (Aim.snug, 10, 12), (Aim.compact, 0, 9))
  puzzle = found(aim, :free)
  expect fewest <= rating.exposure(puzzle.figure, puzzle.silhouette).clues() <= most
  expect puzzle.silhouette.sides.size >= 7
}

test "a symmetric puzzle looks the same in a mirror beside its card" {
  puzzle = found(:snug, :symmetric)
  polygon = puzzle.silhouette.corners()
    .map(corner => puzzle.pose.place(corner))
    .map(spot => model.Spot { x: spot.x, y: spot.y })
  for spot in model.grid(-12.0, 12.0, 40) {
    expect model.covers(polygon, spot) == model.covers(polygon, model.Spot { ..spot, x: -spot.x })
  }
}

test "the square that the pieces come in isn't worth a card" {
  square = samples.puzzle_of(samples.square())
  expect not is_worth_a_card(square, Brief { aim: :compact, style: :symmetric, sides: 4 })
}

test "a silhouette gets the same counts however it's solved, turned or flipped" (
  seed: u32,
  turn: Turn,
  is_flipped: Bool,
) {
  puzzle = Puzzle.of(samples.random_figure(seed)) else return
  solutions = solver.solutions(puzzle.silhouette)
  other = samples.puzzle_of(samples.moved(solutions[seed % solutions.size], turn, is_flipped))
  expect other.most_telling().exposure == puzzle.most_telling().exposure
}
