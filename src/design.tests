import ./model
import ./samples

fn found(grade: Grade, style: Style) -> Puzzle {
  var rng = random.new(1)
  for _ in 0..20 {
    if search(grade, style, edit rng) is some(puzzle) { return puzzle }
  }

  panic("twenty searches found nothing")
}

test "every grade can be found, and is more than a convex classic" {
  grade = each(Grade.all)
  puzzle = found(grade, :free)
  expect rating.exposure(puzzle.figure, puzzle.silhouette).grade() == grade
  expect puzzle.silhouette.sides.size >= 7
}

test "a symmetric puzzle looks the same in a mirror beside its card" {
  puzzle = found(:hard, :symmetric)
  polygon = puzzle.silhouette.corners()
    .map(corner => puzzle.pose.place(corner))
    .map(spot => model.Spot { x: spot.x, y: spot.y })
  for spot in model.grid(-12.0, 12.0, 40) {
    expect model.covers(polygon, spot) == model.covers(polygon, model.Spot { ..spot, x: -spot.x })
  }
}

test "the square that the pieces come in isn't worth a card" {
  square = Puzzle.of(samples.square()) else panic("the square has an outline")
  expect not is_worth_a_card(square, Brief { grade: :expert, style: :symmetric, sides: 4 })
}
