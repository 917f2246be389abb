import random
import ./samples { outline_of }
import ./surd

// Whether the pieces lie in the same places, whichever of two equal triangles is where.
fn is_laid_like(one: Figure, other: Figure) -> Bool {
  one.tiles.all(mine => other.tiles.any(theirs => mine.edges.all(edge => theirs.edges.has(edge))))
}

fn is_found_once(figure: Figure) -> Bool {
  solutions(outline_of(figure)).count(solution => is_laid_like(solution, figure)) == 1
}

test "the square has one solution, which can be turned four ways and flipped" {
  expect solutions(outline_of(samples.square())).size == 8
  expect is_found_once(samples.square())
}

expect solutions(outline_of(Cluster.gather([Tile(:large_a)]))).is_empty()

// Any solution is some figure, so a solver that finds every figure misses none.
test "a figure is found from its outline, once, and every solution has that outline" (seed: u32) {
  figure = samples.random_figure(seed)
  silhouette = outline_of(figure)
  expect is_found_once(figure)
  for solution in solutions(silhouette) { expect outline_of(solution).sides == silhouette.sides }
}

// Slides one piece along one of its edges. Returns none if that breaks a rule.
fn with_a_slide(figure: Figure, edit rng: random.Rng) -> Figure? {
  tiles = rng.sample(figure.tiles, 7)
  tile = tiles[0]
  distance = surd.Surd { whole: 2 * rng.below(5) - 4, roots: rng.below(5) - 2 }
  offset = Point {}.moved(tile.edges[rng.below(tile.edges.size)].direction, distance)
  slid = try Figure.of(Cluster.gather([tile.shifted(offset)] + tiles[1..]))
  if Outline.of(slid) is none { none } else { slid }
}

test "a figure is found wherever along their edges its pieces meet" (seed: u32) {
  var figure = samples.random_figure(seed), rng = random.new(seed)
  for _ in 0..30 { figure = with_a_slide(figure, edit rng) else figure }
  expect is_found_once(figure)
}
