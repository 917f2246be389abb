import random
import ./samples { tile_at }

fn lone_square() -> Cluster { Cluster.gather([tile_at(:square, 0, 0, 0)]) }

expect lone_square().accepts(tile_at(:small_a, 0, 4, 0))
expect not lone_square().accepts(tile_at(:square, 0, 4, 0))   // It's used already.
expect not lone_square().accepts(tile_at(:small_a, 0, 3, 0))  // It overlaps.
expect not lone_square().accepts(tile_at(:small_a, 0, 4, 4))  // It hangs by a point.
expect not lone_square().accepts(tile_at(:small_a, 0, 5, 0))  // It's loose.

test "a piece that's joined to one piece may not overlap another" {
  cluster = Cluster.gather([tile_at(:square, 0, 0, 0), tile_at(:small_a, 0, 4, 0)])
  expect cluster.tiles.size == 2
  expect not cluster.accepts(tile_at(:small_b, 0, 4, 1))
}

test "a figure can be gathered from its tiles in any order" (seed: u32) {
  for tiles in [pieces.uncut_square(), samples.rectangle_tiles()] {
    var rng = random.new(seed)
    expect Figure.of(Cluster.gather(rng.sample(tiles, 7))) is not none
  }
}

test "gathering leaves behind what doesn't reach the first tile" {
  tiles = [tile_at(:square, 0, 0, 0), tile_at(:small_a, 0, 20, 0), tile_at(:small_b, 4, 24, 4)]
  expect Cluster.gather(tiles).tiles.map(tile => tile.piece) == [Piece.square]
  expect Figure.of(Cluster.gather(tiles)) is none
}
