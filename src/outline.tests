import ./pieces { Tile }
import ./samples { at, tile_at }

fn corners_of(tiles: [Tile]) -> List<Point>? {
  cluster = Cluster.gather(tiles)
  if cluster.tiles.size != tiles.size { panic("the sample breaks a rule") }
  (try Outline.of(cluster)).corners()
}

test "the seven pieces of a rectangle merge into four sides" {
  expect corners_of(samples.rectangle_tiles()) == [at(0, 0), at(16, 0), at(16, 8), at(0, 8)]
}

test "the traditional square merges into four equal sides" {
  outline = samples.outline_of(samples.square())
  expect outline.sides.map(side => side.length()) == List.filled(4, Surd { roots: 8 })
}

test "an edge that's covered in the middle shows on both sides" {
  expect corners_of([tile_at(:large_a, 0, 0, 0), tile_at(:square, 0, 2, -4)])
    == [at(2, -4), at(6, -4), at(6, 0), at(8, 0), at(0, 8), at(0, 0), at(2, 0)]
}

// A floor along y = 0 with a square standing on its left end, from x = 0 to 4.
fn floor_and_square() -> List<Tile> { [tile_at(:large_a, 6, 0, 0), tile_at(:square, 0, 0, 0)] }

test "a figure with a hole has no single outline" {
  walls = floor_and_square() + [tile_at(:large_b, 0, 6, 0)]
  expect corners_of(walls) is not none
  expect corners_of(walls + [tile_at(:small_a, 2, 6, 4)]) is none
}

test "an outline may not touch itself, partway along a side or at a corner" {
  // The roof's tip is at (6, 4), which is halfway up a large wall, and at the top of a small one.
  roofed = floor_and_square() + [tile_at(:small_a, 0, 2, 4)]
  expect corners_of(roofed) is not none
  expect corners_of(roofed + [each(tile_at(:large_b, 0, 6, 0), tile_at(:small_b, 0, 6, 0))]) is none
}

test "a slit that would print like a seam is refused" {
  post = tile_at(:large_b, 0, 0, 0)
  expect corners_of(floor_and_square() + [post.shifted(at(5, 0))]) is not none
  expect corners_of(floor_and_square() + [post.shifted(Point { x: Surd { roots: 3 } })]) is none
}

test "a neck that would print like a point is refused" {
  post = tile_at(:large_b, 0, 0, 0)
  expect corners_of(floor_and_square() + [post.shifted(at(6, 0))]) is not none
  expect corners_of(floor_and_square() + [post.shifted(Point { x: Surd { whole: 2, roots: 4 } })])
    is none
}
