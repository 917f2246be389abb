import random
import ./assemble
import ./figure { Cluster }
import ./model
import ./pieces { Tile }
import ./samples { outline_of, tile_at }

fn outline_of_tiles(tiles: [Tile]) -> Outline { outline_of(Cluster.gather(tiles)) }

expect asymmetry(outline_of(samples.square())) == 0
expect asymmetry(outline_of_tiles([Tile(:parallelogram)])) > 0

test "symmetric corners don't make a symmetric silhouette" {
  // The corners are those of an 8 by 8 square, and the middles of its bottom and of the square.
  notched = [tile_at(:large_a, 4, 8, 8), tile_at(:medium, 3, 4, 4), tile_at(:small_a, 2, 4, 0)]
  expect asymmetry(outline_of_tiles(notched)) > 0
}

test "a triangle stands on its long edge, however it was laid" {
  silhouette = outline_of_tiles([Tile(:medium, each(0..8))])
  pose = Pose.of(silhouette) else panic("one piece fits")
  spots = silhouette.corners().map(corner => pose.place(corner))
  for (x, y) in [(0.0, -2.0), (-4.0, 2.0), (4.0, 2.0)] {
    expect spots.any(spot => model.is_near(spot.x, x) and model.is_near(spot.y, y))
  }
}

test "a symmetric figure stands upright, even if it has a longer side to lie on" {
  tree = outline_of_tiles([tile_at(:medium, 5, 2, 4), tile_at(:square, 0, 0, -4)])
  expect Pose.of(tree)?.down == Direction.south
}

test "a posed figure lies within the frame" (seed: u32) {
  silhouette = outline_of(samples.random_figure(seed))
  pose = Pose.of(silhouette) else return
  for corner in silhouette.corners() {
    spot = pose.place(corner)
    expect spot.x.abs() <= frame_width / 2.0 + 1e-9 and spot.y.abs() <= frame_height / 2.0 + 1e-9
  }
}

// Whether some turn brings the polygon within 23 by 26 units.
fn can_fit(polygon: [model.Spot]) -> Bool {
  extents = List.filled_by(4, eighths => {
    angle = (45.0 * F64(eighths)).to_radians()
    reach = polygon.map(spot => spot.x * angle.cos() + spot.y * angle.sin()).sorted_by(x => x)
    reach[reach.size - 1] - reach[0]
  })

  [0, 1, 2, 3].any(at => extents[at] <= 23.0 and extents[(at + 2) % 4] <= 26.0)
}

test "a figure is dropped just when it's too long for the frame" {
  // Only the loosest figures are ever too long.
  var rng = random.new(1), dropped = 0
  for _ in 0..3000 {
    silhouette = Outline.of(assemble.complete(Cluster(), 1, edit rng)) else continue
    fits = can_fit(model.corners(silhouette.sides))
    expect (Pose.of(silhouette) is not none) == fits
    if not fits { dropped += 1 }
  }

  expect dropped >= 10
}
