import ./figure { Cluster }
import ./model
import ./pieces { Tile }
import ./samples { outline_of, tile_at }

fn outline_of_tiles(tiles: [Tile]) -> Outline { outline_of(Cluster.gather(tiles)) }

expect asymmetry(outline_of(samples.square())) == 0
expect asymmetry(outline_of_tiles([Tile(:parallelogram)])) > 0

test "symmetric corners don't make a symmetric silhouette" {
  // The corners are those of an 8 by 8 square, and the middles of its bottom and of the square.
  notched = [tile_at(:large_a, 4, 8, 8), tile_at(:medium, 3, 4, 4), tile_at(:small_a, 2, 4, 0)]
  expect asymmetry(outline_of_tiles(notched)) > 0
}

test "a triangle stands on its long edge, however it was laid" {
  silhouette = outline_of_tiles([Tile(:medium, each(0..8))])
  pose = Pose.of(silhouette) else panic("one piece fits")
  spots = silhouette.corners().map(corner => pose.place(corner))
  for (x, y) in [(0.0, -2.0), (-4.0, 2.0), (4.0, 2.0)] {
    expect spots.any(spot => model.is_near(spot.x, x) and model.is_near(spot.y, y))
  }
}

test "a symmetric figure stands upright, even if it has a longer side to lie on" {
  tree = outline_of_tiles([tile_at(:medium, 5, 2, 4), tile_at(:square, 0, 0, -4)])
  expect Pose.of(tree)?.down == Direction.south
}

test "a posed figure lies within the frame" (seed: u32) {
  silhouette = outline_of(samples.random_figure(seed))
  pose = Pose.of(silhouette) else return
  for corner in silhouette.corners() {
    spot = pose.place(corner)
    expect spot.x.abs() <= frame_width / 2.0 + 1e-9 and spot.y.abs() <= frame_height / 2.0 + 1e-9
  }
}
