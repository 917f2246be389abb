import random
import ./assemble
import ./figure { Cluster }
import ./model
import ./pieces { Piece, Tile }
import ./plane { Point }
import ./samples { at, outline_of }

fn turned(point: Point) -> Point {
  Point {
    x: point.x.minus(point.y).times_root_two().halved(),
    y: point.x.plus(point.y).times_root_two().halved(),
  }
}

fn mirrored(point: Point) -> Point { Point { x: point.x.times(-1), y: point.y } }

// Lays the same piece wherever `move` takes the tile's corners.
fn relaid(tile: Tile, move: fn(Point) -> Point) -> Tile {
  corners = tile.edges.map(edge => move(edge.from))
  for turn in 0..8 {
    for is_flipped in [false, true] {
      for corner in corners {
        candidate = Tile(tile.piece, turn, is_flipped).shifted(corner)
        if candidate.edges.all(edge => corners.has(edge.from)) { return candidate }
      }
    }
  }

  panic("a piece can be laid any way round")
}

test "a figure is recognized however it's moved, turned and flipped" (
  seed: u32,
  turn: Turn,
  is_flipped: Bool,
) {
  figure = samples.random_figure(seed)
  var tiles = figure.tiles.map(tile => tile.shifted(at(6, -10)))
  if is_flipped { tiles = tiles.map(tile => relaid(tile, mirrored)) }
  for _ in 0..turn { tiles = tiles.map(tile => relaid(tile, turned)) }
  (before, after) = (Profile(outline_of(figure)), Profile(outline_of(samples.figure_of(tiles))))
  expect before.is_like(after) and after.is_like(before)
}

test "the same silhouette from other seams is recognized" {
  halves = [samples.tile_at(:large_a, 6, 0, 8), samples.tile_at(:large_b, 2, 8, 0)]
  other_way = Cluster.gather(halves + samples.rectangle_tiles()[2..])
  expect other_way.tiles.size == 7
  expect Profile(outline_of(other_way))
    .is_like(Profile(outline_of(samples.figure_of(samples.rectangle_tiles()))))
}

test "figures are alike just when one can be laid on the other" {
  // With only two pieces left to add, many of these come out alike, or nearly so.
  var rng = random.new(1), outlines = List<Outline>(), alike = 0
  for _ in 0..120 {
    figure = assemble.complete(Cluster.gather(samples.rectangle_tiles()[..5]), 30, edit rng)
    outlines.push(Outline.of(figure) else continue)
  }

  for later, a in outlines {
    for b in outlines[..later] {
      is_congruent = model.is_congruent(model.corners(a.sides), model.corners(b.sides))
      expect Profile(a).is_like(Profile(b)) == is_congruent
      if is_congruent { alike += 1 }
    }
  }

  expect 10 < alike < 3000
}
