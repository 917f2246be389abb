import random
import ./assemble
import ./figure { Cluster }
import ./model
import ./plane { Point }
import ./samples { at, outline_of }

test "a figure is recognized however it's moved, turned and flipped" (
  seed: u32,
  turn: Turn,
  is_flipped: Bool,
) {
  figure = samples.random_figure(seed)
  (before, after) =
    (Profile(outline_of(figure)), Profile(outline_of(samples.moved(figure, turn, is_flipped))))
  expect before.is_like(after) and after.is_like(before)
}

test "the same silhouette from other seams is recognized" {
  halves = [samples.tile_at(:large_a, 6, 0, 8), samples.tile_at(:large_b, 2, 8, 0)]
  other_way = Cluster.gather(halves + samples.rectangle_tiles()[2..])
  expect other_way.tiles.size == 7
  expect Profile(outline_of(other_way)).is_like(Profile(outline_of(samples.rectangle())))
}

test "figures are alike just when one can be laid on the other" {
  // With only two pieces left to add, many of these come out alike, or nearly so.
  var rng = random.new(1), outlines = List<Outline>(), alike = 0
  for _ in 0..120 {
    figure = assemble.complete(Cluster.gather(samples.rectangle_tiles()[..5]), 30, edit rng)
    outlines.push(Outline.of(figure) else continue)
  }

  for later, a in outlines {
    for b in outlines[..later] {
      is_congruent = model.is_congruent(model.corners(a.sides), model.corners(b.sides))
      expect Profile(a).is_like(Profile(b)) == is_congruent
      if is_congruent { alike += 1 }
    }
  }

  expect 10 < alike < 3000
}
