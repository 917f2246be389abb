import ./model { Spot }
import ./samples

fn exposure_of(figure: Figure) -> Exposure { exposure(figure, samples.outline_of(figure)) }

// Only the medium triangle has a corner of the square to itself.
expect exposure_of(samples.square()) == Exposure { edges: 6, corners: 1 }

// One large and one small triangle each have a corner of the rectangle.
expect exposure_of(samples.rectangle()) == Exposure { edges: 8, corners: 2 }

table grade_for(clues: Size) -> Grade {
  0..=11  => :expert
  12..=13 => :hard
  14..=15 => :medium
  else    => :easy
}

test "each count of clues has one grade" {
  seen = Exposure { edges: each(0..=23), corners: each(0, 5, 23) }
  expect seen.grade() == grade_for(seen.edges + seen.corners)
  expect Grade.all.filter(grade => grade.fewest_clues <= seen.clues() <= grade.most_clues)
    == [seen.grade()]
}

test "more clues tell more, and on a tie, more edges do" {
  usual = Exposure { edges: 8, corners: 3 }
  expect Exposure { edges: 7, corners: 5 }.tells_more_than(usual)
  expect Exposure { edges: 9, corners: 2 }.tells_more_than(usual)
  expect not each(usual, Exposure { edges: 7, corners: 4 }, Exposure { edges: 10, corners: 0 })
    .tells_more_than(usual)
}

// Probes just outside a piece's edge, this far along it.
fn is_bare(figure: Figure, side: (Spot, Spot), share: F64) -> Bool {
  (dx, dy) = (side.1.x - side.0.x, side.1.y - side.0.y)
  probe = Spot { x: side.0.x + share * dx + 1e-6 * dy, y: side.0.y + share * dy - 1e-6 * dx }
  model.count_covering(figure.tiles, probe) == 0
}

test "the counts agree with probing around each piece" (seed: u32) {
  figure = samples.random_figure(seed)
  shares = [0.001, 0.999] + List.filled_by(12, step => (F64(step) + 0.4142) / 12.0)
  var edges = 0, corners = 0
  for tile in figure.tiles {
    sides = model.sides(model.corners(tile.edges))
    for at, side in sides {
      if shares.all(share => is_bare(figure, side, share)) { edges += 1 }
      next = sides[(at + 1) % sides.size]
      if is_bare(figure, side, 0.999) and is_bare(figure, next, 0.001) { corners += 1 }
    }
  }

  expect exposure_of(figure) == Exposure { edges, corners }
}
