import ./model
import ./outline { Outline }

type TestSnugness = Int where 1 <= it <= 12

// Unlike samples.random_figure, this may have a hole or a slit.
fn assembled(seed: Int, snugness: Snugness) -> Figure {
  var rng = random.new(seed)
  complete(Cluster(), snugness, edit rng)
}

test "the pieces of a random figure cover its outline once over" (
  seed: u32,
  snugness: TestSnugness,
) {
  figure = assembled(seed, snugness)
  for tile in figure.tiles {
    expect model.is_shaped_like(model.corners(tile.edges), tile.piece, F64(128).sqrt())
  }

  silhouette = model.corners((Outline.of(figure) else return).sides)
  expect model.is_near(model.area(silhouette), 128.0)
  for spot in model.grid(-16.0, 16.0, 16) {
    expect model.count_covering(figure.tiles, spot)
      == if model.covers(silhouette, spot) { 1 } else { 0 }
  }
}

test "each piece is joined to an earlier one at the ends or the middles of two edges" (
  seed: u32,
  snugness: TestSnugness,
) {
  tiles = assembled(seed, snugness).tiles
  for later in 1..7 {
    laid = tiles[..later].flat_map(tile => tile.edges)
    expect tiles[later].edges.any(edge => laid.any(host => {
      edge.seam_with(host) is not none
        and (edge.from == host.to
          or edge.to == host.from
          or edge.from.plus(edge.to) == host.from.plus(host.to))
    }))
  }
}

test "snug figures have shorter outlines" {
  perimeters = [1, 12].map(snugness => {
    var total = 0.0
    for seed in 0..50 {
      total += outline.border(assembled(seed, snugness)).sum(part => part.length().to_float())
    }

    total
  })

  expect perimeters[1] < 0.85 * perimeters[0]
}
