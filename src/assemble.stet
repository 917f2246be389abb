// Joins pieces at random. Nothing here can break a rule, since a Cluster refuses what doesn't fit.
import random { Rng }
import ./figure { Cluster, Figure }
import ./pieces { Piece, Tile }
import ./plane { Edge }

// Which points of two joined edges meet.
type Joint = at_start | at_middle | at_end

fn pick<T: Copy>(edit rng: Rng, choices: [T]) -> T { choices[rng.below(choices.size)] }

// Lays one of the piece's edges against `host`, without looking at what else is in the way.
fn lay_against(host: Edge, piece: Piece, edit rng: Rng) -> Tile {
  is_flipped = rng.below(2) == 1
  unturned = Tile(piece, 0, is_flipped)
  index = rng.below(unturned.edges.size)
  tile = Tile(piece, unturned.edges[index].direction.turn_to(host.direction.opposite()), is_flipped)
  edge = tile.edges[index]
  tile.shifted(match pick(edit rng, Joint.all) {
    :at_start => host.from.minus(edge.to)
    :at_middle => host.middle().minus(edge.middle())
    :at_end => host.to.minus(edge.from)
  })
}

// The length of the seams that the tile would make.
fn contact(tile: Tile, laid_edges: [Edge]) -> Int {
  tile.edges.sum(edge => {
    laid_edges.filter_map(other => edge.seam_with(other)).sum(seam => seam.length().rank())
  })
}

// How many places are found for each piece, of which the closest fit is taken. With 1, figures
// sprawl, and with 10 or so they're compact.
pub type Snugness = Int where it >= 1

fn find_place(cluster: Cluster, piece: Piece, snugness: Snugness, edit rng: Rng) -> Tile {
  if cluster.tiles.is_empty() { return Tile(piece) }
  laid_edges = cluster.edges()
  var places = List<Tile>()
  while places.size < snugness {
    tile = lay_against(pick(edit rng, laid_edges), piece, edit rng)
    if cluster.accepts(tile) { places.push(tile) }
  }

  places.max_by(tile => contact(tile, laid_edges)) else panic("snugness is at least 1")
}

// Adds the missing pieces, in a random order.
pub fn complete(take cluster: Cluster, snugness: Snugness, edit rng: Rng) -> Figure {
  var missing = Piece.all.filter(piece => not cluster.has(piece))
  rng.shuffle(edit missing)
  for piece in missing {
    tile = find_place(cluster, piece, snugness, edit rng)
    if not cluster.add(tile) { panic("a place that was found is free") }
  }

  cluster
}
