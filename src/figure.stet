// The rules of a figure. Pieces can only be put together through this module.
import ./pieces { Piece, Tile }
import ./plane { Edge, Point }

// Some of the pieces, in the order that they were laid.
pub type Cluster { pub readonly tiles: List<Tile> }
  // No piece is used twice.
  claim every later in 0..@tiles.size, earlier in 0..later {
    @tiles[earlier].piece != @tiles[later].piece
  }
  // No two pieces overlap.
  claim every later in 0..@tiles.size, earlier in 0..later {
    @tiles[earlier].is_clear_of(@tiles[later])
  }
  // Each piece lies along an earlier one, so seams lead from every piece back to the first.
  claim every later in 1..@tiles.size {
    any earlier in 0..later { @tiles[earlier].is_joined_to(@tiles[later]) }
  }

pub type Figure = Cluster where it.tiles.size == 7

pub fn Cluster.new() -> Cluster { Cluster { tiles: [] } }

pub fn Cluster.has(self, piece: Piece) -> Bool { @tiles.any(tile => tile.piece == piece) }

pub fn Cluster.edges(self) -> List<Edge> {
  claim every edge: Edge {
    result.has(edge) == any tile in @tiles { tile.edges.has(edge) }
  }

  @tiles.flat_map(tile => tile.edges)
}

pub fn Cluster.accepts(self, tile: Tile) -> Bool {
  not @has(tile.piece)
    and @tiles.all(laid => laid.is_clear_of(tile))
    and (@tiles.is_empty() or @tiles.any(laid => laid.is_joined_to(tile)))
}

// Returns false if the tile would break a rule.
pub fn Cluster.add(edit self, tile: Tile) -> Bool {
  claim result == (old self).accepts(tile)
  claim @tiles == if result { old @tiles + [tile] } else { old @tiles }

  if not @accepts(tile) { return false }
  @tiles.push(tile)
  true
}

// Lays as many of the tiles as can be joined to the first, directly or through others.
pub fn Cluster.gather(tiles: [Tile]) -> Cluster {
  var cluster = Cluster(), has_grown = true
  while has_grown {
    has_grown = false
    for tile in tiles {
      if cluster.add(tile) { has_grown = true }
    }
  }

  cluster
}

pub proof fn every_piece_is_used(figure: Figure, piece: Piece) { claim figure.has(piece) }

pub proof fn no_point_is_covered_twice(figure: Figure, point: Point, a: Size, b: Size) {
  require a < b < 7

  claim not (figure.tiles[a].surrounds(point) and figure.tiles[b].surrounds(point))

  pieces.clear_tiles_share_no_point(figure.tiles[a], figure.tiles[b], point)
}

// Each piece after the first faces an earlier one at two different points, and so all the way
// between.
pub proof fn no_piece_hangs_by_a_point(figure: Figure, later: Size) {
  require 0 < later < 7

  claim any earlier in 0..later {
    figure.tiles[earlier].shares_a_stretch_with(figure.tiles[later])
  }

  prove every earlier in 0..later {
    if figure.tiles[earlier].is_joined_to(figure.tiles[later]) {
      figure.tiles[earlier].shares_a_stretch_with(figure.tiles[later])
    }
  } by {
    pieces.joined_tiles_share_a_stretch(figure.tiles[earlier], figure.tiles[later])
  }
}
