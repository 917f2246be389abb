// Finds every way to cover a silhouette with the seven pieces.
//
// The lowest corner of what's still bare is narrower than a straight line. So in any solution, some
// piece has a corner there, and an edge along the side that leaves it. Trying each piece that way,
// corner after corner, misses nothing, wherever along their edges the pieces meet.
import ./figure { Cluster, Figure }
import ./outline { Outline }
import ./pieces { Piece, Tile }
import ./plane { Direction, Edge, Point }

// Each different way to lay a piece so that one of its edges leaves the origin in this direction.
fn tiles_along(direction: Direction) -> List<Tile> {
  var tiles = List<Tile>()
  for piece in Piece.all {
    for is_flipped in [false, true] {
      for index, edge in Tile(piece, 0, is_flipped).edges {
        turned = Tile(piece, edge.direction.turn_to(direction), is_flipped)
        tile = turned.shifted(Point {}.minus(turned.edges[index].from))
        is_known =
          tiles.any(other => other.piece == piece and other.edges.all(side => tile.edges.has(side)))
        if not is_known { tiles.push(tile) }
      }
    }
  }

  tiles
}

const tiles_by_direction: List<List<Tile>> = Direction.all.map(direction => tiles_along(direction))

// Swapping two equal triangles doesn't make another solution, so they're laid in one order.
fn may_come_next(piece: Piece, laid: [Piece]) -> Bool {
  not laid.has(piece) and match piece {
    :large_b => laid.has(:large_a)
    :small_b => laid.has(:small_a)
    else => true
  }
}

// `gap` is the border of what's bare, which may be in several parts. Returns what's left of it.
fn gap_around(tile: Tile, gap: [Edge]) -> List<Edge> {
  rim = tile.edges.map(edge => edge.reversed())
  gap.flat_map(edge => outline.open_parts(edge, rim))
    + rim.flat_map(edge => outline.open_parts(edge, gap))
}

// Every way to fill the gap with the pieces that aren't laid yet.
fn fillings(gap: [Edge], laid: [Piece]) -> List<List<Tile>> {
  lowest = gap.min_by(edge => (edge.from.along(:north), edge.from.along(:east))) else return [[]]

  // Moving the corner to the origin is quicker than moving each tile to the corner.
  nearby = gap.map(edge => edge.shifted(Point {}.minus(lowest.from)))
  var found = List<List<Tile>>()
  for candidate in tiles_by_direction[Int(lowest.direction)] {
    // The tile begins inside the gap, so it stays inside unless the border runs through it.
    if not may_come_next(candidate.piece, laid) or nearby.any(edge => candidate.is_cut_by(edge)) {
      continue
    }

    tile = candidate.shifted(lowest.from)
    for rest in fillings(gap_around(tile, gap), laid + [tile.piece]) { found.push([tile] + rest) }
  }

  found
}

// The order is the same on every run. A silhouette of fewer than seven pieces has no solutions.
pub fn solutions(silhouette: Outline) -> List<Figure> {
  fillings(silhouette.sides, []).filter_map(tiles => Figure.of(Cluster.gather(tiles)))
}
