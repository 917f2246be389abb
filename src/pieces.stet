// The seven pieces, and where one lies on the table. A small triangle's short edge is 4 units long,
// which keeps every corner and the middle of every edge on whole coefficients.
part proofs/pieces

import ./plane { Direction, Edge, Point, Turn }
import ./surd { Surd }

pub type Piece = large_a | large_b | medium | small_a | small_b | square | parallelogram

data Step { direction: Direction, length: Surd }

fn right_triangle(leg: Surd) -> List<Step> {
  [
    Step { direction: :east, length: leg },
    Step { direction: :north_west, length: leg.times_root_two() },
    Step { direction: :south, length: leg },
  ]
}

// A parallelogram on a base as long as a small triangle's short edge.
fn quadrilateral(slant: Direction, length: Surd) -> List<Step> {
  [
    Step { direction: :east, length: Surd { whole: 4 } },
    Step { direction: slant, length },
    Step { direction: :west, length: Surd { whole: 4 } },
    Step { direction: slant.opposite(), length },
  ]
}

// The piece's edges, going counterclockwise. Only the parallelogram looks different when flipped.
fn Piece.steps(self, is_flipped: Bool) -> List<Step> {
  match self {
    :large_a | :large_b => right_triangle(Surd { whole: 8 })
    :medium => right_triangle(Surd { roots: 4 })
    :small_a | :small_b => right_triangle(Surd { whole: 4 })
    :square => quadrilateral(:north, Surd { whole: 4 })
    :parallelogram if is_flipped => quadrilateral(:north_west, Surd { roots: 4 })
    :parallelogram => quadrilateral(:north_east, Surd { roots: 4 })
  }
}

// A piece that has been laid down. Its edges go counterclockwise, and each begins at a corner.
pub type Tile { pub readonly piece: Piece, pub readonly edges: List<Edge> }
  claim has_traditional_shape(@piece, @edges)

// Whether the edges close into a polygon, given the square of each one's length and the turn at its
// end. This is kept apart from `Piece.steps`, so that a slip there can't change it.
spec fn is_polygon(edges: [Edge], squares: [Int], turns: [Int]) -> Bool {
  edges.size == squares.size == turns.size and every at in 0..edges.size {
    next = edges[if at + 1 == edges.size { 0 } else { at + 1 }]
    edges[at].to == next.from
      and edges[at].squared_length() == (squares[at], 0)
      and edges[at].direction.turn_to(next.direction) == turns[at]
  }
}

// The pieces of a square whose area is 128.
spec fn has_traditional_shape(piece: Piece, edges: [Edge]) -> Bool {
  match piece {
    :large_a | :large_b => is_polygon(edges, [64, 128, 64], [3, 3, 2])
    :medium => is_polygon(edges, [32, 64, 32], [3, 3, 2])
    :small_a | :small_b => is_polygon(edges, [16, 32, 16], [3, 3, 2])
    :square => is_polygon(edges, [16, 16, 16, 16], [2, 2, 2, 2])
    :parallelogram => is_polygon(edges, [16, 32, 16, 32], [1, 3, 1, 3])
      or is_polygon(edges, [16, 32, 16, 32], [3, 1, 3, 1])
  }
}

// Lays a piece with its first corner at the origin. For a triangle, that's the right angle.
pub fn Tile.new(piece: Piece, turn: Turn = 0, is_flipped: Bool = false) -> Tile {
  claim result.piece == piece

  var edges = List<Edge>(), from = Point {}
  steps = piece.steps(is_flipped)
  for at, step in steps {
    invariant edges.size == at and follow(edges, steps, turn)
    invariant from == if at == 0 { Point {} } else { edges[at - 1].to }

    direction = step.direction.turned(turn)
    to = from.moved(direction, step.length)
    edges.push(Edge { from, to, direction })
    from = to
  }

  proof the_steps_make_their_piece(piece, is_flipped, turn, edges)
  Tile { piece, edges }
}

pub fn Tile.shifted(self, offset: Point) -> Tile {
  claim result.piece == @piece

  edges = @edges.map(edge => edge.shifted(offset))
  proof shifting_keeps_the_shape(@piece, @edges, edges, offset)
  Tile { piece: @piece, edges }
}

fn Tile.lies_behind(self, other: Tile, direction: Direction) -> Bool {
  @edges.all(mine => {
    other.edges.all(theirs => mine.from.along(direction) <= theirs.from.along(direction))
  })
}

// Whether a straight line runs between the two. Pieces are convex, so if they don't overlap there's
// such a line along one of their edges.
pub fn Tile.is_clear_of(self, other: Tile) -> Bool {
  Direction.all.any(direction => @lies_behind(other, direction))
}

// Whether the edge runs through the inside of the tile. If it doesn't, a straight line runs
// between.
pub fn Tile.is_cut_by(self, edge: Edge) -> Bool {
  not Direction.all.any(direction => {
    nearest = min(edge.from.along(direction), edge.to.along(direction))
    @edges.all(mine => mine.from.along(direction) <= nearest)
  })
}

// Whether the two lie against each other along a stretch of edge.
pub fn Tile.is_joined_to(self, other: Tile) -> Bool {
  @edges.any(mine => other.edges.any(theirs => mine.seam_with(theirs) is not none))
}

spec fn Tile.reaches_past(self, point: Point, direction: Direction) -> Bool {
  any edge in @edges { edge.from.along(direction) > point.along(direction) }
}

// Whether the tile reaches past the point in every direction, as it does for any point inside it.
pub spec fn Tile.surrounds(self, point: Point) -> Bool {
  every direction: Direction { @reaches_past(point, direction) }
}

pub proof fn clear_tiles_share_no_point(a: Tile, b: Tile, point: Point) {
  require a.is_clear_of(b)

  claim not (a.surrounds(point) and b.surrounds(point))

  prove every direction: Direction {
    if a.lies_behind(b, direction) {
      not (a.reaches_past(point, direction) and b.reaches_past(point, direction.opposite()))
    }
  }
}

pub spec fn Tile.shares_a_stretch_with(self, other: Tile) -> Bool {
  any mine in @edges, theirs in other.edges { mine.faces_along_a_stretch(theirs) }
}

pub proof fn joined_tiles_share_a_stretch(a: Tile, b: Tile) {
  claim a.is_joined_to(b) == a.shares_a_stretch_with(b)

  prove every mine: Edge, theirs: Edge {
    (mine.seam_with(theirs) is not none) == mine.faces_along_a_stretch(theirs)
  } by {
    plane.a_seam_is_a_stretch(mine, theirs)
  }
}

pub const square_side = Surd { roots: 8 }

// The traditional square, which the pieces are cut from. Its center is at the origin.
pub fn uncut_square() -> List<Tile> {
  [
    Tile(:large_a, 1),
    Tile(:large_b, 3),
    Tile(:small_a, 5),
    Tile(:square, 7),
    Tile(:small_b, 7).shifted(from_center(:north_east, Surd { whole: 4 })),
    Tile(:medium, 2).shifted(from_center(:south_east, Surd { whole: 8 })),
    Tile(:parallelogram, 1, is_flipped: true).shifted(from_center(:south, Surd { roots: 4 })),
  ]
}

fn from_center(direction: Direction, distance: Surd) -> Point {
  Point {}.moved(direction, distance)
}
