// Merges a figure's pieces into the one outline that the puzzle side shows.
part proofs/outline

import ./figure { Cluster }
import ./plane { Direction, Edge, Point }
import ./surd { Surd }

// The sides go counterclockwise, from the leftmost of the lowest corners, and each ends in a turn.
// So nothing here tells where one piece stops and the next begins.
pub type Outline { pub readonly sides: List<Edge> }
  claim is_a_loop(@sides)
  claim keep_their_distance(@sides)

// Whether the second side begins where the first ends, and neither carries on nor doubles back.
spec fn meet_in_a_turn(first: Edge, second: Edge) -> Bool {
  first.to == second.from
    and second.direction != first.direction
    and second.direction != first.direction.opposite()
}

spec fn is_a_path(sides: [Edge]) -> Bool {
  every at in 1..sides.size { meet_in_a_turn(sides[at - 1], sides[at]) }
}

// Whether the sides close, with a turn at every corner.
pub spec fn is_a_loop(sides: [Edge]) -> Bool {
  sides.size > 0 and is_a_path(sides) and meet_in_a_turn(sides[sides.size - 1], sides[0])
}

pub fn Outline.corners(self) -> List<Point> { @sides.map(side => side.from) }

// Whether no piece lies against any part of the edge.
pub fn is_open(edge: Edge, piece_edges: [Edge]) -> Bool {
  piece_edges.all(other => edge.seam_with(other) is none)
}

pub proof fn an_open_edge_faces_no_piece(edge: Edge, piece_edges: [Edge]) {
  claim is_open(edge, piece_edges)
    == every other in piece_edges { not edge.faces_along_a_stretch(other) }

  prove every other: Edge {
    (edge.seam_with(other) is not none) == edge.faces_along_a_stretch(other)
  } by {
    plane.a_seam_is_a_stretch(edge, other)
  }
}

// Whether the edge goes through the point in this direction.
spec fn runs_through(edge: Edge, point: Point, direction: Direction) -> Bool {
  opaque
  edge.direction == direction and edge.has(point)
}

// Whether one of the edges goes through the point in this direction.
pub spec fn pass_through(edges: [Edge], point: Point, direction: Direction) -> Bool {
  any edge in edges { runs_through(edge, point, direction) }
}

// Whether the lines stay on the pieces' edges, and miss only points where two edges face each
// other.
pub spec fn traces(lines: [Edge], piece_edges: [Edge]) -> Bool {
  every point: Point, direction: Direction {
    if pass_through(lines, point, direction) {
      pass_through(piece_edges, point, direction)
    } else {
      not pass_through(piece_edges, point, direction)
        or pass_through(piece_edges, point, direction.opposite())
    }
  }
}

// What's left of the edge when its seams are taken out.
pub fn open_parts(edge: Edge, piece_edges: [Edge]) -> List<Edge> {
  claim every part in result { is_open(part, piece_edges) }
  claim every part in result { is_part_of(part, edge) }
  claim is_left_of(result, edge, piece_edges)

  if is_open(edge, piece_edges) {
    proof an_open_edge_is_left(edge, piece_edges)
    return [edge]
  }

  seam = piece_edges.filter_map(other => edge.seam_with(other))[0]
  prove any other in piece_edges { edge.seam_with(other) == seam }
  var parts = List<Edge>()
  if seam.from != edge.from {
    parts += open_parts(Edge { ..edge, to: seam.from }, piece_edges)
  }

  spec before = parts
  if seam.to != edge.to {
    parts += open_parts(Edge { ..edge, from: seam.to }, piece_edges)
  }

  spec after = parts[before.size..]
  prove parts == before + after
  prove every part in before { is_part_of(part, edge) } by {
    parts_nest(part, Edge { ..edge, to: seam.from }, edge)
  }

  prove every part in after { is_part_of(part, edge) } by {
    parts_nest(part, Edge { ..edge, from: seam.to }, edge)
  }

  proof the_rest_is_left(edge, seam, before, after, piece_edges)
  parts
}

// The parts of the pieces' edges that aren't seams, in no particular order.
pub fn border(cluster: Cluster) -> List<Edge> {
  claim every part in result { is_open(part, cluster.edges()) }
  claim every part in result { is_on_a_piece(part, cluster.edges()) }
  claim traces(result, cluster.edges())

  piece_edges = cluster.edges()
  var parts = List<Edge>()
  for at, edge in piece_edges {
    // The parts so far are what's left of the edges so far.
    invariant traces_up_to(parts, piece_edges, at)

    more = open_parts(edge, piece_edges)
    proof one_more_edge_is_traced(parts, more, piece_edges, at)
    parts += more
  }

  parts
}

// Follows the border, and merges the parts that run straight on. Returns none if it has more than
// one loop.
fn single_loop(cluster: Cluster) -> List<Edge>? {
  claim if result is some(sides) {
    every side in sides { is_open(side, cluster.edges()) }
  }

  claim if result is some(sides) { is_a_loop(sides) }
  claim if result is some(sides) { traces(sides, cluster.edges()) }

  var parts = border(cluster)
  spec whole_border = parts
  lowest = try parts.find_min_by(part => (part.from.along(:north), part.from.along(:east)))
  var side = parts.swap_remove(lowest), sides = List<Edge>()
  start = side.from
  spec first = side
  while side.to != start {
    invariant is_open(side, cluster.edges())
    invariant every part in parts { is_open(part, cluster.edges()) }
    invariant every done in sides { is_open(done, cluster.edges()) }
    invariant every part in parts { is_on_a_piece(part, cluster.edges()) }
    invariant is_a_path(sides)
    invariant (sides.first() else side).direction == first.direction
    invariant is_split_into(whole_border, sides, side, parts)
    invariant if sides.size > 0 {
      sides[0].from == start and meet_in_a_turn(sides[sides.size - 1], side)
    } else {
      side.from == start
    }

    invariant every part in parts { comes_no_later(start, part.from) }
    invariant comes_no_later(start, side.from)
    invariant if sides.size > 0 { comes_no_later(start, sides[0].to) }

    at = parts.find_where(part => part.from == side.to) else panic("a border has no loose ends")
    spec before = parts
    next = parts.swap_remove(at)
    if next.direction == side.direction {
      merged = Edge { ..side, to: next.to }
      prove every other in cluster.edges() { merged.seam_with(other) is none } by {
        merging_hides_no_seam(side, next, merged, other)
      }

      proof merging_loses_nothing(whole_border, sides, side, before, at, merged)
      side = merged
    } else {
      proof an_open_side_never_doubles_back(side, next, cluster.edges())
      proof turning_loses_nothing(whole_border, sides, side, before, at)
      sides.push(side)
      side = next
    }
  }

  if not parts.is_empty() { return none }
  proof an_open_side_never_doubles_back(side, first, cluster.edges())
  proof if sides.size > 0 { the_lowest_corner_is_a_turn(side, sides[0]) }
  proof closing_loses_nothing(whole_border, sides, side, parts, cluster.edges())
  sides.push(side)
  sides
}

// A quarter of a small triangle's short edge. A narrower gap would print like a seam, and a
// narrower neck like a point.
const clearance = Surd { whole: 1 }

fn keep_apart(a: Edge, b: Edge) -> Bool {
  Direction.all.any(direction => {
    gap = min(b.from.along(direction), b.to.along(direction))
      - max(a.from.along(direction), a.to.along(direction))

    // On a diagonal, `along` counts each unit of distance √2 times.
    gap >= (if direction.is_diagonal() { clearance.times_root_two() } else { clearance }).rank()
  })
}

// Whether two sides of a loop are neither the same side nor neighbors.
spec fn are_strangers(earlier: Int, later: Int, count: Int) -> Bool {
  2 <= later - earlier <= count - 2
}

spec fn keep_their_distance(sides: [Edge]) -> Bool {
  every later in 0..sides.size, earlier in 0..later {
    if are_strangers(earlier, later, sides.size) { keep_apart(sides[earlier], sides[later]) }
  }
}

// Whether every two sides that aren't neighbors keep their distance.
fn is_roomy(sides: [Edge]) -> Bool {
  claim result == keep_their_distance(sides)

  for later in 2..sides.size {
    first = if later == sides.size - 1 { 1 } else { 0 }
    if not sides[first..later - 1].all(side => keep_apart(side, sides[later])) { return false }
  }

  true
}

// Returns none if the pieces enclose a hole, or if their outline touches itself or nearly does.
pub fn Outline.of(cluster: Cluster) -> Outline? {
  // No side runs along a seam, since a seam has a piece on both sides of it.
  claim if result is some(outline) {
    every side in outline.sides { is_open(side, cluster.edges()) }
  }

  // The sides have all of the pieces' edges but for the seams, and nothing else.
  claim if result is some(outline) { traces(outline.sides, cluster.edges()) }

  sides = try single_loop(cluster)
  if is_roomy(sides) { Outline { sides } } else { none }
}

// Whether the second point is at least a unit beyond the first in this direction.
spec fn is_a_unit_apart(a: Point, b: Point, direction: Direction) -> Bool {
  unit = if direction.dx == 0 or direction.dy == 0 { Surd { whole: 1 } } else { Surd { roots: 1 } }
  b.along(direction) - a.along(direction) >= unit.rank()
}

// An outline has no slit or neck that's narrower than a unit, and so it never touches itself.
pub proof fn only_neighbors_come_close(
  outline: Outline,
  earlier: Size,
  later: Size,
  a: Point,
  b: Point,
) {
  require later < outline.sides.size and are_strangers(earlier, later, outline.sides.size)
  require outline.sides[earlier].has(a) and outline.sides[later].has(b)

  claim any direction: Direction { is_a_unit_apart(a, b, direction) }

  prove keep_apart(outline.sides[earlier], outline.sides[later])
  prove every direction: Direction {
    is_between_the_ends(outline.sides[earlier], a, direction)
  } by {
    an_edge_stays_between_its_ends(outline.sides[earlier], a, direction)
  }

  // The same goes for the other side, so the gap between their ends is a gap between all points.
  prove every direction: Direction { is_between_the_ends(outline.sides[later], b, direction) }
}
