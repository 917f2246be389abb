// Merges a figure's pieces into the one outline that the puzzle side shows.
import ./figure { Cluster }
import ./plane { Direction, Edge, Point }
import ./surd { Surd }

// The sides go counterclockwise, from the leftmost of the lowest corners, and each ends in a turn.
// So nothing here tells where one piece stops and the next begins.
pub type Outline { pub readonly sides: List<Edge> }
  claim is_a_loop(@sides)

// Whether the second side begins where the first ends, and doesn't just carry straight on.
spec fn meet_in_a_turn(first: Edge, second: Edge) -> Bool {
  first.to == second.from and first.direction != second.direction
}

spec fn is_a_path(sides: [Edge]) -> Bool {
  every at in 1..sides.size { meet_in_a_turn(sides[at - 1], sides[at]) }
}

// Whether the sides close, with a turn at every corner.
pub spec fn is_a_loop(sides: [Edge]) -> Bool {
  sides.size > 0 and is_a_path(sides) and meet_in_a_turn(sides[sides.size - 1], sides[0])
}

spec fn comes_no_later(a: Point, b: Point) -> Bool {
  a.along(:north) < b.along(:north)
    or (a.along(:north) == b.along(:north) and a.along(:east) <= b.along(:east))
}

pub fn Outline.corners(self) -> List<Point> { @sides.map(side => side.from) }

// Whether no piece lies against any part of the edge.
pub fn is_open(edge: Edge, piece_edges: [Edge]) -> Bool {
  piece_edges.all(other => edge.seam_with(other) is none)
}

// What's left of the edge when its seams are taken out.
fn open_parts(edge: Edge, piece_edges: [Edge]) -> List<Edge> {
  claim every part in result { is_open(part, piece_edges) }

  if is_open(edge, piece_edges) { return [edge] }
  seam = piece_edges.filter_map(other => edge.seam_with(other))[0]
  var parts = List<Edge>()
  if seam.from != edge.from {
    parts += open_parts(Edge { ..edge, to: seam.from }, piece_edges)
  }

  if seam.to != edge.to {
    parts += open_parts(Edge { ..edge, from: seam.to }, piece_edges)
  }

  parts
}

// The parts of the pieces' edges that aren't seams, in no particular order.
pub fn border(cluster: Cluster) -> List<Edge> {
  claim every part in result { is_open(part, cluster.edges()) }

  piece_edges = cluster.edges()
  piece_edges.flat_map(edge => open_parts(edge, piece_edges))
}

// Follows the border, and merges the parts that run straight on. Returns none if it has more than
// one loop.
fn single_loop(cluster: Cluster) -> List<Edge>? {
  claim if result is some(sides) {
    every side in sides { is_open(side, cluster.edges()) }
  }

  claim if result is some(sides) { is_a_loop(sides) }

  var parts = border(cluster)
  lowest = try parts.find_min_by(part => (part.from.along(:north), part.from.along(:east)))
  var side = parts.swap_remove(lowest), sides = List<Edge>()
  start = side.from
  while side.to != start {
    invariant is_open(side, cluster.edges())
    invariant every part in parts { is_open(part, cluster.edges()) }
    invariant every done in sides { is_open(done, cluster.edges()) }
    invariant is_a_path(sides)
    invariant if sides.size > 0 {
      sides[0].from == start and meet_in_a_turn(sides[sides.size - 1], side)
    } else {
      side.from == start
    }

    invariant every part in parts { comes_no_later(start, part.from) }
    invariant comes_no_later(start, side.from)
    invariant if sides.size > 0 { comes_no_later(start, sides[0].to) }

    at = parts.find_where(part => part.from == side.to) else panic("a border has no loose ends")
    next = parts.swap_remove(at)
    if next.direction == side.direction {
      merged = Edge { ..side, to: next.to }
      prove every other in cluster.edges() { merged.seam_with(other) is none } by {
        merging_hides_no_seam(side, next, merged, other)
      }

      side = merged
    } else {
      sides.push(side)
      side = next
    }
  }

  if not parts.is_empty() { return none }
  proof if sides.size > 0 { the_lowest_corner_is_a_turn(side, sides[0]) }
  sides.push(side)
  sides
}

proof fn the_lowest_corner_is_a_turn(last: Edge, first: Edge) {
  require last.to == first.from
  require comes_no_later(first.from, last.from) and comes_no_later(first.from, first.to)

  claim meet_in_a_turn(last, first)

  cases last.direction
}

proof fn merging_hides_no_seam(first: Edge, second: Edge, whole: Edge, other: Edge) {
  require first.to == second.from and first.direction == second.direction
  require whole == Edge { ..first, to: second.to }
  require first.seam_with(other) is none and second.seam_with(other) is none

  claim whole.seam_with(other) is none
}

// A quarter of a small triangle's short edge. A narrower gap would print like a seam, and a
// narrower neck like a point.
const clearance = Surd { whole: 1 }

fn keep_apart(a: Edge, b: Edge) -> Bool {
  Direction.all.any(direction => {
    gap = min(b.from.along(direction), b.to.along(direction))
      - max(a.from.along(direction), a.to.along(direction))

    // On a diagonal, `along` counts each unit of distance √2 times.
    gap >= (if direction.is_diagonal() { clearance.times_root_two() } else { clearance }).rank()
  })
}

// Whether every two sides that aren't neighbors keep their distance.
fn is_roomy(sides: [Edge]) -> Bool {
  for later in 2..sides.size {
    first = if later == sides.size - 1 { 1 } else { 0 }
    if not sides[first..later - 1].all(side => keep_apart(side, sides[later])) { return false }
  }

  true
}

// Returns none if the pieces enclose a hole, or if their outline touches itself or nearly does.
pub fn Outline.of(cluster: Cluster) -> Outline? {
  // No side runs along a seam, since a seam has a piece on both sides of it.
  claim if result is some(outline) {
    every side in outline.sides { is_open(side, cluster.edges()) }
  }

  sides = try single_loop(cluster)
  if is_roomy(sides) { Outline { sides } } else { none }
}
