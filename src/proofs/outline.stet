// The lemmas behind outline.stet's claims.
part of outline

proof fn passing_through_both(a: [Edge], b: [Edge], point: Point, direction: Direction) {
  claim pass_through(a + b, point, direction)
    == (pass_through(a, point, direction) or pass_through(b, point, direction))
}

proof fn passing_through_one_more(sides: [Edge], side: Edge, point: Point, direction: Direction) {
  claim pass_through(sides + [side], point, direction)
    == (pass_through(sides, point, direction) or runs_through(side, point, direction))
}

proof fn passing_through_the_rest(parts: [Edge], at: Int, point: Point, direction: Direction) {
  require 0 <= at < parts.size

  claim pass_through(parts, point, direction)
    == (runs_through(parts[at], point, direction)
      or pass_through(parts.swap_removed(at), point, direction))
}

// Whether the parts are what's left of one edge without its seams.
spec fn is_left_of(parts: [Edge], edge: Edge, piece_edges: [Edge]) -> Bool {
  opaque
  every point: Point, direction: Direction {
    if pass_through(parts, point, direction) {
      runs_through(edge, point, direction)
    } else {
      not runs_through(edge, point, direction)
        or pass_through(piece_edges, point, direction.opposite())
    }
  }
}

proof fn an_open_edge_is_left(edge: Edge, piece_edges: [Edge]) {
  claim is_left_of([edge], edge, piece_edges)
}

proof fn cutting_loses_no_point(edge: Edge, seam: Edge, point: Point, direction: Direction) {
  require seam.direction == edge.direction and edge.has(seam.from) and edge.has(seam.to)

  claim runs_through(edge, point, direction)
    == (runs_through(seam, point, direction)
      or (seam.from != edge.from and runs_through(Edge { ..edge, to: seam.from }, point, direction))
      or (seam.to != edge.to and runs_through(Edge { ..edge, from: seam.to }, point, direction)))

  plane.two_ranks_fix_a_point(seam.from, edge.from, edge.direction)
  plane.two_ranks_fix_a_point(seam.to, edge.to, edge.direction)
}

proof fn a_seam_has_a_piece_behind_it(
  edge: Edge,
  other: Edge,
  seam: Edge,
  point: Point,
  direction: Direction,
) {
  require edge.seam_with(other) == seam and runs_through(seam, point, direction)

  claim runs_through(other, point, direction.opposite())

  plane.a_seam_is_found_whole(edge, other, point)
}

proof fn the_rest_is_left(
  edge: Edge,
  seam: Edge,
  before: [Edge],
  after: [Edge],
  piece_edges: [Edge],
) {
  require any other in piece_edges { edge.seam_with(other) == seam }
  require if seam.from == edge.from {
    before.size == 0
  } else {
    is_left_of(before, Edge { ..edge, to: seam.from }, piece_edges)
  }

  require if seam.to == edge.to {
    after.size == 0
  } else {
    is_left_of(after, Edge { ..edge, from: seam.to }, piece_edges)
  }

  claim is_left_of(before + after, edge, piece_edges)

  if piece_edges.first_where(other => edge.seam_with(other) == seam) is some(other) {
    prove every point: Point, direction: Direction {
      if pass_through(before + after, point, direction) {
        runs_through(edge, point, direction)
      } else {
        not runs_through(edge, point, direction)
          or pass_through(piece_edges, point, direction.opposite())
      }
    } by {
      passing_through_both(before, after, point, direction)
      cutting_loses_no_point(edge, seam, point, direction)
      if runs_through(seam, point, direction) {
        a_seam_has_a_piece_behind_it(edge, other, seam, point, direction)
      }
    }
  }
}

// Like `traces`, but for only the first `count` of the pieces' edges.
spec fn traces_up_to(parts: [Edge], piece_edges: [Edge], count: Int) -> Bool {
  require 0 <= count <= piece_edges.size

  every point: Point, direction: Direction {
    if pass_through(parts, point, direction) {
      pass_through(piece_edges, point, direction)
    } else {
      not pass_through(piece_edges[..count], point, direction)
        or pass_through(piece_edges, point, direction.opposite())
    }
  }
}

proof fn one_more_edge_is_traced(parts: [Edge], more: [Edge], piece_edges: [Edge], at: Int) {
  require 0 <= at < piece_edges.size
  require traces_up_to(parts, piece_edges, at) and is_left_of(more, piece_edges[at], piece_edges)

  claim traces_up_to(parts + more, piece_edges, at + 1)

  prove every point: Point, direction: Direction {
    pass_through(parts + more, point, direction)
      == (pass_through(parts, point, direction) or pass_through(more, point, direction))
  }
}

// Whether the finished sides, the current side and the unused parts make up the whole border.
spec fn is_split_into(whole: [Edge], done: [Edge], side: Edge, rest: [Edge]) -> Bool {
  opaque
  every point: Point, direction: Direction {
    pass_through(whole, point, direction)
      == (pass_through(done, point, direction)
        or runs_through(side, point, direction)
        or pass_through(rest, point, direction))
  }
}

proof fn merging_keeps_every_point(
  first: Edge,
  second: Edge,
  merged: Edge,
  point: Point,
  direction: Direction,
) {
  require first.to == second.from and first.direction == second.direction
  require merged == Edge { ..first, to: second.to }

  claim runs_through(merged, point, direction)
    == (runs_through(first, point, direction) or runs_through(second, point, direction))
}

proof fn merging_loses_nothing(
  whole: [Edge],
  done: [Edge],
  side: Edge,
  rest: [Edge],
  at: Int,
  merged: Edge,
) {
  require 0 <= at < rest.size and is_split_into(whole, done, side, rest)
  require side.to == rest[at].from and side.direction == rest[at].direction
  require merged == Edge { ..side, to: rest[at].to }

  claim is_split_into(whole, done, merged, rest.swap_removed(at))

  prove every point: Point, direction: Direction {
    pass_through(whole, point, direction)
      == (pass_through(done, point, direction)
        or runs_through(merged, point, direction)
        or pass_through(rest.swap_removed(at), point, direction))
  } by {
    passing_through_the_rest(rest, at, point, direction)
    merging_keeps_every_point(side, rest[at], merged, point, direction)
  }
}

proof fn turning_loses_nothing(whole: [Edge], done: [Edge], side: Edge, rest: [Edge], at: Int) {
  require 0 <= at < rest.size and is_split_into(whole, done, side, rest)

  claim is_split_into(whole, done + [side], rest[at], rest.swap_removed(at))

  prove every point: Point, direction: Direction {
    pass_through(whole, point, direction)
      == (pass_through(done + [side], point, direction)
        or runs_through(rest[at], point, direction)
        or pass_through(rest.swap_removed(at), point, direction))
  } by {
    passing_through_the_rest(rest, at, point, direction)
    passing_through_one_more(done, side, point, direction)
  }
}

proof fn closing_loses_nothing(
  whole: [Edge],
  done: [Edge],
  side: Edge,
  rest: [Edge],
  piece_edges: [Edge],
) {
  require rest.size == 0 and is_split_into(whole, done, side, rest) and traces(whole, piece_edges)

  claim traces(done + [side], piece_edges)

  prove every point: Point, direction: Direction {
    pass_through(whole, point, direction) == pass_through(done + [side], point, direction)
  }
}

proof fn merging_hides_no_seam(first: Edge, second: Edge, whole: Edge, other: Edge) {
  require first.to == second.from and first.direction == second.direction
  require whole == Edge { ..first, to: second.to }
  require first.seam_with(other) is none and second.seam_with(other) is none

  claim whole.seam_with(other) is none
}

// Orders points from the bottom up, and then from left to right.
spec fn comes_no_later(a: Point, b: Point) -> Bool {
  a.along(:north) < b.along(:north)
    or (a.along(:north) == b.along(:north) and a.along(:east) <= b.along(:east))
}

proof fn the_lowest_corner_is_a_turn(last: Edge, first: Edge) {
  require last.to == first.from
  require comes_no_later(first.from, last.from) and comes_no_later(first.from, first.to)

  claim last.direction != first.direction
}

spec fn is_part_of(part: Edge, edge: Edge) -> Bool {
  part.direction == edge.direction and edge.has(part.from) and edge.has(part.to)
}

proof fn parts_nest(inner: Edge, middle: Edge, outer: Edge) {
  require is_part_of(inner, middle) and is_part_of(middle, outer)

  claim is_part_of(inner, outer)
}

spec fn is_on_a_piece(part: Edge, piece_edges: [Edge]) -> Bool {
  any edge in piece_edges { is_part_of(part, edge) }
}

proof fn doubling_back_makes_a_seam(side: Edge, next: Edge, edge: Edge) {
  require side.to == next.from and next.direction == side.direction.opposite()
  require is_part_of(next, edge)

  claim side.seam_with(edge) is not none

  plane.ranks_reverse(next.from, side.direction)
  spec other_end = if next.to.along(side.direction) > side.from.along(side.direction) {
    next.to
  } else {
    side.from
  }

  plane.ranks_reverse(other_end, side.direction)
  prove side.faces(edge, side.to)
  prove side.faces(edge, other_end)
  plane.every_seam_is_found(side, edge, side.to, other_end)
}

proof fn an_open_side_never_doubles_back(side: Edge, next: Edge, piece_edges: [Edge]) {
  require side.to == next.from and is_open(side, piece_edges) and is_on_a_piece(next, piece_edges)

  claim next.direction != side.direction.opposite()

  if next.direction == side.direction.opposite() {
    if piece_edges.first_where(edge => is_part_of(next, edge)) is some(edge) {
      doubling_back_makes_a_seam(side, next, edge)
    }
  }
}

spec fn is_between_the_ends(edge: Edge, point: Point, direction: Direction) -> Bool {
  (from, to) = (edge.from.along(direction), edge.to.along(direction))
  min(from, to) <= point.along(direction) <= max(from, to)
}

proof fn an_edge_stays_between_its_ends(edge: Edge, point: Point, direction: Direction) {
  require edge.has(point)

  claim is_between_the_ends(edge, point, direction)
}
