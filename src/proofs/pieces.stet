// The lemmas behind pieces.stet's claims.
part of pieces

// Whether the edge goes this far, in its own direction.
spec fn spans(edge: Edge, length: Surd) -> Bool {
  (whole, roots) = if edge.direction.is_diagonal() {
    (Int(length.roots), length.whole / 2)
  } else {
    (Int(length.whole), Int(length.roots))
  }

  edge.to.x.whole - edge.from.x.whole == edge.direction.dx * whole
    and edge.to.x.roots - edge.from.x.roots == edge.direction.dx * roots
    and edge.to.y.whole - edge.from.y.whole == edge.direction.dy * whole
    and edge.to.y.roots - edge.from.y.roots == edge.direction.dy * roots
}

// Whether the edges take the first of the steps, one after another.
spec fn follow(edges: [Edge], steps: [Step], turn: Turn) -> Bool {
  edges.size <= steps.size and every at in 0..edges.size {
    edges[at].direction == steps[at].direction.turned(turn)
      and spans(edges[at], steps[at].length)
      and (at == 0 or edges[at - 1].to == edges[at].from)
  }
}

proof fn a_step_is_as_long_in_any_direction(edge: Edge, length: Surd) {
  require spans(edge, length) and length.whole % 2 == 0

  claim edge.squared_length() == surd.squared(length.whole, length.roots)
}

proof fn turning_keeps_the_angle(from: Direction, to: Direction, turn: Turn) {
  claim from.turned(turn).turn_to(to.turned(turn)) == from.turn_to(to)
}

proof fn three_steps_make_a_triangle(edges: [Edge], leg: Surd, square: Int, turn: Turn) {
  require (leg, square) == (Surd { whole: 8 }, 64)
    or (leg, square) == (Surd { roots: 4 }, 32)
    or (leg, square) == (Surd { whole: 4 }, 16)
  require edges.size == 3 and follow(edges, right_triangle(leg), turn)

  claim is_polygon(edges, [square, 2 * square, square], [3, 3, 2])

  a_step_is_as_long_in_any_direction(edges[0], leg)
  a_step_is_as_long_in_any_direction(edges[1], leg.times_root_two())
  a_step_is_as_long_in_any_direction(edges[2], leg)
  prove edges[2].to == edges[0].from by { cases turn }
  turning_keeps_the_angle(:east, :north_west, turn)
  turning_keeps_the_angle(:north_west, :south, turn)
  turning_keeps_the_angle(:south, :east, turn)
}

proof fn opposite_steps_cancel(out: Edge, back: Edge, length: Surd) {
  require spans(out, length) and spans(back, length) and back.direction == out.direction.opposite()

  claim out.to.x.whole - out.from.x.whole == back.from.x.whole - back.to.x.whole
  claim out.to.x.roots - out.from.x.roots == back.from.x.roots - back.to.x.roots
  claim out.to.y.whole - out.from.y.whole == back.from.y.whole - back.to.y.whole
  claim out.to.y.roots - out.from.y.roots == back.from.y.roots - back.to.y.roots
}

proof fn four_steps_make_a_quadrilateral(
  edges: [Edge],
  slant: Direction,
  length: Surd,
  square: Int,
  turn: Turn,
) {
  require (length, square) == (Surd { roots: 4 }, 32) or (length, square) == (Surd { whole: 4 }, 16)
  require 1 <= Int(slant) <= 3
  require edges.size == 4 and follow(edges, quadrilateral(slant, length), turn)

  claim is_polygon(
    edges,
    [16, square, 16, square],
    [Int(slant), 4 - Int(slant), Int(slant), 4 - Int(slant)],
  )

  a_step_is_as_long_in_any_direction(edges[0], Surd { whole: 4 })
  a_step_is_as_long_in_any_direction(edges[1], length)
  a_step_is_as_long_in_any_direction(edges[2], Surd { whole: 4 })
  a_step_is_as_long_in_any_direction(edges[3], length)
  opposite_steps_cancel(edges[0], edges[2], Surd { whole: 4 })
  opposite_steps_cancel(edges[1], edges[3], length)
  prove edges[3].to == edges[0].from
  turning_keeps_the_angle(:east, slant, turn)
  turning_keeps_the_angle(slant, :west, turn)
  turning_keeps_the_angle(:west, slant.opposite(), turn)
  turning_keeps_the_angle(slant.opposite(), :east, turn)
  prove edges[0].direction.turn_to(edges[1].direction) == Int(slant)
  prove edges[1].direction.turn_to(edges[2].direction) == 4 - Int(slant)
  prove edges[2].direction.turn_to(edges[3].direction) == Int(slant)
  prove edges[3].direction.turn_to(edges[0].direction) == 4 - Int(slant)
}

proof fn the_steps_make_their_piece(piece: Piece, is_flipped: Bool, turn: Turn, edges: [Edge]) {
  require edges.size == piece.steps(is_flipped).size
    and follow(edges, piece.steps(is_flipped), turn)

  claim has_traditional_shape(piece, edges)

  if piece is :large_a | :large_b {
    three_steps_make_a_triangle(edges, Surd { whole: 8 }, 64, turn)
  }

  if piece is :medium {
    three_steps_make_a_triangle(edges, Surd { roots: 4 }, 32, turn)
  }

  if piece is :small_a | :small_b {
    three_steps_make_a_triangle(edges, Surd { whole: 4 }, 16, turn)
  }

  if piece is :square {
    four_steps_make_a_quadrilateral(edges, :north, Surd { whole: 4 }, 16, turn)
  }

  if piece is :parallelogram {
    four_steps_make_a_quadrilateral(
      edges,
      if is_flipped { :north_west } else { :north_east },
      Surd { roots: 4 },
      32,
      turn,
    )
  }
}

spec fn are_shifted(edges: [Edge], moved: [Edge], offset: Point) -> Bool {
  moved.size == edges.size and every at in 0..edges.size {
    moved[at].direction == edges[at].direction
      and moved[at].squared_length() == edges[at].squared_length()
      and is_shifted(edges[at].from, moved[at].from, offset)
      and is_shifted(edges[at].to, moved[at].to, offset)
  }
}

spec fn is_shifted(point: Point, moved: Point, offset: Point) -> Bool {
  moved.x.whole == point.x.whole + offset.x.whole
    and moved.x.roots == point.x.roots + offset.x.roots
    and moved.y.whole == point.y.whole + offset.y.whole
    and moved.y.roots == point.y.roots + offset.y.roots
}

proof fn shifting_keeps_the_shape(piece: Piece, edges: [Edge], moved: [Edge], offset: Point) {
  require has_traditional_shape(piece, edges) and are_shifted(edges, moved, offset)

  claim has_traditional_shape(piece, moved)
}
