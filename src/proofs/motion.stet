// What a motion does to one side.
part of motion

spec fn Vector.times(self, factor: Int) -> Vector {
  Vector { x: @x.times(factor), y: @y.times(factor) }
}

spec fn span(edge: Edge) -> Vector { Vector.of(edge.to).plus(Vector.of(edge.from).times(-1)) }

spec fn ray(direction: Direction, step: WideSurd) -> Vector {
  Vector { x: step.times(direction.dx), y: step.times(direction.dy) }
}

// How far an edge goes along each axis that it moves on.
spec fn step_of(edge: Edge) -> WideSurd {
  if edge.direction.dx == 0 {
    span(edge).y.times(edge.direction.dy)
  } else {
    span(edge).x.times(edge.direction.dx)
  }
}

pub spec fn length_of(edge: Edge) -> WideSurd {
  opaque
  step_of(edge).stretched(edge.direction)
}

spec fn WideSurd.is_positive(self) -> Bool { surd.is_positive(@whole, @roots) }

// Which way a side runs after the motion.
pub spec fn Motion.aim(self, direction: Direction) -> Direction {
  opaque
  Direction.all[
    (Int(@heading) + if @is_flipped { 12 - Int(direction) } else { Int(direction) }) % 8
  ]
}

spec fn Motion.side_span(self, vector: Vector) -> Vector {
  @turn(vector).times(if @is_flipped { -1 } else { 1 })
}

pub proof fn lengths_agree(edge: Edge) {
  claim if edge.length() returns length { WideSurd.of(length) == length_of(edge) }
}

proof fn an_edge_is_a_ray(edge: Edge) {
  claim span(edge) == ray(edge.direction, step_of(edge))
  claim step_of(edge).is_positive()

  plane.points_compare_exactly(edge.to, edge.from, edge.direction.right())
  surd.rank_has_the_true_sign(step_of(edge).whole, step_of(edge).roots)
}

proof fn stretching_keeps_the_sign(number: WideSurd, direction: Direction) {
  require number.is_positive()

  claim number.stretched(direction).is_positive() and number.times(2).is_positive()
}

proof fn rays_differ(a: Direction, a_step: WideSurd, b: Direction, b_step: WideSurd) {
  require a_step.is_positive() and b_step.is_positive()

  claim (ray(a, a_step) == ray(b, b_step)) == (a == b and a_step == b_step)
}

spec fn gain(heading: Direction, direction: Direction) -> Int {
  if heading.is_diagonal() and direction.is_diagonal() { 2 } else { 1 }
}

proof fn a_ray_turns_to_a_ray(motion: Motion, direction: Direction, step: WideSurd) {
  claim motion.side_span(ray(direction, step))
    == ray(motion.aim(direction), step.times(gain(motion.heading, direction)))
  claim motion.aim(direction).is_diagonal()
    == (direction.is_diagonal() != motion.heading.is_diagonal())

  cases motion.heading, direction
}

proof fn a_stretched_ray_is_a_ray(direction: Direction, step: WideSurd, heading: Direction) {
  claim ray(direction, step).stretched(heading) == ray(direction, step.stretched(heading))
}

// Whether the motion puts the right end of the side where the image begins.
pub spec fn Motion.starts(self, side: Edge, image: Edge) -> Bool {
  @takes(if @is_flipped { side.to } else { side.from }, image.from)
}

proof fn a_shift_changes_no_span(motion: Motion, side: Edge, image: Edge) {
  require motion.starts(side, image)

  claim motion.lays_side(side, image)
    == (span(image).stretched(motion.heading) == motion.side_span(span(side)))

  cases motion.heading, motion.is_flipped
}

pub proof fn a_side_keeps_its_length(motion: Motion, side: Edge, image: Edge) {
  require motion.starts(side, image)

  claim motion.lays_side(side, image)
    == (image.direction == motion.aim(side.direction) and length_of(image) == length_of(side))

  a_shift_changes_no_span(motion, side, image)
  an_edge_is_a_ray(side)
  an_edge_is_a_ray(image)
  a_ray_turns_to_a_ray(motion, side.direction, step_of(side))
  a_stretched_ray_is_a_ray(image.direction, step_of(image), motion.heading)
  stretching_keeps_the_sign(step_of(image), motion.heading)
  stretching_keeps_the_sign(step_of(side), motion.heading)
  rays_differ(
    image.direction,
    step_of(image).stretched(motion.heading),
    motion.aim(side.direction),
    step_of(side).times(gain(motion.heading, side.direction)),
  )
}

// The motion that starts the side on the image, running the same way.
pub spec fn Motion.between(side: Edge, image: Edge, is_flipped: Bool) -> Motion {
  claim result.is_flipped == is_flipped
  claim result.starts(side, image) and result.aim(side.direction) == image.direction

  heading = Direction.all[
    (
      Int(image.direction)
        + if is_flipped { 4 + Int(side.direction) } else { 8 - Int(side.direction) }
    ) % 8
  ]
  in_place = Motion { is_flipped, heading, shift: Vector.of(Point {}) }
  landing = in_place.turn(Vector.of(if is_flipped { side.to } else { side.from }))
  Motion { ..in_place, shift: Vector.of(image.from).stretched(heading).plus(landing.times(-1)) }
}

pub proof fn turns_are_kept_or_reversed(
  motion: Motion,
  first: Direction,
  second: Direction,
  next: Direction,
) {
  claim (next == motion.aim(second))
    == (motion.aim(first).turn_to(next)
      == if motion.is_flipped { second.turn_to(first) } else { first.turn_to(second) })
}
