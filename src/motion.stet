// What it means for one outline to be another that has been moved, turned or flipped over. This is
// worded in coordinates, and shares nothing with the way that likeness.stet finds out. Only claims
// use it.
part proofs/motion

import ./outline { Outline }
import ./plane { Direction, Edge, Point }
import ./surd { Surd }

// Like a Surd and a Point, but of any size.
pub spec data WideSurd { whole: Int, roots: Int }
pub spec data Vector { x: WideSurd, y: WideSurd }

pub spec fn WideSurd.of(value: Surd) -> WideSurd {
  WideSurd { whole: value.whole, roots: value.roots }
}

spec fn WideSurd.plus(self, other: WideSurd) -> WideSurd {
  WideSurd { whole: @whole + other.whole, roots: @roots + other.roots }
}

spec fn WideSurd.times(self, factor: Int) -> WideSurd {
  WideSurd { whole: @whole * factor, roots: @roots * factor }
}

// Multiplies by the length of the direction's (dx, dy), which is 1 or √2.
spec fn WideSurd.stretched(self, direction: Direction) -> WideSurd {
  if direction.dx == 0 or direction.dy == 0 {
    self
  } else {
    WideSurd { whole: 2 * @roots, roots: @whole }
  }
}

spec fn Vector.of(point: Point) -> Vector {
  Vector { x: WideSurd.of(point.x), y: WideSurd.of(point.y) }
}

spec fn Vector.plus(self, other: Vector) -> Vector {
  Vector { x: @x.plus(other.x), y: @y.plus(other.y) }
}

spec fn Vector.stretched(self, direction: Direction) -> Vector {
  Vector { x: @x.stretched(direction), y: @y.stretched(direction) }
}

// Flips the plane over its x axis or doesn't, turns that axis to `heading`, and then shifts it.
pub spec data Motion { is_flipped: Bool, heading: Direction, shift: Vector }

// The usual formula for a turn, with dx and dy as the cosine and the sine. So that nothing has to
// be divided, the result is stretched by the heading.
spec fn Motion.turn(self, vector: Vector) -> Vector {
  y = if @is_flipped { vector.y.times(-1) } else { vector.y }
  Vector {
    x: vector.x.times(@heading.dx).plus(y.times(-@heading.dy)),
    y: vector.x.times(@heading.dy).plus(y.times(@heading.dx)),
  }
}

pub spec fn Motion.takes(self, from: Point, to: Point) -> Bool {
  opaque
  Vector.of(to).stretched(@heading) == @turn(Vector.of(from)).plus(@shift)
}

// Outlines go counterclockwise, so a flipped side runs the other way.
pub spec fn Motion.lays_side(self, side: Edge, image: Edge) -> Bool {
  if @is_flipped {
    @takes(side.to, image.from) and @takes(side.from, image.to)
  } else {
    @takes(side.from, image.from) and @takes(side.to, image.to)
  }
}

// The side that's this many steps around a loop from `start`.
pub spec fn side_after(start: Int, steps: Int, is_backward: Bool, count: Int) -> Int {
  at = if is_backward { start - steps } else { start + steps }
  if at < 0 { at + count } else if at >= count { at - count } else { at }
}

// Whether the motion lays each side on one of the image's, with side `start` on its first. A flip
// puts the sides in reverse order.
pub spec fn Motion.lays(self, original: Outline, image: Outline, start: Int) -> Bool {
  count = original.sides.size
  image.sides.size == count and 0 <= start < count and every at in 0..count {
    @lays_side(original.sides[side_after(start, at, @is_flipped, count)], image.sides[at])
  }
}

pub spec fn are_congruent(original: Outline, image: Outline) -> Bool {
  opaque
  any motion: Motion, start: Int { motion.lays(original, image, start) }
}
