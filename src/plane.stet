// Points and edges in a plane where every line runs in one of eight directions, and y points up.
import ./surd { Surd }

// In counterclockwise order, 45 degrees apart.
pub table Direction | dx: Int | dy: Int {
  east              | 1       | 0
  north_east        | 1       | 1
  north             | 0       | 1
  north_west        | -1      | 1
  west              | -1      | 0
  south_west        | -1      | -1
  south             | 0       | -1
  south_east        | 1       | -1
}

// A counterclockwise turn, in steps of 45 degrees.
pub type Turn = Int where 0 <= it < 8

pub fn Direction.turned(self, turn: Turn) -> Direction { Direction.all[(Int(self) + turn) % 8] }
pub fn Direction.opposite(self) -> Direction { @turned(4) }
pub fn Direction.right(self) -> Direction { @turned(6) }
pub fn Direction.turn_to(self, other: Direction) -> Turn { (Int(other) - Int(self) + 8) % 8 }
pub fn Direction.is_diagonal(self) -> Bool { @dx != 0 and @dy != 0 }

pub data Point { x: Surd = Surd {}, y: Surd = Surd {} }

pub fn Point.plus(self, other: Point) -> Point {
  Point { x: @x.plus(other.x), y: @y.plus(other.y) }
}

pub fn Point.minus(self, other: Point) -> Point {
  Point { x: @x.minus(other.x), y: @y.minus(other.y) }
}

pub fn Point.moved(self, direction: Direction, length: Surd) -> Point {
  step = if direction.is_diagonal() { length.times_root_two().halved() } else { length }
  @plus(Point { x: step.times(direction.dx), y: step.times(direction.dy) })
}

// Ranks points by how far they lie in a direction. Only ranks on the same axis can be compared.
pub fn Point.along(self, direction: Direction) -> Int {
  direction.dx * @x.rank() + direction.dy * @y.rank()
}

// One point ranks above another just when it really lies farther in that direction.
pub proof fn points_compare_exactly(a: Point, b: Point, direction: Direction) {
  spec whole = direction.dx * (a.x.whole - b.x.whole) + direction.dy * (a.y.whole - b.y.whole)
  spec roots = direction.dx * (a.x.roots - b.x.roots) + direction.dy * (a.y.roots - b.y.roots)
  claim (a.along(direction) > b.along(direction)) == surd.is_positive(whole, roots)
  claim (a.along(direction) == b.along(direction)) == (whole == 0 and roots == 0)

  surd.rank_has_the_true_sign(whole, roots)
}

pub proof fn two_ranks_fix_a_point(a: Point, b: Point, direction: Direction) {
  claim (a == b)
    == (a.along(direction) == b.along(direction)
      and a.along(direction.right()) == b.along(direction.right()))
}

pub proof fn ranks_reverse(point: Point, direction: Direction) {
  claim point.along(direction.opposite()) == -point.along(direction)
  claim point.along(direction.opposite().right()) == -point.along(direction.right())
}

// A stretch of a shape's border, longer than a point, with the shape on its left.
pub data Edge { from: Point, to: Point, direction: Direction }
  where from.along(direction) < to.along(direction)
    and from.along(direction.right()) == to.along(direction.right())

pub fn Edge.shifted(self, offset: Point) -> Edge {
  claim result.squared_length() == @squared_length()

  Edge { from: @from.plus(offset), to: @to.plus(offset), direction: @direction }
}

// The same stretch, as a border of what's on its other side.
pub fn Edge.reversed(self) -> Edge {
  Edge { from: @to, to: @from, direction: @direction.opposite() }
}

pub fn Edge.length(self) -> Surd {
  span = @to.minus(@from)
  step = if @direction.dx == 0 { span.y.times(@direction.dy) } else { span.x.times(@direction.dx) }
  if @direction.is_diagonal() { step.times_root_two() } else { step }
}

// The square of the edge's length, by Pythagoras, as its whole part and its multiple of √2.
pub spec fn Edge.squared_length(self) -> (Int, Int) {
  opaque
  x = surd.squared(@to.x.whole - @from.x.whole, @to.x.roots - @from.x.roots)
  y = surd.squared(@to.y.whole - @from.y.whole, @to.y.roots - @from.y.roots)
  (x.0 + y.0, x.1 + y.1)
}

pub fn Edge.middle(self) -> Point { @from.moved(@direction, @length().halved()) }

fn Edge.is_in_line_with(self, point: Point) -> Bool {
  point.along(@direction.right()) == @from.along(@direction.right())
}

// Whether the point is on this edge, counting its ends.
pub fn Edge.has(self, point: Point) -> Bool {
  @is_in_line_with(point)
    and @from.along(@direction) <= point.along(@direction) <= @to.along(@direction)
}

// The part of this edge that lies against another, which faces it. A single point doesn't count.
pub fn Edge.seam_with(self, other: Edge) -> Edge? {
  claim if result is some(seam) {
    seam.from != seam.to
      and @has(seam.from)
      and @has(seam.to)
      and other.has(seam.from)
      and other.has(seam.to)
  }

  if other.direction != @direction.opposite() or not @is_in_line_with(other.from) { return none }
  from = if other.to.along(@direction) > @from.along(@direction) { other.to } else { @from }
  to = if other.from.along(@direction) < @to.along(@direction) { other.from } else { @to }
  if from.along(@direction) >= to.along(@direction) { return none }
  Edge { from, to, direction: @direction }
}

// Whether both edges go through the point, in opposite directions.
pub spec fn Edge.faces(self, other: Edge, point: Point) -> Bool {
  other.direction == @direction.opposite() and @has(point) and other.has(point)
}

// Edges that face each other at more than one point have a seam.
pub proof fn every_seam_is_found(edge: Edge, other: Edge, a: Point, b: Point) {
  require a != b and edge.faces(other, a) and edge.faces(other, b)

  claim edge.seam_with(other) is not none

  two_ranks_fix_a_point(a, b, edge.direction)
  ranks_reverse(a, edge.direction)
  ranks_reverse(b, edge.direction)
  ranks_reverse(other.from, edge.direction)
  ranks_reverse(other.to, edge.direction)
}

// Whether the edges face each other at more than one point.
pub spec fn Edge.faces_along_a_stretch(self, other: Edge) -> Bool {
  opaque
  any a: Point, b: Point { a != b and @faces(other, a) and @faces(other, b) }
}

pub proof fn a_seam_is_a_stretch(edge: Edge, other: Edge) {
  claim (edge.seam_with(other) is not none) == edge.faces_along_a_stretch(other)

  if edge.seam_with(other) is some(seam) {
    prove edge.faces(other, seam.from) and edge.faces(other, seam.to)
  } else {
    prove every a: Point, b: Point {
      not (a != b and edge.faces(other, a) and edge.faces(other, b))
    } by {
      if a != b and edge.faces(other, a) and edge.faces(other, b) {
        every_seam_is_found(edge, other, a, b)
      }
    }
  }
}

// A seam has all of the points where the edges face each other, and no others.
pub proof fn a_seam_is_found_whole(edge: Edge, other: Edge, point: Point) {
  claim if edge.seam_with(other) is some(seam) {
    seam.direction == edge.direction and seam.has(point) == edge.faces(other, point)
  }
}

// Turning a direction turns its step, so the table and the turns can't disagree.
pub proof fn turns_are_true(direction: Direction) {
  claim direction.opposite().dx == -direction.dx and direction.opposite().dy == -direction.dy
  claim direction.right().dx == direction.dy and direction.right().dy == -direction.dx
}

// An edge has just the points of the straight line between its ends. Those are the points whose
// ranks are in line with the ends', and between them on both axes.
pub proof fn an_edge_is_straight(edge: Edge, point: Point) {
  spec x = point.x.rank() - edge.from.x.rank()
  spec y = point.y.rank() - edge.from.y.rank()
  spec width = edge.to.x.rank() - edge.from.x.rank()
  spec height = edge.to.y.rank() - edge.from.y.rank()
  claim width.sign() == edge.direction.dx and height.sign() == edge.direction.dy
  claim edge.has(point)
    == (x * edge.direction.dy == y * edge.direction.dx
      and min(0, width) <= x <= max(0, width)
      and min(0, height) <= y <= max(0, height))
}
