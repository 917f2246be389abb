// Points and edges in a plane where every line runs in one of eight directions, and y points up.
import ./surd { Surd }

// In counterclockwise order, 45 degrees apart.
pub table Direction | dx: Int | dy: Int {
  east              | 1       | 0
  north_east        | 1       | 1
  north             | 0       | 1
  north_west        | -1      | 1
  west              | -1      | 0
  south_west        | -1      | -1
  south             | 0       | -1
  south_east        | 1       | -1
}

// A counterclockwise turn, in steps of 45 degrees.
pub type Turn = Int where 0 <= it < 8

pub fn Direction.turned(self, turn: Turn) -> Direction { Direction.all[(Int(self) + turn) % 8] }
pub fn Direction.opposite(self) -> Direction { @turned(4) }
pub fn Direction.right(self) -> Direction { @turned(6) }
pub fn Direction.turn_to(self, other: Direction) -> Turn { (Int(other) - Int(self) + 8) % 8 }
pub fn Direction.is_diagonal(self) -> Bool { @dx != 0 and @dy != 0 }

pub data Point { x: Surd = Surd {}, y: Surd = Surd {} }

pub fn Point.plus(self, other: Point) -> Point {
  Point { x: @x.plus(other.x), y: @y.plus(other.y) }
}

pub fn Point.minus(self, other: Point) -> Point {
  Point { x: @x.minus(other.x), y: @y.minus(other.y) }
}

pub fn Point.moved(self, direction: Direction, length: Surd) -> Point {
  step = if direction.is_diagonal() { length.times_root_two().halved() } else { length }
  @plus(Point { x: step.times(direction.dx), y: step.times(direction.dy) })
}

// Ranks points by how far they lie in a direction. Only ranks on the same axis can be compared.
pub fn Point.along(self, direction: Direction) -> Int {
  direction.dx * @x.rank() + direction.dy * @y.rank()
}

// One point ranks above another just when it really lies farther in that direction.
pub proof fn points_compare_exactly(a: Point, b: Point, direction: Direction) {
  spec whole = direction.dx * (a.x.whole - b.x.whole) + direction.dy * (a.y.whole - b.y.whole)
  spec roots = direction.dx * (a.x.roots - b.x.roots) + direction.dy * (a.y.roots - b.y.roots)
  claim (a.along(direction) > b.along(direction)) == surd.is_positive(whole, roots)
  claim (a.along(direction) == b.along(direction)) == (whole == 0 and roots == 0)

  surd.rank_has_the_true_sign(whole, roots)
}

// A stretch of a shape's border, longer than a point, with the shape on its left.
pub data Edge { from: Point, to: Point, direction: Direction }
  where from.along(direction) < to.along(direction)
    and from.along(direction.right()) == to.along(direction.right())

pub fn Edge.shifted(self, offset: Point) -> Edge {
  Edge { from: @from.plus(offset), to: @to.plus(offset), direction: @direction }
}

pub fn Edge.length(self) -> Surd {
  span = @to.minus(@from)
  step = if @direction.dx == 0 { span.y.times(@direction.dy) } else { span.x.times(@direction.dx) }
  if @direction.is_diagonal() { step.times_root_two() } else { step }
}

pub fn Edge.middle(self) -> Point { @from.moved(@direction, @length().halved()) }

fn Edge.is_in_line_with(self, point: Point) -> Bool {
  point.along(@direction.right()) == @from.along(@direction.right())
}

// Whether the point is on this edge, counting its ends.
pub fn Edge.has(self, point: Point) -> Bool {
  @is_in_line_with(point)
    and @from.along(@direction) <= point.along(@direction) <= @to.along(@direction)
}

// The part of this edge that lies against another, which faces it. A single point doesn't count.
pub fn Edge.seam_with(self, other: Edge) -> Edge? {
  claim if result is some(seam) {
    seam.from != seam.to
      and @has(seam.from)
      and @has(seam.to)
      and other.has(seam.from)
      and other.has(seam.to)
  }

  if other.direction != @direction.opposite() or not @is_in_line_with(other.from) { return none }
  from = if other.to.along(@direction) > @from.along(@direction) { other.to } else { @from }
  to = if other.from.along(@direction) < @to.along(@direction) { other.from } else { @to }
  if from.along(@direction) >= to.along(@direction) { return none }
  Edge { from, to, direction: @direction }
}
