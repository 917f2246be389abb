// A walk around a silhouette, as measured by ruler. Lengths are exact, however many digits they
// have, so that rounding never decides a case that's right on a limit.
part proofs/walk

import big { Integer }
import ./motion { WideSurd }
import ./outline { Outline }
import ./pieces
import ./plane { Direction, Edge, Turn }
import ./pose { Pose }
import ./surd { Surd }

table compass_point(direction: Direction) -> Str {
  :east       => "E"
  :north_east => "NE"
  :north      => "N"
  :north_west => "NW"
  :west       => "W"
  :south_west => "SW"
  :south      => "S"
  :south_east => "SE"
}

// A step as it's written. Its length is `digits`, of which `places` come after the decimal point.
data Step { direction: Direction, digits: Integer, places: Size }

// The length is in units of the walk's finest decimal place.
data Side { direction: Direction, length: Integer }

pub type Walk { sides: List<Side> }

pub table BadStep | problem: Str {
  bad_form        | "isn't a compass point, a space and a length"
  bad_point       | "doesn't begin with N, NE, E, SE, S, SW, W or NW"
  bad_length      | "doesn't have a length above zero, such as 12 or 28.3"
}

// Steps are counted from 1.
pub type BadWalk = no_steps | bad_step(Int, BadStep) | left_open

pub table BadWalk.message(self) -> Text {
  :no_steps              => "the walk has no steps"
  :bad_step(number, bad) => "step {number} {bad.problem}"
  :left_open             => "the walk doesn't end within 2% of its whole length from its start"
}

fn Step.parse(text: Str) -> Step {
  [point, length] = text.words().list() else fail BadStep.bad_form
  direction = Direction.all.first_where(way => point.equals_no_case_ascii(compass_point(way)))
    else fail BadStep.bad_point
  (units, after_point) = length.cut('.')
  fraction = after_point else ""
  digits =
    big.Nat.parse_decimal("{units}{fraction}", max_digits: length.size) else fail BadStep.bad_length
  if digits.is_zero() { fail BadStep.bad_length }
  Step { direction, digits: digits.to_integer(), places: fraction.size }
}

// Neighboring steps in one direction are one side, and the last step is next to the first.
fn sides_of(steps: [Step]) -> List<Side> {
  finest = steps.map(step => step.places).max() else panic("a walk has steps")
  var sides = List<Side>()
  for step in steps {
    length = step.digits.mul(Integer.from_int(10).pow(finest - step.places))
    if edit sides.last() is some(last) and last.direction == step.direction {
      last.length = last.length.add(length)
    } else {
      sides.push(Side { direction: step.direction, length })
    }
  }

  if sides.size > 1 and sides[0].direction == sides[sides.size - 1].direction {
    last = sides.remove(sides.size - 1)
    sides[0].length = sides[0].length.add(last.length)
  }

  sides
}

// Whether whole + roots × √2 is above zero. Each term is squared, and keeps its sign.
fn is_above_zero(whole: Integer, roots: Integer) -> Bool {
  claim result == surd.is_positive(whole.value(), roots.value())

  whole.mul(whole.abs()).add(roots.mul(roots.abs()).mul_int(2)).sign() > 0
}

// Adds up the sides' lengths, each times the weight of its direction.
fn Walk.total(self, weight: fn(Direction) -> Int) -> Integer {
  var sum = Integer.from_int(0)
  for side in @sides { sum = sum.add(side.length.mul_int(weight(side.direction))) }
  sum
}

fn Walk.whole_length(self) -> Integer {
  claim result.value() == @sides.sum(side => side.length.value())

  @total(_ => 1)
}

// Whether the walk ends within a fiftieth of its whole length from its start.
fn Walk.closes(self) -> Bool {
  // It ends at (x + diagonal_x / √2, y + diagonal_y / √2).
  x = @total(way => if way.is_diagonal() { 0 } else { way.dx })
  y = @total(way => if way.is_diagonal() { 0 } else { way.dy })
  diagonal_x = @total(way => if way.is_diagonal() { way.dx } else { 0 })
  diagonal_y = @total(way => if way.is_diagonal() { way.dy } else { 0 })

  // By Pythagoras, the square of fifty times that gap is whole + roots × √2.
  whole =
    x.pow(2).add(y.pow(2)).mul_int(2500).add(diagonal_x.pow(2).add(diagonal_y.pow(2)).mul_int(1250))
  roots = x.mul(diagonal_x).add(y.mul(diagonal_y)).mul_int(2500)
  not is_above_zero(whole.sub(@whole_length().pow(2)), roots)
}

// Reads steps such as "E 57, NW 12.5".
pub fn Walk.parse(text: Str) -> Walk {
  if text.is_blank() { fail BadWalk.no_steps }
  var steps = List<Step>()
  for piece in text.split(',') {
    step = Step.parse(piece) catch bad { fail BadWalk.bad_step(steps.size + 1, bad) }
    steps.push(step)
  }

  walk = Walk { sides: sides_of(steps) }
  if not walk.closes() { fail BadWalk.left_open }
  walk
}

// A written walk is measured on a card of this size, in millimeters, whatever size was printed.
const measured_size = 80.0

// Writes the steps round a silhouette as its card shows it, with N at the top.
pub fn text_for(silhouette: Outline, pose: Pose) -> Text {
  upright = pose.down.turn_to(:south)
  steps = silhouette.sides.map(side => {
    length = side.length().to_float() * measured_size / pieces.square_side.to_float()
    "{compass_point(side.direction.turned(upright))} {length.to_fixed(1)}"
  })

  steps.join(", ")
}

// Whether the text has steps in two directions, each followed by a comma. A walk round any figure
// does, whatever has been joined to its end.
pub fn appears_in(text: Str) -> Bool {
  (some_steps, some(_)) = text.cut_last(',') else return false
  var directions = Set<Direction>()
  for piece in some_steps.split(',') {
    step = Step.parse(piece) catch _ { continue }
    directions.add(step.direction)
  }

  directions.size >= 2
}

// Whether a × x is more than b × y.
fn is_more(a: Integer, x: Surd, b: Integer, y: Surd) -> Bool {
  claim result == surd.is_positive(
    a.value() * x.whole - b.value() * y.whole,
    a.value() * x.roots - b.value() * y.roots,
  )

  is_above_zero(
    a.mul_int(x.whole).sub(b.mul_int(y.whole)),
    a.mul_int(x.roots).sub(b.mul_int(y.roots)),
  )
}

// Both shares and the limit are multiplied by 50 × whole × perimeter.
fn shares_are_close(length: Integer, whole: Integer, side: Surd, perimeter: Surd) -> Bool {
  claim result == differ_by_a_fiftieth_at_most(
    length.value(),
    whole.value(),
    WideSurd.of(side),
    WideSurd.of(perimeter),
  )

  (fifty_lengths, fifty_wholes) = (length.mul_int(50), whole.mul_int(50))
  not is_more(fifty_lengths.sub(whole), perimeter, fifty_wholes, side)
    and not is_more(fifty_wholes, side, fifty_lengths.add(whole), perimeter)
}

fn perimeter_of(silhouette: Outline) -> Surd {
  claim WideSurd.of(result) == way_round(silhouette.sides)

  var sum = Surd {}
  for at, side in silhouette.sides {
    invariant WideSurd.of(sum) == way_round(silhouette.sides[..at])

    proof motion.lengths_agree(side)
    sum = sum.plus(side.length())
  }

  sum
}

// One way to go round a silhouette: from which side, which way, and on which of its faces.
data Route { start: Size, is_backward: Bool, is_flipped: Bool }

fn Route.side(self, steps: Size, count: Size) -> Size {
  require @start < count and steps < count

  claim result == motion.side_after(@start, steps, @is_backward, count)

  (if @is_backward { @start - steps } else { @start + steps }).floor_mod(count)
}

fn Route.facing(self, direction: Direction) -> Direction {
  claim Int(result) == if @is_flipped { (8 - Int(direction)) % 8 } else { Int(direction) }

  if @is_flipped { Direction.east.turned(direction.turn_to(:east)) } else { direction }
}

// The corners have the same angles just when one turn lines up every side with its partner.
fn Walk.follows(self, silhouette: Outline, route: Route) -> Bool {
  require route.start < @sides.size == silhouette.sides.size

  claim result == any turn: Turn { @pairs_by(silhouette, route, turn) }

  sides = silhouette.sides
  turn = route.facing(sides[route.start].direction).turn_to(@sides[0].direction)
  for steps, side in @sides {
    invariant every at in 0..steps { @runs_along(silhouette, route, turn, at) }

    partner = sides[route.side(steps, sides.size)]
    if route.facing(partner.direction).turned(turn) != side.direction { return false }
  }

  (whole, perimeter) = (@whole_length(), perimeter_of(silhouette))
  for steps, side in @sides {
    invariant every at in 0..steps { @is_about_as_long(silhouette, route, at) }

    partner = sides[route.side(steps, sides.size)]
    proof motion.lengths_agree(partner)
    if not shares_are_close(side.length, whole, partner.length(), perimeter) { return false }
  }

  true
}

// Whether the silhouette, turned or flipped, has the walk's corners, and about its proportions.
pub fn Walk.pairs_with(self, silhouette: Outline) -> Bool {
  claim result == @goes_round(silhouette)

  if @sides.size != silhouette.sides.size { return false }
  for start in 0..@sides.size {
    invariant every route: Route, turn: Turn {
      if route.start < start { not @pairs_by(silhouette, route, turn) }
    }

    for is_backward in [false, true] {
      for is_flipped in [false, true] {
        if @follows(silhouette, Route { start, is_backward, is_flipped }) { return true }
      }
    }
  }

  false
}
