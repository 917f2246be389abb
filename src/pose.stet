// Decides whether a silhouette fits on its card, and which way up. No rule of a figure depends on
// that, so it may use floats. But a change to what fits changes the cards of every series.
import ./outline { Outline }
import ./plane { Direction, Point }

// The room for a figure on a card, in the pieces' units.
pub const frame_width = 23.0
pub const frame_height = 26.0

// A place in the frame, measured from its center, with y pointing down as on a page.
pub data Spot { x: F64, y: F64 }

pub data Pose { down: Direction = :south, center: Spot = Spot { x: 0.0, y: 0.0 } }

fn distance_along(point: Point, direction: Direction) -> F64 {
  sum = F64(direction.dx) * point.x.to_float() + F64(direction.dy) * point.y.to_float()
  if direction.is_diagonal() { sum / F64(2).sqrt() } else { sum }
}

pub fn Pose.place(self, point: Point) -> Spot {
  Spot {
    x: distance_along(point, @down.turned(2)) - @center.x,
    y: distance_along(point, @down) - @center.y,
  }
}

// The first and the last of the points in this direction.
fn extremes(points: [Point], direction: Direction) -> (Point, Point) {
  require not points.is_empty()

  (
    points.min_by(point => point.along(direction)) else panic("there are points"),
    points.max_by(point => point.along(direction)) else panic("there are points"),
  )
}

fn span(points: [Point], direction: Direction) -> (F64, F64) {
  (first, last) = extremes(points, direction)
  (distance_along(first, direction), distance_along(last, direction))
}

// Counts the sides that have no mirror image across a center line that runs along `axis`. Corners
// won't do, since symmetric corners are often joined up in a lopsided way.
fn unmatched_sides(silhouette: Outline, axis: Direction) -> Int {
  across = axis.right()
  (first, last) = extremes(silhouette.corners(), across)
  mirror = first.along(across) + last.along(across)
  ends = silhouette.sides.map(
    side => (
      (side.from.along(axis), side.from.along(across)),
      (side.to.along(axis), side.to.along(across)),
    )
  )

  ends.count(((from, to)) => not ends.has(((to.0, mirror - to.1), (from.0, mirror - from.1))))
}

// How many sides keep the silhouette from having mirror symmetry.
pub fn asymmetry(silhouette: Outline) -> Int {
  Direction.all[..4].map(axis => unmatched_sides(silhouette, axis)).min()
    else panic("there are axes")
}

fn fits_frame(corners: [Point], down: Direction) -> Bool {
  (left, right) = span(corners, down.turned(2))
  (top, bottom) = span(corners, down)
  right - left <= frame_width and bottom - top <= frame_height
}

// The distance between the outermost corners that touch the ground.
fn footing(corners: [Point], down: Direction) -> F64 {
  ground = extremes(corners, down).1.along(down)
  (left, right) = span(corners.filter(corner => corner.along(down) == ground), down.turned(2))
  right - left
}

// Stands a symmetric silhouette upright, and prefers a wide footing. Returns none if the silhouette
// is too long for the frame.
pub fn Pose.of(silhouette: Outline) -> Pose? {
  corners = silhouette.corners()
  down = try Direction.all
    .filter(down => fits_frame(corners, down))
    .max_by(down => (unmatched_sides(silhouette, down) == 0, footing(corners, down)))
  (left, right) = span(corners, down.turned(2))
  (top, bottom) = span(corners, down)
  Pose { down, center: Spot { x: (left + right) / 2.0, y: (top + bottom) / 2.0 } }
}
