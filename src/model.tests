// Plain floating-point geometry, which the tests hold the exact code against.
import ./pieces { Piece, Tile }
import ./plane { Edge }

pub data Spot { x: F64, y: F64 }

pub fn is_near(a: F64, b: F64, tolerance: F64 = 1e-6) -> Bool { (a - b).abs() < tolerance }

pub fn Spot.distance_to(self, other: Spot) -> F64 { (@x - other.x).hypot(@y - other.y) }

pub fn corners(edges: [Edge]) -> List<Spot> {
  edges.map(edge => Spot { x: edge.from.x.to_float(), y: edge.from.y.to_float() })
}

pub fn sides(polygon: [Spot]) -> List<(Spot, Spot)> {
  List.filled_by(polygon.size, at => (polygon[at], polygon[(at + 1) % polygon.size]))
}

// This is positive if the corners go counterclockwise.
pub fn area(polygon: [Spot]) -> F64 { sides(polygon).sum(((a, b)) => a.x * b.y - b.x * a.y) / 2.0 }

// Counts the sides that a ray from the spot crosses.
pub fn covers(polygon: [Spot], spot: Spot) -> Bool {
  crossings = sides(polygon).count(((a, b)) => {
    (a.y > spot.y) != (b.y > spot.y) and spot.x < a.x + (spot.y - a.y) / (b.y - a.y) * (b.x - a.x)
  })

  crossings % 2 == 1
}

// A grid over the square from `low` to `high`. It's a little off center, so that no spot falls on
// an edge.
pub fn grid(low: F64, high: F64, count: Size) -> List<Spot> {
  step = (high - low) / F64(count)
  List.filled_by(count * count, at => {
    Spot { x: low + (F64(at % count) + 0.3183) * step, y: low + (F64(at / count) + 0.5772) * step }
  })
}

// The traditional proportions, as parts of the side of the whole square.
pub fn traditional_sides(piece: Piece) -> List<F64> {
  root = F64(2).sqrt()
  match piece {
    :large_a | :large_b => [root / 2.0, root / 2.0, 1.0]
    :medium => [0.5, 0.5, root / 2.0]
    :small_a | :small_b => [root / 4.0, root / 4.0, 0.5]
    :square => [root / 4.0, root / 4.0, root / 4.0, root / 4.0]
    :parallelogram => [root / 4.0, root / 4.0, 0.5, 0.5]
  }
}

table traditional_sixteenths(piece: Piece) -> F64 {
  :large_a or :large_b                 => 4.0
  :medium or :square or :parallelogram => 2.0
  :small_a or :small_b                 => 1.0
}

// Whether the polygon has the sides and area of this piece, cut from a square of this size.
pub fn is_shaped_like(polygon: [Spot], piece: Piece, size: F64, tolerance: F64 = 1e-6) -> Bool {
  lengths = sides(polygon).map(((a, b)) => a.distance_to(b) / size).sorted_by(length => length)
  expected = traditional_sides(piece)
  lengths.size == expected.size
    and List
      .filled_by(lengths.size, at => is_near(lengths[at], expected[at], tolerance))
      .all(x => x)
    and is_near(
      area(polygon).abs() / (size * size),
      traditional_sixteenths(piece) / 16.0,
      tolerance,
    )
}

pub fn count_covering(tiles: [Tile], spot: Spot) -> Int {
  tiles.count(tile => covers(corners(tile.edges), spot))
}

// Whether one polygon can be laid on the other, by trying each turn on both of its faces.
pub fn is_congruent(a: [Spot], b: [Spot]) -> Bool {
  if a.size != b.size { return false }
  target = centered(b)
  for face in [1.0, -1.0] {
    for eighths in 0..8 {
      angle = (45.0 * F64(eighths)).to_radians()
      moved = centered(a).map(spot => Spot {
        x: face * (spot.x * angle.cos() - spot.y * angle.sin()),
        y: spot.x * angle.sin() + spot.y * angle.cos(),
      })

      is_match = sides(moved).all(((from, to)) => {
        wanted = if face > 0.0 { (from, to) } else { (to, from) }
        sides(target)
          .any(side => side.0.distance_to(wanted.0) + side.1.distance_to(wanted.1) < 1e-6)
      })

      if is_match { return true }
    }
  }

  false
}

fn centered(polygon: [Spot]) -> List<Spot> {
  x = polygon.sum(spot => spot.x) / F64(polygon.size)
  y = polygon.sum(spot => spot.y) / F64(polygon.size)
  polygon.map(spot => Spot { x: spot.x - x, y: spot.y - y })
}
