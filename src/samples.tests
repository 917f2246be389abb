// Figures for the tests to share.
import random
import ./assemble
import ./design { Puzzle }
import ./figure { Cluster, Figure }
import ./outline { Outline }
import ./pieces { Piece, Tile }
import ./plane { Point, Turn }
import ./surd { Coefficient, Surd }

pub fn at(x: Coefficient, y: Coefficient) -> Point {
  Point { x: Surd { whole: x }, y: Surd { whole: y } }
}

pub fn tile_at(piece: Piece, turn: Turn, x: Coefficient, y: Coefficient) -> Tile {
  Tile(piece, turn).shifted(at(x, y))
}

pub fn figure_of(tiles: [Tile]) -> Figure {
  Figure.of(Cluster.gather(tiles)) else panic("the sample breaks a rule")
}

pub fn square() -> Figure { figure_of(pieces.uncut_square()) }

// 16 wide and 8 high, with the large triangles in its left half.
pub fn rectangle_tiles() -> List<Tile> {
  [
    tile_at(:large_a, 0, 0, 0),
    tile_at(:large_b, 4, 8, 8),
    tile_at(:square, 0, 8, 0),
    tile_at(:small_a, 2, 16, 0),
    tile_at(:small_b, 0, 8, 4),
    tile_at(:medium, 1, 12, 4),
    Tile(:parallelogram, 2, is_flipped: true).shifted(at(16, 4)),
  ]
}

pub fn rectangle() -> Figure { figure_of(rectangle_tiles()) }

pub fn outline_of(cluster: Cluster) -> Outline {
  Outline.of(cluster) else panic("the sample has no single outline")
}

pub fn puzzle_of(figure: Figure) -> Puzzle {
  Puzzle.of(figure) else panic("the sample has no outline that fits a card")
}

// A figure that has an outline, which is loose or snug depending on the seed.
pub fn random_figure(seed: u32) -> Figure {
  var rng = random.new(seed)
  loop {
    figure = assemble.complete(Cluster(), 1 + rng.below(8), edit rng)
    if Outline.of(figure) is not none { return figure }
  }
}

fn turned(point: Point) -> Point {
  Point {
    x: point.x.minus(point.y).times_root_two().halved(),
    y: point.x.plus(point.y).times_root_two().halved(),
  }
}

fn mirrored(point: Point) -> Point { Point { x: point.x.times(-1), y: point.y } }

// Lays the same piece wherever `move` takes the tile's corners.
fn relaid(tile: Tile, move: fn(Point) -> Point) -> Tile {
  corners = tile.edges.map(edge => move(edge.from))
  for turn in 0..8 {
    for is_flipped in [false, true] {
      for corner in corners {
        candidate = Tile(tile.piece, turn, is_flipped).shifted(corner)
        if candidate.edges.all(edge => corners.has(edge.from)) { return candidate }
      }
    }
  }

  panic("a piece can be laid any way round")
}

// The same figure in another place, turned and perhaps flipped over.
pub fn moved(figure: Figure, turn: Turn, is_flipped: Bool) -> Figure {
  var tiles = figure.tiles.map(tile => tile.shifted(at(6, -10)))
  if is_flipped { tiles = tiles.map(tile => relaid(tile, mirrored)) }
  for _ in 0..turn { tiles = tiles.map(tile => relaid(tile, turned)) }
  figure_of(tiles)
}
