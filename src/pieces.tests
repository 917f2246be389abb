import ./model
import ./samples { at }

fn square_size() -> F64 { F64(128).sqrt() }

test "every piece keeps its traditional shape, however it's laid" {
  piece = each(Piece.all)
  tile = Tile(piece, each(0..8), each(false, true)).shifted(at(3, -7))
  expect model.is_shaped_like(model.corners(tile.edges), piece, square_size())
  expect model.area(model.corners(tile.edges)) > 0.0
  for index, edge in tile.edges {
    expect edge.to == tile.edges[(index + 1) % tile.edges.size].from
  }
}

test "the seven pieces fill the square once over" {
  tiles = uncut_square()
  expect Piece.all.all(piece => tiles.count(tile => tile.piece == piece) == 1)
  for spot in model.grid(-7.0, 7.0, 50) {
    is_inside = max(spot.x.abs(), spot.y.abs()) < square_size() / 2.0
    expect model.count_covering(tiles, spot) == if is_inside { 1 } else { 0 }
  }
}

test "pieces that meet at a point are clear of each other, but not joined" {
  square = Tile(:square)
  corner_to_corner = Tile(:small_a).shifted(at(4, 4))
  corner_to_edge = Tile(:small_a, 1).shifted(at(2, 4))
  for other in [corner_to_corner, corner_to_edge] {
    expect square.is_clear_of(other) and not square.is_joined_to(other)
  }

  expect square.is_joined_to(Tile(:small_a).shifted(at(3, 4)))
}

test "a piece isn't clear of one that it lies within, or exactly on" {
  expect not Tile(:large_a).is_clear_of(Tile(:small_a).shifted(at(1, 1)))
  expect not Tile(:large_a).is_clear_of(Tile(:large_b))
}

test "an edge cuts a piece only if it goes inside" {
  tile = Tile(:large_a)
  expect tile.is_cut_by(Edge { from: at(-1, 4), to: at(9, 4), direction: :east })
  expect tile.is_cut_by(Edge { from: at(0, 0), to: at(1, 1), direction: :north_east })
  expect not tile.is_cut_by(Edge { from: at(4, 4), to: at(9, 4), direction: :east })
  expect not tile.edges.any(edge => tile.is_cut_by(edge) or tile.is_cut_by(edge.reversed()))
}

type Offset = Int where -6 <= it <= 6

test "pieces that are called clear cover no spot twice" (
  pieces: (Piece, Piece),
  turns: (Turn, Turn),
  x: Offset,
  y: Offset,
) {
  tiles = [Tile(pieces.0, turns.0), Tile(pieces.1, turns.1).shifted(at(x, y))]
  if tiles[0].is_clear_of(tiles[1]) {
    expect model.grid(-9.0, 9.0, 30).all(spot => model.count_covering(tiles, spot) < 2)
  }
}
