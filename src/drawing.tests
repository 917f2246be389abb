// These read the SVG back, and measure it in millimeters as it would print.
import ./design { Puzzle }
import ./figure { Figure }
import ./model { Spot }
import ./samples
import ./solver

fn attribute(tag: Str, name: Str) -> Str {
  (tag.cut_text(" {name}=\"").1 else panic("no {name} in {tag}")).cut('"').0
}

fn number(text: Str) -> F64 { text.to_float() else panic("{text} isn't a number") }

data Printed { fill: Text, corners: List<Spot> }

fn printed_polygons(svg: Str) -> List<Printed> {
  view = attribute(svg, "viewBox").split(' ').map(part => number(part))
  across = number(attribute(svg, "width").trim_suffix("mm")) / view[2]
  down = number(attribute(svg, "height").trim_suffix("mm")) / view[3]
  svg.lines().filter(line => line.starts_with("<polygon")).map(line => Printed {
    fill: attribute(line, "fill"),
    corners: attribute(line, "points").split(' ').map(pair => {
      parts = pair.split(',').map(part => number(part))
      Spot { x: parts[0] * across, y: parts[1] * down }
    }),
  })
}

fn has_the_seven_pieces(svg: Str, size: Millimeters) -> Bool {
  polygons = printed_polygons(svg)
  polygons.size == 7 and Piece.all.all(piece => {
    polygons.count(polygon => {
      polygon.fill == color(piece)
        and model.is_shaped_like(polygon.corners, piece, F64(size), 0.001)
    }) == 1
  })
}

type TestSize = Int where 20 <= it <= 500

test "the set has the seven pieces at the size that was asked for" (size: TestSize) {
  expect has_the_seven_pieces(set_to_cut_out(size), size)
}

test "the key's pieces match the set, and cover the card's one shape" (seed: u32, size: TestSize) {
  card = Card(1, 1, Puzzle.of(samples.random_figure(seed)) else return)
  expect has_the_seven_pieces(key(card, size), size)

  shapes = printed_polygons(puzzle_side(card, size))
  expect shapes.size == 1
  silhouette = shapes[0].corners
  expect model.is_near(model.area(silhouette).abs() / F64(size * size), 1.0, 0.002)
  for piece in printed_polygons(key(card, size)) {
    // Each corner is drawn in a little, to stay clear of rounding.
    for corner in piece.corners {
      x = 0.98 * corner.x + 0.02 * piece.corners.sum(spot => spot.x) / F64(piece.corners.size)
      y = 0.98 * corner.y + 0.02 * piece.corners.sum(spot => spot.y) / F64(piece.corners.size)
      expect model.covers(silhouette, Spot { x, y })
    }
  }
}

fn card_of(figure: Figure) -> Card { Card(3, 9, samples.puzzle_of(figure)) }

test "figures that differ only in their seams have the same puzzle side" {
  rectangle = samples.outline_of(samples.rectangle())
  cards = solver.solutions(rectangle).map(solution => card_of(solution))
  expect cards.size == 36
  expect Set.of(cards.map(card => puzzle_side(card, 80))).size == 1

  // Eight of them tie for the most telling, and each of those stays its own key.
  expect Set.of(cards.map(card => key(card, 80))).size == 8
}

test "a card and its key say which they are" {
  card = card_of(samples.rectangle())
  expect puzzle_side(card, 80).contains(">Series 3, No. 9<")
    and puzzle_side(card, 80).contains(">Hard<")
  expect key(card, 80).contains(">Series 3, No. 9<")
  expect key(card, 80).contains("Hard: the outline shows 9 edges and 3 corners")
}
