import ./design { Puzzle }
import ./plane
import ./samples
import ./shelf_text { line_for, square, square_card, triangle }

test "a figure is found by its walk, under its own name or else the first" {
  card = square_card()
  expect Catalog.parse("").find(card) == :absent
  expect Catalog.parse("1-007: {triangle}").find(card) == :absent
  expect Catalog.parse("1-007: {triangle}\nB: {square}\nA: {square}").find(card) == :as_another("B")
  expect Catalog.parse("1-7: {square}").find(card) == :as_another("1-7")
  expect Catalog.parse("B: {square}\n1-007 : {square}").find(card) == :as_itself
}

test "a card is there as itself if its own name is the last word of a matching line's" {
  card = square_card()
  expect Catalog.parse("B: {square}\nBlue box\t1-007 : {square}").find(card) == :as_itself
  expect Catalog.parse("Blue box 1-007: {triangle}\nB: {square}").find(card) == :as_another("B")
  for name in ["Blue box 11-007", "1-007 copy", "Blue box1-007", "Box 1-0071", "1-007 2-019"] {
    expect Catalog.parse("{name}: {square}").find(card) == :as_another(name)
  }
}

test "any card's line has its name, and is found again however the figure lies" (
  seed: u32,
  turn: plane.Turn,
  is_flipped: Bool,
) {
  figure = samples.random_figure(seed)
  puzzle = Puzzle.of(figure) else return
  image = samples.puzzle_of(samples.moved(figure, turn, is_flipped))
  catalog = Catalog.parse(line_for(Card(3, 1234, puzzle)))
  expect catalog.find(Card(3, 1234, puzzle)) == :as_itself
  expect catalog.find(Card(4, 1, image)) == :as_another("3-1234")
}
