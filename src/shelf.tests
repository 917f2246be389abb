import file_details
import system { FakeDisk }
import ./design { Puzzle }
import ./plane
import ./samples
import ./shelf_text { line_for, square, square_card, triangle, with_line }

test "a figure is found by its walk, under its own name or else the first" {
  card = square_card()
  expect Shelf.parse("").find(card) == :absent
  expect Shelf.parse("1-007: {triangle}").find(card) == :absent
  expect Shelf.parse("1-007: {triangle}\nB: {square}\nA: {square}").find(card) == :as_another("B")
  expect Shelf.parse("1-7: {square}").find(card) == :as_another("1-7")
  expect Shelf.parse("B: {square}\n1-007 : {square}").find(card) == :as_itself
}

test "a card is there as itself if its own name is the last word of a matching line's" {
  card = square_card()
  expect Shelf.parse("B: {square}\nBlue box\t1-007 : {square}").find(card) == :as_itself
  expect Shelf.parse("Blue box 1-007: {triangle}\nB: {square}").find(card) == :as_another("B")
  for name in ["Blue box 11-007", "1-007 copy", "Blue box1-007", "Box 1-0071", "1-007 2-019"] {
    expect Shelf.parse("{name}: {square}").find(card) == :as_another(name)
  }
}

test "any card's line has its name, and is found again however the figure lies" (
  seed: u32,
  turn: plane.Turn,
  is_flipped: Bool,
) {
  figure = samples.random_figure(seed)
  puzzle = Puzzle.of(figure) else return
  image = samples.puzzle_of(samples.moved(figure, turn, is_flipped))
  owned = Shelf.parse(line_for(Card(3, 1234, puzzle)))
  expect owned.find(Card(3, 1234, puzzle)) == :as_itself
  expect owned.find(Card(4, 1, image)) == :as_another("3-1234")
}

test "a line is added only if the file holds just the bytes that were read" (
  was: List<u8>,
  now: List<u8>,
  is_same: Bool,
) with Fs, Disk, FileInfo, FileControl = FakeDisk.new() {
  var owned = Shelf { entries: [], contents: was }
  found = if is_same { was } else { now }
  Fs.files["shelf"] = found
  if found == was {
    owned.check_unchanged("shelf")
    owned.add(square_card(), "shelf")
    expect io.read("shelf") == with_line(was, "1-007: S 80.0, E 80.0, N 80.0, W 80.0")
    expect owned.find(square_card()) == :as_itself
    owned.check_unchanged("shelf")
  } else {
    expect owned.check_unchanged("shelf") fails io.Error { reason: :changed, .. }
    expect owned.add(square_card(), "shelf") fails io.Error { reason: :changed, .. }
    expect io.read("shelf") == found
  }
}

test "a shelf that has gone isn't made again"
    with Fs, Disk, FileInfo, FileControl = FakeDisk.new() {
  var owned = Shelf()
  io.make_folders("folder")
  io.save("file", "")
  paths: List<Path> = ["shelf", "gone/shelf", "file/shelf", "folder"]
  for path in paths {
    expect owned.check_unchanged(path) fails io.Error { reason: :changed, .. }
    expect owned.add(square_card(), path) fails io.Error { reason: :changed, .. }
  }

  expect io.list_names(".") == ["file", "folder"]
}

test "a read-only shelf isn't replaced" with Fs, Disk, FileInfo, FileControl = FakeDisk.new() {
  var owned = Shelf.parse("# mine")
  io.save("shelf", "# mine")
  file_details.chmod("shelf", 0o444)
  expect owned.add(square_card(), "shelf") fails io.Error { reason: :denied, .. }
  expect io.read_text("shelf") == "# mine"
}
