import file_details
import system { FakeDisk }
import ./shelf_text { square_card, with_line }

// A shelf whose file held these bytes when it was read, and no card.
fn once_read(path: Path, contents: [u8]) -> Shelf {
  Shelf { path, contents, catalog: Catalog.parse(""), box: none }
}

test "a line is added only if the file holds just the bytes that were read" (
  was: List<u8>,
  now: List<u8>,
  is_same: Bool,
) with Fs, Disk, FileInfo, FileControl = FakeDisk.new() {
  var shelf = once_read("shelf", was)
  found = if is_same { was } else { now }
  Fs.files["shelf"] = found
  if found == was {
    shelf.check_unchanged()
    shelf.add(square_card())
    expect io.read("shelf") == with_line(was, "1-007: S 80.0, E 80.0, N 80.0, W 80.0")
    expect shelf.catalog.find(square_card()) == :as_itself
    shelf.check_unchanged()
  } else {
    expect shelf.check_unchanged() fails io.Error { reason: :changed, .. }
    expect shelf.add(square_card()) fails io.Error { reason: :changed, .. }
    expect io.read("shelf") == found
  }
}

test "a shelf that has gone isn't made again"
    with Fs, Disk, FileInfo, FileControl = FakeDisk.new() {
  io.make_folders("folder")
  io.save("file", "")
  paths: List<Path> = ["shelf", "gone/shelf", "file/shelf", "folder"]
  for path in paths {
    var shelf = once_read(path, "")
    expect shelf.check_unchanged() fails io.Error { reason: :changed, .. }
    expect shelf.add(square_card()) fails io.Error { reason: :changed, .. }
  }

  expect io.list_names(".") == ["file", "folder"]
}

test "a read-only shelf isn't replaced" with Fs, Disk, FileInfo, FileControl = FakeDisk.new() {
  io.save("shelf", "# mine")
  var shelf = Shelf.open("shelf")
  file_details.chmod("shelf", 0o444)
  expect shelf.add(square_card()) fails io.Error { reason: :denied, .. }
  expect io.read_text("shelf") == "# mine"
}
