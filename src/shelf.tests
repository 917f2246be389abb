import file_details
import system { FakeDisk }
import ./shelf_text { square_card, with_line }

test "a line is added only if the file holds just the bytes that were read" (
  was: List<u8>,
  now: List<u8>,
  is_same: Bool,
) with Fs, Disk, FileInfo, FileControl = FakeDisk.new() {
  var owned = Shelf { catalog: Catalog(), contents: was }
  found = if is_same { was } else { now }
  Fs.files["shelf"] = found
  if found == was {
    owned.check_unchanged("shelf")
    owned.add(square_card(), "shelf")
    expect io.read("shelf") == with_line(was, "1-007: S 80.0, E 80.0, N 80.0, W 80.0")
    expect owned.catalog.find(square_card()) == :as_itself
    owned.check_unchanged("shelf")
  } else {
    expect owned.check_unchanged("shelf") fails io.Error { reason: :changed, .. }
    expect owned.add(square_card(), "shelf") fails io.Error { reason: :changed, .. }
    expect io.read("shelf") == found
  }
}

test "a shelf that has gone isn't made again"
    with Fs, Disk, FileInfo, FileControl = FakeDisk.new() {
  var owned = Shelf()
  io.make_folders("folder")
  io.save("file", "")
  paths: List<Path> = ["shelf", "gone/shelf", "file/shelf", "folder"]
  for path in paths {
    expect owned.check_unchanged(path) fails io.Error { reason: :changed, .. }
    expect owned.add(square_card(), path) fails io.Error { reason: :changed, .. }
  }

  expect io.list_names(".") == ["file", "folder"]
}

test "a read-only shelf isn't replaced" with Fs, Disk, FileInfo, FileControl = FakeDisk.new() {
  var owned = Shelf.parse("# mine")
  io.save("shelf", "# mine")
  file_details.chmod("shelf", 0o444)
  expect owned.add(square_card(), "shelf") fails io.Error { reason: :denied, .. }
  expect io.read_text("shelf") == "# mine"
}
