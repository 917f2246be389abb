// The file that lists the library's cards. A run adds to it only while nobody else has changed it.
import file_changes { Snapshot }
import io
import ./catalog { Catalog }
import ./series { Card }
import ./shelf_text { Entry, Label }

pub type Shelf {
  path: Path,
  contents: List<u8>,  // the bytes that this run has read from the file, and has added to it
  pub readonly catalog: Catalog,
  box: Label?,  // where this run's cards go
}

pub fn Shelf.open(path: Path, take box: Label? = none) -> Shelf {
  claim if succeeds {
    identical(result.path, path)
      and last io.read(from, _) returned found
      and identical(from, path)
      and found == result.contents
  }

  contents = io.read(path)
  catalog = Catalog.parse(contents)
  Shelf { path, contents, catalog, box }
}

// A shelf that was read earlier, and is no longer there, has changed.
fn as_change(take e: io.Error) -> io.Error {
  if e.reason is :missing | :not_folder | :is_folder {
    io.Error { ..e, reason: :changed }
  } else {
    e
  }
}

// Fails with `changed` unless the file still holds just what this run has read and added.
pub fn Shelf.check_unchanged(self) {
  claim if succeeds {
    last io.read(from, _) returned found and identical(from, @path) and found == @contents
  }

  // A pipe or a terminal can't be read again, and trying could wait forever.
  if io.stat(@path)?.kind is some(:pipe | :char_device) { fail io.error(@path, :not_file) }
  found = io.read(@path) catch e { fail as_change(e) }
  if found != @contents { fail io.error(@path, :changed) }
}

// Fails with `changed`, and leaves the file alone, just as `check_unchanged` does.
pub fn Shelf.add(edit self, card: Card) {
  claim identical(@path, old @path)
  claim every other: Card {
    if (old self).catalog.holds(other) { @catalog.holds(other) }
  }

  claim Snapshot.replace_if_unchanged.calls.size <= 1
  claim before Snapshot.replace_if_unchanged(expected, replaced, bytes, _) {
    identical(replaced, old @path)
      and expected.bytes == old @contents
      and bytes.starts_with(old @contents)
  }

  claim if succeeds {
    last Snapshot.replace_if_unchanged(_, _, bytes, _) returned _ and @contents == bytes
  }

  // The line is read back with its rounding, so that it counts just as it will in a later run.
  line = shelf_text.line_for(card, @box)
  entry = Entry.parse(line) catch _ { panic("a card's own line can be read") }

  // The file is replaced whole, since an append that's cut short would leave half a line.
  extended = shelf_text.with_line(@contents, line)
  Snapshot { bytes: copy @contents }.replace_if_unchanged(@path, extended) catch e {
    fail as_change(e)
  }

  @contents = extended
  @catalog.add(entry)
}
