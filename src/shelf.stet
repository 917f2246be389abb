// The library's cards, as a text file with a name and a walk on each line.
import file_changes { Snapshot }
import io
import unicode
import ./series { Card }
import ./walk { BadWalk, Walk }

data Entry { name: Text, walk: Walk }

// `contents` is the bytes that this run has read from the file, and has added to it.
pub type Shelf { entries: List<Entry>, contents: List<u8> }

pub fn Shelf.new() -> Shelf { Shelf { entries: [], contents: [] } }

// Lines are counted from 1, with the blank ones and the comments.
pub data BadLine { number: Int, problem: Text }

const byte_order_mark = "\u{feff}"

// The text's words, one plain space apart. A box's text and a shelf's lines both go through this,
// so that they agree on what a space is.
fn tidy(text: Str) -> Text { unicode.words(text.replace(byte_order_mark, " ")).join(" ") }

// A name's words are one space apart.
fn last_word(name: Str) -> Str {
  claim name.ends_with(result) and not result.has(' ')
  claim result.size == name.size or name[name.size - result.size - 1] == ' '

  name.cut_last(' ').1 else name
}

fn is_card_name(word: Str) -> Bool {
  (series, some(number)) = word.cut('-') else return false
  [series, number].all(part => not part.is_empty() and part.bytes.all(byte => byte.is_digit()))
}

// Two lines that have run together would otherwise pass for one, and the first figure would be
// lost.
fn has_a_line_in_it(name: Str) -> Bool { name.cut(':').1 is some(rest) and walk.appears_in(rest) }

// A name ends at the first colon, unless it's a box's text and a card's name.
fn cut_after_name(line: Str) -> (Str, Str?) {
  (name, steps) = line.cut_last(':')
  is_boxed = name.words().last() is some(word) and is_card_name(word) and not has_a_line_in_it(name)
  if is_boxed { (name, steps) } else { line.cut(':') }
}

// A name like this is written after one more backslash, so that its line isn't a comment.
fn needs_backslash(name: Str) -> Bool { name.trim_start_chars("\\").starts_with("#") }

fn escaped(name: Str) -> Text {
  if needs_backslash(name) { "\\{name}" } else { name }
}

fn unescaped(name: Str) -> Str {
  if needs_backslash(name) { name.trim_prefix("\\") } else { name }
}

type BadEntry = no_colon | no_name | bad_walk(BadWalk)

table BadEntry.message(self) -> Text {
  :no_colon      => "there's no colon after a name"
  :no_name       => "the name is empty"
  :bad_walk(bad) => bad.message()
}

// The line has to be tidy.
fn Entry.parse(line: Str) -> Entry {
  (written_name, some(steps)) = cut_after_name(line) else fail BadEntry.no_colon
  name = unescaped(written_name.trim())
  if name.is_empty() { fail BadEntry.no_name }
  walk = Walk.parse(steps) catch bad { fail BadEntry.bad_walk(bad) }
  Entry { name, walk }
}

// These are Unicode's line breaks. A carriage return and then a line feed count as one.
const line_ends: List<Char> = ['\n', '\r', '\u{b}', '\u{c}', '\u{85}', '\u{2028}', '\u{2029}']

// Names decide no match, so one in another encoding than UTF-8 does no harm.
pub fn Shelf.parse(contents: [u8]) -> Shelf {
  claim if succeeds { result.contents == contents }

  text = contents.utf8_lossy().replace("\r\n", "\n")
  var entries = List<Entry>()
  for at, written in unicode.split_where(text, char => line_ends.has(char)) {
    line = tidy(written)
    if line.is_blank() or line.starts_with("#") { continue }
    entry = Entry.parse(line) catch bad { fail BadLine { number: at + 1, problem: bad.message() } }
    entries.push(entry)
  }

  Shelf { entries, contents }
}

// Whether a card's figure is on the shelf, and under which name.
pub type Finding = absent | as_itself | as_another(Text)

// Whether some line's walk goes round the card's figure.
pub spec fn Shelf.holds(self, card: Card) -> Bool {
  any entry in @entries { entry.walk.goes_round(card.puzzle.silhouette) }
}

pub fn Shelf.find(self, card: Card) -> Finding {
  claim (result is :absent) == not @holds(card)
  claim (result is :as_itself) == any entry in @entries {
    entry.walk.goes_round(card.puzzle.silhouette) and last_word(entry.name) == card.name()
  }

  names =
    @entries.filter(entry => entry.walk.pairs_with(card.puzzle.silhouette)).map(entry => entry.name)
  first = names.first() else return :absent
  if names.any(name => last_word(name) == card.name()) { :as_itself } else { :as_another(first) }
}

// What's written on a box's lid, as words that are one space apart.
pub type Label { text: Text }

pub table BadLabel | problem: LogLine {
  blank            | "can't be empty or all spaces"
  like_a_line      | "can't have a colon and then the steps of a walk, as a line of the shelf does"
}

pub fn Label.parse(text: Str) -> Label {
  if text.is_blank() { fail BadLabel.blank }
  tidied = tidy(text)
  if has_a_line_in_it(tidied) { fail BadLabel.like_a_line }
  Label { text: tidied }
}

fn line_for(card: Card, box: Label? = none) -> Text {
  name = if box is some(label) { "{label.text} {card.name()}" } else { card.name() }
  "{escaped(name)}: {walk.text_for(card.puzzle.silhouette, card.puzzle.pose)}"
}

fn with_line(contents: [u8], line: Str) -> List<u8> {
  claim result.starts_with(contents)

  is_finished = contents.is_empty()
    or contents == byte_order_mark.bytes
    or line_ends.any(end => contents.ends_with("{end}"))
  concat([contents, if is_finished { "" } else { "\n" }, line, "\n"])
}

// A shelf that was read earlier, and is no longer there, has changed.
fn as_change(take e: io.Error) -> io.Error {
  if e.reason is :missing | :not_folder | :is_folder {
    io.Error { ..e, reason: :changed }
  } else {
    e
  }
}

// Fails with `changed` unless the file still holds just what this run has read and added.
pub fn Shelf.check_unchanged(self, path: Path) {
  claim if succeeds {
    last io.read(from, _) returned found and identical(from, path) and found == @contents
  }

  // A pipe or a terminal can't be read again, and trying could wait forever.
  if io.stat(path)?.kind is some(:pipe | :char_device) { fail io.error(path, :not_file) }
  found = io.read(path) catch e { fail as_change(e) }
  if found != @contents { fail io.error(path, :changed) }
}

// Fails with `changed`, and leaves the file alone, just as `check_unchanged` does.
pub fn Shelf.add(edit self, card: Card, path: Path, box: Label? = none) {
  claim every other: Card {
    if (old self).holds(other) { @holds(other) }
  }

  claim Snapshot.replace_if_unchanged.calls.size <= 1
  claim before Snapshot.replace_if_unchanged(expected, replaced, bytes, _) {
    identical(replaced, path)
      and expected.bytes == old @contents
      and bytes.starts_with(old @contents)
  }

  claim if succeeds {
    last Snapshot.replace_if_unchanged(_, _, bytes, _) returned _ and @contents == bytes
  }

  // The line is read back with its rounding, so that it counts just as it will in a later run.
  line = line_for(card, box)
  entry = Entry.parse(line) catch _ { panic("a card's own line can be read") }

  // The file is replaced whole, since an append that's cut short would leave half a line.
  extended = with_line(@contents, line)
  Snapshot { bytes: copy @contents }.replace_if_unchanged(path, extended) catch e {
    fail as_change(e)
  }

  @contents = extended
  @entries.push(entry)
}
