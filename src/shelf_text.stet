// The text of a shelf, which has a card's name and its walk on each line.
import unicode
import ./series { Card }
import ./walk { BadWalk, Walk }

const byte_order_mark = "\u{feff}"

// The text's words, one plain space apart. A box's text and a shelf's lines both go through this,
// so that they agree on what a space is.
fn tidy(text: Str) -> Text { unicode.words(text.replace(byte_order_mark, " ")).join(" ") }

// A name's words are one space apart.
pub fn last_word(name: Str) -> Str {
  claim name.ends_with(result) and not result.has(' ')
  claim result.size == name.size or name[name.size - result.size - 1] == ' '

  name.cut_last(' ').1 else name
}

fn is_card_name(word: Str) -> Bool {
  (series, some(number)) = word.cut('-') else return false
  [series, number].all(part => not part.is_empty() and part.bytes.all(byte => byte.is_digit()))
}

// Two lines that have run together would otherwise pass for one, and the first figure would be
// lost.
fn has_a_line_in_it(name: Str) -> Bool { name.cut(':').1 is some(rest) and walk.appears_in(rest) }

// A name ends at the first colon, unless it's a box's text and a card's name.
fn cut_after_name(line: Str) -> (Str, Str?) {
  (name, steps) = line.cut_last(':')
  is_boxed = is_card_name(last_word(name.trim())) and not has_a_line_in_it(name)
  if is_boxed { (name, steps) } else { line.cut(':') }
}

// A name like this is written after one more backslash, so that its line isn't a comment.
fn needs_backslash(name: Str) -> Bool { name.trim_start_chars("\\").starts_with("#") }

fn escaped(name: Str) -> Text {
  if needs_backslash(name) { "\\{name}" } else { name }
}

fn unescaped(name: Str) -> Str {
  if needs_backslash(name) { name.trim_prefix("\\") } else { name }
}

// What's written on a box's lid, as words that are one space apart.
pub type Label { text: Text }

pub table BadLabel | problem: LogLine {
  blank            | "can't be empty or all spaces"
  like_a_line      | "can't have a colon and then the steps of a walk, as a line of the shelf does"
}

pub fn Label.parse(text: Str) -> Label {
  if text.is_blank() { fail BadLabel.blank }
  tidied = tidy(text)
  if has_a_line_in_it(tidied) { fail BadLabel.like_a_line }
  Label { text: tidied }
}

// What one line says.
pub data Entry { name: Text, walk: Walk }

pub type BadEntry = no_colon | no_name | bad_walk(BadWalk)

table BadEntry.message(self) -> Text {
  :no_colon      => "there's no colon after a name"
  :no_name       => "the name is empty"
  :bad_walk(bad) => bad.message()
}

// The line has to be tidy, as those from `line_for` are.
pub fn Entry.parse(line: Str) -> Entry {
  (written_name, some(steps)) = cut_after_name(line) else fail BadEntry.no_colon
  name = unescaped(written_name.trim())
  if name.is_empty() { fail BadEntry.no_name }
  walk = Walk.parse(steps) catch bad { fail BadEntry.bad_walk(bad) }
  Entry { name, walk }
}

pub fn line_for(card: Card, box: Label? = none) -> Text {
  name = if box is some(label) { "{label.text} {card.name()}" } else { card.name() }
  "{escaped(name)}: {walk.text_for(card.puzzle.silhouette, card.puzzle.pose)}"
}

// These are Unicode's line breaks. A carriage return and then a line feed count as one.
const line_ends: List<Char> = ['\n', '\r', '\u{b}', '\u{c}', '\u{85}', '\u{2028}', '\u{2029}']

// Lines are counted from 1, with the blank ones and the comments.
pub data BadLine { number: Int, problem: Text }

// Names decide no match, so one in another encoding than UTF-8 does no harm.
pub fn entries_in(contents: [u8]) -> List<Entry> {
  text = contents.utf8_lossy().replace("\r\n", "\n")
  var entries = List<Entry>()
  for at, written in unicode.split_where(text, char => line_ends.has(char)) {
    line = tidy(written)
    if line.is_blank() or line.starts_with("#") { continue }
    entry = Entry.parse(line) catch bad { fail BadLine { number: at + 1, problem: bad.message() } }
    entries.push(entry)
  }

  entries
}

pub fn with_line(contents: [u8], line: Str) -> List<u8> {
  claim result.starts_with(contents)

  // Some editors save an empty file as a lone byte order mark. That has no line to finish, and a
  // line feed after it would leave a blank line at the top.
  has_no_lines = contents.is_empty() or contents == byte_order_mark.bytes
  is_finished = has_no_lines or line_ends.any(end => contents.ends_with("{end}"))
  concat([contents, if is_finished { "" } else { "\n" }, line, "\n"])
}
