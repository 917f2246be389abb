// The library's cards, as a text file with a name and a walk on each line.
import ./series { Card }
import ./walk { BadWalk, Walk }

data Entry { name: Text, walk: Walk }

pub type Shelf { entries: List<Entry> }

pub fn Shelf.new() -> Shelf { Shelf { entries: [] } }

// Lines are counted from 1, with the blank ones and the comments.
pub data BadLine { number: Int, problem: Text }

fn Entry.parse(line: Str, number: Int) -> Entry {
  (written_name, some(steps)) = line.cut(':')
    else fail BadLine { number, problem: "there's no colon after a name" }
  name = written_name.words().list().join(" ")
  if name.is_empty() { fail BadLine { number, problem: "the name is empty" } }
  walk = Walk.parse(steps) catch BadWalk(e) { fail BadLine { number, problem: e.message() } }
  Entry { name, walk }
}

// Names decide no match, so one in another encoding than UTF-8 does no harm.
pub fn Shelf.parse(contents: [u8]) -> Shelf {
  text = contents.utf8_lossy()
  var entries = List<Entry>()
  for at, line in text.lines() {
    if line.is_blank() or line.trim_start().starts_with("#") { continue }
    entries.push(Entry.parse(line, at + 1))
  }

  Shelf { entries }
}

// Whether a card's figure is on the shelf, and under which name.
pub type Finding = absent | as_itself | as_another(Text)

pub fn Shelf.find(self, card: Card) -> Finding {
  names =
    @entries.filter(entry => entry.walk.pairs_with(card.puzzle.silhouette)).map(entry => entry.name)
  first = names.first() else return :absent
  if names.has(card.name()) { :as_itself } else { :as_another(first) }
}
