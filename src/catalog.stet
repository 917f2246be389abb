// Looks a card's figure up among the lines of a shelf.
import ./series { Card }
import ./shelf_text { Entry, last_word }

pub type Catalog { entries: List<Entry> }

pub fn Catalog.parse(contents: [u8]) -> Catalog {
  Catalog { entries: shelf_text.entries_in(contents) }
}

// Whether some line's walk goes round the card's figure.
pub spec fn Catalog.holds(self, card: Card) -> Bool {
  any entry in @entries { entry.walk.goes_round(card.puzzle.silhouette) }
}

pub fn Catalog.add(edit self, take entry: Entry) {
  claim every card: Card {
    if (old self).holds(card) { @holds(card) }
  }

  @entries.push(entry)
}

// Whether a card's figure is on the shelf, and under which name.
pub type Finding = absent | as_itself | as_another(Text)

pub fn Catalog.find(self, card: Card) -> Finding {
  claim (result is :absent) == not @holds(card)
  claim (result is :as_itself) == any entry in @entries {
    entry.walk.goes_round(card.puzzle.silhouette) and last_word(entry.name) == card.name()
  }

  names =
    @entries.filter(entry => entry.walk.pairs_with(card.puzzle.silhouette)).map(entry => entry.name)
  first = names.first() else return :absent
  if names.any(name => last_word(name) == card.name()) { :as_itself } else { :as_another(first) }
}
