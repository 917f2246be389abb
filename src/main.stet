import cli
import file_changes { Snapshot }
import io
import system
import ./catalog { Catalog }
import ./drawing { Millimeters }
import ./rating { Grade }
import ./report { Refusal }
import ./series { Card, CardNumber, RanOut, Series }
import ./shelf { Shelf }
import ./shelf_text { BadLine, Label }

// Nothing is removed or renamed, and each file is saved whole.
claim never uses files except [
  io.stat,
  io.read,
  io.make_folders,
  io.save,
  Snapshot.replace_if_unchanged,
]

const usual_size = 80

// Makes new tangram puzzles, and saves their cards, their keys and a set to cut out as SVG files.
data Options {
  folder: cli.File,                // where to save them
  count: Count = 12,               // how many cards to make
  series: SeriesNumber = 1,        // which series to deal from
  first: CardNumber = 1,           // start at this card, to carry on from an earlier run
  grade: Grade?,                   // keep only the cards of this grade
  size: Millimeters = usual_size,  // the side of the square that the pieces make
  shelf: cli.File?,                // skip the figures in this file, and add the new cards to it
  box: cli.AnyText?,               // say on the shelf that the new cards go in this box
} where box is none or shelf is not none, "--box needs --shelf"

type Count = Int where it >= 1
type SeriesNumber = Int where it >= 0

Options is cli.Cli {
  folder as "FOLDER",
  count as "-n --count",
  series as "--series",
  first as "--first",
  grade as "--grade",
  size as "--size MM",
  shelf as "--shelf FILE",
  box as "--box TEXT"
}

fn Options.wants(self, card: Card) -> Bool {
  card.number >= @first and (@grade is none or @grade == card.puzzle.exposure.grade())
}

// Returns none if no shelf was named. From here on, only the Shelf knows its file and its box.
fn Options.open_shelf(self) -> Shelf? {
  claim if succeeds { (result is none) == (@shelf is none) }

  file = try @shelf
  box = @box.map(typed => Label.parse(system.raw_name_bytes(typed.text()).utf8_lossy())) catch bad {
    fail Refusal.bad_box(bad)
  }

  Shelf.open(file.path(), box) catch e {
    fail match e {
      io.Error(failure) => Refusal.unreadable_shelf(failure)
      BadLine(bad) => Refusal.bad_line(file, bad)
    }
  }
}

type PageKind = card | key

// A name always means the same page, so that one run can't spoil another's cards.
fn file_name(kind: PageKind, card: Card, size: Millimeters) -> Text {
  suffix = if size == usual_size { "" } else { "-{size}mm" }
  "{kind.name}-{card.name()}{suffix}.svg"
}

fn summary(card: Card, size: Millimeters) -> Text {
  seen = card.puzzle.exposure
  "{file_name(:card, card, size)}  {seen.grade().name.pad_end(6)}  "
    + "exposed edges {"{seen.edges}".pad_start(2)}, corners {"{seen.corners}".pad_start(2)}"
}

fn skip_notice(card: Card, name: Str) -> Text { "skipped {card.name()}: on the shelf as {name}" }

fn page_path(folder: Path, kind: PageKind, card: Card, size: Millimeters) -> Path {
  "{folder}/{file_name(kind, card, size)}"
}

fn save_card(folder: Path, card: Card, size: Millimeters) {
  // The key goes first, so that an interrupted run leaves no card without one.
  claim before io.save(path, page) {
    if io.save never called {
      identical(path, page_path(folder, :key, card, size)) and page == drawing.key(card, size).bytes
    } else {
      io.save returned _
        and identical(path, page_path(folder, :card, card, size))
        and page == drawing.puzzle_side(card, size).bytes
    }
  }

  claim if succeeds { io.save.calls.size == 2 and io.save never failed }

  io.save(page_path(folder, :key, card, size), drawing.key(card, size))
  io.save(page_path(folder, :card, card, size), drawing.puzzle_side(card, size))
}

// Saves the card and puts it on the shelf. Returns false if its figure is there already.
fn save_if_new(folder: Path, card: Card, size: Millimeters, edit shelf: Shelf) -> Bool {
  finding = shelf.catalog.find(card)
  shelf.check_unchanged()
  match finding {
    :as_itself => {}
    :as_another(name) => Console.print(skip_notice(card, name))
    :absent => {
      save_card(folder, card, size)
      shelf.add(card)
    }
  }

  finding is :absent
}

fn make_cards(options: Options, take shelf: Shelf?, attempts: Size) {
  // A run saves only what its one series has just dealt, and lists a card only once that's saved
  // and shelved.
  claim Series.new.calls.size <= 1
  claim before save_card(_, card, _) { last Series.deal returned dealt and identical(dealt, card) }
  claim before Console.print(line) {
    (last save_card(_, card, size) returned _
        and line == summary(card, size)
        and (shelf is none or (last Shelf.add(_, shelved) returned _ and identical(shelved, card))))
      or (last Catalog.find(_, skipped) returned :as_another(name)
        and line == skip_notice(skipped, name))
  }

  // They're cards that were asked for, in order, so none comes twice or from before --first.
  claim before Series.new(number) { number == options.series }
  claim before save_card(_, card, size) {
    size == options.size
      and card.number >= options.first
      and (options.grade is none or options.grade == card.puzzle.exposure.grade())
  }

  claim before save_card(_, card, _) {
    every save_card(_, earlier, _) returned _ { earlier.number < card.number }
  }

  // No card is saved if its figure was on the shelf, and none is shelved until it's saved.
  claim before save_card(_, card, _) {
    if shelf is some(opened) { not opened.catalog.holds(card) }
  }

  claim before Shelf.add(_, card) {
    last save_card(_, saved_card, _) returned _ and identical(saved_card, card)
  }

  // Once a card has been looked up, the shelf is checked before that card is saved or listed.
  claim before save_card(_, _, _) {
    shelf is none or after Catalog.find(_, _) returned _ { Shelf.check_unchanged returned _ }
  }

  claim before Console.print(_) {
    shelf is none or after Catalog.find(_, _) returned _ { Shelf.check_unchanged returned _ }
  }

  claim if succeeds {
    io.save never failed and save_card.calls.size == options.count
  }

  folder = options.folder.path()
  io.make_folders(folder)
  io.save("{folder}/set-{options.size}mm.svg", drawing.set_to_cut_out(options.size))

  // Cards that aren't wanted are dealt too, so that those that are wanted never repeat them.
  var deck = Series(options.series), saved = 0
  while saved < options.count {
    invariant every save_card(_, earlier, _) returned _ { earlier.number <= deck.dealt_count() }
    invariant (shelf is none) == ((old shelf) is none)
    invariant if (old shelf) is some(at_first) and shelf is some(now) {
      every other: Card {
        if at_first.catalog.holds(other) { now.catalog.holds(other) }
      }
    }

    card = deck.deal(attempts)
    if not options.wants(card) { continue }
    if edit shelf is some(opened) {
      if not save_if_new(folder, card, options.size, edit opened) { continue }
    } else {
      save_card(folder, card, options.size)
    }

    Console.print(summary(card, options.size))
    saved += 1
  }
}

// `attempts` is how many searches a card gets before its series ends.
fn run(attempts: Size) -> u8 {
  // A shelf that was named is never left out.
  claim before make_cards(options, shelf, _) { (shelf is none) == (options.shelf is none) }

  options = cli.read<Options>("tangram", reject_repeats: true) catch e { return cli.report(e) }
  shelf = options.open_shelf() catch refusal { return report.refused(refusal) }
  report.warn_if_too_large(drawing.page_size(options.size))
  make_cards(options, shelf, attempts) catch e {
    return match e {
      io.Error(failure) => report.file_failed(failure)
      RanOut(end) => report.ran_out(end)
    }
  }

  0
}

fn main() -> u8 { run(series.usual_attempts) }
