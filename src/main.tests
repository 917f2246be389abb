// These run the real main on a simulated machine.
import server/scenarios {
  CommandResult, check_concurrent, main_host, read_file, read_file_bytes, run_command, write_file,
}
import sim

pub fn with_tool(scene: fn()) {
  scenarios.run(main, autostart: false, files: [("taken", "a file")], scene)
}

// A real series takes thousands of cards to run out.
fn main_with_one_attempt() -> u8 { run(attempts: 1) }

pub fn with_short_series(scene: fn()) {
  scenarios.run(main_with_one_attempt, autostart: false, scene)
}

// The lines that a run lists. It has to succeed, with no message.
pub fn listing(arguments: Str) -> List<Text> {
  outcome = run_command(arguments)
  expect (outcome.exit_code, outcome.stderr) == (0, "")
  outcome.stdout.lines().map(line => "{line}")
}

// The message of a run that has to be refused, with nothing listed.
pub fn refusal(arguments: Str) -> Text {
  outcome = run_command(arguments)
  expect (outcome.exit_code, outcome.stdout) == (2, "")
  outcome.stderr
}

pub fn saved(path: Str) -> Text { read_file(path) else panic("{path} wasn't saved") }

pub fn has_folder(path: Str) -> Bool { main_host().edit_disk(disk => disk.is_folder(path)) }

// The contents of each file in the folder, by its name.
pub fn files_in(folder: Str) -> Map<Text, List<u8>> {
  var found = Map<Text, List<u8>>()
  for path, contents in main_host().edit_disk(disk => disk.files) {
    if path.strip_prefix("{folder}/") is some(name) { found[name] = contents }
  }

  found
}

pub fn names_on_shelf() -> List<Text> {
  saved("shelf.txt").lines().map(line => "{line.cut(':').0}")
}

// How a run lists the first cards of series 1.
pub const series_one: List<Text> = [
  "card-1-001.svg  easy    exposed edges 12, corners  7",
  "card-1-002.svg  medium  exposed edges  9, corners  5",
  "card-1-003.svg  hard    exposed edges  9, corners  4",
  "card-1-004.svg  expert  exposed edges  7, corners  2",
  "card-1-005.svg  easy    exposed edges 12, corners  6",
  "card-1-006.svg  medium  exposed edges 10, corners  4",
  "card-1-007.svg  hard    exposed edges  8, corners  4",
  "card-1-008.svg  expert  exposed edges  8, corners  3",
  "card-1-009.svg  easy    exposed edges 12, corners  6",
  "card-1-010.svg  easy    exposed edges 11, corners  7",
  "card-1-011.svg  hard    exposed edges  8, corners  5",
  "card-1-012.svg  expert  exposed edges  8, corners  2",
  "card-1-013.svg  easy    exposed edges 12, corners  7",
]

pub fn listed(number: CardNumber) -> Text { series_one[number - 1] }

// These are the figures of cards 1-007 and 1-004, as measured by ruler.
pub const house_walk = "E 57, NW 12, N 20, NW 28, SW 28, S 20, SW 12"
pub const factory_walk = "E 24, NE 17, E 10, NE 24, NW 48, SW 48, SE 24, SW 17"
pub const old_house = "Old house: {house_walk}"
pub const factory = "Factory: {factory_walk}"

// The walk that a run writes for card 1-007.
pub const house_as_shelved = "NW 23.4, N 40.0, NW 56.6, SW 56.6, S 40.0, SW 23.4, E 113.1"

// Its last step goes the wrong way, so it doesn't close.
pub const misread_house = old_house.replace("SW 12", "SE 12")

// No card has this figure.
const small_square = "Box: N 8, E 8, S 8, W 8"

// This series is quick to deal.
pub const two_cards = "--series 2 -n 2"

// The order in which a run of those two cards saves its files.
pub const saving_order: List<Text> = [
  "set-80mm.svg", "key-2-001.svg", "card-2-001.svg", "key-2-002.svg", "card-2-002.svg",
]

pub fn first_files(saves: Size, folder: Str) -> Map<Text, List<u8>> {
  var files = files_in(folder)
  files.retain((name, _) => saving_order[..saves].has(name))
  files
}

pub fn warning(page: Str) -> Text {
  "tangram: each page is {page} mm, too large for A4; print at actual size on larger paper\n"
}

test "a card's line is in millimeters on an 80 mm card, after what was there" with scenarios {
  set_time_limit(120s)
  with_tool(() => {
    before = concat(["\u{feff}# Caf", [0xe9], "\r\n{small_square}"])
    write_file("shelf.txt", before)
    _ = listing("deck --shelf shelf.txt --first 7 -n 1 --size {each(80, 33)}")
    expect read_file_bytes("shelf.txt") == concat([before, "\n1-007: {house_as_shelved}\n"])
  })
}

// It's longer than a page, and its last line is unfinished.
fn old_shelf() -> Text { "# Bought\r\n".repeat(200) + small_square }

// What the shelf holds once a run has added this many of a whole run's lines.
fn shelf_after(cards: Size, whole_shelf: Str) -> Text {
  if cards == 0 { return old_shelf() }
  added = whole_shelf[old_shelf().size + 1..].lines()[..cards]
  "{old_shelf()}\n{added.join("\n")}\n"
}

test "a shelf that can't be written ends the run, and its card isn't listed" with scenarios {
  with_tool(() => {
    write_file("shelf.txt", old_shelf())
    whole = run_command("whole {two_cards} --shelf shelf.txt")
    whole_shelf = saved("shelf.txt")

    // There's room for the first card's pages, and then for none of the shelf or nearly all of it.
    write_file("shelf.txt", old_shelf())
    pages = first_files(3, "whole").values().sum(contents => contents.size)
    room = pages + each(0, shelf_after(1, whole_shelf).size - 1)
    main_host().edit_disk(disk => disk.free_bytes = room)
    expect run_command("deck {two_cards} --shelf shelf.txt")
      == CommandResult { exit_code: 1, stderr: "tangram: \"shelf.txt\": the disk is full\n" }
    expect saved("shelf.txt") == old_shelf() and files_in("deck") == first_files(3, "whole")

    main_host().edit_disk(disk => disk.free_bytes = 1_000_000)
    expect run_command("deck {two_cards} --shelf shelf.txt") == whole
    expect saved("shelf.txt") == whole_shelf
  })
}

test "a card that can't be saved isn't put on the shelf" with scenarios {
  with_tool(() => {
    write_file("shelf.txt", "")
    blocked = each("key-2-002.svg", "card-2-002.svg")
    _ = main_host().edit_disk(disk => disk.folders.put("deck/{blocked}", true))
    expect run_command("deck {two_cards} --shelf shelf.txt").exit_code == 1
    expect names_on_shelf() == ["2-001"]
  })
}

test "a power cut or a disk fault at any step keeps the shelf whole" with scenarios {
  set_time_limit(240s)
  with_tool(() => {
    write_file("shelf.txt", old_shelf())
    whole = run_command("whole {two_cards} --shelf shelf.txt")
    whole_shelf = saved("shelf.txt")
    is_power_cut = each(true, false)
    var shelved_counts = Set<Int>()
    for changes in 0..main_host().edit_disk(disk => disk.changes_tried) {
      (folder, file) = ("deck{changes}", "shelf{changes}.txt")
      write_file(file, old_shelf())
      main_host().edit_disk(disk => {
        disk.garbles_torn_writes = true
        if is_power_cut {
          disk.power_loss_after = changes
        } else {
          disk.failing_changes = [changes]
        }
      })

      cut = run_command("{folder} {two_cards} --shelf {file}")
      main_host().edit_disk(disk => disk.restart(changes))

      // Each listed card has its line, and each line has its card and its key.
      shelved = saved(file).lines().size - old_shelf().lines().size
      listed_count = cut.stdout.lines().size
      expect saved(file) == shelf_after(shelved, whole_shelf)
      expect whole.stdout.starts_with(cut.stdout) and listed_count <= shelved
      is_unreadable = is_power_cut and changes == 0
      expect cut.exit_code == if is_unreadable { 2 } else if listed_count == 2 { 0 } else { 1 }
      if shelved > 0 {
        expect first_files(1 + 2 * shelved, folder) == first_files(1 + 2 * shelved, "whole")
      }

      // Whatever was left behind, a later run carries on.
      if shelved < 2 {
        expect run_command("{folder} --series 2 -n {2 - shelved} --shelf {file}").exit_code == 0
        expect saved(file) == whole_shelf
      }

      shelved_counts.add(shelved)
    }

    expect shelved_counts.has_all(Set.of([0, 1]))
  })
}

const shelf_changed =
  "tangram: shelf.txt changed during the run, so cards already listed may be missing from it\n"

// A run's options, and what its shelf holds when it begins.
data Plan { options: Text, shelf: Text }

fn Plan.run(self, folder: Str) -> CommandResult {
  write_file("shelf.txt", @shelf)
  run_command("{folder} {@options} --shelf shelf.txt")
}

fn put_shelf(contents: Text?) {
  if contents is some(text) {
    write_file("shelf.txt", text)
  } else {
    _ = main_host().edit_disk(disk => disk.files.swap_remove("shelf.txt"))
  }
}

// How far a run had got when its shelf was edited, and how it ended.
data EditedRun {
  shelf_before_edit: Text,
  shelf_as_edited: Text?,
  pages_begun: Size,
  was_replacing_shelf: Bool,
  outcome: CommandResult,
}

// Pauses a run before one of its file operations, and saves what `change` makes of its shelf.
// Returns none if the run has fewer operations than that.
fn Plan.run_with_edit(
  self,
  folder: Str,
  operation: Int,
  change: concurrent fn(Str) -> Text?,
) -> EditedRun? {
  (outcome, seen) = sim.pause_at_file_operation(
    operation,
    1m,
    () => @run(folder),
    _ => {
      before = saved("shelf.txt")
      put_shelf(change(before))
      is_replacing = main_host().edit_disk(disk => {
        disk.files.any((name, bytes) => name.starts_with(".shelf.txt") and bytes.size > before.size)
      })

      (before, read_file("shelf.txt"), files_in(folder).size, is_replacing)
    },
  )

  (shelf_before_edit, shelf_as_edited, pages_begun, was_replacing_shelf) = try seen
  EditedRun { shelf_before_edit, shelf_as_edited, pages_begun, was_replacing_shelf, outcome }
}

// Runs eight cards onto an empty shelf, and edits it as soon as this many have been listed. That's
// where a run of just that many would end.
fn edit_after(cards: Count, change: concurrent fn(Str) -> Text?) -> CommandResult {
  start = sim.file_operations()
  _ = Plan { options: "-n {cards}", shelf: "" }.run("shorter")
  operations = sim.file_operations() - start
  edited = Plan { options: "-n 8", shelf: "" }.run_with_edit("deck", operations + 1, change)
  (edited else panic("a longer run has more operations")).outcome
}

test "a run stops if an old copy is saved over its shelf" with scenarios {
  set_time_limit(120s)
  with_tool(() => {
    outcome = edit_after(3, _ => "# Mine\n")
    expect (outcome.exit_code, outcome.stdout.lines().size, outcome.stderr) == (1, 3, shelf_changed)
    expect saved("shelf.txt") == "# Mine\n" and read_file("deck/key-1-004.svg") is none
  })
}

test "a run stops if a figure is added to its shelf" with scenarios {
  set_time_limit(120s)
  with_tool(() => {
    outcome = edit_after(1, text => "{text}{old_house}\n")
    expect (outcome.exit_code, outcome.stdout.lines().size, outcome.stderr) == (1, 1, shelf_changed)
    expect names_on_shelf() == ["1-001", "Old house"] and read_file("deck/key-1-002.svg") is none
  })
}

// The shelf has card 2-002's figure, so the run saves one card, skips one and saves one.
const with_a_skip = Plan {
  options: two_cards,
  shelf: "Bought: E 120, NW 28.3, NE 28.3, NW 28.3, SW 28.3, N 80, SW 56.6, S 40, SW 56.6\n",
}

test "saving the same bytes at any step changes nothing" with scenarios {
  set_time_limit(240s)
  with_tool(() => {
    whole = with_a_skip.run("whole")
    whole_shelf = saved("shelf.txt")
    var operation = 1
    while with_a_skip.run_with_edit("deck{operation}", operation, text => "{text}")
        is some(edited) {
      expect edited.outcome == whole and saved("shelf.txt") == whole_shelf
      operation += 1
    }

    expect operation > 1
  })
}

type Change = line_added | letter_changed | last_byte_lost | emptied | removed

table Change.of(self, shelf: Str) -> Text? {
  :line_added     | _ => "{shelf}{old_house}\n"
  :letter_changed | _ => shelf.replace("Bought", "bought")
  :last_byte_lost | _ => "{shelf[..shelf.size - 1]}"
  :emptied        | _ => ""
  :removed        | _ => none
}

test "after a change to the shelf at any step, no more cards are saved or listed" with scenarios {
  set_time_limit(240s)
  with_tool(() => {
    whole = with_a_skip.run("whole")
    whole_shelf = saved("shelf.txt")
    var operation = 0, stops = Set<(Int, Int)>()
    loop {
      operation += 1
      (folder, change) = ("deck{operation}", Change.all[operation % Change.all.size])
      edited = with_a_skip.run_with_edit(folder, operation, text => change.of(text)) else break

      // Until the set is begun, the run may not have read its shelf yet.
      if edited.pages_begun == 0 { continue }

      // No program can see a change that comes between its last look and its rename.
      if edited.was_replacing_shelf
          and edited.outcome == whole
          and read_file("shelf.txt") == whole_shelf {
        continue
      }

      expect read_file("shelf.txt") == edited.shelf_as_edited
      if edited.shelf_before_edit == whole_shelf {
        expect edited.outcome == whole
        continue
      }

      expect (edited.outcome.exit_code, edited.outcome.stderr) == (1, shelf_changed)
      expect whole.stdout.starts_with(edited.outcome.stdout)
      expect edited.outcome.stdout.count("card-") == edited.shelf_before_edit.lines().size - 1
      expect files_in(folder).size <= edited.pages_begun + 2
      stops.add((edited.outcome.stdout.lines().size, files_in(folder).size))
    }

    // These are the lines listed and the pages saved. It can stop before each save, each line on
    // the shelf and the skip.
    expect stops == Set.of([(0, 1), (0, 3), (1, 3), (2, 3), (2, 5)])
  })
}

// Only one run at a time should use a shelf, but a slip mustn't cost a line.
test "two runs at once lose none of a shelf's lines" with scenarios {
  set_time_limit(480s)
  with_tool(() => {
    lines = [2, 5].map(series_number => {
      write_file("shelf.txt", "")
      _ = listing("whole --shelf shelf.txt -n 1 --series {series_number}")
      saved("shelf.txt")
    })

    // The exit codes, and what was added. A run either adds its line, or stops and says why.
    var operation = 1, endings = Set<(Int, Int, Text)>()
    loop {
      write_file("shelf.txt", small_square)
      (first, some(second)) = sim.pause_at_file_operation(
        operation,
        5s,
        () => run_command("deck{operation} -n 1 --series 2 --shelf shelf.txt"),
        _ => run_command("deck{operation} -n 1 --series 5 --shelf shelf.txt"),
      ) else break

      for outcome in [first, second] {
        expect (outcome.stdout.lines().size, outcome.stderr)
          == if outcome.exit_code == 0 { (1, "") } else { (0, shelf_changed) }
      }

      added =
        saved("shelf.txt").strip_prefix("{small_square}\n") else panic("the old line was lost")
      endings.add((first.exit_code, second.exit_code, added))
      operation += 1
    }

    expect endings == Set.of([
      (0, 0, lines[1] + lines[0]),
      (1, 0, lines[1]),
      (0, 1, lines[0]),
      (0, 0, lines[0] + lines[1]),
    ])
  })
}

test "two runs at once never both put the same card on a shelf" with scenarios {
  set_time_limit(240s)
  with_tool(() => {
    write_file("shelf.txt", "")
    check_concurrent(
      "deck -n 1 --series 2 --shelf shelf.txt --box Red",
      "deck -n 1 --series 2 --shelf shelf.txt --box Blue",
      busy: ["changed during the run"],
    )
  })
}
