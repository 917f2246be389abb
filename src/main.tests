// What the tests in runs/ share. They run the real main on a simulated machine.
import server/scenarios { main_host, read_file, run_command }

pub fn with_tool(scene: fn()) {
  scenarios.run(main, autostart: false, files: [("taken", "a file")], scene)
}

// A real series takes thousands of cards to run out.
fn main_with_one_attempt() -> u8 { run(attempts: 1) }

pub fn with_short_series(scene: fn()) {
  scenarios.run(main_with_one_attempt, autostart: false, scene)
}

// The lines that a run lists. It has to succeed, with no message.
pub fn listing(arguments: Str) -> List<Text> {
  outcome = run_command(arguments)
  expect (outcome.exit_code, outcome.stderr) == (0, "")
  outcome.stdout.lines().map(line => "{line}")
}

// The message of a run that has to be refused, with nothing listed.
pub fn refusal(arguments: Str) -> Text {
  outcome = run_command(arguments)
  expect (outcome.exit_code, outcome.stdout) == (2, "")
  outcome.stderr
}

pub fn saved(path: Str) -> Text { read_file(path) else panic("{path} wasn't saved") }

pub fn has_folder(path: Str) -> Bool { main_host().edit_disk(disk => disk.is_folder(path)) }

// The contents of each file in the folder, by its name.
pub fn files_in(folder: Str) -> Map<Text, List<u8>> {
  var found = Map<Text, List<u8>>()
  for path, contents in main_host().edit_disk(disk => disk.files) {
    if path.strip_prefix("{folder}/") is some(name) { found[name] = contents }
  }

  found
}

pub fn names_on_shelf() -> List<Text> {
  saved("shelf.txt").lines().map(line => "{line.cut(':').0}")
}

// How a run lists the first cards of series 1.
pub const series_one: List<Text> = [
  "card-1-001.svg  easy    exposed edges 12, corners  7",
  "card-1-002.svg  medium  exposed edges  9, corners  5",
  "card-1-003.svg  hard    exposed edges  9, corners  4",
  "card-1-004.svg  expert  exposed edges  7, corners  2",
  "card-1-005.svg  easy    exposed edges 12, corners  6",
  "card-1-006.svg  medium  exposed edges 10, corners  4",
  "card-1-007.svg  hard    exposed edges  8, corners  4",
  "card-1-008.svg  expert  exposed edges  8, corners  3",
  "card-1-009.svg  easy    exposed edges 12, corners  6",
  "card-1-010.svg  easy    exposed edges 11, corners  7",
  "card-1-011.svg  hard    exposed edges  8, corners  5",
  "card-1-012.svg  expert  exposed edges  8, corners  2",
  "card-1-013.svg  easy    exposed edges 12, corners  7",
]

pub fn listed(number: CardNumber) -> Text { series_one[number - 1] }

// These are the figures of cards 1-007 and 1-004, as measured by ruler.
pub const house_walk = "E 57, NW 12, N 20, NW 28, SW 28, S 20, SW 12"
pub const factory_walk = "E 24, NE 17, E 10, NE 24, NW 48, SW 48, SE 24, SW 17"
pub const old_house = "Old house: {house_walk}"
pub const factory = "Factory: {factory_walk}"

// The walk that a run writes for card 1-007.
pub const house_as_shelved = "NW 23.4, N 40.0, NW 56.6, SW 56.6, S 40.0, SW 23.4, E 113.1"

// Its last step goes the wrong way, so it doesn't close.
pub const misread_house = old_house.replace("SW 12", "SE 12")

// No card has this figure.
pub const small_square = "Box: N 8, E 8, S 8, W 8"

// This series is quick to deal.
pub const two_cards = "--series 2 -n 2"

// The order in which a run of those two cards saves its files.
pub const saving_order: List<Text> = [
  "set-80mm.svg", "key-2-001.svg", "card-2-001.svg", "key-2-002.svg", "card-2-002.svg",
]

pub fn first_files(saves: Size, folder: Str) -> Map<Text, List<u8>> {
  var files = files_in(folder)
  files.retain((name, _) => saving_order[..saves].has(name))
  files
}

pub fn warning(page: Str) -> Text {
  "tangram: each page is {page} mm, too large for A4; print at actual size on larger paper\n"
}
