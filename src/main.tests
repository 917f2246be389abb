// These run the real main on a simulated machine.
import server/scenarios { CommandResult, check_concurrent, main_host, read_file, run_command }

fn with_tool(scene: fn()) {
  scenarios.run(main, autostart: false, files: [("taken", "a file")], scene)
}

fn saved(path: Str) -> Text { read_file(path) else panic("{path} wasn't saved") }

// The contents of each file in the folder, by its name.
fn files_in(folder: Str) -> Map<Text, List<u8>> {
  var found = Map<Text, List<u8>>()
  for path, contents in main_host().edit_disk(disk => disk.files) {
    if path.strip_prefix("{folder}/") is some(name) { found[name] = contents }
  }

  found
}

fn listed_cards(arguments: Str) -> List<Text> {
  outcome = run_command(arguments)
  if outcome.exit_code != 0 { panic("{outcome.stderr}") }
  outcome.stdout.lines().map(line => "{line.cut(' ').0}")
}

test "it saves each card with its key, and a set, and lists the cards" with scenarios {
  with_tool(() => {
    listing = "card-5-001.svg  easy    exposed edges 11, corners  5\n"
      + "card-5-002.svg  medium  exposed edges  9, corners  4\n"
    expect run_command("new/deck -n 2 --series 5 --size 100") == CommandResult { stdout: listing }

    var deck = Series(5)
    for name in ["5-001", "5-002"] {
      card = deck.deal()
      expect saved("new/deck/card-{name}.svg") == drawing.puzzle_side(card, 100)
      expect saved("new/deck/key-{name}.svg") == drawing.key(card, 100)
    }

    expect saved("new/deck/set-100mm.svg") == drawing.set_to_cut_out(100)
    expect read_file("new/deck/card-5-003.svg") is none
  })
}

test "a card is the same however it's asked for" with scenarios {
  with_tool(() => {
    expect listed_cards("all -n 3") == ["card-1-001.svg", "card-1-002.svg", "card-1-003.svg"]
    expect listed_cards("later -n 1 --first 3") == ["card-1-003.svg"]
    expect listed_cards("medium -n 2 --grade medium") == ["card-1-002.svg", "card-1-006.svg"]
    expect saved("later/card-1-003.svg") == saved("all/card-1-003.svg")
    expect saved("medium/card-1-002.svg") == saved("all/card-1-002.svg")
  })
}

test "a wrong command line is refused before anything is saved" with scenarios {
  with_tool(() => {
    for options in ["-n 0", "--first 0", "--size 0", "--series -1", "--grade tricky", "extra"] {
      expect run_command("deck {options}").exit_code == 2
    }

    expect run_command("").exit_code == 2
    expect read_file("deck/set-80mm.svg") is none
  })
}

test "a folder that can't be made is reported" with scenarios {
  with_tool(() => {
    expect run_command("taken")
      == CommandResult { exit_code: 1, stderr: "tangram: \"taken\": it isn't a folder\n" }
    expect saved("taken") == "a file"
  })
}

// A real series takes thousands of cards to run out.
fn main_with_one_attempt() -> u8 { run(attempts: 1) }

test "a series that runs out says where, and keeps the cards before that" with scenarios {
  scenarios.run(main_with_one_attempt, autostart: false, () => {
    ended = "tangram: found no new expert figure for card 4, so this series ends there\n"
    whole = run_command("whole --series 2 -n 3")
    expect whole.exit_code == 0 and whole.stdout.lines().size == 3
    expect run_command("short --series 2 -n 5")
      == CommandResult { exit_code: 1, stdout: whole.stdout, stderr: ended }
    expect files_in("short") == files_in("whole")

    // It's the same when the card that can't be made comes before those that were asked for.
    expect run_command("none --series 2 --first 9") == CommandResult { exit_code: 1, stderr: ended }
    expect files_in("none").keys() == ["set-80mm.svg"]
  })
}

test "two runs can fill one folder at once" with scenarios {
  set_time_limit(120s)
  with_tool(() => check_concurrent("deck -n 1", "deck -n 1 --series 2"))
}
