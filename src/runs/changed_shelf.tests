// A shelf that an editor or another run changes during a run.
import sim
import server/scenarios {
  CommandResult, check_concurrent, main_host, read_file, run_command, write_file,
}
import ../main {
  files_in, listing, names_on_shelf, old_house, saved, small_square, two_cards, with_tool,
}

const shelf_changed =
  "tangram: shelf.txt changed during the run, so cards already listed may be missing from it\n"

// A run's options, and what its shelf holds when it begins.
data Plan { options: Text, shelf: Text }

fn Plan.run(self, folder: Str) -> CommandResult {
  write_file("shelf.txt", @shelf)
  run_command("{folder} {@options} --shelf shelf.txt")
}

// The shelf has card 2-002's figure, so the run saves one card, skips one and saves one.
const with_a_skip = Plan {
  options: two_cards,
  shelf: "Bought: E 120, NW 28.3, NE 28.3, NW 28.3, SW 28.3, N 80, SW 56.6, S 40, SW 56.6\n",
}

fn put_shelf(contents: Text?) {
  if contents is some(text) {
    write_file("shelf.txt", text)
  } else {
    _ = main_host().edit_disk(disk => disk.files.swap_remove("shelf.txt"))
  }
}

// How far a run had got when its shelf was edited, and how it ended.
data EditedRun {
  shelf_before_edit: Text,
  shelf_as_edited: Text?,
  pages_begun: Size,
  was_replacing_shelf: Bool,
  outcome: CommandResult,
}

// Pauses a run before one of its file operations, and saves what `change` makes of its shelf.
// Returns none if the run has fewer operations than that.
fn Plan.run_with_edit(
  self,
  folder: Str,
  operation: Int,
  change: concurrent fn(Str) -> Text?,
) -> EditedRun? {
  (outcome, seen) = sim.pause_at_file_operation(
    operation,
    1m,
    () => @run(folder),
    _ => {
      before = saved("shelf.txt")
      put_shelf(change(before))
      is_replacing = main_host().edit_disk(disk => {
        disk.files.any((name, bytes) => name.starts_with(".shelf.txt") and bytes.size > before.size)
      })

      (before, read_file("shelf.txt"), files_in(folder).size, is_replacing)
    },
  )

  (shelf_before_edit, shelf_as_edited, pages_begun, was_replacing_shelf) = try seen
  EditedRun { shelf_before_edit, shelf_as_edited, pages_begun, was_replacing_shelf, outcome }
}

// Runs eight cards onto an empty shelf, and edits it as soon as this many have been listed. That's
// where a run of just that many would end.
fn edit_after(cards: Size, change: concurrent fn(Str) -> Text?) -> CommandResult {
  start = sim.file_operations()
  _ = Plan { options: "-n {cards}", shelf: "" }.run("shorter")
  operations = sim.file_operations() - start
  edited = Plan { options: "-n 8", shelf: "" }.run_with_edit("deck", operations + 1, change)
  (edited else panic("a longer run has more operations")).outcome
}

type Change = line_added | letter_changed | last_byte_lost | emptied | removed

table Change.of(self, shelf: Str) -> Text? {
  :line_added     | _ => "{shelf}{old_house}\n"
  :letter_changed | _ => shelf.replace("Bought", "bought")
  :last_byte_lost | _ => "{shelf[..shelf.size - 1]}"
  :emptied        | _ => ""
  :removed        | _ => none
}

test "a run stops if an old copy is saved over its shelf" with scenarios {
  set_time_limit(120s)
  with_tool(() => {
    outcome = edit_after(3, _ => "# Mine\n")
    expect (outcome.exit_code, outcome.stdout.lines().size, outcome.stderr) == (1, 3, shelf_changed)
    expect saved("shelf.txt") == "# Mine\n" and read_file("deck/key-1-004.svg") is none
  })
}

test "a run stops if a figure is added to its shelf" with scenarios {
  set_time_limit(120s)
  with_tool(() => {
    outcome = edit_after(1, text => "{text}{old_house}\n")
    expect (outcome.exit_code, outcome.stdout.lines().size, outcome.stderr) == (1, 1, shelf_changed)
    expect names_on_shelf() == ["1-001", "Old house"] and read_file("deck/key-1-002.svg") is none
  })
}

test "saving the same bytes at any step changes nothing" with scenarios {
  set_time_limit(240s)
  with_tool(() => {
    whole = with_a_skip.run("whole")
    whole_shelf = saved("shelf.txt")
    var operation = 1
    while with_a_skip.run_with_edit("deck{operation}", operation, text => "{text}")
        is some(edited) {
      expect edited.outcome == whole and saved("shelf.txt") == whole_shelf
      operation += 1
    }

    expect operation > 1
  })
}

test "after a change to the shelf at any step, no more cards are saved or listed" with scenarios {
  set_time_limit(240s)
  with_tool(() => {
    whole = with_a_skip.run("whole")
    whole_shelf = saved("shelf.txt")
    var operation = 0, stops = Set<(Int, Int)>()
    loop {
      operation += 1
      (folder, change) = ("deck{operation}", Change.all[operation % Change.all.size])
      edited = with_a_skip.run_with_edit(folder, operation, text => change.of(text)) else break

      // Until the set is begun, the run may not have read its shelf yet.
      if edited.pages_begun == 0 { continue }

      // No program can see a change that comes between its last look and its rename.
      if edited.was_replacing_shelf
          and edited.outcome == whole
          and read_file("shelf.txt") == whole_shelf {
        continue
      }

      expect read_file("shelf.txt") == edited.shelf_as_edited
      if edited.shelf_before_edit == whole_shelf {
        expect edited.outcome == whole
        continue
      }

      expect (edited.outcome.exit_code, edited.outcome.stderr) == (1, shelf_changed)
      expect whole.stdout.starts_with(edited.outcome.stdout)
      expect edited.outcome.stdout.count("card-") == edited.shelf_before_edit.lines().size - 1
      expect files_in(folder).size <= edited.pages_begun + 2
      stops.add((edited.outcome.stdout.lines().size, files_in(folder).size))
    }

    // These are the lines listed and the pages saved. It can stop before each save, each line on
    // the shelf and the skip.
    expect stops == Set.of([(0, 1), (0, 3), (1, 3), (2, 3), (2, 5)])
  })
}

// Only one run at a time should use a shelf, but a slip mustn't cost a line.
test "two runs at once lose none of a shelf's lines" with scenarios {
  set_time_limit(480s)
  with_tool(() => {
    lines = [2, 5].map(series_number => {
      write_file("shelf.txt", "")
      _ = listing("whole --shelf shelf.txt -n 1 --series {series_number}")
      saved("shelf.txt")
    })

    // The exit codes, and what was added. A run either adds its line, or stops and says why.
    var operation = 1, endings = Set<(Int, Int, Text)>()
    loop {
      write_file("shelf.txt", small_square)
      (first, some(second)) = sim.pause_at_file_operation(
        operation,
        5s,
        () => run_command("deck{operation} -n 1 --series 2 --shelf shelf.txt"),
        _ => run_command("deck{operation} -n 1 --series 5 --shelf shelf.txt"),
      ) else break

      for outcome in [first, second] {
        expect (outcome.stdout.lines().size, outcome.stderr)
          == if outcome.exit_code == 0 { (1, "") } else { (0, shelf_changed) }
      }

      added =
        saved("shelf.txt").strip_prefix("{small_square}\n") else panic("the old line was lost")
      endings.add((first.exit_code, second.exit_code, added))
      operation += 1
    }

    expect endings == Set.of([
      (0, 0, lines[1] + lines[0]),
      (1, 0, lines[1]),
      (0, 1, lines[0]),
      (0, 0, lines[0] + lines[1]),
    ])
  })
}

test "two runs at once never both put the same card on a shelf" with scenarios {
  set_time_limit(240s)
  with_tool(() => {
    write_file("shelf.txt", "")
    check_concurrent(
      "deck -n 1 --series 2 --shelf shelf.txt --box Red",
      "deck -n 1 --series 2 --shelf shelf.txt --box Blue",
      busy: ["changed during the run"],
    )
  })
}
