// What a run adds to its shelf, even if the disk or the power fails.
import server/scenarios { CommandResult, main_host, read_file_bytes, run_command, write_file }
import ../main {
  files_in, first_files, house_as_shelved, listing, names_on_shelf, saved, small_square, two_cards,
  with_tool,
}

// It's longer than a page, and its last line is unfinished.
fn old_shelf() -> Text { "# Bought\r\n".repeat(200) + small_square }

// What the shelf holds once a run has added this many of a whole run's lines.
fn shelf_after(cards: Size, whole_shelf: Str) -> Text {
  if cards == 0 { return old_shelf() }
  added = whole_shelf[old_shelf().size + 1..].lines()[..cards]
  "{old_shelf()}\n{added.join("\n")}\n"
}

test "a card's line is in millimeters on an 80 mm card, after what was there" with scenarios {
  set_time_limit(120s)
  with_tool(() => {
    before = concat(["\u{feff}# Caf", [0xe9], "\r\n{small_square}"])
    write_file("shelf.txt", before)
    _ = listing("deck --shelf shelf.txt --first 7 -n 1 --size {each(80, 33)}")
    expect read_file_bytes("shelf.txt") == concat([before, "\n1-007: {house_as_shelved}\n"])
  })
}

test "a shelf that can't be written ends the run, and its card isn't listed" with scenarios {
  with_tool(() => {
    write_file("shelf.txt", old_shelf())
    whole = run_command("whole {two_cards} --shelf shelf.txt")
    whole_shelf = saved("shelf.txt")

    // There's room for the first card's pages, and then for none of the shelf or nearly all of it.
    write_file("shelf.txt", old_shelf())
    pages = first_files(3, "whole").values().sum(contents => contents.size)
    room = pages + each(0, shelf_after(1, whole_shelf).size - 1)
    main_host().edit_disk(disk => disk.free_bytes = room)
    expect run_command("deck {two_cards} --shelf shelf.txt")
      == CommandResult { exit_code: 1, stderr: "tangram: \"shelf.txt\": the disk is full\n" }
    expect saved("shelf.txt") == old_shelf() and files_in("deck") == first_files(3, "whole")

    main_host().edit_disk(disk => disk.free_bytes = 1_000_000)
    expect run_command("deck {two_cards} --shelf shelf.txt") == whole
    expect saved("shelf.txt") == whole_shelf
  })
}

test "a card that can't be saved isn't put on the shelf" with scenarios {
  with_tool(() => {
    write_file("shelf.txt", "")
    blocked = each("key-2-002.svg", "card-2-002.svg")
    _ = main_host().edit_disk(disk => disk.folders.put("deck/{blocked}", true))
    expect run_command("deck {two_cards} --shelf shelf.txt").exit_code == 1
    expect names_on_shelf() == ["2-001"]
  })
}

test "a power cut or a disk fault at any step keeps the shelf whole" with scenarios {
  set_time_limit(240s)
  with_tool(() => {
    write_file("shelf.txt", old_shelf())
    whole = run_command("whole {two_cards} --shelf shelf.txt")
    whole_shelf = saved("shelf.txt")
    is_power_cut = each(true, false)
    var shelved_counts = Set<Int>()
    for changes in 0..main_host().edit_disk(disk => disk.changes_tried) {
      (folder, file) = ("deck{changes}", "shelf{changes}.txt")
      write_file(file, old_shelf())
      main_host().edit_disk(disk => {
        disk.garbles_torn_writes = true
        if is_power_cut {
          disk.power_loss_after = changes
        } else {
          disk.failing_changes = [changes]
        }
      })

      cut = run_command("{folder} {two_cards} --shelf {file}")
      main_host().edit_disk(disk => disk.restart(changes))

      // Each listed card has its line, and each line has its card and its key.
      shelved = saved(file).lines().size - old_shelf().lines().size
      listed_count = cut.stdout.lines().size
      expect saved(file) == shelf_after(shelved, whole_shelf)
      expect whole.stdout.starts_with(cut.stdout) and listed_count <= shelved
      is_unreadable = is_power_cut and changes == 0
      expect cut.exit_code == if is_unreadable { 2 } else if listed_count == 2 { 0 } else { 1 }
      if shelved > 0 {
        expect first_files(1 + 2 * shelved, folder) == first_files(1 + 2 * shelved, "whole")
      }

      // Whatever was left behind, a later run carries on.
      if shelved < 2 {
        expect run_command("{folder} --series 2 -n {2 - shelved} --shelf {file}").exit_code == 0
        expect saved(file) == whole_shelf
      }

      shelved_counts.add(shelved)
    }

    expect shelved_counts.has_all(Set.of([0, 1]))
  })
}
