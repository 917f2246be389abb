// What's in the cards' folder after a run, even one that's stopped.
import server/scenarios { CommandResult, check_concurrent, main_host, run_command, write_file }
import ../main { files_in, first_files, saved, saving_order, two_cards, with_tool }

// What the run lists once this many of its files are saved.
fn listing_after(saves: Size, whole: CommandResult) -> Text {
  cards = saving_order[..saves].count(name => name.starts_with("card"))
  whole.stdout.lines()[..cards].map(line => "{line}\n").join("")
}

fn stated_size(path: Str) -> Text {
  (saved(path).cut_text("a square of ").1 else panic("{path} states no size")).cut('.').0
}

test "saving replaces files of the same name, and leaves the rest alone" with scenarios {
  with_tool(() => {
    whole = run_command("whole {two_cards}")
    others = ["notes.txt", "card-2-003.svg", "key-1-001.svg", "set-60mm.svg"]
    for name in saving_order { write_file("deck/{name}", "old") }
    var expected = files_in("whole")
    for name in others {
      write_file("deck/{name}", "old")
      expected[name] = "old".bytes
    }

    expect run_command("deck {two_cards}") == whole
    expect files_in("deck") == expected
  })
}

// Then no run can spoil an earlier one's deck, wherever it stops.
test "two runs never save different pages under one name" with scenarios {
  set_time_limit(120s)
  with_tool(() => {
    var pages = Map<Text, List<u8>>(), runs = 0
    for series_number in [2, 5] {
      for size in ["", "--size 8", "--size 60", "--size 80"] {
        for choice in ["-n 2", "-n 1 --first 2", "-n 1 --grade medium"] {
          runs += 1
          expect run_command("deck{runs} --series {series_number} {size} {choice}").exit_code == 0
          for name, page in files_in("deck{runs}") {
            expect (name, pages.get_or_insert(name, page) == page) == (name, true)
          }
        }
      }
    }
  })
}

test "two runs can fill one folder at once" with scenarios {
  set_time_limit(120s)
  with_tool(() => check_concurrent("deck -n 1", "deck -n 1 --series 2"))
}

test "a folder that can't be made is reported" with scenarios {
  with_tool(() => {
    expect run_command("taken")
      == CommandResult { exit_code: 1, stderr: "tangram: \"taken\": it isn't a folder\n" }
    expect saved("taken") == "a file"
  })
}

test "a file that can't be saved ends the run, and a second run finishes it" with scenarios {
  with_tool(() => {
    whole = run_command("whole {two_cards}")
    expect files_in("whole").keys().sorted() == saving_order.sorted()
    for saves, name in saving_order {
      folder = "deck{saves}"
      _ = main_host().edit_disk(disk => disk.folders.put("{folder}/{name}", true))
      expect run_command("{folder} {two_cards}") == CommandResult {
        exit_code: 1,
        stdout: listing_after(saves, whole),
        stderr: "tangram: \"{folder}/{name}\": it's a folder\n",
      }

      expect files_in(folder) == first_files(saves, "whole")
    }

    _ = main_host().edit_disk(disk => disk.folders.swap_remove("deck4/card-2-002.svg"))
    expect run_command("deck4 {two_cards}") == whole
    expect files_in("deck4") == files_in("whole")
  })
}

test "a disk that fills up leaves no part of a file, and no card without its key" with scenarios {
  with_tool(() => {
    whole = run_command("whole {two_cards}")
    for saves, name in saving_order {
      folder = "deck{saves}"
      room = first_files(saves, "whole").values().sum(contents => contents.size) + 100
      main_host().edit_disk(disk => disk.free_bytes = room)
      expect run_command("{folder} {two_cards}") == CommandResult {
        exit_code: 1,
        stdout: listing_after(saves, whole),
        stderr: "tangram: \"{folder}/{name}\": the disk is full\n",
      }

      expect files_in(folder) == first_files(saves, "whole")
    }
  })
}

test "a power cut at any step keeps whole files, in the order that they're saved" with scenarios {
  set_time_limit(120s)
  with_tool(() => {
    whole = run_command("whole {two_cards}")
    var kept_counts = Set<Int>()
    for changes in 0..main_host().edit_disk(disk => disk.changes_tried) {
      folder = "deck{changes}"
      main_host().edit_disk(disk => disk.power_loss_after = changes)
      cut = run_command("{folder} {two_cards}")
      main_host().edit_disk(disk => disk.restart(changes))
      expect cut.exit_code == 1

      // A temporary file may be left, as after any power cut.
      var kept = files_in(folder)
      kept.retain((name, _) => saving_order.has(name))
      expect kept == first_files(kept.size, "whole")
      expect listing_after(kept.size, whole).starts_with(cut.stdout)
      kept_counts.add(kept.size)
    }

    expect kept_counts.has_all(Set.of([0, 1, 2, 3, 4]))
  })
}

test "a power cut in a run at another size leaves each card with its key" with scenarios {
  set_time_limit(120s)
  with_tool(() => {
    _ = run_command("whole --series 2 -n 1")
    for changes in 0..main_host().edit_disk(disk => disk.changes_tried) {
      folder = "deck{changes}"
      expect run_command("{folder} --series 2 -n 1").exit_code == 0
      main_host().edit_disk(disk => disk.power_loss_after = changes)
      _ = run_command("{folder} --series 2 -n 1 --size 60")
      main_host().edit_disk(disk => disk.restart(changes))
      for name in files_in(folder).keys() {
        number = name.strip_prefix("card") else continue
        expect stated_size("{folder}/key{number}") == stated_size("{folder}/{name}")
      }
    }
  })
}
