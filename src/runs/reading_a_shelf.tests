// Shelves as people type, paste and join them, and those that are refused.
import server/scenarios { CommandResult, main_host, read_file, run_command, write_file }
import ../main {
  factory, has_folder, house_walk, listed, listing, misread_house, old_house, refusal, saved,
  with_tool,
}

test "a shelf with old Mac line ends is read, and added to with line feeds" with scenarios {
  set_time_limit(120s)
  with_tool(() => {
    before = "# Bought cards\r{old_house}\r{factory}\r"
    write_file("shelf.txt", before)
    expect listing("deck --shelf shelf.txt --first 4 -n 2")
      == ["skipped 1-004: on the shelf as Factory", listed(5), listed(6)]

    expect listing("deck --shelf shelf.txt --first 4 -n 2") == [
      "skipped 1-004: on the shelf as Factory",
      "skipped 1-007: on the shelf as Old house",
      listed(8),
      listed(9),
    ]

    added = saved("shelf.txt").strip_prefix(before) else panic("the old lines have changed")
    expect added.split('\n').map(line => "{line.cut(':').0}")
      == ["1-005", "1-006", "1-008", "1-009", ""]
  })
}

test "a name that begins with # is a comment, unless it has a backslash" with scenarios {
  set_time_limit(120s)
  with_tool(() => {
    write_file("shelf.txt", "#12 {old_house}\r\\#4 {factory}\r")
    expect listing("deck --shelf shelf.txt --first 4 -n 3")
      == ["skipped 1-004: on the shelf as #4 Factory", listed(5), listed(6), listed(7)]
  })
}

test "a pasted line's no-break spaces are read as spaces" with scenarios {
  set_time_limit(120s)
  with_tool(() => {
    write_file(
      "shelf.txt",
      "\u{a0}\n\u{a0}# Bought cards\n"
        + "Old\u{a0}house:\u{a0}E 57, NW\u{202f}12, N 20,\u{2003}NW 28, SW 28, S 20, SW 12\u{a0}\n",
    )

    expect listing("deck --shelf shelf.txt --first 7 -n 1")
      == ["skipped 1-007: on the shelf as Old house", listed(8)]
  })
}

test "shelves that begin with byte order marks can be joined end to end" with scenarios {
  set_time_limit(120s)
  with_tool(() => {
    write_file(
      "shelf.txt",
      "\u{feff}Square: N 80, E 80, S 80, W 80\r\n"
        + "\u{feff}# Bought cards\r\n{factory}\r\n"
        + "\u{feff}1-007: {house_walk}\r\n",
    )

    expect listing("deck --shelf shelf.txt --first 4 -n 3")
      == ["skipped 1-004: on the shelf as Factory", listed(5), listed(6), listed(8)]
  })
}

test "a byte order mark doesn't end a comment" with scenarios {
  set_time_limit(120s)
  with_tool(() => {
    write_file("shelf.txt", "# Ours\u{feff}{old_house}\n")
    expect listing("deck --shelf shelf.txt --first 7 -n 1") == [listed(7)]
  })
}

test "two lines that have run together are refused by their number" with scenarios {
  with_tool(() => {
    write_file(
      "shelf.txt",
      "# Bought cards\nSquare: N 80, E 80, S 80, W 80 Blue box 1-007: {house_walk}\n",
    )

    expect refusal("deck --shelf shelf.txt")
      == "tangram: shelf.txt: line 2: step 4 isn't a compass point, a space and a length\n"
  })
}

test "a shelf that's missing, unreadable or bad is refused before any saving" with scenarios {
  with_tool(() => {
    bad = "# Bought cards\nSquare: N 80, E 80, S 80, W 80\n{misread_house}\n"
    write_file("shelf.txt", bad)
    write_file("folder/locked.txt", "")
    main_host().edit_disk(disk => disk.denied = ["folder/locked.txt"])
    expect run_command("deck --size 100 --shelf shelf.txt") == CommandResult {
      exit_code: 2,
      stderr: "tangram: shelf.txt: line 3: "
        + "the walk doesn't end within 2% of its whole length from its start\n",
    }

    for (file, problem) in [
      ("shelves.txt", "no such file or folder"),
      ("folder", "it's a folder"),
      ("folder/locked.txt", "access is denied"),
    ] {
      expect run_command("deck --shelf {file}")
        == CommandResult { exit_code: 2, stderr: "tangram: \"{file}\": {problem}\n" }
    }

    expect not has_folder("deck")
    expect saved("shelf.txt") == bad and read_file("shelves.txt") is none
  })
}

test "a bad line's number counts every kind of line end" with scenarios {
  with_tool(() => {
    write_file(
      "shelf.txt",
      "# Bought cards\r\n\rSquare: N 80, E 80, S 80, W 80\n# From the sale\u{2028}"
        + "{misread_house}\r",
    )

    expect run_command("deck --shelf shelf.txt") == CommandResult {
      exit_code: 2,
      stderr: "tangram: shelf.txt: line 5: "
        + "the walk doesn't end within 2% of its whole length from its start\n",
    }
  })
}
