// Command lines that are refused, and sizes that get a warning.
import server/scenarios { CommandResult, read_file, run_command, write_file }
import ../main { files_in, has_folder, old_house, refusal, saved, warning, with_tool }

test "a wrong command line is refused before anything is saved" with scenarios {
  with_tool(() => {
    for options in ["-n 0", "--first 0", "--size 0", "--series -1", "--grade tricky", "extra"] {
      expect run_command("deck {options}").exit_code == 2
    }

    expect run_command("").exit_code == 2
    expect read_file("deck/set-80mm.svg") is none
  })
}

test "a second shelf doesn't replace the first" with scenarios {
  with_tool(() => {
    write_file("bought.txt", "{old_house}\n")
    write_file("ours.txt", "")
    expect refusal("deck --first 7 -n 1 --shelf bought.txt --shelf ours.txt")
      .starts_with("tangram: --shelf was given twice")
    expect files_in("deck").is_empty() and saved("ours.txt") == ""
  })
}

test "any option that's given twice is refused by name, before anything is saved" with scenarios {
  with_tool(() => {
    write_file("shelf.txt", "")
    for (options, name) in [
      ("--grade easy -n 1 --grade=hard", "--grade"),
      ("-n 1 -n 1", "--count"),
      ("-n1 --count 1", "--count"),
      ("--count=1 -n 2", "--count"),
      ("--series 2 --series 2", "--series"),
      ("--first 1 --first 1", "--first"),
      ("--size 80 --size 60", "--size"),
      ("--shelf shelf.txt --shelf=shelf.txt", "--shelf"),
      ("--box Red --shelf shelf.txt --box Red", "--box"),
    ] {
      expect refusal("deck {options}").starts_with("tangram: {name} was given twice")
    }

    expect not has_folder("deck") and saved("shelf.txt") == ""
  })
}

test "a page that's too large for A4 gets one warning, in whole millimeters" with scenarios {
  with_tool(() => {
    for (size, stderr) in [
      (1, ""),
      (82, ""),
      (83, warning("191 by 250")),
      (84, warning("194 by 253")),   // This is 193.04 by 252.44.
      (104, warning("239 by 313")),  // The files say 239 by 312.54.
    ] {
      outcome = run_command("deck --series 2 -n 2 --size {size}")
      expect (outcome.exit_code, outcome.stdout.lines().size, outcome.stderr) == (0, 2, stderr)
    }
  })
}

test "the warning comes before anything is saved" with scenarios {
  with_tool(() => {
    expect run_command("taken --size 100") == CommandResult {
      exit_code: 1,
      stderr: warning("230 by 301") + "tangram: \"taken\": it isn't a folder\n",
    }
  })
}
