// What --box puts on the shelf, and which texts it refuses.
import server/scenarios { run_command, write_file }
import ../main {
  files_in, has_folder, house_as_shelved, listed, listing, names_on_shelf, refusal, saved,
  two_cards, with_tool,
}

test "a skipped card is listed with the box that its figure went in" with scenarios {
  set_time_limit(240s)
  with_tool(() => {
    write_file("shelf.txt", "")
    expect listing(`deck --shelf shelf.txt --box "Blue box" --first 7 -n 1`) == [listed(7)]
    expect saved("shelf.txt") == "Blue box 1-007: {house_as_shelved}\n"
    expect listing(`deck --shelf shelf.txt --box "  Zoë's   tin (spring, 2027) " --first 7 -n 1`)
      == [listed(8)]
    expect listing("deck --shelf shelf.txt --series 2 --first 18 -n 2") == [
      "card-2-018.svg  easy    exposed edges 11, corners  5",
      "skipped 2-019: on the shelf as Blue box 1-007",
      "card-2-020.svg  expert  exposed edges  8, corners  3",
    ]

    expect listing(`deck --shelf shelf.txt --box "Red box" --series 3 --first 27 -n 2`) == [
      "card-3-027.svg  hard    exposed edges  9, corners  4",
      "skipped 3-028: on the shelf as Zoë's tin (spring, 2027) 1-008",
      "card-3-029.svg  easy    exposed edges 11, corners  6",
    ]

    expect listing("deck --shelf shelf.txt --first 6 -n 2") == [listed(6), listed(9)]

    expect names_on_shelf().join("; ")
      == "Blue box 1-007; Zoë's tin (spring, 2027) 1-008; 2-018; 2-020; "
        + "Red box 3-027; Red box 3-029; 1-006; 1-009"
  })
}

test "a box that begins with # is read back, even after an unfinished comment" with scenarios {
  set_time_limit(120s)
  with_tool(() => {
    write_file("shelf.txt", "# Ours")
    expect listing("deck --shelf shelf.txt --box '#3: birds' --first 7 -n 1") == [listed(7)]
    expect saved("shelf.txt") == "# Ours\n\\#3: birds 1-007: {house_as_shelved}\n"
    expect listing("deck --shelf shelf.txt --series 4 --first 7 -n 1") == [
      "skipped 4-007: on the shelf as #3: birds 1-007",
      "card-4-008.svg  expert  exposed edges  8, corners  3",
    ]
  })
}

test "no box changes a card, a key or a file's name, or hides a card's line" with scenarios {
  set_time_limit(120s)
  with_tool(() => {
    plain = run_command("plain {two_cards}")
    for at, box in ["Blue box", "#3", "Box 2: birds", "-- spare --", "../up", "2-002", "A\n#B"] {
      write_file("shelf.txt", "")
      expect run_command("deck{at} --series 2 -n 1 --shelf shelf.txt --box '{box}'").stdout
          + run_command("deck{at} --series 2 -n 1 --shelf shelf.txt").stdout
        == plain.stdout
      expect files_in("deck{at}") == files_in("plain")
    }
  })
}

test "a bad box, or one without a shelf, is refused before anything is saved" with scenarios {
  with_tool(() => {
    write_file("shelf.txt", "")
    for (options, problem) in [
      ("--shelf shelf.txt --box ''", "can't be empty or all spaces"),
      ("--shelf shelf.txt --box '   '", "can't be empty or all spaces"),
      (
        "--shelf shelf.txt --box 'A: E 10, N 10, SW 14'",
        "can't have a colon and then the steps of a walk, as a line of the shelf does",
      ),
      ("--shelf shelf.txt --box 'Stacks: N 12, W 3, spare'", "can't have a colon"),
      ("--shelf missing.txt --box ''", "can't be empty or all spaces"),
      ("--box 'Blue box'", "needs --shelf"),
    ] {
      expect refusal("deck {options}").starts_with("tangram: --box {problem}")
    }

    expect not has_folder("deck") and saved("shelf.txt") == ""
  })
}
