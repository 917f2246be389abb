// Which cards a run makes, and how it lists them.
import server/scenarios { CommandResult, read_file, run_command }
import ../main {
  files_in, listed, listing, saved, series_one, warning, with_short_series, with_tool,
}
import ../drawing
import ../series { Series }

test "it saves each card with its key, and a set, and lists the cards" with scenarios {
  with_tool(() => {
    stdout = "card-5-001-100mm.svg  easy    exposed edges 11, corners  5\n"
      + "card-5-002-100mm.svg  medium  exposed edges  9, corners  6\n"
    expect run_command("new/deck -n 2 --series 5 --size 100")
      == CommandResult { stdout, stderr: warning("230 by 301") }

    var deck = Series(5)
    for name in ["5-001-100mm", "5-002-100mm"] {
      card = deck.deal()
      expect saved("new/deck/card-{name}.svg") == drawing.puzzle_side(card, 100)
      expect saved("new/deck/key-{name}.svg") == drawing.key(card, 100)
    }

    expect saved("new/deck/set-100mm.svg") == drawing.set_to_cut_out(100)
    expect read_file("new/deck/card-5-003-100mm.svg") is none
  })
}

test "a card is the same however it's asked for" with scenarios {
  with_tool(() => {
    expect listing("all -n 3") == [listed(1), listed(2), listed(3)]
    expect listing("later -n 1 --first 3") == [listed(3)]
    expect listing("medium -n 2 --grade medium") == [listed(2), listed(6)]
    expect saved("later/card-1-003.svg") == saved("all/card-1-003.svg")
    expect saved("medium/card-1-002.svg") == saved("all/card-1-002.svg")
  })
}

test "a silhouette that two series share gets one grade, and the same counts" with scenarios {
  set_time_limit(120s)
  with_tool(() => {
    expect listing("deck --series 8 --first 3 -n 1")
      == ["card-8-003.svg  expert  exposed edges  8, corners  3"]
    expect listing("deck --series 18 --first 8 -n 1")
      == ["card-18-008.svg  expert  exposed edges  8, corners  3"]
  })
}

test "each card is listed with the counts of its most telling solution" with scenarios {
  set_time_limit(120s)
  with_tool(() => {
    expect listing("deck") == series_one[..12]

    expect listing("deck --series 2 --first 5 -n 1")
      == ["card-2-005.svg  easy    exposed edges 11, corners  5"]
    expect listing("deck --series 4 --first 56 -n 1")
      == ["card-4-056.svg  expert  exposed edges  7, corners  3"]
  })
}

test "series 0 is a series too, and any size but 80 goes in a card's name" with scenarios {
  with_tool(() => {
    expect listing("deck --series 0 --size 82 -n 2") == [
      "card-0-001-82mm.svg  easy    exposed edges 11, corners  7",
      "card-0-002-82mm.svg  hard    exposed edges  8, corners  5",
    ]
  })
}

test "--grade goes by the most telling solution, whatever the card's number" with scenarios {
  set_time_limit(120s)
  with_tool(() => {
    expect listing("deck --grade expert --first 5 -n 4") == [
      listed(8),
      listed(12),
      "card-1-015.svg  expert  exposed edges  8, corners  3",
      "card-1-016.svg  expert  exposed edges  7, corners  3",
    ]
  })
}

test "a series that runs out says where, and keeps the cards before that" with scenarios {
  with_short_series(() => {
    ended = "tangram: found no new figure for card 4, so this series ends there\n"
    whole = run_command("whole --series 2 -n 3")
    expect whole.exit_code == 0 and whole.stdout.lines().size == 3
    expect run_command("short --series 2 -n 5")
      == CommandResult { exit_code: 1, stdout: whole.stdout, stderr: ended }
    expect files_in("short") == files_in("whole")

    // It's the same when the card that can't be made comes before those that were asked for.
    expect run_command("none --series 2 --first 9") == CommandResult { exit_code: 1, stderr: ended }
    expect files_in("none").keys() == ["set-80mm.svg"]
  })
}
