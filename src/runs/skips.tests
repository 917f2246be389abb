// Which cards a shelf keeps from being dealt, and how the list says so.
import server/scenarios { run_command, write_file }
import ../main { factory_walk, files_in, house_walk, listed, listing, names_on_shelf, with_tool }

const bought_cards = "# Bought cards\r\n\r\n"
  + "Old house: e 30, nw 12, n 20, nw 28, sw 28, s 20, sw 12, e 27\r\n"
  + "Factory :   {factory_walk}\r\n"
  + "Barn: E 28, NE 40, SE 80, W 57, S 28, W 85, N 28, NE 40\r\n"
  + "1-005: N 80, E 80, S 80, W 80\r\n"
  + "Chapel: N 4.5, SW 0.9, W 1.6, SW 2.2, SE 2.2, E 1.6, SE 0.9"

test "each run with a shelf gives the next new cards" with scenarios {
  set_time_limit(240s)
  with_tool(() => {
    write_file("shelf.txt", "")
    expect listing("deck --shelf shelf.txt -n 3") == [listed(1), listed(2), listed(3)]
    expect listing("deck --shelf shelf.txt -n 3") == [listed(4), listed(5), listed(6)]
    expect listing("deck --shelf shelf.txt --grade expert --size 60 -n 2") == [
      "card-1-008-60mm.svg  expert  exposed edges  8, corners  3",
      "card-1-012-60mm.svg  expert  exposed edges  8, corners  2",
    ]

    expect listing("deck --shelf shelf.txt -n 5")
      == [listed(7), listed(9), listed(10), listed(11), listed(13)]

    expect listing("deck --shelf shelf.txt --series 2 --first 18 -n 2") == [
      "card-2-018.svg  easy    exposed edges 11, corners  5",
      "skipped 2-019: on the shelf as 1-007",
      "card-2-020.svg  expert  exposed edges  8, corners  3",
    ]

    expect names_on_shelf().join(" ")
      == "1-001 1-002 1-003 1-004 1-005 1-006 1-008 1-012 "
        + "1-007 1-009 1-010 1-011 1-013 2-018 2-020"
  })
}

test "a figure on the shelf is skipped, and the other cards keep their numbers" with scenarios {
  set_time_limit(120s)
  with_tool(() => {
    write_file("shelf.txt", bought_cards)
    expect listing("deck --shelf shelf.txt -n 10") == [
      listed(1),
      listed(2),
      listed(3),
      "skipped 1-004: on the shelf as Factory",
      listed(5),
      listed(6),
      "skipped 1-007: on the shelf as Old house",
      listed(8),
      listed(9),
      listed(10),
      listed(11),
      listed(12),
    ]

    with_shelf = files_in("deck")
    _ = run_command("plain")
    var expected = files_in("plain")
    expected.retain((name, _) => not name.contains("1-004") and not name.contains("1-007"))
    expect with_shelf == expected
  })
}

test "a figure is skipped if its proportions are close to a line's, and not if they're far"
    with scenarios {
  set_time_limit(120s)
  with_tool(() => {
    write_file(
      "shelf.txt",
      "Long factory: E 24, NE 17, E 10, NE 30, NW 48, SW 54, SE 24, SW 17\n"
        + "Tall house: E 57, NW 12, N 24, NW 28, SW 28, S 24, SW 12\n",
    )

    expect listing("deck --shelf shelf.txt --first 4 -n 4")
      == [listed(4), listed(5), listed(6), "skipped 1-007: on the shelf as Tall house", listed(8)]
  })
}

test "a card that the run wouldn't have saved isn't listed as skipped" with scenarios {
  set_time_limit(120s)
  with_tool(() => {
    write_file("shelf.txt", bought_cards)
    expect listing("deck --shelf shelf.txt --first 5 -n 1") == [listed(5)]
    expect listing("deck --shelf shelf.txt --grade medium -n 2") == [listed(2), listed(6)]
  })
}

test "a card is skipped silently only if a matching name ends in its own" with scenarios {
  set_time_limit(120s)
  with_tool(() => {
    barn = "NE 28, N 40, NW 57, SW 57, S 40, SW 28, E 80"
    write_file(
      "shelf.txt",
      "Blue box 11-007: {house_walk}\n1-007 copy: {house_walk}\n"
        + "Old barn: {barn}\nTop drawer 1-008: {barn}\n",
    )

    expect listing("deck --shelf shelf.txt --box Attic --first 7 -n 1")
      == ["skipped 1-007: on the shelf as Blue box 11-007", listed(9)]
  })
}
