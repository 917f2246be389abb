import ./catalog { Catalog }
import ./samples

pub const square = "N 80, E 80, S 80, W 80"
pub const triangle = "E 10, N 10, SW 14"

pub fn square_card() -> Card { Card(1, 7, samples.puzzle_of(samples.square())) }

fn names_on(contents: [u8]) -> List<Text> { entries_in(contents).map(entry => entry.name) }

test "extra spaces, blank lines, comments, Windows line ends and a byte order mark are ignored" {
  expect names_on(each("", "\u{feff}", "\n \r\n", "\u{feff}# A: {square}", " \t# nothing")) == []
  expect names_on("\u{feff}Box #2:{square}\r\n\r\n  Old \t house  :  {triangle} \r")
    == ["Box #2", "Old house"]
}

table LineEnd         | text: Str {
  line_feed           | "\n"
  carriage_return     | "\r"
  windows             | "\r\n"
  vertical_tab        | "\u{b}"
  form_feed           | "\u{c}"
  next_line           | "\u{85}"
  line_separator      | "\u{2028}"
  paragraph_separator | "\u{2029}"
}

type LineKind = empty | comment | cut_off_comment | card

// The file with these lines, and the names on it. Å ends in the same byte as U+0085.
fn typed(lines: [(LineKind, LineEnd)]) -> (List<u8>, List<Text>) {
  var contents = List<u8>(), names = List<Text>()
  for at, (kind, end) in lines {
    match kind {
      // A line feed straight after a carriage return wouldn't end a line of its own.
      :empty => if contents.ends_with("\r") and end == :line_feed { contents.push(' ') }
      :comment => contents.extend("# Å: {square}")
      :cut_off_comment => contents.extend(concat(["# ", [0xe2, 0x80]]))
      :card => {
        contents.extend("Å {at}: {triangle}")
        names.push("Å {at}")
      }
    }

    contents.extend(end.text)
  }

  (contents, names)
}

test "however its lines end, a shelf has each card, counts each line and takes a new one" (
  lines: List<(LineKind, LineEnd)>,
) {
  (contents, names) = typed(lines)
  expect names_on(contents) == names
  expect entries_in(concat([contents, "worse"])) fails BadLine { .. }
  _ = entries_in(concat([contents, "worse"])) catch e { expect e.number == lines.size + 1 }
  expect with_line(contents, "new") == concat([contents, "new\n"])
}

test "a name or a comment needn't be UTF-8" {
  expect names_on(concat(["# ", [0xe9], "\nCaf", [0xe9], ": {square}"])) == ["Caf\u{fffd}"]
}

test "the first bad line is refused by its number, and says what's wrong" {
  for (line, problem) in [
    ("N 80, S 80", "there's no colon after a name"),
    ("  : N 80, S 80", "the name is empty"),
    ("A:", "the walk has no steps"),
    ("A: B: N 80, S 80", "step 1 isn't a compass point, a space and a length"),
    ("A: N 80, Z 80", "step 2 doesn't begin with N, NE, E, SE, S, SW, W or NW"),
    ("A: N 80, S 0", "step 2 doesn't have a length above zero, such as 12 or 28.3"),
    ("A: N 80, S 70", "the walk doesn't end within 2% of its whole length from its start"),
  ] {
    _ = entries_in("# Bought\n\nBox: {square}\r\n{line}\nworse") catch e {
      expect e == BadLine { number: 4, problem }
      continue
    }

    panic("{line} was accepted")
  }
}

test "a name may have colons if it ends in a card's name" {
  name = each("Box 2: birds 1-007", ": 0-1234", "A:B:: 12-001", "Fiction: N 1, N 2, N 3 1-007")
  expect names_on("{name} : {square}") == [name]
}

fn problem_with(line: Str) -> Text {
  _ = entries_in(line) catch e { return e.problem }
  panic("{line} was accepted")
}

test "any other name ends at the first colon" {
  name = each("A: 1-007 copy", "A:1-007", "A: 1-", "A: -007", "A: x-007", "A: 1-0-7", "1-007:")
  expect problem_with("{name}: {square}").starts_with("step 1 ")
}

test "two lines that have run together are refused, and don't pass for one" {
  first = each("Old house: {triangle}", "1-006: {square}", "Box 2: birds 1-006: {square}")
  second = each("1-007", "Blue box 1-007", "Box 2: birds 1-007")
  expect entries_in("{first}{each("", " ", "\t")}{second}: {square}") fails BadLine { .. }
}

test "a line goes after what was there, and an unfinished one first gets a line end" {
  for (before, after) in [
    ("", "new\n"),
    ("\u{feff}", "\u{feff}new\n"),
    ("old\r\n\n", "old\r\n\nnew\n"),
    ("# old", "# old\nnew\n"),
    ("old\r", "old\rnew\n"),
    ("# Å", "# Å\nnew\n"),
  ] {
    expect with_line(before, "new") == after.bytes
  }
}

fn name_written_for(box: Str) -> Text { line_for(square_card(), Label.parse(box)).cut_last(':').0 }

test "a line begins with its box's words, one space apart, and then the card's name" {
  for (box, name) in [
    ("Blue box", "Blue box 1-007"),
    ("  Zoë's   tin (spring, 2027) ", "Zoë's tin (spring, 2027) 1-007"),
    ("Box #2: birds", "Box #2: birds 1-007"),
    (`\o/`, `\o/ 1-007`),
    ("\u{feff}Top\r\nleft\tdrawer\u{a0}\u{2028}B\n", "Top left drawer B 1-007"),
  ] {
    expect name_written_for(box) == name
  }
}

test "a box that begins with # gets a backslash, so that its line isn't a comment" {
  expect name_written_for(each("#3", " #3", "\u{feff}#3")) == `\#3 1-007`
  expect name_written_for(`\#3`) == `\\#3 1-007`
  for (written, name) in [(` \#3 1-007`, "#3 1-007"), (`\\#3`, `\#3`), (`\o/`, `\o/`)] {
    expect names_on("{written}: {square}") == [name]
  }
}

test "a card's line that has been commented out stays a comment" {
  line = line_for(square_card(), Label.parse(each("Blue box", "3", "#3", "Box 2: birds")))
  expect names_on("{each("#", "# ")}{line}") == []
}

test "a box is refused if it's blank, or would make its line look like two" {
  expect Label.parse(each("", "   ", "\t\r\n", "\u{a0}\u{3000}", "\u{feff}")) fails :blank
  expect Label.parse(each("A: {triangle}", "A: {square}\nB", "A: B: {square}")) fails :like_a_line
}

// Asks --box about every character, and leaves out those that end a line.
fn spaces_in_a_box() -> List<Char> {
  var spaces = List<Char>()
  for code in 0..=0x10ffff {
    char = Char.of(u32(code)) else continue
    label = Label.parse("a{char}b") catch _ { panic("two letters make a label") }
    if label.text == "a b" and not LineEnd.all.any(end => end.text == "{char}") {
      spaces.push(char)
    }
  }

  spaces
}

test "whatever is a space in a box is one anywhere on the shelf" {
  spaces = spaces_in_a_box()
  expect [' ', '\t', '\u{a0}', '\u{3000}', '\u{feff}'].all(space => spaces.has(space))

  // Each _ is a place where a space has to be, or may be.
  pattern = "_\n_#_A:_N_1,_S_1\n_Old_house_:_N_8_,_E_8,_S_8,_W_8_\n_\n_#_B\n"
    + "_\\#3_Box_2:_birds_1-007_:_E_10,_N_10,_SW_14_\n_"
  run_together = "A:_E_10,_N_10,_SW_14_1-007:_N_8,_E_8,_S_8,_W_8"
  plain = entries_in(pattern.replace("_", " "))
  expect plain.map(entry => entry.name) == ["Old house", "#3 Box 2: birds 1-007"]
  for space in spaces {
    for gap in ["{space}", "{space}{space}", " {space}", "{space} "] {
      expect entries_in(pattern.replace("_", gap)) == plain
      expect entries_in(run_together.replace("_", gap)) fails BadLine { .. }
      expect problem_with("_:_N_8,_S_8".replace("_", gap)) == "the name is empty"
    }
  }
}

test "shelves that are joined end to end have the cards of each" (
  shelves: List<(Bool, List<(LineKind, LineEnd)>)>,
) {
  var joined = List<u8>(), all_names = List<Text>()
  for (has_mark, lines) in shelves {
    (contents, names) = typed(lines)
    joined.extend(concat([if has_mark { "\u{feff}" } else { "" }, contents]))
    all_names.extend(names)
  }

  expect names_on(joined) == all_names
}

// The parts of a box's text that a shelf could mistake for something else.
table Scrap  | text: Str {
  word       | "Zoë"
  space      | " "
  line_feed  | "\n"
  return_key | "\r"
  mark       | "\u{feff}"
  hash       | "#"
  backslash  | `\`
  colon      | ":"
  comma      | ","
  card_name  | "2-019"
  north      | "N 8,"
  east       | "E 8,"
}

test "whatever the box, its line is read back as one card, under the box's words" (
  scraps: List<Scrap>,
) {
  text = scraps.map(scrap => scrap.text).join("")
  words = text.replace("\u{feff}", " ").words().list()
  box = Label.parse(text) catch e {
    expect if e == :blank { words.is_empty() } else { text.has(':') and text.count(" 8,") >= 2 }
    return
  }

  card = square_card()
  contents = with_line("", line_for(card, box))
  expect names_on(contents) == ["{words.join(" ")} 1-007"]
  expect Catalog.parse(contents).find(card) == :as_itself
}
