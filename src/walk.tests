import ./samples { outline_of }

fn read_back(text: Str) -> Text {
  Walk.parse(text).sides.map(side => "{compass_point(side.direction)} {side.length}").join(", ")
}

test "a step is a compass point in either case, a space and a length" {
  expect read_back("E 57, NW 12, N 20, NW 28, SW 28, S 20, SW 12")
    == "E 57, NW 12, N 20, NW 28, SW 28, S 20, SW 12"
  expect read_back("  ne   7 ,Se\t7,sW 007,  nw 7  ") == "NE 7, SE 7, SW 7, NW 7"
  expect read_back("N 28.3, E .25, S 28.30, W 1., E 0.75") == "N 2830, E 25, S 2830, W 100, E 75"
}

test "neighboring steps in one direction are one side, and so are the last and the first" {
  expect read_back("N 1, N 2, E 5, S 3, S 4, S 0.5, W 5, N 4, N 0.5") == "N 75, E 50, S 75, W 50"
}

test "a bad step is refused by its number" {
  expect Walk.parse(each("", "  ")) fails :no_steps
  expect Walk.parse("N 5, {each("", "S", "5", "S5", "S 5 mm", "S 5 N 5")}, S 5") fails :bad_step(
    2,
    :bad_form,
  )
  expect Walk.parse("N 5, S 5,") fails :bad_step(3, :bad_form)
  expect Walk.parse("{each("NNE", "EN", "north", "5", "Ñ")} 5, S 5") fails :bad_step(1, :bad_point)
  length = each("0", "0.00", "-5", "+5", ".", "5.0.0", "5.-0", "5e0", "inf", "NaN", "5mm", "1_0")
  expect Walk.parse("N 5, S {length}") fails :bad_step(2, :bad_length)
}

test "a walk may end just 2% of its length from its start, and no farther" {
  for (out, back) in [("E", "W"), ("S", "N"), ("NE", "SW"), ("NW", "SE")] {
    for (far, near) in [("51", "49"), ("5.1", "4.9"), ("0.153", "0.147")] {
      _ = Walk.parse("{out} {far}, {back} {near}")
    }

    expect Walk.parse("{out} 51.00000000000000000001, {back} 49") fails :left_open
  }

  // The gap is measured straight across. This one is 3 by 4, so it's 5 in 250.
  _ = Walk.parse("E 63, N 63.5, W 60, S 59.5, NE 2, SW 2")
  expect Walk.parse("E 63, N 63.5, W 60, S 59.5, NE 1.9, SW 1.9") fails :left_open
  expect Walk.parse(each("N 5", "N 5, N 5")) fails :left_open
}

test "a length may be as large or as small as it likes" {
  length = each("1" + "0".repeat(6000), "0." + "0".repeat(6000) + "1")
  expect Walk.parse("N {length}, E {length}, S {length}, W {length}").sides.size == 4
  expect Walk.parse("N {length}, E {length}, S {length}") fails :left_open
}

// Each walk goes back to its start, but for a last step of up to 4% of its length.
test "a walk is accepted just when floating point says that it closes" (
  steps: List<(Direction, u8)>,
  slip: Direction,
  amount: u8,
) {
  var taken = steps.map(((way, length)) => (way, F64(length) + 1.0)) + [(slip, 1.0)]
  x = taken.sum(((way, length)) => length * (45.0 * F64(Int(way))).to_radians().cos())
  y = taken.sum(((way, length)) => length * (45.0 * F64(Int(way))).to_radians().sin())
  taken.push((if x > 0.0 { :west } else { :east }, x.abs() + 1e-9))
  taken.push((if y > 0.0 { :south } else { :north }, y.abs() + 1e-9))
  share = (F64(amount) + 0.5) / 6400.0
  taken.push((slip, taken.sum(((_, length)) => length) * share / (1.0 - share)))

  text = taken.map(((way, length)) => "{compass_point(way)} {length.to_fixed(9)}").join(", ")
  if share <= 0.02 { _ = Walk.parse(text) } else { expect Walk.parse(text) fails :left_open }
}

test "shares may differ by just 0.02, and no more" {
  // The square's sides are 25% each, and are multiples of √2.
  square = outline_of(samples.square())
  for (long, short) in [("27", "23"), ("2.7", "2.3"), ("0.081", "0.069"), ("1", "1")] {
    expect Walk.parse("N {long}, E {short}, S {long}, W {short}").pairs_with(square)
  }

  too_long = "N 27.00000000000000000003, E 24, S 26, W 23.00000000000000000001"
  too_short = "N 26.5, E 24, S 26.50000000000000000001, W 23"
  expect not Walk.parse(each(too_long, too_short)).pairs_with(square)
}

test "sides pair in order, and corners by their angles" {
  rectangle = outline_of(samples.rectangle())
  expect Walk.parse("NE 1, SE 2, SW 1, NW 2").pairs_with(rectangle)
  expect Walk.parse("E 1, N 1, W 2, S 1, E 1").pairs_with(rectangle)
  expect not Walk.parse(
    each(
      "E 2, NE 1, W 2, SW 1",
      "E 1, N 1, W 1, S 1",
      "E 2, W 1, E 1, W 2",
      "E 200, N 100, NW 1, W 200, S 100",
    )
  ).pairs_with(rectangle)
}

// Any walk around the silhouette, in any unit.
fn walk_around(silhouette: Outline, start: u8, is_backward: Bool, unit: F64) -> Walk {
  var sides = silhouette.sides
  if is_backward { sides = sides.reversed().map(side => side.reversed()) }
  at = Int(start) % sides.size
  steps = (sides[at..] + sides[..at]).map(side => {
    "{compass_point(side.direction)} {(side.length().to_float() * unit).to_fixed(6)}"
  })

  Walk.parse(steps.join(", "))
}

test "a figure pairs with any walk around it, however it's turned, flipped or scaled" (
  seed: u32,
  turn: plane.Turn,
  is_flipped: Bool,
  start: u8,
  is_backward: Bool,
  scale: u16,
) {
  original = samples.random_figure(seed)
  image = outline_of(samples.moved(original, turn, is_flipped))
  expect walk_around(image, start, is_backward, (F64(scale) + 1.0) / 100.0)
    .pairs_with(outline_of(original))
}
