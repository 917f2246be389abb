import ./model

fn first_cards(seed: Int, count: Size) -> List<Card> {
  var series = Series(seed), cards = List<Card>()
  for _ in 0..count {
    cards.push(series.deal() catch _ { panic("a short series ran out") })
  }

  cards
}

fn is_congruent(a: Card, b: Card) -> Bool {
  model.is_congruent(
    model.corners(a.puzzle.silhouette.sides),
    model.corners(b.puzzle.silhouette.sides),
  )
}

test "cards are numbered from 1, and the grades take turns" {
  cards = first_cards(1, 5)
  expect cards.map(card => Int(card.number)) == [1, 2, 3, 4, 5]
  expect cards.map(card => card.puzzle.exposure.grade().name).join(" ")
    == "easy medium hard expert easy"
}

test "a search that comes up with an earlier figure is dropped" {
  // Card 13 has the same grade and style as card 1, so the same random numbers find it again.
  var series = Series(7)
  first = series.deal()
  for _ in 2..=12 { _ = series.deal() }
  series.rng = random.new(7)
  expect not is_congruent(series.deal(), first)
}

test "a series that finds nothing says which card it couldn't make" {
  var series = Series(1)
  expect series.deal(attempts: 0) fails RanOut { number: 1, grade: :easy }
}
