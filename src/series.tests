import ./model
import ./pose

fn first_cards(series_number: Int, count: Size) -> List<Card> {
  var series = Series(series_number), cards = List<Card>()
  for _ in 0..count {
    cards.push(series.deal() catch _ { panic("a short series ran out") })
  }

  cards
}

fn is_congruent(a: Card, b: Card) -> Bool {
  model.is_congruent(
    model.corners(a.puzzle.silhouette.sides),
    model.corners(b.puzzle.silhouette.sides),
  )
}

test "cards are numbered from 1, and the aims take turns" {
  cards = first_cards(1, 5)
  expect cards.map(card => Int(card.number)) == [1, 2, 3, 4, 5]
  expect cards.map(card => aim_of(card.number).name).join(" ")
    == "sprawling loose snug compact sprawling"
}

test "cards 1, 4, 7 and so on try to be symmetric, and then settle for any figure" {
  expect [1, 2, 3, 4, 5, 6, 7].filter(number => style_of(number, 0) == :symmetric) == [1, 4, 7]
  expect style_of(each(1..=7), usual_attempts - 1) == :free
  expect pose.asymmetry(first_cards(2, 1)[0].puzzle.silhouette) == 0
}

test "a search that comes up with an earlier figure is dropped" {
  // Card 13 has the same aim and style as card 1, so the same random numbers find it again.
  var series = Series(7)
  first = series.deal()
  for _ in 2..=12 { _ = series.deal() }
  series.rng = random.new(7)
  expect not is_congruent(series.deal(), first)
}

test "a series that finds nothing says which card it couldn't make" {
  var series = Series(1)
  expect series.deal(attempts: 0) fails RanOut { number: 1 }
}
