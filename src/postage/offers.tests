// Small numbers make ties likely.
type Few = Int where 0 <= it <= 3
type Position = Int where 0 <= it <= 40
data Drawn { letters: Few, weight: Few, spare: Few? }

fn Drawn.offer(self) -> Offer {
  Offer {
    free_letters: @letters,
    free_weight: Mass(@weight),
    lightest_spare: @spare.map(weight => Mass(weight)),
  }
}

test "a search finds what looking at each offer would" (
  at_first: List<Drawn>,
  changes: List<(Position, Drawn)>,
) {
  var row = at_first.map(drawn => drawn.offer())
  var offers = Offers(row)
  for (at, drawn) in changes {
    offers.set(at, drawn.offer())
    row.grow_to(max(row.size, at + 1), Offer {})
    row[at] = drawn.offer()
  }

  weight = Mass(each(0..4))
  need: Need = each(:room(1, weight), :room(3, weight), :letter(weight))
  expect offers.first(need) == row.find_where(offer => offer.meets(need))
  expect offers.last(need) == row.find_last_where(offer => offer.meets(need))
}
