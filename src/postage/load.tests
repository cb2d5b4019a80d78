// A load that holds 3 letters or 100 grams.
fn empty() -> Load { Load("A", Capacity { letters: 3, weight: 100 }) }

fn pieces(weights: [Weight], first: Int = 0) -> List<Piece> {
  List.filled_by(weights.size, at => Piece { position: first + at, weight: weights[at] })
}

test "an overweight load leaves out its heaviest pieces" {
  var load = empty()
  expect load.pack(pieces([40, 61, 20])) == [Piece { position: 1, weight: 61 }]
  expect load.positions() == [0, 2] and load.weight() == 60
}

test "a load can be exactly full, by weight or by count" {
  var by_weight = empty(), by_count = empty()
  expect by_weight.pack(pieces([50, 50])).is_empty() and not by_weight.has_room(1, 0.001)
  expect by_count.pack(pieces([1, 1, 1])).is_empty() and not by_count.has_room(1, 1)
}

test "a load is filled with another's lightest pieces" {
  var load = empty(), other = empty()
  _ = load.pack(pieces([50]))
  _ = other.pack(pieces([30, 45, 10], first: 1))
  load.fill_from(edit other)
  expect load.positions() == [0, 1, 3] and other.positions() == [2]
}
