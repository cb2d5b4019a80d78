import random

const capacity = Capacity { letters: 9, weight: 200 }

// It has up to this many letters, as long as they fit.
fn random_load(edit rng: random.Rng, letters: Int) -> Load {
  var load = Load(none, capacity)
  _ = load.pack(List.filled_by(letters, at => Piece {
    position: at,
    weight: Mass(1 + rng.below(70)),
  }))

  load
}

test "a top-up borrows nothing if the waiting letters are enough" (seed: u64) {
  var rng = random.new(seed)
  minimum = 2 + rng.below(5)
  standing = List.filled_by(3, _ => random_load(edit rng, 9)).filter(load => load.size() >= minimum)
  var station = Station { minimum, capacity, standing }
  var group = random_load(edit rng, 1 + rng.below(minimum - 1))
  var queue = Deque.of(List.filled_by(rng.below(8), _ => random_load(edit rng, 1 + rng.below(2))))

  missing = minimum - group.size()
  weights =
    queue.map(load => load).flat_map(load => load.pieces.map(piece => piece.weight.units)).sorted()
  if weights.size < missing or weights[..missing].sum() > group.room.units { return }

  expect station.top_up(edit group, edit queue)
  expect station.standing == standing
}
