import random

const capacity = Capacity { letters: 9, weight: 200 }

// It has up to this many letters, as long as they fit.
fn random_load(edit rng: random.Rng, letters: Int) -> Load {
  var load = Load(none, capacity)
  _ = load.pack(List.filled_by(letters, at => Piece {
    position: at,
    weight: Mass(1 + rng.below(70)),
  }))

  load
}

fn random_station(edit rng: random.Rng) -> Station {
  minimum = 2 + rng.below(5)
  standing = List.filled_by(3, _ => random_load(edit rng, 9)).filter(load => load.size() >= minimum)
  Station { minimum, capacity, standing }
}

fn random_queue(edit rng: random.Rng, givers: Givers) -> Queue {
  Queue(List.filled_by(rng.below(8), _ => random_load(edit rng, 1 + rng.below(2))), givers)
}

test "a top-up borrows nothing if the waiting letters are enough" (seed: u64) {
  var rng = random.new(seed)
  var station = random_station(edit rng), queue = random_queue(edit rng, :any_load)
  var load = random_load(edit rng, 1 + rng.below(station.minimum - 1))
  standing = station.standing

  missing = station.minimum - load.size()
  weights = queue.loads.flat_map(giver => giver.pieces.map(piece => piece.weight.units)).sorted()
  if weights.size < missing or weights[..missing].sum() > load.room.units { return }

  var directory = station.directory_of(queue)
  expect station.top_up(edit load, edit queue, edit directory)
  expect station.standing == standing
}

test "if only loose letters may give, a group doesn't, whatever the directory says" (seed: u64) {
  var rng = random.new(seed)
  var station = random_station(edit rng), queue = random_queue(edit rng, :loose_letters_only)
  var load = random_load(edit rng, 1 + rng.below(station.minimum - 1))
  groups = queue.loads.filter(queued => queued.is_group())

  var directory = station.directory_of(Queue { ..queue, givers: each(Givers.all) })
  _ = station.top_up(edit load, edit queue, edit directory)
  expect queue.loads.filter(queued => queued.is_group()) == groups
}

test "the directory stays up to date, whether a load finds a place or not" (seed: u64) {
  var rng = random.new(seed)
  var station = random_station(edit rng), queue = random_queue(edit rng, each(Givers.all))
  var directory = station.directory_of(queue)
  for _ in 0..8 {
    var load = random_load(edit rng, 1 + rng.below(station.minimum - 1))
    match rng.below(3) {
      0 => _ = station.merge_whole(edit load, edit directory)
      1 => station.spread(edit load, edit directory)
      else => if station.top_up(edit load, edit queue, edit directory) {
        station.stand(load, edit directory)
      }
    }

    expect directory == station.directory_of(queue)
  }
}
