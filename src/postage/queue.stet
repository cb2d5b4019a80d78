// The loads that a station has still to place, and which of them may give letters to a top-up.
part of station

type Givers = any_load | loose_letters_only

// The next load is the last, so that the others keep their places when it leaves.
data Queue { loads: List<Load> = [], givers: Givers = :any_load }

fn Queue.new(take in_turn: List<Load>, givers: Givers) -> Queue {
  var loads = in_turn
  loads.reverse()
  Queue { loads, givers }
}

// How many of a queued load's letters no top-up may take.
fn Queue.kept_by(self, load: Load) -> Size {
  if @givers is :loose_letters_only and load.is_group() { load.size() } else { 0 }
}
