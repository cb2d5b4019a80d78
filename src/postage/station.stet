// Decides which letters can travel in trays labeled with one area. `place` has the order in which
// the ways to place a load are tried.
part queue, top_up, loans, directory, proofs/top_up

import ./areas { Name }
import ./load { Load, Piece, one_more }
import ./offers { Offer, Offers }
import ./tariff { Capacity, Count, Mass }

internal data Station {
  minimum: Count,
  capacity: Capacity,
  standing: List<Load> = [],  // Trays that have this label and meet its minimum.
  waiting: List<Load> = [],   // Undersized groups and loose letters, which need a place.
}

// How many times a piece is in these loads.
internal spec fn copies(loads: [Load], piece: Piece) -> Int {
  claim result >= 0

  loads.sum(load => load.pieces.count_of(piece))
}

// How many of these loads are in this tray.
internal spec fn users(loads: [Load], tray: Name) -> Int { loads.count(load => load.tray == tray) }

internal spec fn Station.is_valid(self) -> Bool {
  (every load in @standing { load.capacity == @capacity and load.pieces.size >= @minimum })
    and all_have(@waiting, @capacity)
}

// Pieces and trays went only from the other loads to the standing ones. No piece was lost or
// repeated, and no tray is used more often than it was.
internal spec fn is_progress(
  after: Station,
  others: [Load],
  before: Station,
  old_others: [Load],
) -> Bool {
  after.is_valid()
    and after.minimum == before.minimum
    and after.capacity == before.capacity
    and all_have(others, before.capacity)
    and (every piece: Piece {
      gained = copies(after.standing, piece) - copies(before.standing, piece)
      gained >= 0 and copies(others, piece) + gained == copies(old_others, piece)
    })
    and every tray: Name {
      gained = users(after.standing, tray) - users(before.standing, tray)
      gained >= 0 and users(others, tray) + gained <= users(old_others, tray)
    }
}

internal spec fn all_have(loads: [Load], capacity: Capacity) -> Bool {
  every load in loads { load.capacity == capacity }
}

// Places the waiting loads, and returns what has to go to a broader area.
internal fn Station.place_waiting(edit self) -> List<Load> {
  proved require @is_valid()
  claim is_progress(self, result, old self, old @waiting)
  claim if @minimum == 1 { result.is_empty() }
  claim never panics
  claim terminates

  // Letting any load give letters to another's top-up saves loans, so that's preferred.
  if not @can_lend_to_all() { return @place(:any_load) }

  // But a group that has given letters may be left too short to borrow, which rule 13 forbids here.
  // Only trying shows whether it will be, so that's done on a copy.
  var trial = self
  if trial.place(:any_load).is_empty() {
    self = trial
    return []
  }

  @place(:loose_letters_only)
}

// Each step gets what the one before couldn't place, and makes more work for staff than that one.
fn Station.place(edit self, givers: Givers) -> List<Load> {
  proved require @is_valid()
  claim is_progress(self, result, old self, old @waiting)
  claim if @minimum == 1 { result.is_empty() }
  claim never panics
  claim terminates

  trays_needed = @fewest_trays()
  var largest_first = replace(edit @waiting, [])
  largest_first.sort_by(load => (-load.size(), load.weight()))

  unplaced = @place_whole(Queue(largest_first, givers), trays_needed)
  unpooled = @pool(Queue(unplaced, :any_load))
  @split_up(unpooled)
}

// Tops up each load or merges it into a standing tray, and returns those for which neither works.
fn Station.place_whole(edit self, take waiting: Queue, trays_needed: i128) -> List<Load> {
  proved require @is_valid() and all_have(waiting.loads, @capacity)
  claim is_progress(self, result, old self, (old waiting).loads)
  claim if @minimum == 1 { result.is_empty() }
  claim never panics
  claim terminates

  var queue = waiting
  var directory = @directory_of(queue)

  // Once a single letter has failed to start a tray, those that are no lighter needn't try.
  var failed_weight: Mass? = none, unplaced = List<Load>()
  while not queue.loads.is_empty() {
    invariant is_progress(self, unplaced + queue.loads, old self, (old waiting).loads)
    invariant if @minimum == 1 { failed_weight is none and unplaced.is_empty() }
    decreases queue.loads.size

    spec queued = queue.loads
    var load = queue.loads.pop() else panic("the queue isn't empty")
    directory.queued.set(queue.loads.size, Offer {})
    prove queued == queue.loads + [load]
    prove is_progress(self, unplaced + [load] + queue.loads, old self, (old waiting).loads)
    if load.is_empty() { continue }

    // A merge needs no loan, so it goes first if there are trays enough. Otherwise a top-up does,
    // to start the trays that are sure to be needed while there are letters to fill them.
    if @standing.size >= trays_needed and @merge_whole(edit load, edit directory) { continue }
    is_hopeless = load.size() == 1 and failed_weight is some(weight) and load.weight() >= weight
    if not is_hopeless {
      if @top_up(edit load, edit queue, edit directory) {
        @stand(load, edit directory)
        continue
      }

      if load.size() == 1 { failed_weight = load.weight() }
    }

    if not @merge_whole(edit load, edit directory) { unplaced.push(load) }
  }

  unplaced
}

// Empties the load into one standing tray, or returns false if none has room for all of it.
fn Station.merge_whole(edit self, edit load: Load, edit directory: Directory) -> Bool {
  proved require @is_valid()
  claim if result {
    is_progress(self, [], old self, [old load])
  } else {
    self == old self and load == old load
  }

  claim never panics

  at = directory.standing.last(:room(load.size(), load.weight())) else return false
  if at >= @standing.size or not @standing[at].has_room(load.size(), load.weight()) { return false }

  @standing[at].fill_from(edit load)
  @relist_tray(at, edit directory)
  true
}

fn Station.stand(edit self, take tray: Load, edit directory: Directory) {
  claim self == Station { ..old self, standing: old @standing + [old tray] }

  @standing.push(tray)
  @relist_tray(@standing.size - 1, edit directory)
}

// No load could be topped up as it is, but their lighter letters may still make trays together.
// Returns what's left of the loads.
fn Station.pool(edit self, take unplaced: Queue) -> List<Load> {
  proved require @is_valid() and all_have(unplaced.loads, @capacity)
  claim is_progress(self, result, old self, (old unplaced).loads)
    and result.size == (old unplaced).loads.size
  claim never panics
  claim terminates

  var queue = unplaced
  var directory = @directory_of(queue)

  // The loads are undersized, so they make fewer trays than there are loads.
  for _ in 0..queue.loads.size {
    invariant is_progress(self, queue.loads, old self, (old unplaced).loads)
      and queue.loads.size == (old unplaced).loads.size

    var pooled = Load(none, @capacity)
    plan = @plan_top_up(pooled, queue, edit directory, loan_limit: 0) else break
    gifts = plan.gifts.entry_list()
    @collect(gifts, edit pooled, edit queue)
    @relist_donors(plan, queue, edit directory)
    take_over_tray(edit pooled, edit queue, gifts)
    @stand(pooled, edit directory)
  }

  queue.loads.reverse()
  queue.loads
}

// If a load gave most of its letters, it's less work to take the others out of its tray.
fn take_over_tray(edit pooled: Load, edit queue: Queue, gifts: [Gift]) {
  proved require all_have(queue.loads, pooled.capacity)
  claim pooled.pieces == (old pooled).pieces and pooled.capacity == (old pooled).capacity
  claim queue.loads.size == (old queue).loads.size and all_have(queue.loads, pooled.capacity)
  claim every piece: Piece { copies(queue.loads, piece) == copies(old queue.loads, piece) }
  claim every tray: Name {
    users(queue.loads, tray) + users([pooled], tray)
      == users(old queue.loads, tray) + users([old pooled], tray)
  }

  claim never panics

  largest = gifts.max_by(gift => gift.value) else return
  if largest.key is :queued(at)
      and edit queue.loads.get(at) is some(giver)
      and largest.value > giver.size() {
    pooled.swap_trays(edit giver)
  }
}

// Fills the standing trays' spare room from the loads, and returns what's left of those.
fn Station.split_up(edit self, take loads: List<Load>) -> List<Load> {
  proved require @is_valid() and all_have(loads, @capacity)
  claim is_progress(self, result, old self, old loads) and result.size <= (old loads).size
  claim never panics
  claim terminates

  var directory = @directory_of(Queue {}), left = List<Load>()
  for done, next in take loads {
    invariant is_progress(self, left, old self, (old loads)[..done]) and left.size <= done

    var load = next
    @spread(edit load, edit directory)
    if not load.is_empty() { left.push(load) }
  }

  left
}

fn Station.spread(edit self, edit load: Load, edit directory: Directory) {
  proved require @is_valid() and load.capacity == @capacity
  claim is_progress(self, [load], old self, [old load])

  // Each tray that's found takes at least one letter.
  for _ in 0..load.size() {
    if load.is_empty() { break }
    at = directory.standing.first(:room(1, load.nth_lightest(0).weight)) else break
    if at >= @standing.size { break }
    @standing[at].fill_from(edit load)
    @relist_tray(at, edit directory)
  }
}

// No fewer trays than this could hold all the letters that are here.
fn Station.fewest_trays(self) -> i128 {
  claim never panics

  (standing_letters, standing_weight) = totals(@standing)
  (waiting_letters, waiting_weight) = totals(@waiting)
  max(
    (standing_letters + waiting_letters + @capacity.letters - 1) / @capacity.letters,
    (standing_weight + waiting_weight + @capacity.weight.units - 1) / @capacity.weight.units,
  )
}

// Returns the number of letters in the loads, and their weight in Mass's units.
fn totals(loads: [Load]) -> (i128, i128) {
  claim 0 <= result.0 <= loads.size * Int.max_value()
    and 0 <= result.1 <= loads.size * Int.max_value()

  var letters: i128 = 0, weight: i128 = 0
  for load in loads {
    letters += load.size()
    weight += load.weight().units
  }

  (letters, weight)
}
