// Decides which letters can travel in trays labeled with one area.
part top_up, directory, proofs/top_up

import ./areas { Name }
import ./load { Load, Piece, one_more }
import ./offers { Offer, Offers }
import ./tariff { Capacity, Count, Mass }

internal data Station {
  minimum: Count,
  capacity: Capacity,
  standing: List<Load> = [],  // Trays that have this label and meet its minimum.
  waiting: List<Load> = [],   // Undersized groups and single letters, which need a place.
}

// How many times a piece is in these loads.
internal spec fn copies(loads: [Load], piece: Piece) -> Int {
  claim result >= 0

  loads.sum(load => load.pieces.count_of(piece))
}

// How many of these loads are in this tray.
internal spec fn users(loads: [Load], tray: Name) -> Int { loads.count(load => load.tray == tray) }

internal spec fn Station.is_valid(self) -> Bool {
  (every load in @standing { load.capacity == @capacity and load.pieces.size >= @minimum })
    and all_have(@waiting, @capacity)
}

// Pieces and trays went only from the other loads to the standing ones. No piece was lost or
// repeated, and no tray is used more often than it was.
internal spec fn is_progress(
  after: Station,
  others: [Load],
  before: Station,
  old_others: [Load],
) -> Bool {
  after.is_valid()
    and after.minimum == before.minimum
    and after.capacity == before.capacity
    and all_have(others, before.capacity)
    and (every piece: Piece {
      gained = copies(after.standing, piece) - copies(before.standing, piece)
      gained >= 0 and copies(others, piece) + gained == copies(old_others, piece)
    })
    and every tray: Name {
      gained = users(after.standing, tray) - users(before.standing, tray)
      gained >= 0 and users(others, tray) + gained <= users(old_others, tray)
    }
}

internal spec fn all_have(loads: [Load], capacity: Capacity) -> Bool {
  every load in loads { load.capacity == capacity }
}

// Places the waiting groups, and returns what has to go to a broader area.
internal fn Station.place_waiting(edit self) -> List<Load> {
  proved require @is_valid()
  claim is_progress(self, result, old self, old @waiting)
  claim if @minimum == 1 { result.is_empty() }
  claim never panics
  claim terminates

  if not @can_lend_to_all() { return @place(may_take_from_groups: true) }

  // Topping up one group from another saves loans, but can leave the other too short to borrow.
  untouched = self
  left = @place(may_take_from_groups: true)
  if left.is_empty() { return left }
  self = untouched
  @place(may_take_from_groups: false)
}

// Several groups are waiting, and loans within the limit are sure to bring them all to the minimum.
fn Station.can_lend_to_all(self) -> Bool {
  proved require @is_valid()
  claim never panics
  claim terminates

  var groups = 0, spare: i128 = 0
  for load in @waiting {
    if not load.is_group() { continue }
    short = @minimum - load.size()
    if short > @loan_limit() { return false }
    groups += 1
    spare -= short
  }

  for tray in @standing { spare += tray.size() - @minimum }
  groups > 1 and spare >= 0 and @has_one_weight()
}

fn Station.has_one_weight(self) -> Bool {
  weight = @waiting.first_where(load => not load.is_empty())?.nth_lightest(0).weight
  @waiting.all(load => load.pieces.all(piece => piece.weight == weight))
    and @standing.all(load => load.pieces.all(piece => piece.weight == weight))
}

// The largest groups are placed first.
fn Station.place(edit self, may_take_from_groups: Bool) -> List<Load> {
  proved require @is_valid()
  claim is_progress(self, result, old self, old @waiting)
  claim if @minimum == 1 { result.is_empty() }
  claim never panics
  claim terminates

  trays_needed = @fewest_trays()
  var groups = replace(edit @waiting, [])
  groups.sort_by(group => (-group.size(), group.weight()))
  unplaced = @place_whole(groups, trays_needed, may_take_from_groups)

  // A group is split up only as a last resort, since that's the most work for staff.
  left = @pool(unplaced)
  @split_up(left)
}

// Returns the groups that can neither make a tray nor be merged into one.
fn Station.place_whole(
  edit self,
  take groups: List<Load>,
  trays_needed: i128,
  may_take_from_groups: Bool,
) -> List<Load> {
  proved require @is_valid() and all_have(groups, @capacity)
  claim is_progress(self, result, old self, old groups)
  claim if @minimum == 1 { result.is_empty() }
  claim never panics
  claim terminates

  // Groups leave the queue at its end, so the others keep their places in the directory.
  var queue = groups
  queue.reverse()
  var directory = @directory_of(queue)
  if not may_take_from_groups { directory.unlist_groups(queue) }

  // Once a single letter has failed to start a tray, those that are no lighter needn't try.
  var failed_weight: Mass? = none, unplaced = List<Load>()
  while not queue.is_empty() {
    invariant is_progress(self, unplaced + queue, old self, old groups)
    invariant if @minimum == 1 { failed_weight is none and unplaced.is_empty() }
    decreases queue.size

    spec queued = queue
    var group = queue.pop() else panic("the queue isn't empty")
    directory.queued.set(queue.size, Offer {})
    prove queued == queue + [group]
    prove is_progress(self, unplaced + [group] + queue, old self, old groups)
    if group.is_empty() { continue }

    // Trays that are sure to be needed are started first, while there are letters to fill them.
    if @standing.size >= trays_needed and @merge_whole(edit group, edit directory) { continue }
    is_hopeless = group.size() == 1 and failed_weight is some(weight) and group.weight() >= weight
    if not is_hopeless {
      if @top_up(edit group, edit queue, edit directory) {
        @stand(group, edit directory)
        continue
      }

      if group.size() == 1 { failed_weight = group.weight() }
    }

    if not @merge_whole(edit group, edit directory) { unplaced.push(group) }
  }

  unplaced
}

fn Station.stand(edit self, take tray: Load, edit directory: Directory) {
  claim self == Station { ..old self, standing: old @standing + [old tray] }

  @standing.push(tray)
  @relist(:standing(@standing.size - 1), [], edit directory)
}

// No group could be topped up as it is, but their lighter letters may still make trays together.
// Returns what's left of the groups.
fn Station.pool(edit self, take groups: List<Load>) -> List<Load> {
  proved require @is_valid() and all_have(groups, @capacity)
  claim is_progress(self, result, old self, old groups) and result.size == (old groups).size
  claim never panics
  claim terminates

  var queue = groups
  queue.reverse()
  var directory = @directory_of(queue)

  // The groups are undersized, so they make fewer trays than there are groups.
  for _ in 0..queue.size {
    invariant is_progress(self, queue, old self, old groups) and queue.size == (old groups).size

    var pooled = Load(none, @capacity)
    plan = @plan_top_up(pooled, queue, edit directory, loan_limit: 0) else break
    gifts = plan.gifts.entry_list()
    @collect(gifts, edit pooled, edit queue)
    @relist_donors(plan, queue, edit directory)
    take_over_tray(edit pooled, edit queue, gifts)
    @stand(pooled, edit directory)
  }

  queue.reverse()
  queue
}

// If a group gave most of its letters, it's less work to take the others out of its tray.
fn take_over_tray(edit pooled: Load, edit queue: List<Load>, gifts: [Gift]) {
  proved require all_have(queue, pooled.capacity)
  claim pooled.pieces == (old pooled).pieces and pooled.capacity == (old pooled).capacity
  claim queue.size == (old queue).size and all_have(queue, pooled.capacity)
  claim every piece: Piece { copies(queue, piece) == copies(old queue, piece) }
  claim every tray: Name {
    users(queue, tray) + users([pooled], tray) == users(old queue, tray) + users([old pooled], tray)
  }

  claim never panics

  largest = gifts.max_by(gift => gift.value) else return
  if largest.key is :queued(at)
      and edit queue.get(at) is some(giver)
      and largest.value > giver.size() {
    pooled.swap_trays(edit giver)
  }
}

// Fills the standing trays' spare room from the groups, and returns what's left of those.
fn Station.split_up(edit self, take groups: List<Load>) -> List<Load> {
  proved require @is_valid() and all_have(groups, @capacity)
  claim is_progress(self, result, old self, old groups) and result.size <= (old groups).size
  claim never panics
  claim terminates

  var directory = @directory_of([]), left = List<Load>()
  for done, next in take groups {
    invariant is_progress(self, left, old self, (old groups)[..done]) and left.size <= done

    var group = next
    @spread(edit group, edit directory)
    if not group.is_empty() { left.push(group) }
  }

  left
}

fn Station.spread(edit self, edit group: Load, edit directory: Directory) {
  proved require @is_valid() and group.capacity == @capacity
  claim is_progress(self, [group], old self, [old group])

  // Each tray that's found takes at least one letter.
  for _ in 0..group.size() {
    if group.is_empty() { break }
    at = directory.standing.first(:room(1, group.nth_lightest(0).weight)) else break
    if at >= @standing.size { break }
    @standing[at].fill_from(edit group)
    @relist(:standing(at), [], edit directory)
  }
}

// No fewer trays than this could hold all the letters that are here.
fn Station.fewest_trays(self) -> i128 {
  claim never panics

  (standing_letters, standing_weight) = totals(@standing)
  (waiting_letters, waiting_weight) = totals(@waiting)
  max(
    (standing_letters + waiting_letters + @capacity.letters - 1) / @capacity.letters,
    (standing_weight + waiting_weight + @capacity.weight.units - 1) / @capacity.weight.units,
  )
}

// Returns the number of letters in the loads, and their weight in Mass's units.
fn totals(loads: [Load]) -> (i128, i128) {
  claim 0 <= result.0 <= loads.size * Int.max_value()
    and 0 <= result.1 <= loads.size * Int.max_value()

  var letters: i128 = 0, weight: i128 = 0
  for load in loads {
    letters += load.size()
    weight += load.weight().units
  }

  (letters, weight)
}

// Empties the group into one standing tray, or returns false if none has room for all of it.
fn Station.merge_whole(edit self, edit group: Load, edit directory: Directory) -> Bool {
  proved require @is_valid()
  claim if result {
    is_progress(self, [], old self, [old group])
  } else {
    self == old self and group == old group
  }

  claim never panics

  at = directory.standing.last(:room(group.size(), group.weight())) else return false
  if at >= @standing.size or not @standing[at].has_room(group.size(), group.weight()) {
    return false
  }

  @standing[at].fill_from(edit group)
  @relist(:standing(at), [], edit directory)
  true
}
