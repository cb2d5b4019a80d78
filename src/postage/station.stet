// Decides which letters can travel in trays labeled with one area.
part proofs/station

import ./areas { Name }
import ./load { Load, Piece, one_more }
import ./tariff { Capacity, Count, Mass }

internal data Station {
  minimum: Count,
  capacity: Capacity,
  standing: List<Load> = [],  // Trays that have this label and meet its minimum.
  waiting: List<Load> = [],   // Undersized groups and single letters, which need a place.
}

// How many times a piece is in these loads.
internal spec fn copies(loads: [Load], piece: Piece) -> Int {
  claim result >= 0

  loads.sum(load => load.pieces.count_of(piece))
}

// How many of these loads are in this tray.
internal spec fn users(loads: [Load], tray: Name) -> Int { loads.count(load => load.tray == tray) }

internal spec fn Station.is_valid(self) -> Bool {
  (every load in @standing { load.capacity == @capacity and load.pieces.size >= @minimum })
    and all_have(@waiting, @capacity)
}

// Pieces and trays went only from the other loads to the standing ones. No piece was lost or
// repeated, and no tray is used more often than it was.
internal spec fn is_progress(
  after: Station,
  others: [Load],
  before: Station,
  old_others: [Load],
) -> Bool {
  after.is_valid()
    and after.minimum == before.minimum
    and after.capacity == before.capacity
    and all_have(others, before.capacity)
    and (every piece: Piece {
      gained = copies(after.standing, piece) - copies(before.standing, piece)
      gained >= 0 and copies(others, piece) + gained == copies(old_others, piece)
    })
    and every tray: Name {
      gained = users(after.standing, tray) - users(before.standing, tray)
      gained >= 0 and users(others, tray) + gained <= users(old_others, tray)
    }
}

internal spec fn all_have(loads: [Load], capacity: Capacity) -> Bool {
  every load in loads { load.capacity == capacity }
}

// Places the waiting groups, largest first, and returns what has to go to a broader area.
internal fn Station.place_waiting(edit self) -> List<Load> {
  proved require @is_valid()
  claim is_progress(self, result, old self, old @waiting)
  claim if @minimum == 1 { result.is_empty() }
  claim never panics
  claim terminates

  trays_needed = @fewest_trays()
  var groups = replace(edit @waiting, [])
  groups.sort_by(group => (-group.size(), group.weight()))
  unplaced = @place_whole(Deque.of(groups), trays_needed)

  // A group is split up only as a last resort, since that's the most work for staff.
  left = @pool(Deque.of(unplaced))
  @split_up(left)
}

// Returns the groups that can neither make a tray nor be merged into one.
fn Station.place_whole(edit self, take queue: Deque<Load>, trays_needed: i128) -> List<Load> {
  proved require @is_valid() and all_have(queue.items(), @capacity)
  claim is_progress(self, result, old self, (old queue).items())
  claim if @minimum == 1 { result.is_empty() }
  claim never panics
  claim terminates

  // Once a single letter has failed to start a tray, those that are no lighter needn't try.
  var failed_weight: Mass? = none, unplaced = List<Load>()
  while not queue.is_empty() {
    invariant is_progress(self, unplaced + queue.items(), old self, (old queue).items())
    invariant if @minimum == 1 { failed_weight is none and unplaced.is_empty() }
    decreases queue.size

    spec queued = queue.items()
    var group = queue.pop_front() else panic("the queue isn't empty")
    prove queued == [group] + queue.items()
    prove is_progress(self, unplaced + [group] + queue.items(), old self, (old queue).items())
    if group.is_empty() { continue }

    // Trays that are sure to be needed are started first, while there are letters to fill them.
    if @standing.size >= trays_needed and @merge_whole(edit group) { continue }
    is_hopeless = group.size() == 1 and failed_weight is some(weight) and group.weight() >= weight
    if not is_hopeless {
      if @top_up(edit group, edit queue) {
        @standing.push(group)
        continue
      }

      if group.size() == 1 { failed_weight = group.weight() }
    }

    if not @merge_whole(edit group) { unplaced.push(group) }
  }

  unplaced
}

// No group could be topped up as it is, but their lighter letters may still make trays together.
// Returns what's left of the groups.
fn Station.pool(edit self, take queue: Deque<Load>) -> List<Load> {
  proved require @is_valid() and all_have(queue.items(), @capacity)
  claim is_progress(self, result, old self, (old queue).items()) and result.size <= (old queue).size
  claim never panics
  claim terminates

  // The groups are undersized, so they make fewer trays than there are groups.
  for _ in 0..queue.size {
    var pooled = Load(none, @capacity)
    plan = @plan_top_up(pooled, queue, loan_limit: 0) else break
    gifts = plan.gifts.entry_list()
    @collect(gifts, edit pooled, edit queue)

    // If a group gave most of its letters, it's less work to take the others out of its tray.
    if gifts.max_by(gift => gift.value) is some(largest)
        and largest.key is :queued(at)
        and largest.value > queue[at].size() {
      pooled.swap_trays(edit queue[at])
    }

    @standing.push(pooled)
  }

  queue.map(group => group)
}

// Fills the standing trays' spare room from the groups, and returns what's left of those.
fn Station.split_up(edit self, take groups: List<Load>) -> List<Load> {
  proved require @is_valid() and all_have(groups, @capacity)
  claim is_progress(self, result, old self, old groups) and result.size <= (old groups).size
  claim never panics
  claim terminates

  var left = List<Load>()
  for done, next in take groups {
    invariant is_progress(self, left, old self, (old groups)[..done]) and left.size <= done

    var group = next
    @spread(edit group)
    if not group.is_empty() { left.push(group) }
  }

  left
}

fn Station.spread(edit self, edit group: Load) {
  proved require @is_valid() and group.capacity == @capacity
  claim is_progress(self, [group], old self, [old group])

  for at in 0..@standing.size { @standing[at].fill_from(edit group) }
}

// No fewer trays than this could hold all the letters that are here.
fn Station.fewest_trays(self) -> i128 {
  claim never panics

  (standing_letters, standing_weight) = totals(@standing)
  (waiting_letters, waiting_weight) = totals(@waiting)
  max(
    (standing_letters + waiting_letters + @capacity.letters - 1) / @capacity.letters,
    (standing_weight + waiting_weight + @capacity.weight.units - 1) / @capacity.weight.units,
  )
}

// Returns the number of letters in the loads, and their weight in Mass's units.
fn totals(loads: [Load]) -> (i128, i128) {
  claim 0 <= result.0 <= loads.size * Int.max_value()
    and 0 <= result.1 <= loads.size * Int.max_value()

  var letters: i128 = 0, weight: i128 = 0
  for load in loads {
    letters += load.size()
    weight += load.weight().units
  }

  (letters, weight)
}

// Empties the group into one standing tray, or returns false if none has room for all of it.
fn Station.merge_whole(edit self, edit group: Load) -> Bool {
  proved require @is_valid()
  claim if result {
    is_progress(self, [], old self, [old group])
  } else {
    self == old self and group == old group
  }

  claim never panics

  at = @standing.find_last_where(tray => tray.has_room(group.size(), group.weight()))
    else return false
  @standing[at].fill_from(edit group)
  true
}

// Brings the group up to the minimum. If that can't be done, it moves nothing and returns false.
fn Station.top_up(edit self, edit group: Load, edit queue: Deque<Load>) -> Bool {
  proved require @is_valid() and group.capacity == @capacity and all_have(queue.items(), @capacity)
  claim if result {
    group.pieces.size >= @minimum
      and is_topping_up(self, group, queue.items(), old self, old group, (old queue).items())
      and queue.size <= (old queue).size
  } else {
    (old group).pieces.size < @minimum
      and self == old self
      and group == old group
      and identical(queue, old queue)
  }

  claim never panics
  claim terminates

  // It isn't worth moving a trayful of other letters to save the discount on a few.
  plan = @plan_top_up(group, queue, loan_limit: @minimum / 2) else return false
  @collect(plan.gifts.entry_list(), edit group, edit queue)
  drop_empty_end(edit queue)
  true
}

fn Station.collect(edit self, gifts: [Gift], edit group: Load, edit queue: Deque<Load>) {
  proved require @is_valid()
    and all_have(queue.items(), @capacity)
    and gifts.all_distinct(gift => gift.key)
  proved require every gift in gifts { @can_give(queue.items(), gift.key, gift.value) }
  proved require group.pieces.size + gifts.sum(gift => gift.value) <= group.capacity.letters
  proved require @weight_given(queue.items(), gifts) <= group.room.units
  claim is_topping_up(self, group, queue.items(), old self, old group, (old queue).items())
    and queue.size == (old queue).size
  claim group.pieces.size == (old group).pieces.size + gifts.sum(gift => gift.value)
  claim never panics

  spec queued = queue.items()
  for done, next in gifts {
    invariant is_topping_up(self, group, queue.items(), old self, old group, queued)
      and queue.size == queued.size
    invariant group.pieces.size == (old group).pieces.size + gifts[..done].sum(gift => gift.value)
    invariant (old self).weight_given(queued, gifts[done..]) <= group.room.units
    invariant every later in done..gifts.size {
      @load_of(queue.items(), gifts[later].key) == (old self).load_of(queued, gifts[later].key)
    }

    prove gifts[..done + 1].sum(gift => gift.value) <= gifts.sum(gift => gift.value)
    prove (old self).can_give(queued, next.key, next.value)
    @give(next.key, next.value, edit group, edit queue)
  }
}

fn Station.give(edit self, donor: Donor, count: Int, edit group: Load, edit queue: Deque<Load>) {
  spec weight = (old self).gift_weight((old queue).items(), donor, count)

  proved require @is_valid()
    and all_have(queue.items(), @capacity)
    and @can_give(queue.items(), donor, count)
  proved require group.pieces.size + count <= group.capacity.letters and weight <= group.room.units
  claim is_topping_up(self, group, queue.items(), old self, old group, (old queue).items())
    and queue.size == (old queue).size
  claim group.pieces.size == (old group).pieces.size + count
    and group.room.units == (old group).room.units - weight
  claim every other: Donor {
    other == donor
      or @load_of(queue.items(), other) == (old self).load_of((old queue).items(), other)
  }

  claim never panics

  match donor {
    :queued(at) => {
      group.take_from(edit queue[at], count)
      prove queue.items() == (old queue).items().with_item_at(at, queue[at])
    }
    :standing(at) => group.take_from(edit @standing[at], count)
  }
}

fn drop_empty_end(edit queue: Deque<Load>) {
  claim queue.size <= (old queue).size and queue.items() == (old queue).items()[..queue.size]
  claim every piece: Piece {
    copies(queue.items(), piece) == copies((old queue).items(), piece)
  }

  claim terminates

  while queue.last() is some(last) and last.is_empty() { _ = queue.pop_back() }
}

type Donor = queued(Int) | standing(Int)
type Gift = MapEntry<Donor, Int>

// How many of its lightest letters each donor will give, and what the group needs after that.
type TopUp { gifts: Map<Donor, Int> = Map(), missing: Int, room: Mass }

// Asks the smallest groups first, since their letters are the least likely to make a tray, and then
// the standing trays, for no more than `loan_limit` of the letters above their minimum.
fn Station.plan_top_up(self, group: Load, queue: Deque<Load>, loan_limit: Int) -> TopUp? {
  proved require group.capacity == @capacity and loan_limit >= 0
  claim if result is some(plan) {
    @is_plan(plan, group, queue.items())
      and plan.missing == 0
      and max(@minimum, group.pieces.size) <= @capacity.letters
  } else {
    group.pieces.size < @minimum
  }

  claim never panics
  claim terminates

  var plan = TopUp { missing: max(@minimum - group.size(), 0), room: group.room }
  var may_borrow = loan_limit
  if not group.has_room(plan.missing, 0) { return none }

  // Each light letter leaves more room for the rest, so one that was too heavy is offered again.
  while plan.missing > 0 {
    invariant @is_plan(plan, group, queue.items()) and may_borrow >= 0
    decreases plan.missing

    was_missing = plan.missing
    for at in reverse 0..queue.size {
      if plan.missing == 0 { break }
      _ = @ask(:queued(at), queue, edit plan, at_most: plan.missing)
    }

    for at in 0..@standing.size {
      if plan.missing < was_missing or may_borrow == 0 { break }
      may_borrow -= @ask(:standing(at), queue, edit plan, at_most: 1)
    }

    if plan.missing == was_missing { return none }
  }

  plan
}

// Asks a donor for more letters, and returns how many it will give. None may use more than an even
// share of the room that's left, or the tray could be full before it reaches its minimum.
fn Station.ask(self, donor: Donor, queue: Deque<Load>, edit plan: TopUp, at_most: Int) -> Int {
  proved require @load_of(queue.items(), donor) is not none and 0 <= at_most <= plan.missing
  proved require @is_possible(plan, queue.items())
  claim @extends(plan, old plan, queue.items())
  claim 0 <= result <= at_most and plan.missing == (old plan).missing - result
  claim never panics
  claim terminates

  load = match donor {
    :queued(at) => queue[at]
    :standing(at) => @standing[at]
  }

  given = plan.gifts.get(donor) else 0
  prove given == 0 or @can_give(queue.items(), donor, given)
  spare = load.size() - @kept_by(donor) - given
  var accepted = 0
  while accepted < min(at_most, spare) {
    invariant @extends(plan, old plan, queue.items())
    invariant 0 <= accepted <= at_most and plan.missing == (old plan).missing - accepted
    invariant (plan.gifts.get(donor) else 0) == given + accepted

    weight = load.nth_lightest(given + accepted).weight
    if weight > plan.room.div(plan.missing, :down) { break }
    prove weight <= plan.room
    proof one_more(load, given + accepted, given + accepted + 1)
    prove @gift_weight(queue.items(), donor, given + accepted + 1)
      == @gift_weight(queue.items(), donor, given + accepted) + weight.units
    prove @gift_weight(queue.items(), donor, 0) == 0
    accepted += 1
    plan.gifts[donor] = given + accepted
    plan.missing -= 1
    plan.room -= weight
  }

  accepted
}

fn Station.kept_by(self, donor: Donor) -> Int {
  if donor is :standing(_) { @minimum } else { 0 }
}
