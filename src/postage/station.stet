// Decides which letters can travel in trays labeled with one area.
part directory, proofs/station

import ./areas { Name }
import ./load { Load, Piece, one_more }
import ./offers { Offer, Offers }
import ./tariff { Capacity, Count, Mass }

internal data Station {
  minimum: Count,
  capacity: Capacity,
  standing: List<Load> = [],  // Trays that have this label and meet its minimum.
  waiting: List<Load> = [],   // Undersized groups and single letters, which need a place.
}

// How many times a piece is in these loads.
internal spec fn copies(loads: [Load], piece: Piece) -> Int {
  claim result >= 0

  loads.sum(load => load.pieces.count_of(piece))
}

// How many of these loads are in this tray.
internal spec fn users(loads: [Load], tray: Name) -> Int { loads.count(load => load.tray == tray) }

internal spec fn Station.is_valid(self) -> Bool {
  (every load in @standing { load.capacity == @capacity and load.pieces.size >= @minimum })
    and all_have(@waiting, @capacity)
}

// Pieces and trays went only from the other loads to the standing ones. No piece was lost or
// repeated, and no tray is used more often than it was.
internal spec fn is_progress(
  after: Station,
  others: [Load],
  before: Station,
  old_others: [Load],
) -> Bool {
  after.is_valid()
    and after.minimum == before.minimum
    and after.capacity == before.capacity
    and all_have(others, before.capacity)
    and (every piece: Piece {
      gained = copies(after.standing, piece) - copies(before.standing, piece)
      gained >= 0 and copies(others, piece) + gained == copies(old_others, piece)
    })
    and every tray: Name {
      gained = users(after.standing, tray) - users(before.standing, tray)
      gained >= 0 and users(others, tray) + gained <= users(old_others, tray)
    }
}

internal spec fn all_have(loads: [Load], capacity: Capacity) -> Bool {
  every load in loads { load.capacity == capacity }
}

// Places the waiting groups, and returns what has to go to a broader area.
internal fn Station.place_waiting(edit self) -> List<Load> {
  proved require @is_valid()
  claim is_progress(self, result, old self, old @waiting)
  claim if @minimum == 1 { result.is_empty() }
  claim never panics
  claim terminates

  if not @can_lend_to_all() { return @place(may_take_from_groups: true) }

  // Topping up one group from another saves loans, but can leave the other too short to borrow.
  untouched = self
  left = @place(may_take_from_groups: true)
  if left.is_empty() { return left }
  self = untouched
  @place(may_take_from_groups: false)
}

// Several groups are waiting, and loans within the limit are sure to bring them all to the minimum.
fn Station.can_lend_to_all(self) -> Bool {
  proved require @is_valid()
  claim never panics
  claim terminates

  var groups = 0, spare: i128 = 0
  for load in @waiting {
    if not load.is_group() { continue }
    short = @minimum - load.size()
    if short > @loan_limit() { return false }
    groups += 1
    spare -= short
  }

  for tray in @standing { spare += tray.size() - @minimum }
  groups > 1 and spare >= 0 and @has_one_weight()
}

fn Station.has_one_weight(self) -> Bool {
  weight = @waiting.first_where(load => not load.is_empty())?.nth_lightest(0).weight
  @waiting.all(load => load.pieces.all(piece => piece.weight == weight))
    and @standing.all(load => load.pieces.all(piece => piece.weight == weight))
}

// It isn't worth moving a trayful of other letters to save the discount on a few.
fn Station.loan_limit(self) -> Int { @minimum / 2 }

// The largest groups are placed first.
fn Station.place(edit self, may_take_from_groups: Bool) -> List<Load> {
  proved require @is_valid()
  claim is_progress(self, result, old self, old @waiting)
  claim if @minimum == 1 { result.is_empty() }
  claim never panics
  claim terminates

  trays_needed = @fewest_trays()
  var groups = replace(edit @waiting, [])
  groups.sort_by(group => (-group.size(), group.weight()))
  unplaced = @place_whole(groups, trays_needed, may_take_from_groups)

  // A group is split up only as a last resort, since that's the most work for staff.
  left = @pool(unplaced)
  @split_up(left)
}

// Returns the groups that can neither make a tray nor be merged into one.
fn Station.place_whole(
  edit self,
  take groups: List<Load>,
  trays_needed: i128,
  may_take_from_groups: Bool,
) -> List<Load> {
  proved require @is_valid() and all_have(groups, @capacity)
  claim is_progress(self, result, old self, old groups)
  claim if @minimum == 1 { result.is_empty() }
  claim never panics
  claim terminates

  // Groups leave the queue at its end, so the others keep their places in the directory.
  var queue = groups
  queue.reverse()
  var directory = @directory_of(queue)
  if not may_take_from_groups { directory.unlist_groups(queue) }

  // Once a single letter has failed to start a tray, those that are no lighter needn't try.
  var failed_weight: Mass? = none, unplaced = List<Load>()
  while not queue.is_empty() {
    invariant is_progress(self, unplaced + queue, old self, old groups)
    invariant if @minimum == 1 { failed_weight is none and unplaced.is_empty() }
    decreases queue.size

    spec queued = queue
    var group = queue.pop() else panic("the queue isn't empty")
    directory.queued.set(queue.size, Offer {})
    prove queued == queue + [group]
    prove is_progress(self, unplaced + [group] + queue, old self, old groups)
    if group.is_empty() { continue }

    // Trays that are sure to be needed are started first, while there are letters to fill them.
    if @standing.size >= trays_needed and @merge_whole(edit group, edit directory) { continue }
    is_hopeless = group.size() == 1 and failed_weight is some(weight) and group.weight() >= weight
    if not is_hopeless {
      if @top_up(edit group, edit queue, edit directory) {
        @stand(group, edit directory)
        continue
      }

      if group.size() == 1 { failed_weight = group.weight() }
    }

    if not @merge_whole(edit group, edit directory) { unplaced.push(group) }
  }

  unplaced
}

fn Station.stand(edit self, take tray: Load, edit directory: Directory) {
  claim self == Station { ..old self, standing: old @standing + [old tray] }

  @standing.push(tray)
  @relist(:standing(@standing.size - 1), [], edit directory)
}

// No group could be topped up as it is, but their lighter letters may still make trays together.
// Returns what's left of the groups.
fn Station.pool(edit self, take groups: List<Load>) -> List<Load> {
  proved require @is_valid() and all_have(groups, @capacity)
  claim is_progress(self, result, old self, old groups) and result.size == (old groups).size
  claim never panics
  claim terminates

  var queue = groups
  queue.reverse()
  var directory = @directory_of(queue)

  // The groups are undersized, so they make fewer trays than there are groups.
  for _ in 0..queue.size {
    invariant is_progress(self, queue, old self, old groups) and queue.size == (old groups).size

    var pooled = Load(none, @capacity)
    plan = @plan_top_up(pooled, queue, edit directory, loan_limit: 0) else break
    gifts = plan.gifts.entry_list()
    @collect(gifts, edit pooled, edit queue)
    @relist_donors(plan, queue, edit directory)
    take_over_tray(edit pooled, edit queue, gifts)
    @stand(pooled, edit directory)
  }

  queue.reverse()
  queue
}

// If a group gave most of its letters, it's less work to take the others out of its tray.
fn take_over_tray(edit pooled: Load, edit queue: List<Load>, gifts: [Gift]) {
  proved require all_have(queue, pooled.capacity)
  claim pooled.pieces == (old pooled).pieces and pooled.capacity == (old pooled).capacity
  claim queue.size == (old queue).size and all_have(queue, pooled.capacity)
  claim every piece: Piece { copies(queue, piece) == copies(old queue, piece) }
  claim every tray: Name {
    users(queue, tray) + users([pooled], tray) == users(old queue, tray) + users([old pooled], tray)
  }

  claim never panics

  largest = gifts.max_by(gift => gift.value) else return
  if largest.key is :queued(at)
      and edit queue.get(at) is some(giver)
      and largest.value > giver.size() {
    pooled.swap_trays(edit giver)
  }
}

// Fills the standing trays' spare room from the groups, and returns what's left of those.
fn Station.split_up(edit self, take groups: List<Load>) -> List<Load> {
  proved require @is_valid() and all_have(groups, @capacity)
  claim is_progress(self, result, old self, old groups) and result.size <= (old groups).size
  claim never panics
  claim terminates

  var directory = @directory_of([]), left = List<Load>()
  for done, next in take groups {
    invariant is_progress(self, left, old self, (old groups)[..done]) and left.size <= done

    var group = next
    @spread(edit group, edit directory)
    if not group.is_empty() { left.push(group) }
  }

  left
}

fn Station.spread(edit self, edit group: Load, edit directory: Directory) {
  proved require @is_valid() and group.capacity == @capacity
  claim is_progress(self, [group], old self, [old group])

  // Each tray that's found takes at least one letter.
  for _ in 0..group.size() {
    if group.is_empty() { break }
    at = directory.standing.first(:room(1, group.nth_lightest(0).weight)) else break
    if at >= @standing.size { break }
    @standing[at].fill_from(edit group)
    @relist(:standing(at), [], edit directory)
  }
}

// No fewer trays than this could hold all the letters that are here.
fn Station.fewest_trays(self) -> i128 {
  claim never panics

  (standing_letters, standing_weight) = totals(@standing)
  (waiting_letters, waiting_weight) = totals(@waiting)
  max(
    (standing_letters + waiting_letters + @capacity.letters - 1) / @capacity.letters,
    (standing_weight + waiting_weight + @capacity.weight.units - 1) / @capacity.weight.units,
  )
}

// Returns the number of letters in the loads, and their weight in Mass's units.
fn totals(loads: [Load]) -> (i128, i128) {
  claim 0 <= result.0 <= loads.size * Int.max_value()
    and 0 <= result.1 <= loads.size * Int.max_value()

  var letters: i128 = 0, weight: i128 = 0
  for load in loads {
    letters += load.size()
    weight += load.weight().units
  }

  (letters, weight)
}

// Empties the group into one standing tray, or returns false if none has room for all of it.
fn Station.merge_whole(edit self, edit group: Load, edit directory: Directory) -> Bool {
  proved require @is_valid()
  claim if result {
    is_progress(self, [], old self, [old group])
  } else {
    self == old self and group == old group
  }

  claim never panics

  at = directory.standing.last(:room(group.size(), group.weight())) else return false
  if at >= @standing.size or not @standing[at].has_room(group.size(), group.weight()) {
    return false
  }

  @standing[at].fill_from(edit group)
  @relist(:standing(at), [], edit directory)
  true
}

// Brings the group up to the minimum. If that can't be done, it moves nothing and returns false.
fn Station.top_up(
  edit self,
  edit group: Load,
  edit queue: List<Load>,
  edit directory: Directory,
) -> Bool {
  proved require @is_valid() and group.capacity == @capacity and all_have(queue, @capacity)
  claim if result {
    group.pieces.size >= @minimum
      and is_topping_up(self, group, queue, old self, old group, old queue)
      and queue.size == (old queue).size
  } else {
    (old group).pieces.size < @minimum
      and self == old self
      and group == old group
      and queue == old queue
  }

  // The standing trays lend no more than half of the minimum between them.
  claim 2 * (letters_held(old @standing) - letters_held(@standing)) <= @minimum
  claim never panics
  claim terminates

  plan = @plan_top_up(group, queue, edit directory, loan_limit: @loan_limit()) else return false
  @collect(plan.gifts.entry_list(), edit group, edit queue)
  @relist_donors(plan, queue, edit directory)
  true
}

fn Station.collect(edit self, gifts: [Gift], edit group: Load, edit queue: List<Load>) {
  proved require @is_valid() and all_have(queue, @capacity) and gifts.all_distinct(gift => gift.key)
  proved require every gift in gifts { @can_give(queue, gift.key, gift.value) }
  proved require group.pieces.size + gifts.sum(gift => gift.value) <= group.capacity.letters
  proved require @weight_given(queue, gifts) <= group.room.units
  proved require 2 * letters_lent(gifts) <= @minimum
  claim is_topping_up(self, group, queue, old self, old group, old queue)
    and queue.size == (old queue).size
  claim group.pieces.size == (old group).pieces.size + gifts.sum(gift => gift.value)
  claim letters_held(@standing) == letters_held(old @standing) - letters_lent(gifts)
  claim never panics

  spec queued = queue
  for done, next in gifts {
    invariant is_topping_up(self, group, queue, old self, old group, queued)
      and queue.size == queued.size
    invariant group.pieces.size == (old group).pieces.size + gifts[..done].sum(gift => gift.value)
    invariant letters_held(@standing) == letters_held(old @standing) - letters_lent(gifts[..done])
    invariant (old self).weight_given(queued, gifts[done..]) <= group.room.units
    invariant every later in done..gifts.size {
      @load_of(queue, gifts[later].key) == (old self).load_of(queued, gifts[later].key)
    }

    prove gifts[..done + 1].sum(gift => gift.value) <= gifts.sum(gift => gift.value)
    @give(next.key, next.value, edit group, edit queue)
  }
}

fn Station.give(edit self, donor: Donor, count: Int, edit group: Load, edit queue: List<Load>) {
  spec weight = (old self).gift_weight(old queue, donor, count)

  proved require @is_valid() and all_have(queue, @capacity) and @can_give(queue, donor, count)
  proved require group.pieces.size + count <= group.capacity.letters and weight <= group.room.units
  claim is_topping_up(self, group, queue, old self, old group, old queue)
    and queue.size == (old queue).size
  claim group.pieces.size == (old group).pieces.size + count
    and group.room.units == (old group).room.units - weight
  claim letters_held(@standing) == letters_held(old @standing) - loan(donor, count)
  claim every other: Donor {
    other == donor or @load_of(queue, other) == (old self).load_of(old queue, other)
  }

  claim never panics

  match donor {
    :queued(at) => group.take_from(edit queue[at], count)
    :standing(at) => group.take_from(edit @standing[at], count)
  }
}

type Donor = queued(Size) | standing(Size)
type Gift = MapEntry<Donor, Int>

// How many of its lightest letters each donor will give, and what the group needs after that.
type TopUp { gifts: Map<Donor, Int> = Map(), missing: Int, room: Mass }

// Asks the smallest groups first, since their letters are the least likely to make a tray, and then
// the standing trays, for no more than `loan_limit` of the letters above their minimum.
fn Station.plan_top_up(
  self,
  group: Load,
  queue: [Load],
  edit directory: Directory,
  loan_limit: Int,
) -> TopUp? {
  proved require group.capacity == @capacity and loan_limit >= 0
  claim if result is some(plan) {
    @is_plan(plan, group, queue)
      and letters_lent(plan.gifts.entry_list()) <= loan_limit
      and plan.missing == 0
      and max(@minimum, group.pieces.size) <= @capacity.letters
  } else {
    group.pieces.size < @minimum
  }

  claim never panics
  claim terminates

  var plan = TopUp { missing: max(@minimum - group.size(), 0), room: group.room }
  var loans = 0
  if not group.has_room(plan.missing, 0) { return none }

  while plan.missing > 0 {
    invariant @is_plan(plan, group, queue)
    invariant letters_lent(plan.gifts.entry_list()) == loans <= loan_limit
    decreases plan.missing

    // Each light letter leaves more room for the rest, so the search starts afresh for each.
    donor = directory.donor_of(plan.even_share(), may_borrow: loans < loan_limit) else break
    if not @ask(donor, queue, edit plan) { break }
    if donor is :standing(_) { loans += 1 }
    @relist(donor, queue, edit directory, promised: plan.gifts[donor])
  }

  if plan.missing == 0 { return plan }
  @relist_donors(plan, queue, edit directory)
  none
}

// No letter may use more than this, or the tray could be full before it reaches its minimum.
fn TopUp.even_share(self) -> Mass {
  proved require @missing > 0 and @room >= 0

  @room.div(@missing, :down)
}

// Asks a donor for its next lightest letter, and returns false if it has none that will do.
fn Station.ask(self, donor: Donor, queue: [Load], edit plan: TopUp) -> Bool {
  proved require @is_possible(plan, queue) and plan.missing > 0
  claim @extends(plan, old plan, queue)
  claim if result {
    plan.missing == (old plan).missing - 1 and plan.gifts.has(donor)
  }

  claim letters_lent(plan.gifts.entry_list())
    == letters_lent((old plan).gifts.entry_list()) + if result { loan(donor, 1) } else { 0 }

  claim never panics

  load = @load_of(queue, donor) else return false
  given = plan.gifts.get(donor) else 0
  weight = @next_spare(donor, load, given) else return false
  if weight > plan.even_share() { return false }

  proof one_more(load, given, given + 1)
  plan.gifts[donor] = given + 1
  plan.missing -= 1
  plan.room -= weight
  true
}

fn Station.load_of(self, queue: [Load], donor: Donor) -> read Load? {
  match donor {
    :queued(at) => queue.get(at)
    :standing(at) => @standing.get(at)
  }
}

// Returns the weight of the letter that a donor would give, after this many others.
fn Station.next_spare(self, donor: Donor, load: Load, given: Size) -> Mass? {
  if given >= load.size() - @kept_by(donor) { return none }
  load.nth_lightest(given).weight
}

fn Station.kept_by(self, donor: Donor) -> Int {
  if donor is :standing(_) { @minimum } else { 0 }
}
