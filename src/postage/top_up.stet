// Brings a load up to the minimum with letters from others. It's planned in full before any letter
// moves, so that one that falls short changes nothing.
part of station

// A load that gives letters, by its place in the queue or among the standing trays. The one that
// gets them is the taker.
type Donor = queued(Size) | standing(Size)
type Gift = MapEntry<Donor, Int>

// How many of its lightest letters each donor will give, and what the taker needs after that.
type TopUp { gifts: Map<Donor, Int> = Map(), missing: Int, room: Mass }

// Brings the taker up to the minimum. If that can't be done, it moves nothing and returns false.
fn Station.top_up(
  edit self,
  edit taker: Load,
  edit queue: Queue,
  edit directory: Directory,
) -> Bool {
  proved require @is_valid() and taker.capacity == @capacity and all_have(queue.loads, @capacity)
  claim if result {
    taker.pieces.size >= @minimum
      and is_topping_up(self, taker, queue, old self, old taker, old queue)
  } else {
    (old taker).pieces.size < @minimum
      and self == old self
      and taker == old taker
      and queue == old queue
  }

  // The standing trays lend no more than half of the minimum between them.
  claim 2 * (letters_held(old @standing) - letters_held(@standing)) <= @minimum
  claim never panics
  claim terminates

  plan = @plan_top_up(taker, queue, edit directory, loan_limit: @loan_limit()) else return false
  @collect(plan.gifts.entry_list(), edit taker, edit queue)
  @relist_donors(plan, queue, edit directory)
  true
}

// Asks the smallest loads first, since their letters are the least likely to make a tray, and then
// the standing trays, for no more than `loan_limit` of the letters above their minimum.
fn Station.plan_top_up(
  self,
  taker: Load,
  queue: Queue,
  edit directory: Directory,
  loan_limit: Int,
) -> TopUp? {
  proved require taker.capacity == @capacity and loan_limit >= 0
  claim if result is some(plan) {
    @is_plan(plan, taker, queue)
      and letters_lent(plan.gifts.entry_list()) <= loan_limit
      and plan.missing == 0
      and max(@minimum, taker.pieces.size) <= @capacity.letters
  } else {
    taker.pieces.size < @minimum
  }

  claim never panics
  claim terminates

  var plan = TopUp { missing: max(@minimum - taker.size(), 0), room: taker.room }
  var loans = 0
  if not taker.has_room(plan.missing, 0) { return none }

  while plan.missing > 0 {
    invariant @is_plan(plan, taker, queue)
    invariant letters_lent(plan.gifts.entry_list()) == loans <= loan_limit
    decreases plan.missing

    // Each light letter leaves more room for the rest, so the search starts afresh for each.
    donor = directory.donor_of(plan.even_share(), may_borrow: loans < loan_limit) else break
    if not @ask(donor, queue, edit plan) { break }
    if donor is :standing(_) { loans += 1 }
    @relist_donor(donor, queue, edit directory, promised: plan.gifts[donor])
  }

  if plan.missing == 0 { return plan }
  @relist_donors(plan, queue, edit directory)
  none
}

// No letter may use more than this, or the tray could be full before it reaches its minimum.
fn TopUp.even_share(self) -> Mass {
  proved require @missing > 0 and @room >= 0

  @room.div(@missing, :down)
}

// Asks a donor for its next lightest letter, and returns false if it has none that will do.
fn Station.ask(self, donor: Donor, queue: Queue, edit plan: TopUp) -> Bool {
  proved require @is_possible(plan, queue) and plan.missing > 0
  claim @extends(plan, old plan, queue)
  claim if result {
    plan.missing == (old plan).missing - 1 and plan.gifts.has(donor)
  }

  claim letters_lent(plan.gifts.entry_list())
    == letters_lent((old plan).gifts.entry_list()) + if result { loan(donor, 1) } else { 0 }

  claim never panics

  load = @load_of(queue, donor) else return false
  given = plan.gifts.get(donor) else 0
  weight = load.spare_after(given, kept: @kept_by(queue, donor, load)) else return false
  if weight > plan.even_share() { return false }

  proof one_more(load, given, given + 1)
  plan.gifts[donor] = given + 1
  plan.missing -= 1
  plan.room -= weight
  true
}

fn Station.load_of(self, queue: Queue, donor: Donor) -> read Load? {
  match donor {
    :queued(at) => queue.loads.get(at)
    :standing(at) => @standing.get(at)
  }
}

fn Station.kept_by(self, queue: Queue, donor: Donor, load: Load) -> Int {
  if donor is :standing(_) { @minimum } else { queue.kept_by(load) }
}

fn Station.collect(edit self, gifts: [Gift], edit taker: Load, edit queue: Queue) {
  proved require @is_valid()
    and all_have(queue.loads, @capacity)
    and gifts.all_distinct(gift => gift.key)
  proved require every gift in gifts { @can_give(queue, gift.key, gift.value) }
  proved require taker.pieces.size + gifts.sum(gift => gift.value) <= taker.capacity.letters
  proved require @weight_given(queue, gifts) <= taker.room.units
  proved require 2 * letters_lent(gifts) <= @minimum
  claim is_topping_up(self, taker, queue, old self, old taker, old queue)
  claim taker.pieces.size == (old taker).pieces.size + gifts.sum(gift => gift.value)
  claim letters_held(@standing) == letters_held(old @standing) - letters_lent(gifts)
  claim never panics

  spec queued = queue
  for done, next in gifts {
    invariant is_topping_up(self, taker, queue, old self, old taker, queued)
    invariant taker.pieces.size == (old taker).pieces.size + gifts[..done].sum(gift => gift.value)
    invariant letters_held(@standing) == letters_held(old @standing) - letters_lent(gifts[..done])
    invariant (old self).weight_given(queued, gifts[done..]) <= taker.room.units
    invariant every later in done..gifts.size {
      @load_of(queue, gifts[later].key) == (old self).load_of(queued, gifts[later].key)
    }

    prove gifts[..done + 1].sum(gift => gift.value) <= gifts.sum(gift => gift.value)
    @give(next.key, next.value, edit taker, edit queue)
  }
}

fn Station.give(edit self, donor: Donor, count: Int, edit taker: Load, edit queue: Queue) {
  spec weight = (old self).gift_weight(old queue, donor, count)

  proved require @is_valid() and all_have(queue.loads, @capacity) and @can_give(queue, donor, count)
  proved require taker.pieces.size + count <= taker.capacity.letters and weight <= taker.room.units
  claim is_topping_up(self, taker, queue, old self, old taker, old queue)
  claim taker.pieces.size == (old taker).pieces.size + count
    and taker.room.units == (old taker).room.units - weight
  claim letters_held(@standing) == letters_held(old @standing) - loan(donor, count)
  claim every other: Donor {
    other == donor or @load_of(queue, other) == (old self).load_of(old queue, other)
  }

  claim never panics

  match donor {
    :queued(at) => taker.take_from(edit queue.loads[at], count)
    :standing(at) => taker.take_from(edit @standing[at], count)
  }
}
