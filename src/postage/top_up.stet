// Brings a load up to the minimum with letters from others. It's planned in full before any letter
// moves, so that one that falls short changes nothing.
part of station

type Donor = queued(Size) | standing(Size)
type Gift = MapEntry<Donor, Int>

// How many of its lightest letters each donor will give, and what the group needs after that.
type TopUp { gifts: Map<Donor, Int> = Map(), missing: Int, room: Mass }

// It isn't worth moving a trayful of other letters to save the discount on a few.
fn Station.loan_limit(self) -> Int { @minimum / 2 }

// Brings the group up to the minimum. If that can't be done, it moves nothing and returns false.
fn Station.top_up(
  edit self,
  edit group: Load,
  edit queue: List<Load>,
  edit directory: Directory,
) -> Bool {
  proved require @is_valid() and group.capacity == @capacity and all_have(queue, @capacity)
  claim if result {
    group.pieces.size >= @minimum
      and is_topping_up(self, group, queue, old self, old group, old queue)
      and queue.size == (old queue).size
  } else {
    (old group).pieces.size < @minimum
      and self == old self
      and group == old group
      and queue == old queue
  }

  // The standing trays lend no more than half of the minimum between them.
  claim 2 * (letters_held(old @standing) - letters_held(@standing)) <= @minimum
  claim never panics
  claim terminates

  plan = @plan_top_up(group, queue, edit directory, loan_limit: @loan_limit()) else return false
  @collect(plan.gifts.entry_list(), edit group, edit queue)
  @relist_donors(plan, queue, edit directory)
  true
}

// Asks the smallest groups first, since their letters are the least likely to make a tray, and then
// the standing trays, for no more than `loan_limit` of the letters above their minimum.
fn Station.plan_top_up(
  self,
  group: Load,
  queue: [Load],
  edit directory: Directory,
  loan_limit: Int,
) -> TopUp? {
  proved require group.capacity == @capacity and loan_limit >= 0
  claim if result is some(plan) {
    @is_plan(plan, group, queue)
      and letters_lent(plan.gifts.entry_list()) <= loan_limit
      and plan.missing == 0
      and max(@minimum, group.pieces.size) <= @capacity.letters
  } else {
    group.pieces.size < @minimum
  }

  claim never panics
  claim terminates

  var plan = TopUp { missing: max(@minimum - group.size(), 0), room: group.room }
  var loans = 0
  if not group.has_room(plan.missing, 0) { return none }

  while plan.missing > 0 {
    invariant @is_plan(plan, group, queue)
    invariant letters_lent(plan.gifts.entry_list()) == loans <= loan_limit
    decreases plan.missing

    // Each light letter leaves more room for the rest, so the search starts afresh for each.
    donor = directory.donor_of(plan.even_share(), may_borrow: loans < loan_limit) else break
    if not @ask(donor, queue, edit plan) { break }
    if donor is :standing(_) { loans += 1 }
    @relist(donor, queue, edit directory, promised: plan.gifts[donor])
  }

  if plan.missing == 0 { return plan }
  @relist_donors(plan, queue, edit directory)
  none
}

// No letter may use more than this, or the tray could be full before it reaches its minimum.
fn TopUp.even_share(self) -> Mass {
  proved require @missing > 0 and @room >= 0

  @room.div(@missing, :down)
}

// Asks a donor for its next lightest letter, and returns false if it has none that will do.
fn Station.ask(self, donor: Donor, queue: [Load], edit plan: TopUp) -> Bool {
  proved require @is_possible(plan, queue) and plan.missing > 0
  claim @extends(plan, old plan, queue)
  claim if result {
    plan.missing == (old plan).missing - 1 and plan.gifts.has(donor)
  }

  claim letters_lent(plan.gifts.entry_list())
    == letters_lent((old plan).gifts.entry_list()) + if result { loan(donor, 1) } else { 0 }

  claim never panics

  load = @load_of(queue, donor) else return false
  given = plan.gifts.get(donor) else 0
  weight = @next_spare(donor, load, given) else return false
  if weight > plan.even_share() { return false }

  proof one_more(load, given, given + 1)
  plan.gifts[donor] = given + 1
  plan.missing -= 1
  plan.room -= weight
  true
}

fn Station.load_of(self, queue: [Load], donor: Donor) -> read Load? {
  match donor {
    :queued(at) => queue.get(at)
    :standing(at) => @standing.get(at)
  }
}

// Returns the weight of the letter that a donor would give, after this many others.
fn Station.next_spare(self, donor: Donor, load: Load, given: Size) -> Mass? {
  if given >= load.size() - @kept_by(donor) { return none }
  load.nth_lightest(given).weight
}

fn Station.kept_by(self, donor: Donor) -> Int {
  if donor is :standing(_) { @minimum } else { 0 }
}

fn Station.collect(edit self, gifts: [Gift], edit group: Load, edit queue: List<Load>) {
  proved require @is_valid() and all_have(queue, @capacity) and gifts.all_distinct(gift => gift.key)
  proved require every gift in gifts { @can_give(queue, gift.key, gift.value) }
  proved require group.pieces.size + gifts.sum(gift => gift.value) <= group.capacity.letters
  proved require @weight_given(queue, gifts) <= group.room.units
  proved require 2 * letters_lent(gifts) <= @minimum
  claim is_topping_up(self, group, queue, old self, old group, old queue)
    and queue.size == (old queue).size
  claim group.pieces.size == (old group).pieces.size + gifts.sum(gift => gift.value)
  claim letters_held(@standing) == letters_held(old @standing) - letters_lent(gifts)
  claim never panics

  spec queued = queue
  for done, next in gifts {
    invariant is_topping_up(self, group, queue, old self, old group, queued)
      and queue.size == queued.size
    invariant group.pieces.size == (old group).pieces.size + gifts[..done].sum(gift => gift.value)
    invariant letters_held(@standing) == letters_held(old @standing) - letters_lent(gifts[..done])
    invariant (old self).weight_given(queued, gifts[done..]) <= group.room.units
    invariant every later in done..gifts.size {
      @load_of(queue, gifts[later].key) == (old self).load_of(queued, gifts[later].key)
    }

    prove gifts[..done + 1].sum(gift => gift.value) <= gifts.sum(gift => gift.value)
    @give(next.key, next.value, edit group, edit queue)
  }
}

fn Station.give(edit self, donor: Donor, count: Int, edit group: Load, edit queue: List<Load>) {
  spec weight = (old self).gift_weight(old queue, donor, count)

  proved require @is_valid() and all_have(queue, @capacity) and @can_give(queue, donor, count)
  proved require group.pieces.size + count <= group.capacity.letters and weight <= group.room.units
  claim is_topping_up(self, group, queue, old self, old group, old queue)
    and queue.size == (old queue).size
  claim group.pieces.size == (old group).pieces.size + count
    and group.room.units == (old group).room.units - weight
  claim letters_held(@standing) == letters_held(old @standing) - loan(donor, count)
  claim every other: Donor {
    other == donor or @load_of(queue, other) == (old self).load_of(old queue, other)
  }

  claim never panics

  match donor {
    :queued(at) => group.take_from(edit queue[at], count)
    :standing(at) => group.take_from(edit @standing[at], count)
  }
}
