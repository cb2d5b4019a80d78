// Decides which letters can travel in trays labeled with one area.
import ./load { Load }
import ./tariff { Capacity, Count, Mass }

internal data Station {
  minimum: Count,
  capacity: Capacity,
  standing: List<Load> = [],  // Trays that have this label and meet its minimum.
  waiting: List<Load> = [],   // Undersized groups and single letters, which need a place.
}

// Places the waiting groups, largest first, and returns what has to go to a broader area.
internal fn Station.place_waiting(edit self) -> List<Load> {
  trays_needed = @fewest_trays()
  var groups = replace(edit @waiting, [])
  groups.sort_by(group => (-group.size(), group.weight()))
  var queue = Deque<Load>(), unplaced = List<Load>()
  for group in take groups { queue.push_back(group) }

  // If the lightest single letter can't start a tray, the rest can't, so they needn't all try.
  var may_start_trays = true
  while queue.pop_front() is some(next) {
    var group = next
    if group.is_empty() { continue }

    // Trays that are sure to be needed are started first, while there are letters to fill them.
    if @standing.size >= trays_needed and @merge_whole(edit group) { continue }
    if may_start_trays and @top_up(edit group, edit queue) {
      @standing.push(group)
      continue
    }

    if group.size() == 1 { may_start_trays = false }
    if not @merge_whole(edit group) { unplaced.push(group) }
  }

  // A group is split up only as a last resort, since that's the most work for staff.
  for edit group in unplaced {
    for edit tray in @standing { tray.fill_from(edit group) }
  }

  unplaced.retain(group => not group.is_empty())
  unplaced
}

// No fewer trays than this could hold all the letters that are here.
fn Station.fewest_trays(self) -> i128 {
  letters = @standing.sum(load => load.size()) + @waiting.sum(load => load.size())
  var weight: i128 = 0
  for load in @standing { weight += load.weight().units }
  for load in @waiting { weight += load.weight().units }
  per_tray = @capacity.weight.units
  max(i128(letters.ceil_div(@capacity.letters)), (weight + per_tray - 1) / per_tray)
}

// Empties the group into one standing tray, or returns false if none has room for all of it.
fn Station.merge_whole(edit self, edit group: Load) -> Bool {
  at = @standing.find_last_where(tray => tray.has_room(group.size(), group.weight()))
    else return false
  @standing[at].fill_from(edit group)
  true
}

// Brings the group up to the minimum. If that can't be done, it moves nothing and returns false.
fn Station.top_up(edit self, edit group: Load, edit queue: Deque<Load>) -> Bool {
  plan = @plan_top_up(group, queue) else return false
  for donor, count in plan.gifts {
    edit load = match donor {
      :queued(at) => queue[at]
      :standing(at) => @standing[at]
    }

    for _ in 0..count { group.add(load.take_lightest()) }
  }

  while queue.last() is some(last) and last.is_empty() { _ = queue.pop_back() }
  true
}

type Donor = queued(Int) | standing(Int)

// How many of its lightest letters each donor will give, and what the group needs after that.
type TopUp { gifts: Map<Donor, Int> = Map(), missing: Int, room: Mass }

// Asks the smallest groups first, since their letters are the least likely to make a tray, and then
// the standing trays, for letters above their minimum. Those may give only half of the minimum in
// all, since it isn't worth moving a trayful to save the discount on a few letters.
fn Station.plan_top_up(self, group: Load, queue: Deque<Load>) -> TopUp? {
  var plan = TopUp { missing: max(@minimum - group.size(), 0), room: group.room }
  var may_borrow = @minimum / 2
  if not group.has_room(plan.missing, 0) { return none }

  // Each light letter leaves more room for the rest, so one that was too heavy is offered again.
  while plan.missing > 0 {
    was_missing = plan.missing
    for at in reverse 0..queue.size {
      if plan.missing == 0 { break }
      _ = plan.accept(:queued(at), queue[at], keeps: 0, at_most: plan.missing)
    }

    for at, tray in @standing {
      at_most = min(plan.missing, may_borrow)
      if at_most == 0 { break }
      may_borrow -= plan.accept(:standing(at), tray, keeps: @minimum, at_most: at_most)
    }

    if plan.missing == was_missing { return none }
  }

  plan
}

// Accepts more letters from a donor, and returns how many. None may use more than an even share of
// the room that's left, or the tray could be full before it reaches its minimum.
fn TopUp.accept(edit self, donor: Donor, load: Load, keeps: Int, at_most: Int) -> Int {
  given = @gifts.get(donor) else 0
  var accepted = 0
  while accepted < min(at_most, load.size() - keeps - given) {
    weight = load.nth_lightest(given + accepted).weight
    if weight > @room.div(@missing, :down) { break }
    @gifts.increment(donor)
    @missing -= 1
    @room -= weight
    accepted += 1
  }

  accepted
}
