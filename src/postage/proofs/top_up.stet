// What a plan for a top-up promises, and what stays true while it's carried out.
part of station

spec fn Station.can_give(self, queue: Queue, donor: Donor, count: Int) -> Bool {
  @load_of(queue, donor) is some(load)
    and 0 <= count <= load.pieces.size - @kept_by(queue, donor, load)
}

spec fn Station.gift_weight(self, queue: Queue, donor: Donor, count: Int) -> Int {
  claim result >= 0

  if @load_of(queue, donor) is some(load) { load.weight_of_next(count) } else { 0 }
}

spec fn Station.weight_given(self, queue: Queue, gifts: [Gift]) -> Int {
  claim result >= 0

  gifts.sum(gift => @gift_weight(queue, gift.key, gift.value))
}

spec fn Station.is_possible(self, plan: TopUp, queue: Queue) -> Bool {
  plan.missing >= 0
    and plan.room >= 0
    and every donor, count in plan.gifts { @can_give(queue, donor, count) }
}

spec fn letters_promised(plan: TopUp) -> Int { plan.gifts.entry_list().sum(gift => gift.value) }

spec fn letters_held(loads: [Load]) -> Int { loads.sum(load => load.pieces.size) }

// A gift is a loan only if it's from a standing tray. The others' letters needed a place anyway.
spec fn loan(donor: Donor, count: Int) -> Int {
  if donor is :standing(_) { count } else { 0 }
}

spec fn letters_lent(gifts: [Gift]) -> Int { gifts.sum(gift => loan(gift.key, gift.value)) }

spec fn Station.room_at_first(self, plan: TopUp, queue: Queue) -> Int {
  plan.room.units + @weight_given(queue, plan.gifts.entry_list())
}

// Whatever was added to the gifts was taken off what's missing and the room that's left.
spec fn Station.extends(self, plan: TopUp, earlier: TopUp, queue: Queue) -> Bool {
  @is_possible(plan, queue)
    and letters_promised(plan) + plan.missing == letters_promised(earlier) + earlier.missing
    and @room_at_first(plan, queue) == @room_at_first(earlier, queue)
}

spec fn Station.is_plan(self, plan: TopUp, taker: Load, queue: Queue) -> Bool {
  @is_possible(plan, queue)
    and letters_promised(plan) + plan.missing == max(@minimum - taker.pieces.size, 0)
    and @room_at_first(plan, queue) == taker.room.units
}

// This is `is_progress`, with the taker counted as one of the standing trays.
spec fn is_topping_up(
  after: Station,
  taker: Load,
  queue: Queue,
  before: Station,
  old_taker: Load,
  old_queue: Queue,
) -> Bool {
  after.is_valid()
    and after.minimum == before.minimum
    and after.capacity == before.capacity
    and all_have(queue.loads, before.capacity)
    and queue.loads.size == old_queue.loads.size
    and queue.givers == old_queue.givers
    and taker.is_same_tray(old_taker)
    and (every piece: Piece {
      gained = copies(after.standing, piece)
        + taker.pieces.count_of(piece)
        - copies(before.standing, piece)
        - old_taker.pieces.count_of(piece)
      gained >= 0 and copies(queue.loads, piece) + gained == copies(old_queue.loads, piece)
    })
    and every tray: Name {
      users(after.standing, tray) == users(before.standing, tray)
        and users(queue.loads, tray) <= users(old_queue.loads, tray)
    }
}
