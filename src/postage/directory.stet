// Keeps track of which of a station's loads have room or spare letters.
part of station

// This only suggests a load, and the station checks each one that it's given. So no proof relies on
// its being up to date. If it weren't, the harm would be a discount that's missed.
data Directory { queued: Offers, standing: Offers }

fn Station.directory_of(self, queue: [Load]) -> Directory {
  claim never panics
  claim terminates

  Directory {
    queued: Offers(List.filled_by(queue.size, at => @offer_of(:queued(at), queue))),
    standing: Offers(List.filled_by(@standing.size, at => @offer_of(:standing(at), queue))),
  }
}

fn Station.offer_of(self, donor: Donor, queue: [Load], promised: Size = 0) -> Offer {
  claim never panics

  load = @load_of(queue, donor) else return Offer {}
  free_letters = load.capacity.letters - load.size()
  Offer {
    free_letters,
    free_weight: if free_letters > 0 { load.room } else { 0 },
    lightest_spare: @next_spare(donor, load, promised),
  }
}

// This has to be called whenever a load changes, or promises one of its letters to a top-up.
fn Station.relist(
  self,
  donor: Donor,
  queue: [Load],
  edit directory: Directory,
  promised: Size = 0,
) {
  claim never panics
  claim terminates

  offer = @offer_of(donor, queue, promised)
  match donor {
    :queued(at) => directory.queued.set(at, offer)
    :standing(at) => directory.standing.set(at, offer)
  }
}

// The plan has been carried out or given up, so nothing is promised any more.
fn Station.relist_donors(self, plan: TopUp, queue: [Load], edit directory: Directory) {
  claim never panics
  claim terminates

  for donor, _ in plan.gifts { @relist(donor, queue, edit directory) }
}

// Leaves only the queue's single letters on offer.
fn Directory.unlist_groups(edit self, queue: [Load]) {
  claim never panics
  claim terminates

  for at, load in queue {
    if load.is_group() { @queued.set(at, Offer {}) }
  }
}

fn Directory.donor_of(self, up_to: Mass, may_borrow: Bool) -> Donor? {
  claim never panics
  claim terminates

  if @queued.first(:letter(up_to)) is some(at) { return :queued(at) }
  if not may_borrow { return none }
  :standing(try @standing.first(:letter(up_to)))
}
