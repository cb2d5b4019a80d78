// Keeps track of which of a station's loads have room or spare letters.
part of station

// This only suggests a load, and the station checks each one that it's given. So no proof relies on
// its being up to date. If it weren't, the harm would be a discount that's missed.
data Directory { queued: Offers, standing: Offers }

fn Station.directory_of(self, queue: Queue) -> Directory {
  claim never panics
  claim terminates

  Directory {
    queued: Offers(queue.loads.map(load => offer_of(load, kept: queue.kept_by(load)))),
    standing: Offers(@standing.map(tray => offer_of(tray, kept: @minimum))),
  }
}

fn offer_of(load: Load, kept: Int, promised: Size = 0) -> Offer {
  proved require kept >= 0
  claim never panics

  free_letters = load.capacity.letters - load.size()
  Offer {
    free_letters,
    free_weight: if free_letters > 0 { load.room } else { 0 },
    lightest_spare: load.spare_after(promised, kept),
  }
}

// This has to be called whenever a standing tray is added, or gains letters.
fn Station.relist_tray(self, at: Size, edit directory: Directory) {
  proved require at < @standing.size
  claim never panics
  claim terminates

  directory.standing.set(at, offer_of(@standing[at], kept: @minimum))
}

// This has to be called whenever a donor promises a letter to a top-up.
fn Station.relist_donor(
  self,
  donor: Donor,
  queue: Queue,
  edit directory: Directory,
  promised: Size,
) {
  claim never panics
  claim terminates

  load = @load_of(queue, donor) else return
  offer = offer_of(load, @kept_by(queue, donor, load), promised)
  match donor {
    :queued(at) => directory.queued.set(at, offer)
    :standing(at) => directory.standing.set(at, offer)
  }
}

// The plan has been carried out or given up, so nothing is promised any more.
fn Station.relist_donors(self, plan: TopUp, queue: Queue, edit directory: Directory) {
  claim never panics
  claim terminates

  for donor, _ in plan.gifts { @relist_donor(donor, queue, edit directory, promised: 0) }
}

fn Directory.donor_of(self, up_to: Mass, may_borrow: Bool) -> Donor? {
  claim never panics
  claim terminates

  if @queued.first(:letter(up_to)) is some(at) { return :queued(at) }
  if not may_borrow { return none }
  :standing(try @standing.first(:letter(up_to)))
}
