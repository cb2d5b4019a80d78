// Finds the first or last load in a row that has room for some letters, or a light letter to spare,
// without looking at each of them. An area can have tens of thousands.
import ./tariff { Mass }

// What a load can take and give. For several loads, each field is the best of theirs.
internal data Offer { free_letters: Int = 0, free_weight: Mass = 0, lightest_spare: Mass? = none }

internal type Need = room(letters: Int, weight: Mass) | letter(up_to: Mass)

fn Offer.meets(self, need: Need) -> Bool {
  match need {
    :room(letters, weight) => letters <= @free_letters and weight <= @free_weight
    :letter(up_to) => @lightest_spare is some(weight) and weight <= up_to
  }
}

fn best_of(a: Offer, b: Offer) -> Offer {
  Offer {
    free_letters: max(a.free_letters, b.free_letters),
    free_weight: max(a.free_weight, b.free_weight),
    lightest_spare: match (a.lightest_spare, b.lightest_spare) {
      (some(one), some(other)) => min(one, other)
      else => a.lightest_spare else b.lightest_spare
    },
  }
}

// A binary tree, whose root is node 1. The row is the second half of the nodes, padded to a power
// of two, and each earlier node n has the best of nodes 2n and 2n + 1.
internal type Offers { nodes: List<Offer> }
  claim @nodes.size >= 2 and @nodes.size % 2 == 0

fn Offers.width(self) -> Size { @nodes.size / 2 }

internal fn Offers.new(row: [Offer]) -> Offers {
  claim result.width() >= row.size
  claim never panics
  claim terminates

  var width = 1
  while width < row.size { width *= 2 }

  var nodes = List.filled(2 * width, Offer {})
  for at, offer in row { nodes[width + at] = offer }
  for node in reverse 1..width { nodes[node] = best_of(nodes[2 * node], nodes[2 * node + 1]) }
  Offers { nodes }
}

// The row grows if it has to, and any new places offer nothing.
internal fn Offers.set(edit self, at: Size, offer: Offer) {
  claim never panics
  claim terminates

  if at >= @width() {
    var row = copy @nodes[@width()..]
    row.grow_to(at + 1, Offer {})
    self = Offers(row)
  }

  var node = @width() + at
  @nodes[node] = offer
  while node > 1 {
    node /= 2
    @nodes[node] = best_of(@nodes[2 * node], @nodes[2 * node + 1])
  }
}

internal fn Offers.first(self, need: Need) -> Size? { @search(need, from_end: false) }
internal fn Offers.last(self, need: Need) -> Size? { @search(need, from_end: true) }

// A node may have its free letters from one load and its free weight from another. That's a dead
// end, so at worst, a search for room for several letters looks at every node once.
fn Offers.search(self, need: Need, from_end: Bool) -> Size? {
  claim never panics
  claim terminates

  // Of the children 2n and 2n + 1, this picks the one that's tried first.
  side = if from_end { 1 } else { 0 }
  var node = 1
  for _ in 1..@nodes.size {
    if @nodes[node].meets(need) {
      if node >= @width() { return node - @width() }
      node = 2 * node + side
    } else {
      // Backs up to the nearest node whose sibling hasn't been tried.
      while node > 1 and node % 2 != side { node /= 2 }
      if node == 1 { break }
      node = if from_end { node - 1 } else { node + 1 }
    }
  }

  none
}
