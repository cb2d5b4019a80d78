// How many letters the standing trays lend, and when that's enough. These are rules 12 and 13 in
// NOTES.md.
part of station

// It isn't worth moving a trayful of other letters to save the discount on a few.
fn Station.loan_limit(self) -> Int { @minimum / 2 }

// Several groups are waiting, and loans within the limit are sure to bring them all to the minimum.
fn Station.can_lend_to_all(self) -> Bool {
  proved require @is_valid()
  claim never panics
  claim terminates

  var groups = 0, spare: i128 = 0
  for load in @waiting {
    if not load.is_group() { continue }
    short = @minimum - load.size()
    if short > @loan_limit() { return false }
    groups += 1
    spare -= short
  }

  for tray in @standing { spare += tray.size() - @minimum }
  groups > 1 and spare >= 0 and @has_one_weight()
}

fn Station.has_one_weight(self) -> Bool {
  weight = @waiting.first_where(load => not load.is_empty())?.nth_lightest(0).weight
  @waiting.all(load => load.pieces.all(piece => piece.weight == weight))
    and @standing.all(load => load.pieces.all(piece => piece.weight == weight))
}
