// What one tray holds while the mailing is being repacked. It can't be filled past its capacity.
import ./areas { Name }
import ./tariff { Capacity, Mass, Weight }

// A letter, by its position in the whole mailing.
internal data Piece { position: Int, weight: Weight }

internal type Load {
  internal readonly tray: Name?,  // This is none for letters that have left their trays.
  internal readonly room: Mass,   // The weight that it can still take.
  // Heaviest first, so that the lightest is cheap to take out.
  internal readonly pieces: List<Piece>,
  internal readonly capacity: Capacity,
}
  claim @pieces.size <= @capacity.letters
  claim @room >= 0
  claim weight_of(@pieces) + @room.units == @capacity.weight.units

internal spec fn weight_of(pieces: [Piece]) -> Int {
  claim result >= 0

  pieces.sum(piece => piece.weight.units)
}

internal spec fn Load.is_same_tray(self, other: Load) -> Bool {
  @tray == other.tray and @capacity == other.capacity
}

// Any pieces that moved went from `giver` to `taker`, and none was lost or repeated.
internal spec fn is_transfer(taker: Load, giver: Load, old_taker: Load, old_giver: Load) -> Bool {
  taker.is_same_tray(old_taker)
    and giver.is_same_tray(old_giver)
    and taker.pieces.size + giver.pieces.size == old_taker.pieces.size + old_giver.pieces.size
    and giver.pieces.size <= old_giver.pieces.size
    and every piece: Piece {
      given = old_giver.pieces.count_of(piece) - giver.pieces.count_of(piece)
      given >= 0 and taker.pieces.count_of(piece) == old_taker.pieces.count_of(piece) + given
    }
}

// The weight of the pieces that this many calls of `take_lightest` would return.
internal spec fn Load.weight_of_next(self, count: Int) -> Int {
  claim result >= 0

  if 0 <= count <= @pieces.size { weight_of(@pieces[@pieces.size - count..]) } else { 0 }
}

internal fn Load.new(tray: Name?, capacity: Capacity) -> Load {
  Load { tray, room: capacity.weight, pieces: [], capacity }
}

internal fn Load.size(self) -> Int { @pieces.size }
internal fn Load.is_empty(self) -> Bool { @pieces.is_empty() }
internal fn Load.weight(self) -> Mass { @capacity.weight - @room }

// A load that isn't a group is an emptied tray, or a loose letter: a single one that has left its
// tray.
internal fn Load.is_group(self) -> Bool { @size() > 1 or (@size() == 1 and @tray is not none) }

// Counts from 0, which is the piece that `take_lightest` would return.
internal fn Load.nth_lightest(self, rank: Int) -> Piece { @pieces[@pieces.size - 1 - rank] }

// The weight of the letter that it would give after `given` others, if it has to keep `kept`.
internal fn Load.spare_after(self, given: Size, kept: Int) -> Mass? {
  if given >= @size() - kept { return none }
  @nth_lightest(given).weight
}

internal fn Load.positions(self) -> List<Int> { @pieces.map(piece => piece.position).sorted() }

internal fn Load.has_room(self, letters: Int, weight: Mass) -> Bool {
  letters <= @capacity.letters - @pieces.size and weight <= @room
}

internal fn Load.swap_trays(edit self, edit other: Load) { swap(edit @tray, edit other.tray) }

internal fn Load.add(edit self, piece: Piece) {
  require @has_room(1, piece.weight)
  claim is_permutation(@pieces, old @pieces + [piece])
  claim every other: Piece {
    @pieces.count_of(other) == (old @pieces).count_of(other) + if other == piece { 1 } else { 0 }
  }

  claim @pieces.size == old @pieces.size + 1 and @room.units == old @room.units - piece.weight.units

  @pieces.insert(@pieces.partition_point(held => held.weight >= piece.weight), piece)
  @room -= piece.weight
}

internal fn Load.take_lightest(edit self) -> Piece {
  require not @is_empty()
  claim @pieces + [result] == old @pieces

  piece = @pieces.pop() else panic("the load isn't empty")
  @room += piece.weight
  piece
}

internal fn Load.take_from(edit self, edit other: Load, count: Int) {
  proved require 0 <= count <= other.pieces.size and @pieces.size + count <= @capacity.letters
  proved require other.weight_of_next(count) <= @room.units
  claim is_transfer(self, other, old self, old other) and @pieces.size == old @pieces.size + count
  claim @room.units == old @room.units - (old other).weight_of_next(count)
  claim never panics

  for taken in 0..count {
    invariant is_transfer(self, other, old self, old other)
      and @pieces.size == old @pieces.size + taken
    invariant other.pieces == (old other).pieces[..other.pieces.size]
    invariant @room.units == old @room.units - (old other).weight_of_next(taken)

    proof one_more(old other, taken, count)
    @add(other.take_lightest())
  }
}

internal proof fn one_more(load: Load, taken: Int, count: Int) {
  require 0 <= taken < count <= load.pieces.size
  claim load.weight_of_next(taken + 1)
    == load.weight_of_next(taken) + load.pieces[load.pieces.size - 1 - taken].weight.units
  claim load.weight_of_next(taken + 1) <= load.weight_of_next(count)
}

// Moves as many of the other load's pieces into this one as will fit.
internal fn Load.fill_from(edit self, edit other: Load) {
  spec all_fit = (old self).has_room((old other).size(), (old other).weight())

  claim is_transfer(self, other, old self, old other)
  claim if all_fit { other.is_empty() }
  claim never panics
  claim terminates

  while not other.is_empty() and @has_room(1, other.nth_lightest(0).weight) {
    invariant if all_fit { @has_room(other.size(), other.weight()) }
    decreases other.pieces.size

    @add(other.take_lightest())
  }
}

// Adds as many pieces as will fit, and returns the heaviest ones, which don't.
internal fn Load.pack(edit self, pieces: [Piece]) -> List<Piece> {
  spec all_fit =
    old @pieces.size + pieces.size <= old @capacity.letters and weight_of(pieces) <= old @room.units

  claim @is_same_tray(old self)
  claim every piece: Piece {
    @pieces.count_of(piece) + result.count_of(piece)
      == (old @pieces).count_of(piece) + pieces.count_of(piece)
  }

  claim if all_fit {
    result.is_empty() and @pieces.size == old @pieces.size + pieces.size
  }

  claim never panics

  lightest_first = pieces.sorted_by(piece => piece.weight)
  var left_out = List<Piece>()
  for done, next in lightest_first {
    invariant every piece: Piece {
      @pieces.count_of(piece) + left_out.count_of(piece)
        == (old @pieces).count_of(piece) + lightest_first[..done].count_of(piece)
    }

    invariant if all_fit {
      left_out.is_empty()
        and @pieces.size == old @pieces.size + done
        and weight_of(lightest_first[done..]) <= @room.units
    }

    if @has_room(1, next.weight) { @add(next) } else { left_out.push(next) }
  }

  left_out
}
