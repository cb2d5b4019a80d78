// What one tray holds while the mailing is being repacked. It can't be filled past its capacity.
import ./areas { Name }
import ./tariff { Capacity, Mass, Weight }

// A letter, by its position in the whole mailing.
internal data Piece { position: Int, weight: Weight }

internal type Load {
  internal readonly tray: Name?,  // This is none for letters that have left their trays.
  internal readonly room: Mass,   // The weight that it can still take.
  pieces: List<Piece>,            // Heaviest first, so that the lightest is cheap to take out.
  capacity: Capacity,
}
  claim @pieces.size <= @capacity.letters
  claim @room >= 0
  claim @pieces.sum(piece => piece.weight.units) + @room.units == @capacity.weight.units

internal fn Load.new(tray: Name?, capacity: Capacity) -> Load {
  Load { tray, room: capacity.weight, pieces: [], capacity }
}

internal fn Load.size(self) -> Int { @pieces.size }
internal fn Load.is_empty(self) -> Bool { @pieces.is_empty() }
internal fn Load.weight(self) -> Mass { @capacity.weight - @room }

// Counts from 0, which is the piece that `take_lightest` would return.
internal fn Load.nth_lightest(self, rank: Int) -> Piece { @pieces[@pieces.size - 1 - rank] }

internal fn Load.positions(self) -> List<Int> { @pieces.map(piece => piece.position).sorted() }

internal fn Load.has_room(self, letters: Int, weight: Mass) -> Bool {
  letters <= @capacity.letters - @pieces.size and weight <= @room
}

internal fn Load.add(edit self, piece: Piece) {
  require @has_room(1, piece.weight)
  claim is_permutation(@pieces, old @pieces + [piece])

  @pieces.insert(@pieces.partition_point(held => held.weight >= piece.weight), piece)
  @room -= piece.weight
}

internal fn Load.take_lightest(edit self) -> Piece {
  require not @is_empty()
  claim @pieces + [result] == old @pieces

  piece = @pieces.pop() else panic("the load isn't empty")
  @room += piece.weight
  piece
}

// Moves as many of the other load's pieces into this one as will fit.
internal fn Load.fill_from(edit self, edit other: Load) {
  while not other.is_empty() and @has_room(1, other.nth_lightest(0).weight) {
    @add(other.take_lightest())
  }
}

// Adds as many pieces as will fit, and returns the heaviest ones, which don't.
internal fn Load.pack(edit self, pieces: [Piece]) -> List<Piece> {
  var left_out = List<Piece>()
  for piece in pieces.sorted_by(piece => piece.weight) {
    if @has_room(1, piece.weight) { @add(piece) } else { left_out.push(piece) }
  }

  left_out
}
