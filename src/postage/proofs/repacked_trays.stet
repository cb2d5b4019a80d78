// Why the finished loads make trays that meet the postal rules.
part of repack

// The number in an id such as new-12.
spec fn number_in(id: [u8]) -> Int {
  if id.size >= 4 { parsed_int(id[4..]) else 0 } else { 0 }
}

// A load's tray is one of the mailing's, and no other load is in it.
spec fn uses_each_once(finished: [Labeled], edited: [Tray]) -> Bool {
  every at, entry in finished {
    if entry.load.tray is some(id) {
      (any tray in edited { tray.id == id })
        and every earlier in 0..at { finished[earlier].load.tray != id }
    }
  }
}

spec fn is_packing(finished: [Labeled], edited: [Tray], tariff: Tariff) -> Bool {
  letters = edited.flat_map(tray => tray.letters)
  are_finished(finished, tariff, letters)
    and (every piece: Piece { packed(finished, piece) == share(letters, 0, piece) })
    and uses_each_once(finished, edited)
    and every at, tray in edited {
      if is_sound(tariff, tray) { has_all_of(finished, tray, letter_count(edited[..at])) }
    }
}

spec fn has_all_of(finished: [Labeled], tray: Tray, first: Int) -> Bool {
  has_tray(finished, tray.area, tray.id) and every piece: Piece {
    if share(tray.letters, first, piece) > 0 { has_piece(finished, tray.area, piece) }
  }
}

// `found` has the letters at the pieces' positions, in any order.
spec fn stand_for(pieces: [Piece], found: [Letter], letters: [Letter]) -> Bool {
  is_permutation(
    found.map(letter => some(letter)),
    pieces.map(piece => letters.get(piece.position)),
  )
}

spec fn are_trays_of(trays: [Tray], finished: [Labeled], letters: [Letter]) -> Bool {
  trays.size == finished.size and every at, tray in trays {
    tray.area == finished[at].area and stand_for(finished[at].load.pieces, tray.letters, letters)
  }
}

proof fn placing_packs(finished: [Labeled], stations: Stations, edited: [Tray], tariff: Tariff) {
  letters = edited.flat_map(tray => tray.letters)

  require is_sorted_out(stations, edited, tariff, letters),
    is_placing(finished, stations, tariff, letters)
  require edited.all_distinct(tray => tray.id)

  claim is_packing(finished, edited, tariff)

  counts_every_letter(edited)

  // No tray is used twice, since none was listed twice.
  prove every id: Name {
    packed_in(finished, id) <= edited.count(tray => tray.id == id) <= 1
  }

  prove every at, tray in edited {
    if is_sound(tariff, tray) { has_all_of(finished, tray, letter_count(edited[..at])) }
  } by {
    prove are_labeled(standing_at(stations, tray.area), tray.area, finished)
  }
}

proof fn order_is_free(after: [Labeled], before: [Labeled], edited: [Tray], tariff: Tariff) {
  require is_packing(before, edited, tariff), is_permutation(after, before)
  claim is_packing(after, edited, tariff)
}

proof fn tray_is_sound(tray: Tray, load: Load, tariff: Tariff, letters: [Letter]) {
  require stand_for(load.pieces, tray.letters, letters),
    is_load_for(load, tray.area, tariff, letters)
  require every piece in load.pieces { letters.get(piece.position)?.weight == piece.weight }
  require every letter in letters { tariff.allows(letter.weight) }
  claim tray.letters.size == load.pieces.size
    and is_within_capacity(tariff, tray)
    and can_deliver(tariff, tray)

  found = tray.letters.map(letter => some(letter))
  wanted = load.pieces.map(piece => letters.get(piece.position))
  permutation_sum(found, wanted, letter => letter?.weight.units else 0)
}

proof fn packing_is_sound(trays: [Tray], finished: [Labeled], tariff: Tariff, letters: [Letter]) {
  require are_trays_of(trays, finished, letters), are_finished(finished, tariff, letters)
  require every piece: Piece { packed(finished, piece) == share(letters, 0, piece) }
  require every letter in letters { tariff.allows(letter.weight) }
  claim every at, tray in trays { is_sound(tariff, tray) } by {
    tray_is_sound(tray, finished[at].load, tariff, letters)
  }
}

proof fn both_stand_for(
  a: [Piece],
  for_a: [Letter],
  b: [Piece],
  for_b: [Letter],
  letters: [Letter],
) {
  require stand_for(a, for_a, letters), stand_for(b, for_b, letters)
  claim stand_for(a + b, for_a + for_b, letters)
}

proof fn all_stand_for(trays: [Tray], finished: [Labeled], letters: [Letter]) {
  require are_trays_of(trays, finished, letters)
  claim stand_for(
    finished.flat_map(entry => entry.load.pieces),
    trays.flat_map(tray => tray.letters),
    letters,
  )
  claim every piece: Piece {
    finished.flat_map(entry => entry.load.pieces).count_of(piece) == packed(finished, piece)
  }

  if trays.size == 0 { return }
  last = trays.size - 1
  all_stand_for(trays[..last], finished[..last], letters)
  pieces = finished[..last].flat_map(entry => entry.load.pieces)
  found = trays[..last].flat_map(tray => tray.letters)
  both_stand_for(pieces, found, finished[last].load.pieces, trays[last].letters, letters)
}

spec fn pieces_for(letters: [Letter]) -> [Piece] {
  require letters.size <= Int.max_value()
  claim result.size == letters.size and every at, piece in result { piece.position == at }
  claim every piece: Piece { result.count_of(piece) == share(letters, 0, piece) }

  last = letters.last() else return []
  pieces_for(letters[..letters.size - 1])
    + [Piece { position: letters.size - 1, weight: last.weight }]
}

proof fn packing_keeps_letters(trays: [Tray], finished: [Labeled], letters: [Letter]) {
  require are_trays_of(trays, finished, letters), letters.size <= Int.max_value()
  require every piece: Piece { packed(finished, piece) == share(letters, 0, piece) }
  claim is_permutation(trays.flat_map(tray => tray.letters), letters)

  all_stand_for(trays, finished, letters)
  pieces = finished.flat_map(entry => entry.load.pieces)
  found = trays.flat_map(tray => tray.letters)
  prove is_permutation(pieces, pieces_for(letters))
  prove every letter in found + letters { found.count_of(letter) == letters.count_of(letter) } by {
    counts_alike(found, letter)
  }
}

proof fn counts_alike(letters: [Letter], letter: Letter) {
  claim letters.map(other => some(other)).count_of(some(letter)) == letters.count_of(letter)
}

proof fn tray_is_kept(
  trays: [Tray],
  finished: [Labeled],
  letters: [Letter],
  tray: Tray,
  first: Int,
) {
  require are_trays_of(trays, finished, letters), letters.size <= Int.max_value()
  require every at, entry in finished {
    if entry.load.tray is some(id) { trays[at].id == id }
  }

  require starts_at(tray.letters, first, letters), has_all_of(finished, tray, first)
  claim is_kept(tray, trays)

  prove every at, letter in tray.letters { is_under_label(trays, tray.area, letter) } by {
    piece = Piece { position: first + at, weight: letter.weight }
    prove share(tray.letters, first, piece) > 0
  }
}

proof fn packing_keeps_trays(trays: [Tray], finished: [Labeled], edited: [Tray], tariff: Tariff) {
  letters = edited.flat_map(tray => tray.letters)

  require are_trays_of(trays, finished, letters),
    is_packing(finished, edited, tariff),
    letters.size <= Int.max_value()
  require every at, entry in finished {
    if entry.load.tray is some(id) { trays[at].id == id }
  }

  claim every at, tray in edited {
    if is_sound(tariff, tray) { is_kept(tray, trays) }
  } by {
    lies_at(edited, at)
    tray_is_kept(trays, finished, letters, tray, letter_count(edited[..at]))
  }
}
