// The first stage of a repacking, which takes every letter to the station where it starts.
part of repack

// A piece's position is its letter's place in `letters`, which has all the trays' letters in order.
fn sort_out(tariff: Tariff, edited: [Tray], letters: [Letter]) -> Stations {
  proved require letters == edited.flat_map(tray => tray.letters)
  proved require every tray in edited { can_be_repacked(tariff, tray) }
  claim is_sorted_out(result, edited, tariff, letters)
  claim never panics
  claim terminates

  var stations: Stations = Map(), first_position = 0
  for done, tray in edited {
    invariant first_position == letter_count(edited[..done])
    invariant is_sorted_out(stations, edited[..done], tariff, letters)

    proof lies_at(edited, done)
    spec before = stations
    sort_tray(tariff, tray, first_position, edit stations, letters)
    prove every at in 0..done {
      if is_sound(tariff, edited[at]) {
        is_standing(stations, edited[at], letter_count(edited[..at]))
      }
    } by {
      still_standing(stations, before, edited[at], letter_count(edited[..at]))
    }

    first_position += tray.letters.size
  }

  stations
}

// Takes out the letters that the tray doesn't serve or can't hold. Each of those waits at its own
// narrowest area. If the tray is left too small, it waits at the area on its label.
fn sort_tray(tariff: Tariff, tray: Tray, first: Int, edit stations: Stations, letters: [Letter]) {
  proved require are_valid(stations, tariff, letters) and can_be_repacked(tariff, tray)
  proved require starts_at(tray.letters, first, letters)
  claim are_valid(stations, tariff, letters) and keeps_standing(stations, old stations)
  claim every piece: Piece {
    held(stations, piece) == held(old stations, piece) + share(tray.letters, first, piece)
  }

  claim every id: Name {
    held_in(stations, id) == held_in(old stations, id) + if id == tray.id { 1 } else { 0 }
  }

  claim if is_sound(tariff, tray) { is_standing(stations, tray, first) }
  claim never panics
  claim terminates

  (served, unserved) = pieces_of(tariff, tray, first, proof_only(letters))
  var load = Load(tray.id, tariff.capacity)
  strays = unserved + load.pack(served)
  prove every piece: Piece {
    load.pieces.count_of(piece) + strays.count_of(piece) == share(tray.letters, first, piece)
  }

  prove if is_sound(tariff, tray) { strays.is_empty() and load.pieces.size == tray.letters.size }
  send(tariff, tray.area, load, edit stations, proof_only(letters), may_stand: true)
  prove if is_sound(tariff, tray) { is_standing(stations, tray, first) }
  send_strays(tariff, strays, edit stations, letters)
}

// Returns the pieces that the tray serves, and those that it doesn't.
fn pieces_of(
  tariff: Tariff,
  tray: Tray,
  first: Int,
  letters: ProofOnly<[Letter]>,
) -> (List<Piece>, List<Piece>) {
  proved require starts_at(tray.letters, first, letters) and letters.size <= Int.max_value()
  claim every piece: Piece {
    result.0.count_of(piece) + result.1.count_of(piece) == share(tray.letters, first, piece)
  }

  claim every piece in result.0 { is_served(piece, tray.area, tariff, letters) }
  claim if is_sound(tariff, tray) {
    result.1.is_empty()
      and result.0.size == tray.letters.size
      and weight_of(result.0) <= tariff.capacity.weight.units
  }

  claim never panics

  var served = List<Piece>(), unserved = List<Piece>()
  for at, letter in tray.letters {
    invariant if is_sound(tariff, tray) {
      unserved.is_empty()
        and served.size == at
        and weight_of(served) == tray.letters[..at].sum(other => other.weight.units)
    }

    next = Piece { position: first + at, weight: letter.weight }
    if tariff.hierarchy.serves(tray.area, letter.postal_code) {
      served.push(next)
    } else {
      unserved.push(next)
    }
  }

  (served, unserved)
}

fn send_strays(tariff: Tariff, strays: [Piece], edit stations: Stations, letters: [Letter]) {
  proved require are_valid(stations, tariff, letters)
  proved require every piece in strays {
    letters.get(piece.position) is some(letter)
      and letter.weight == piece.weight
      and can_be_mailed(tariff, letter)
  }

  claim are_valid(stations, tariff, letters) and have_gained_loose(stations, old stations, strays)
  claim never panics

  for done, piece in strays {
    invariant are_valid(stations, tariff, letters)
      and have_gained_loose(stations, old stations, strays[..done])

    code = letters[piece.position].postal_code
    area = tariff.hierarchy.narrowest_for(code) else panic("every address was checked")
    var loose = Load(none, tariff.capacity)
    loose.add(piece)
    prove tariff.hierarchy.serves(area, code)
    send(tariff, area, loose, edit stations, proof_only(letters))
  }
}
