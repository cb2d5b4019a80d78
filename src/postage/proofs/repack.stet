// Where the pieces and trays are at each stage of a repacking.
part of repack

import ../areas { is_ordered, parent_serves, rank }
import ../load { weight_of }
import ../mailing {
  can_deliver, counts_every_letter, is_within_capacity, letter_count, lies_at, starts_at,
}
import ../station { copies, users }

spec fn is_served(piece: Piece, area: Str, tariff: Tariff, letters: [Letter]) -> Bool {
  letters.get(piece.position) is some(letter) and tariff.hierarchy.serves(area, letter.postal_code)
}

spec fn is_load_for(load: Load, area: Str, tariff: Tariff, letters: [Letter]) -> Bool {
  tariff.level_of(area) is not none
    and load.capacity == tariff.capacity
    and every piece in load.pieces { is_served(piece, area, tariff, letters) }
}

spec fn held_by(station: Station, piece: Piece) -> Int {
  copies(station.standing, piece) + copies(station.waiting, piece)
}

spec fn used_by(station: Station, tray: Name) -> Int {
  users(station.standing, tray) + users(station.waiting, tray)
}

spec fn is_station_for(station: Station, area: Str, tariff: Tariff, letters: [Letter]) -> Bool {
  station.is_valid()
    and station.capacity == tariff.capacity
    and tariff.level_of(area)?.minimum == station.minimum
    and every piece: Piece {
      if held_by(station, piece) > 0 { is_served(piece, area, tariff, letters) }
    }
}

spec fn are_valid(stations: Stations, tariff: Tariff, letters: [Letter]) -> Bool {
  every area, station in stations { is_station_for(station, area, tariff, letters) }
}

// How many times the stations hold a piece, and how many of their loads are in a tray.
spec fn held(stations: Stations, piece: Piece) -> Int {
  stations.entry_list().sum(entry => held_by(entry.value, piece))
}

spec fn held_in(stations: Stations, tray: Name) -> Int {
  stations.entry_list().sum(entry => used_by(entry.value, tray))
}

spec fn standing_at(stations: Stations, area: Str) -> [Load] {
  if stations.get(area) is some(station) { station.standing } else { [] }
}

spec fn keeps_standing(after: Stations, before: Stations) -> Bool {
  every area: Text {
    standing_at(before, area).is_prefix_of(standing_at(after, area))
  }
}

spec fn have_gained(after: Stations, before: Stations, area: Str, loads: [Load]) -> Bool {
  keeps_standing(after, before)
    and (every name, _ in after { name == area or before.has(name) })
    and (every piece: Piece {
      held(after, piece) == held(before, piece) + copies(loads, piece)
    })
    and every tray: Name {
      held_in(after, tray) == held_in(before, tray) + users(loads, tray)
    }
}

spec fn have_gained_loose(after: Stations, before: Stations, pieces: [Piece]) -> Bool {
  keeps_standing(after, before)
    and (every piece: Piece {
      held(after, piece) == held(before, piece) + pieces.count_of(piece)
    })
    and every tray: Name { held_in(after, tray) == held_in(before, tray) }
}

// This is 1 if the piece stands for one of these letters, whose positions start at `first`.
spec fn share(letters: [Letter], first: Int, piece: Piece) -> Int {
  at = piece.position - first
  if 0 <= at < letters.size and letters[at].weight == piece.weight { 1 } else { 0 }
}

spec fn is_standing(stations: Stations, tray: Tray, first: Int) -> Bool {
  loads = standing_at(stations, tray.area)
  users(loads, tray.id) > 0
    and every piece: Piece { copies(loads, piece) >= share(tray.letters, first, piece) }
}

spec fn is_sorted_out(
  stations: Stations,
  trays: [Tray],
  tariff: Tariff,
  letters: [Letter],
) -> Bool {
  are_valid(stations, tariff, letters)
    and (every piece: Piece {
      held(stations, piece)
        == if piece.position < letter_count(trays) { share(letters, 0, piece) } else { 0 }
    })
    and (every id: Name { held_in(stations, id) == trays.count(tray => tray.id == id) })
    and every at, tray in trays {
      if is_sound(tariff, tray) { is_standing(stations, tray, letter_count(trays[..at])) }
    }
}

spec fn are_finished(finished: [Labeled], tariff: Tariff, letters: [Letter]) -> Bool {
  every entry in finished {
    is_load_for(entry.load, entry.area, tariff, letters)
      and tariff.level_of(entry.area) is some(level)
      and entry.load.pieces.size >= level.minimum
  }
}

// These are `held` and `held_in` for the finished loads.
spec fn packed(finished: [Labeled], piece: Piece) -> Int {
  finished.sum(entry => entry.load.pieces.count_of(piece))
}

spec fn packed_in(finished: [Labeled], tray: Name) -> Int {
  finished.count(entry => entry.load.tray == tray)
}

spec fn has_piece(finished: [Labeled], area: Str, piece: Piece) -> Bool {
  any entry in finished { entry.area == area and entry.load.pieces.has(piece) }
}

spec fn has_tray(finished: [Labeled], area: Str, tray: Name) -> Bool {
  any entry in finished { entry.area == area and entry.load.tray == tray }
}

// A piece or a tray that was standing or finished under a label still is.
spec fn stays_put(
  finished: [Labeled],
  stations: Stations,
  old_finished: [Labeled],
  old_stations: Stations,
) -> Bool {
  (every entry in old_finished { finished.has(entry) }) and every area: Text {
    before = standing_at(old_stations, area)
    before.is_prefix_of(standing_at(stations, area)) or are_labeled(before, area, finished)
  }
}

spec fn are_labeled(loads: [Load], area: Str, finished: [Labeled]) -> Bool {
  every load in loads {
    (every piece in load.pieces { has_piece(finished, area, piece) })
      and if load.tray is some(tray) { has_tray(finished, area, tray) }
  }
}

spec fn is_partly_placed(
  finished: [Labeled],
  left: Stations,
  stations: Stations,
  tariff: Tariff,
  letters: [Letter],
) -> Bool {
  are_valid(left, tariff, letters)
    and are_finished(finished, tariff, letters)
    and (every piece: Piece {
      held(left, piece) + packed(finished, piece) == held(stations, piece)
    })
    and (every tray: Name {
      held_in(left, tray) + packed_in(finished, tray) <= held_in(stations, tray)
    })
    and stays_put(finished, left, [], stations)
}

spec fn is_placing(
  finished: [Labeled],
  stations: Stations,
  tariff: Tariff,
  letters: [Letter],
) -> Bool {
  are_finished(finished, tariff, letters)
    and (every piece: Piece { packed(finished, piece) == held(stations, piece) })
    and (every tray: Name { packed_in(finished, tray) <= held_in(stations, tray) })
    and every area: Text { are_labeled(standing_at(stations, area), area, finished) }
}

proof fn holds_its_pieces(loads: [Load], load: Load) {
  require loads.has(load)
  claim every piece in load.pieces { copies(loads, piece) > 0 }
  claim if load.tray is some(tray) { users(loads, tray) > 0 }
}

proof fn parent_takes(load: Load, area: Str, parent: Str, tariff: Tariff, letters: [Letter]) {
  require is_load_for(load, area, tariff, letters), tariff.hierarchy.get(area)?.parent == parent
  claim is_load_for(load, parent, tariff, letters)

  prove every piece in load.pieces { is_served(piece, parent, tariff, letters) } by {
    parent_serves(tariff.hierarchy, area, parent, letters[piece.position].postal_code)
  }
}

proof fn still_standing(after: Stations, before: Stations, tray: Tray, first: Int) {
  require keeps_standing(after, before)
  claim if is_standing(before, tray, first) { is_standing(after, tray, first) }
}
