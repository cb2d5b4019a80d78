// Repacks edited trays so that they meet the postal rules again. It works from the narrowest areas
// to the broadest, and passes whatever an area can't place on to its parent.
part sorting_out, finished_trays, proofs/repack, proofs/repacked_trays

import ./areas { Name }
import ./load { Load, Piece }
import ./mailing { Letter, Tray, is_mailable, is_sound, is_under_label, letters_in }
import ./station { Station }
import ./tariff { Count, Tariff }

type Stations = Map<Text, Station>
data Labeled { area: Name, load: Load }

// The letter has an area, and could be mailed in a tray of its own.
internal spec fn can_be_mailed(tariff: Tariff, letter: Letter) -> Bool {
  tariff.hierarchy.narrowest_for(letter.postal_code) is not none and tariff.allows(letter.weight)
}

internal spec fn can_be_repacked(tariff: Tariff, tray: Tray) -> Bool {
  tariff.level_of(tray.area) is not none
    and every letter in tray.letters { can_be_mailed(tariff, letter) }
}

// The tray is still in use under its label, and so is each of its letters, here or in another tray.
internal spec fn is_kept(tray: Tray, repacked: [Tray]) -> Bool {
  (any after in repacked { after.id == tray.id and after.area == tray.area })
    and every letter in tray.letters { is_under_label(repacked, tray.area, letter) }
}

// Returns the trays that are still in use, in the same order, and then any new ones.
internal fn repack(tariff: Tariff, edited: [Tray]) -> List<Tray> {
  proved require every tray in edited { can_be_repacked(tariff, tray) }
  proved require edited.all_distinct(tray => tray.id)
  proved require edited.flat_map(tray => tray.letters).all_distinct(letter => letter.id)
  claim is_mailable(tariff, result)
  claim is_permutation(result.flat_map(tray => tray.letters), edited.flat_map(tray => tray.letters))
  claim every tray in edited {
    if is_sound(tariff, tray) { is_kept(tray, result) }
  }

  claim never panics
  claim terminates

  letters = letters_in(edited)
  stations = sort_out(tariff, edited, letters)
  spec sorted_out = stations
  var finished = place_all(tariff, stations, proof_only(letters))
  proof placing_packs(finished, sorted_out, edited, tariff)
  spec unsorted = finished
  put_in_order(edit finished, edited)
  proof order_is_free(finished, unsorted, edited, tariff)
  trays = as_trays(finished, tray_ids(finished, edited), letters)
  proof packing_is_sound(trays, finished, tariff, letters)
  proof packing_keeps_letters(trays, finished, letters)
  proof packing_keeps_trays(trays, finished, edited, tariff)
  trays
}

fn place_all(
  tariff: Tariff,
  take stations: Stations,
  letters: ProofOnly<[Letter]>,
) -> List<Labeled> {
  proved require are_valid(stations, tariff, letters)
  claim is_placing(result, old stations, tariff, letters)
  claim never panics
  claim terminates

  order = tariff.hierarchy.narrowest_first
  var finished = List<Labeled>()
  for done, name in order {
    invariant is_partly_placed(finished, stations, old stations, tariff, letters)
    invariant every other, _ in stations { rank(order, other) >= done }

    proof is_ordered(tariff.hierarchy)
    finish_area(tariff, name, edit stations, edit finished, letters)
  }

  proof is_ordered(tariff.hierarchy)
  prove stations.is_empty()
  finished
}

// Settles an area's trays, and sends the loads that it can't place to wait at its parent.
fn finish_area(
  tariff: Tariff,
  name: Str,
  edit stations: Stations,
  edit finished: List<Labeled>,
  letters: ProofOnly<[Letter]>,
) {
  proved require are_valid(stations, tariff, letters) and are_finished(finished, tariff, letters)
  claim are_valid(stations, tariff, letters) and are_finished(finished, tariff, letters)
  claim every piece: Piece {
    held(stations, piece) + packed(finished, piece)
      == held(old stations, piece) + packed(old finished, piece)
  }

  claim every tray: Name {
    held_in(stations, tray) + packed_in(finished, tray)
      <= held_in(old stations, tray) + packed_in(old finished, tray)
  }

  claim stays_put(finished, stations, old finished, old stations)
  claim every other, _ in stations {
    (other != name and (old stations).has(other)) or tariff.hierarchy.get(name)?.parent == other
  }

  claim never panics
  claim terminates

  var station = stations.swap_remove(name) else return
  spec before = station
  spec others = stations
  prove is_station_for(before, name, tariff, letters)
  prove every piece: Piece {
    held(old stations, piece) == held(others, piece) + held_by(before, piece)
  }

  prove every tray: Name {
    held_in(old stations, tray) == held_in(others, tray) + used_by(before, tray)
  }

  area = tariff.hierarchy.get(name) else panic("the area is in the tariff")
  unplaced = station.place_waiting()
  prove every load in unplaced { is_load_for(load, name, tariff, letters) } by {
    holds_its_pieces(unplaced, load)
  }

  prove every load in station.standing { is_load_for(load, name, tariff, letters) } by {
    holds_its_pieces(station.standing, load)
  }

  if not unplaced.is_empty() {
    parent = area.parent else panic("the broadest areas take any letter")
    prove every load in unplaced { is_load_for(load, parent, tariff, letters) } by {
      parent_takes(load, name, parent, tariff, letters)
    }

    send_all(tariff, parent, unplaced, edit stations, letters)
  }

  label_all(area.name, take station.standing, edit finished)
  prove every load in before.standing { are_labeled([load], name, finished) } by {
    holds_its_pieces(before.standing, load)
  }
}

fn label_all(area: Name, take loads: List<Load>, edit finished: List<Labeled>) {
  claim every entry in finished {
    (old finished).has(entry) or (entry.area == area and (old loads).has(entry.load))
  }

  claim every entry in old finished { finished.has(entry) }
  claim every piece: Piece {
    packed(finished, piece) == packed(old finished, piece) + copies(old loads, piece)
      and if copies(old loads, piece) > 0 { has_piece(finished, area, piece) }
  }

  claim every tray: Name {
    packed_in(finished, tray) == packed_in(old finished, tray) + users(old loads, tray)
      and if users(old loads, tray) > 0 { has_tray(finished, area, tray) }
  }

  for load in take loads { finished.push(Labeled { area, load }) }
}

fn send_all(
  tariff: Tariff,
  area: Str,
  take loads: List<Load>,
  edit stations: Stations,
  letters: ProofOnly<[Letter]>,
) {
  proved require are_valid(stations, tariff, letters)
  proved require every load in loads { is_load_for(load, area, tariff, letters) }
  claim are_valid(stations, tariff, letters)
    and have_gained(stations, old stations, area, old loads)
  claim never panics

  for done, load in take loads {
    invariant are_valid(stations, tariff, letters)
      and have_gained(stations, old stations, area, (old loads)[..done])

    send(tariff, area, load, edit stations, letters)
  }
}

// Leaves a load at an area's station, where it waits unless it may stand and meets the minimum.
fn send(
  tariff: Tariff,
  area: Str,
  take load: Load,
  edit stations: Stations,
  letters: ProofOnly<[Letter]>,
  may_stand: Bool = false,
) {
  proved require are_valid(stations, tariff, letters) and is_load_for(load, area, tariff, letters)
  claim are_valid(stations, tariff, letters)
  claim have_gained(stations, old stations, area, [old load])
  claim if may_stand
      and tariff.level_of(area) is some(level)
      and (old load).pieces.size >= level.minimum {
    standing_at(stations, area) == standing_at(old stations, area) + [old load]
  }

  claim never panics

  minimum = tariff.level_of(area)?.minimum else panic("the area is in the tariff")
  if not stations.has(area) {
    stations[area] = Station { minimum, capacity: tariff.capacity }
  }

  prove have_gained(stations, old stations, area, [])
  edit station = stations[area]
  if may_stand and load.size() >= minimum {
    station.standing.push(load)
  } else {
    station.waiting.push(load)
  }
}
