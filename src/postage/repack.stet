// Repacks edited trays so that they meet the postal rules again. It works from the narrowest areas
// to the broadest, and passes whatever an area can't place on to its parent.
part proofs/repack, proofs/repacked_trays

import ./areas { Name, is_ordered, parent_serves, rank }
import ./load { Load, Piece, weight_of }
import ./mailing {
  Letter, Tray, can_deliver, counts_every_letter, is_mailable, is_sound, is_under_label,
  is_within_capacity, letter_count, letters_in, lies_at, starts_at,
}
import ./station { Station, copies, users }
import ./tariff { Count, Tariff }

type Stations = Map<Text, Station>
data Labeled { area: Name, load: Load }

// The letter has an area, and could be mailed in a tray of its own.
internal spec fn can_be_mailed(tariff: Tariff, letter: Letter) -> Bool {
  tariff.hierarchy.narrowest_for(letter.postal_code) is not none and tariff.allows(letter.weight)
}

internal spec fn can_be_repacked(tariff: Tariff, tray: Tray) -> Bool {
  tariff.level_of(tray.area) is not none
    and every letter in tray.letters { can_be_mailed(tariff, letter) }
}

// The tray is still in use under its label, and so is each of its letters, here or in another tray.
internal spec fn is_kept(tray: Tray, repacked: [Tray]) -> Bool {
  (any after in repacked { after.id == tray.id and after.area == tray.area })
    and every letter in tray.letters { is_under_label(repacked, tray.area, letter) }
}

// Returns the trays that are still in use, in the same order, and then any new ones.
internal fn repack(tariff: Tariff, edited: [Tray]) -> List<Tray> {
  proved require every tray in edited { can_be_repacked(tariff, tray) }
  proved require edited.all_distinct(tray => tray.id)
  proved require edited.flat_map(tray => tray.letters).all_distinct(letter => letter.id)
  claim is_mailable(tariff, result)
  claim is_permutation(result.flat_map(tray => tray.letters), edited.flat_map(tray => tray.letters))
  claim every tray in edited {
    if is_sound(tariff, tray) { is_kept(tray, result) }
  }

  claim never panics
  claim terminates

  letters = letters_in(edited)
  stations = sort_out(tariff, edited, letters)
  spec sorted_out = stations
  var finished = place_all(tariff, stations, proof_only(letters))
  proof placing_packs(finished, sorted_out, edited, tariff)
  spec unsorted = finished
  put_in_order(edit finished, edited)
  proof order_is_free(finished, unsorted, edited, tariff)
  trays = as_trays(finished, tray_ids(finished, edited), letters)
  proof packing_is_sound(trays, finished, tariff, letters)
  proof packing_keeps_letters(trays, finished, letters)
  proof packing_keeps_trays(trays, finished, edited, tariff)
  trays
}

fn place_all(
  tariff: Tariff,
  take stations: Stations,
  letters: ProofOnly<[Letter]>,
) -> List<Labeled> {
  proved require are_valid(stations, tariff, letters)
  claim is_placing(result, old stations, tariff, letters)
  claim never panics
  claim terminates

  order = tariff.hierarchy.narrowest_first
  var finished = List<Labeled>()
  for done, name in order {
    invariant is_partly_placed(finished, stations, old stations, tariff, letters)
    invariant every other, _ in stations { rank(order, other) >= done }

    proof is_ordered(tariff.hierarchy)
    finish_area(tariff, name, edit stations, edit finished, letters)
  }

  proof is_ordered(tariff.hierarchy)
  prove stations.is_empty()
  finished
}

// Settles an area's trays, and sends the groups that it can't place to wait at its parent.
fn finish_area(
  tariff: Tariff,
  name: Str,
  edit stations: Stations,
  edit finished: List<Labeled>,
  letters: ProofOnly<[Letter]>,
) {
  proved require are_valid(stations, tariff, letters) and are_finished(finished, tariff, letters)
  claim are_valid(stations, tariff, letters) and are_finished(finished, tariff, letters)
  claim every piece: Piece {
    held(stations, piece) + packed(finished, piece)
      == held(old stations, piece) + packed(old finished, piece)
  }

  claim every tray: Name {
    held_in(stations, tray) + packed_in(finished, tray)
      <= held_in(old stations, tray) + packed_in(old finished, tray)
  }

  claim stays_put(finished, stations, old finished, old stations)
  claim every other, _ in stations {
    (other != name and (old stations).has(other)) or tariff.hierarchy.get(name)?.parent == other
  }

  claim never panics
  claim terminates

  var station = stations.swap_remove(name) else return
  spec before = station
  spec others = stations
  prove is_station_for(before, name, tariff, letters)
  prove every piece: Piece {
    held(old stations, piece) == held(others, piece) + held_by(before, piece)
  }

  prove every tray: Name {
    held_in(old stations, tray) == held_in(others, tray) + used_by(before, tray)
  }

  area = tariff.hierarchy.get(name) else panic("the area is in the tariff")
  unplaced = station.place_waiting()
  prove every load in unplaced { is_load_for(load, name, tariff, letters) } by {
    holds_its_pieces(unplaced, load)
  }

  prove every load in station.standing { is_load_for(load, name, tariff, letters) } by {
    holds_its_pieces(station.standing, load)
  }

  if not unplaced.is_empty() {
    parent = area.parent else panic("the broadest areas take any letter")
    prove every load in unplaced { is_load_for(load, parent, tariff, letters) } by {
      parent_takes(load, name, parent, tariff, letters)
    }

    send_all(tariff, parent, unplaced, edit stations, letters)
  }

  label_all(area.name, take station.standing, edit finished)
  prove every load in before.standing { are_labeled([load], name, finished) } by {
    holds_its_pieces(before.standing, load)
  }

  prove are_labeled(before.standing, name, finished)
}

fn label_all(area: Name, take loads: List<Load>, edit finished: List<Labeled>) {
  claim every entry in finished {
    (old finished).has(entry) or (entry.area == area and (old loads).has(entry.load))
  }

  claim every entry in old finished { finished.has(entry) }
  claim every piece: Piece {
    packed(finished, piece) == packed(old finished, piece) + copies(old loads, piece)
      and if copies(old loads, piece) > 0 { has_piece(finished, area, piece) }
  }

  claim every tray: Name {
    packed_in(finished, tray) == packed_in(old finished, tray) + users(old loads, tray)
      and if users(old loads, tray) > 0 { has_tray(finished, area, tray) }
  }

  for load in take loads { finished.push(Labeled { area, load }) }
}

fn send_all(
  tariff: Tariff,
  area: Str,
  take groups: List<Load>,
  edit stations: Stations,
  letters: ProofOnly<[Letter]>,
) {
  proved require are_valid(stations, tariff, letters)
  proved require every group in groups { is_load_for(group, area, tariff, letters) }
  claim are_valid(stations, tariff, letters)
    and have_gained(stations, old stations, area, old groups)
  claim never panics

  for done, group in take groups {
    invariant are_valid(stations, tariff, letters)
      and have_gained(stations, old stations, area, (old groups)[..done])

    send(tariff, area, group, may_stand: false, stations: edit stations, letters: letters)
  }
}

// Leaves a load at an area's station, where it waits unless it may stand and meets the minimum.
fn send(
  tariff: Tariff,
  area: Str,
  take load: Load,
  may_stand: Bool,
  edit stations: Stations,
  letters: ProofOnly<[Letter]>,
) {
  proved require are_valid(stations, tariff, letters) and is_load_for(load, area, tariff, letters)
  claim are_valid(stations, tariff, letters)
  claim have_gained(stations, old stations, area, [old load])
  claim if may_stand
      and tariff.level_of(area) is some(level)
      and (old load).pieces.size >= level.minimum {
    standing_at(stations, area) == standing_at(old stations, area) + [old load]
  }

  claim never panics

  minimum = tariff.level_of(area)?.minimum else panic("the area is in the tariff")
  if not stations.has(area) {
    stations[area] = Station { minimum, capacity: tariff.capacity }
  }

  prove have_gained(stations, old stations, area, [])
  edit station = stations[area]
  if may_stand and load.size() >= minimum {
    station.standing.push(load)
  } else {
    station.waiting.push(load)
  }
}

// A piece's position is its letter's place in `letters`, which has all the trays' letters in order.
fn sort_out(tariff: Tariff, edited: [Tray], letters: [Letter]) -> Stations {
  proved require letters == edited.flat_map(tray => tray.letters)
  proved require every tray in edited { can_be_repacked(tariff, tray) }
  claim is_sorted_out(result, edited, tariff, letters)
  claim never panics
  claim terminates

  var stations: Stations = Map(), first_position = 0
  for done, tray in edited {
    invariant first_position == letter_count(edited[..done])
    invariant is_sorted_out(stations, edited[..done], tariff, letters)

    proof lies_at(edited, done)
    spec before = stations
    sort_tray(tariff, tray, first_position, edit stations, letters)
    prove every at in 0..done {
      if is_sound(tariff, edited[at]) {
        is_standing(stations, edited[at], letter_count(edited[..at]))
      }
    } by {
      still_standing(stations, before, edited[at], letter_count(edited[..at]))
    }

    first_position += tray.letters.size
  }

  stations
}

// Takes out the letters that the tray doesn't serve or can't hold. Each of those waits at its own
// narrowest area. If the tray is left too small, it waits at the area on its label.
fn sort_tray(tariff: Tariff, tray: Tray, first: Int, edit stations: Stations, letters: [Letter]) {
  proved require are_valid(stations, tariff, letters) and can_be_repacked(tariff, tray)
  proved require starts_at(tray.letters, first, letters)
  claim are_valid(stations, tariff, letters) and keeps_standing(stations, old stations)
  claim every piece: Piece {
    held(stations, piece) == held(old stations, piece) + share(tray.letters, first, piece)
  }

  claim every id: Name {
    held_in(stations, id) == held_in(old stations, id) + if id == tray.id { 1 } else { 0 }
  }

  claim if is_sound(tariff, tray) { is_standing(stations, tray, first) }
  claim never panics
  claim terminates

  (served, unserved) = pieces_of(tariff, tray, first, proof_only(letters))
  var load = Load(tray.id, tariff.capacity)
  strays = unserved + load.pack(served)
  prove every piece: Piece {
    load.pieces.count_of(piece) + strays.count_of(piece) == share(tray.letters, first, piece)
  }

  prove if is_sound(tariff, tray) { strays.is_empty() and load.pieces.size == tray.letters.size }
  send(
    tariff,
    tray.area,
    load,
    may_stand: true,
    stations: edit stations,
    letters: proof_only(letters),
  )
  prove if is_sound(tariff, tray) { is_standing(stations, tray, first) }
  send_strays(tariff, strays, edit stations, letters)
}

// Returns the pieces that the tray serves, and those that it doesn't.
fn pieces_of(
  tariff: Tariff,
  tray: Tray,
  first: Int,
  letters: ProofOnly<[Letter]>,
) -> (List<Piece>, List<Piece>) {
  proved require starts_at(tray.letters, first, letters) and letters.size <= Int.max_value()
  claim every piece: Piece {
    result.0.count_of(piece) + result.1.count_of(piece) == share(tray.letters, first, piece)
  }

  claim every piece in result.0 { is_served(piece, tray.area, tariff, letters) }
  claim if is_sound(tariff, tray) {
    result.1.is_empty()
      and result.0.size == tray.letters.size
      and weight_of(result.0) <= tariff.capacity.weight.units
  }

  claim never panics

  var served = List<Piece>(), unserved = List<Piece>()
  for at, letter in tray.letters {
    invariant if is_sound(tariff, tray) {
      unserved.is_empty()
        and served.size == at
        and weight_of(served) == tray.letters[..at].sum(other => other.weight.units)
    }

    next = Piece { position: first + at, weight: letter.weight }
    if tariff.hierarchy.serves(tray.area, letter.postal_code) {
      served.push(next)
    } else {
      unserved.push(next)
    }
  }

  (served, unserved)
}

fn send_strays(tariff: Tariff, strays: [Piece], edit stations: Stations, letters: [Letter]) {
  proved require are_valid(stations, tariff, letters)
  proved require every piece in strays {
    letters.get(piece.position) is some(letter)
      and letter.weight == piece.weight
      and can_be_mailed(tariff, letter)
  }

  claim are_valid(stations, tariff, letters) and have_gained_loose(stations, old stations, strays)
  claim never panics

  for done, piece in strays {
    invariant are_valid(stations, tariff, letters)
      and have_gained_loose(stations, old stations, strays[..done])

    code = letters[piece.position].postal_code
    area = tariff.hierarchy.narrowest_for(code) else panic("every address was checked")
    var single = Load(none, tariff.capacity)
    single.add(piece)
    prove tariff.hierarchy.serves(area, code)
    send(
      tariff,
      area,
      single,
      may_stand: false,
      stations: edit stations,
      letters: proof_only(letters),
    )
  }
}

fn put_in_order(edit finished: List<Labeled>, edited: [Tray]) {
  proved require uses_each_once(finished, edited)
  claim is_permutation(finished, old finished)
  claim never panics

  var places = Map<Text, Int>()
  for at, tray in edited { places[tray.id] = at }
  prove every tray in edited { places.has(tray.id) }
  finished.sort_by_int(entry => if entry.load.tray is some(id) { places[id] } else { edited.size })
}

// Each load keeps its tray, or else gets a new one.
fn tray_ids(finished: [Labeled], edited: [Tray]) -> List<Name> {
  proved require uses_each_once(finished, edited)
  claim result.size == finished.size and result.all_distinct(id => id)
  claim every at, entry in finished {
    if entry.load.tray is some(id) { result[at] == id }
  }

  claim never panics

  new_ids = new_tray_ids(edited, finished.count(entry => entry.load.tray is none))
  var ids = List<Name>(), used = 0
  for done, next in finished {
    invariant ids.size == done and ids.all_distinct(id => id)
    invariant used == finished[..done].count(entry => entry.load.tray is none)
    invariant every at, id in ids {
      if finished[at].load.tray is some(own) { id == own } else { new_ids[..used].has(id) }
    }

    if next.load.tray is some(id) {
      ids.push(id)
    } else {
      ids.push(new_ids[used])
      used += 1
    }
  }

  ids
}

fn new_tray_ids(edited: [Tray], count: Size) -> List<Name> {
  claim result.size == count and result.all_distinct(id => id)
  claim every tray in edited { not result.has(tray.id) }
  claim never panics
  claim terminates

  var to_skip = Set.of(edited.map(tray => Text(tray.id))), ids = List<Name>(), number = 0
  while ids.size < count {
    invariant ids.all_distinct(id => id) and every id in ids { number_in(id) <= number }
    invariant every tray in edited {
      not ids.has(tray.id) and (to_skip.has(tray.id) or number_in(tray.id) <= number)
    }

    decreases count - ids.size + to_skip.size

    number += 1
    next = numbered(number)
    if to_skip.has(next) { _ = to_skip.swap_remove(next) } else { ids.push(next) }
  }

  ids
}

fn numbered(number: Count) -> Name {
  claim number_in(result) == number
  claim never panics

  "new-{number}"
}

fn as_trays(finished: [Labeled], ids: [Name], letters: [Letter]) -> List<Tray> {
  proved require ids.size == finished.size
  proved require every entry in finished {
    every piece in entry.load.pieces { 0 <= piece.position < letters.size }
  }

  claim are_trays_of(result, finished, letters) and result.map(tray => tray.id) == ids
  claim never panics

  var trays = List<Tray>()
  for at, entry in finished {
    trays.push(Tray { id: ids[at], area: entry.area, letters: letters_of(entry.load, letters) })
  }

  trays
}

fn letters_of(load: Load, letters: [Letter]) -> List<Letter> {
  proved require every piece in load.pieces { 0 <= piece.position < letters.size }
  claim stand_for(load.pieces, result, letters)
  claim never panics

  positions = load.positions()
  proof permutation_map(positions, load.pieces.map(piece => piece.position), at => letters.get(at))
  found = positions.map(at => letters[at])
  prove found.map(letter => some(letter)) == positions.map(at => letters.get(at))
  found
}
