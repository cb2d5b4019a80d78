// The last stage of a repacking, which turns the finished loads back into trays.
part of repack

fn put_in_order(edit finished: List<Labeled>, edited: [Tray]) {
  proved require uses_each_once(finished, edited)
  claim is_permutation(finished, old finished)
  claim never panics

  var places = Map<Text, Int>()
  for at, tray in edited { places[tray.id] = at }
  prove every tray in edited { places.has(tray.id) }
  finished.sort_by_int(entry => if entry.load.tray is some(id) { places[id] } else { edited.size })
}

// Each load keeps its tray, or else gets a new one.
fn tray_ids(finished: [Labeled], edited: [Tray]) -> List<Name> {
  proved require uses_each_once(finished, edited)
  claim result.size == finished.size and result.all_distinct(id => id)
  claim every at, entry in finished {
    if entry.load.tray is some(id) { result[at] == id }
  }

  claim never panics

  new_ids = new_tray_ids(edited, finished.count(entry => entry.load.tray is none))
  var ids = List<Name>(), used = 0
  for done, next in finished {
    invariant ids.size == done and ids.all_distinct(id => id)
    invariant used == finished[..done].count(entry => entry.load.tray is none)
    invariant every at, id in ids {
      if finished[at].load.tray is some(own) { id == own } else { new_ids[..used].has(id) }
    }

    if next.load.tray is some(id) {
      ids.push(id)
    } else {
      ids.push(new_ids[used])
      used += 1
    }
  }

  ids
}

fn new_tray_ids(edited: [Tray], count: Size) -> List<Name> {
  claim result.size == count and result.all_distinct(id => id)
  claim every tray in edited { not result.has(tray.id) }
  claim never panics
  claim terminates

  var to_skip = Set.of(edited.map(tray => Text(tray.id))), ids = List<Name>(), number = 0
  while ids.size < count {
    invariant ids.all_distinct(id => id) and every id in ids { number_in(id) <= number }
    invariant every tray in edited {
      not ids.has(tray.id) and (to_skip.has(tray.id) or number_in(tray.id) <= number)
    }

    decreases count - ids.size + to_skip.size

    number += 1
    next = numbered(number)
    if to_skip.has(next) { _ = to_skip.swap_remove(next) } else { ids.push(next) }
  }

  ids
}

fn numbered(number: Count) -> Name {
  claim number_in(result) == number
  claim never panics

  "new-{number}"
}

fn as_trays(finished: [Labeled], ids: [Name], letters: [Letter]) -> List<Tray> {
  proved require ids.size == finished.size
  proved require every entry in finished {
    every piece in entry.load.pieces { 0 <= piece.position < letters.size }
  }

  claim are_trays_of(result, finished, letters) and result.map(tray => tray.id) == ids
  claim never panics

  var trays = List<Tray>()
  for at, entry in finished {
    trays.push(Tray { id: ids[at], area: entry.area, letters: letters_of(entry.load, letters) })
  }

  trays
}

fn letters_of(load: Load, letters: [Letter]) -> List<Letter> {
  proved require every piece in load.pieces { 0 <= piece.position < letters.size }
  claim stand_for(load.pieces, result, letters)
  claim never panics

  positions = load.positions()
  proof permutation_map(positions, load.pieces.map(piece => piece.position), at => letters.get(at))
  found = positions.map(at => letters[at])
  prove found.map(letter => some(letter)) == positions.map(at => letters.get(at))
  found
}
