// Repacks edited trays so that they meet the postal rules again. It works from the narrowest areas
// to the broadest, and passes whatever an area can't place on to its parent.
import ./areas { Name }
import ./load { Load, Piece }
import ./mailing { Tray, letters_in }
import ./station { Station }
import ./tariff { Tariff }

type Stations = Map<Text, Station>
data Labeled { area: Name, load: Load }

// Returns the trays that are still in use, in the same order, and then any new ones.
internal fn repack(tariff: Tariff, edited: [Tray]) -> List<Tray> {
  var stations = sort_out(tariff, edited), finished = List<Labeled>()
  for area in tariff.hierarchy.narrowest_first {
    var station = stations.swap_remove(area) else continue
    for group in take station.place_waiting() {
      parent = tariff.hierarchy.get(area)?.parent else panic("the broadest areas take any letter")
      station_for(edit stations, tariff, parent).waiting.push(group)
    }

    for load in take station.standing { finished.push(Labeled { area, load }) }
  }

  as_trays(edited, finished)
}

fn station_for(edit stations: Stations, tariff: Tariff, area: Str) -> edit Station {
  level = tariff.level_of(area) else panic("the area is in the tariff")
  stations.get_or_insert(area, Station { minimum: level.minimum, capacity: tariff.capacity })
}

// Takes out the letters that their trays don't serve or can't hold. Each of those waits at its own
// narrowest area, and each tray that's left too small waits at the area on its label.
fn sort_out(tariff: Tariff, edited: [Tray]) -> Stations {
  var stations: Stations = Map(), first_position = 0
  for tray in edited {
    var served = List<Piece>(), strays = List<Piece>()
    for at, letter in tray.letters {
      piece = Piece { position: first_position + at, weight: letter.weight }
      is_served = tariff.hierarchy.serves(tray.area, letter.postal_code)
      if is_served { served.push(piece) } else { strays.push(piece) }
    }

    var load = Load(tray.id, tariff.capacity)
    strays.append(load.pack(served))
    edit station = station_for(edit stations, tariff, tray.area)
    if load.size() >= station.minimum {
      station.standing.push(load)
    } else {
      station.waiting.push(load)
    }

    for piece in strays {
      code = tray.letters[piece.position - first_position].postal_code
      area = tariff.hierarchy.narrowest_for(code) else panic("every address was checked")
      var single = Load(none, tariff.capacity)
      single.add(piece)
      station_for(edit stations, tariff, area).waiting.push(single)
    }

    first_position += tray.letters.size
  }

  stations
}

fn as_trays(edited: [Tray], take finished: List<Labeled>) -> List<Tray> {
  var places = Map<Text, Int>()
  for at, tray in edited { places[tray.id] = at }
  finished.sort_by_int(entry => if entry.load.tray is some(id) { places[id] } else { edited.size })

  letters = letters_in(edited)
  var trays = List<Tray>(), last_number = 0
  for entry in finished {
    id = entry.load.tray else new_tray_id(places, edit last_number)
    trays.push(Tray {
      id,
      area: entry.area,
      letters: entry.load.positions().map(at => letters[at]),
    })
  }

  trays
}

fn new_tray_id(in_use: Map<Text, Int>, edit last_number: Int) -> Name {
  loop {
    last_number += 1
    id = "new-{last_number}"
    if not in_use.has(id) { return id }
  }
}
