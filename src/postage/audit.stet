// Checks a repacking as the program runs. `repack` is proved to pass this, but `stet build` and
// `stet test` don't check proofs, and the repacking is a heuristic that's likely to be changed.
import ./amendment { is_repacking, keeps_labels, keeps_rates }
import ./mailing {
  Letter, Place, Tray, are_listed_once, are_places, check_trays, distinct_ids_are_listed_once,
  is_under_label, letters_in, places_in,
}
import ./tariff { Tariff }

internal fn passes_audit(
  tariff: Tariff,
  original: [Tray],
  edited: [Tray],
  repacked: [Tray],
) -> Bool {
  claim result == is_repacking(tariff, original, edited, repacked)
  claim never panics

  check_trays(tariff, repacked) catch _ { return false }
  proof distinct_ids_are_listed_once(repacked)
  has_same_letters(edited, repacked)
    and has_kept_labels(original, edited, repacked)
    and has_kept_rates(original, edited, repacked)
}

fn has_same_letters(edited: [Tray], repacked: [Tray]) -> Bool {
  proved require repacked.flat_map(tray => tray.letters).all_distinct(letter => letter.id)
  claim result == is_permutation(
    repacked.flat_map(tray => tray.letters),
    edited.flat_map(tray => tray.letters),
  )

  var expected = letters_in(edited), found = letters_in(repacked)
  expected.sort_by(letter => letter.id[..])
  found.sort_by(letter => letter.id[..])
  found == expected
}

fn has_kept_labels(original: [Tray], edited: [Tray], repacked: [Tray]) -> Bool {
  claim result == keeps_labels(original, edited, repacked)

  labels = Set.of(repacked.map(tray => (tray.id, tray.area)))
  for at, tray in original {
    if edited.get(at) == tray and not labels.has((tray.id, tray.area)) { return false }
  }

  true
}

fn has_kept_rates(original: [Tray], edited: [Tray], repacked: [Tray]) -> Bool {
  proved require are_listed_once(repacked)
  claim result == keeps_rates(original, edited, repacked)

  places = places_in(repacked)
  for at, before in original {
    if edited.get(at) != before { continue }
    if not before.letters.all(letter => is_found(repacked, places, before.area, letter)) {
      return false
    }
  }

  true
}

fn is_found(trays: [Tray], places: Map<Str, Place>, area: Str, letter: Letter) -> Bool {
  proved require are_places(places, trays)
  claim result == is_under_label(trays, area, letter)

  place = places.get(letter.id) else return false
  tray = trays.get(place.tray) else return false
  tray.area == area and tray.letters.get(place.letter) == letter
}
