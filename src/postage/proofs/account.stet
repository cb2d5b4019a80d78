// Why following each paid letter to its place reaches all of the amended postage, and why the
// account's lines fit.
part of account

import ../changes { is_editing, is_withdrawn }
import ../mailing { are_places, distinct_ids_are_listed_once, has_only_places }
import ../repricing { are_few_and_priced, end_postage, end_price, is_counted, postage_in }

// The paid letters, at their places, make up the amended postage.
spec fn reach_all(
  places: Map<Str, Place>,
  tariff: Tariff,
  trays: [Tray],
  repacked: [Tray],
) -> Bool {
  every only: Text? {
    trays.sum(tray => end_postage(tariff, tray, repacked, places, only))
      == postage_for(tariff, repacked, only)
  }
}

spec fn sum_by_id(trays: [Tray], f: fn(Text) -> Int) -> Int {
  trays.sum(tray => tray.letters.sum(letter => f(letter.id)))
}

proof fn sums_every_letter(trays: [Tray], f: fn(Text) -> Int) {
  claim sum_by_id(trays, f) == trays.flat_map(tray => tray.letters).sum(letter => f(letter.id))

  if trays.size > 0 { sums_every_letter(trays[..trays.size - 1], f) }
}

proof fn edits_keep_sum(
  tariff: Tariff,
  trays: [Tray],
  changes: [Change],
  edited: [Tray],
  f: fn(Text) -> Int,
) {
  require is_editing(tariff, trays, changes, edited)
  require every id: Text {
    if is_withdrawn(changes, id) { f(id) == 0 }
  }

  claim sum_by_id(trays, f) == sum_by_id(edited, f)

  if trays.size == 0 { return }
  last = trays.size - 1
  edits_keep_sum(tariff, trays[..last], changes, edited[..last], f)
  kept = trays[last].letters.filter(letter => not is_withdrawn(changes, letter.id))
  prove edited[last].letters.sum(letter => f(letter.id)) == kept.sum(letter => f(letter.id))
}

proof fn reaches_every_letter(
  tariff: Tariff,
  trays: [Tray],
  changes: [Change],
  edited: [Tray],
  repacked: [Tray],
  places: Map<Str, Place>,
  only: Text?,
) {
  require is_editing(tariff, trays, changes, edited)
  require is_permutation(
    repacked.flat_map(tray => tray.letters),
    edited.flat_map(tray => tray.letters),
  )
  require are_places(places, repacked), has_only_places(places, repacked)
  claim trays.sum(tray => end_postage(tariff, tray, repacked, places, only))
    == postage_for(tariff, repacked, only)

  prove every letter in edited.flat_map(tray => tray.letters) {
    not is_withdrawn(changes, letter.id)
  }

  prove every letter in repacked.flat_map(tray => tray.letters) {
    not is_withdrawn(changes, letter.id)
  }

  prove every id: Text {
    if is_withdrawn(changes, id) { not places.has(id) }
  }

  edits_keep_sum(
    tariff,
    trays,
    changes,
    edited,
    id => end_price(tariff, id, repacked, places, only),
  )
  sums_every_letter(edited, id => end_price(tariff, id, repacked, places, only))
  sums_every_letter(repacked, id => end_price(tariff, id, repacked, places, only))
  permutation_sum(
    repacked.flat_map(tray => tray.letters),
    edited.flat_map(tray => tray.letters),
    letter => end_price(tariff, letter.id, repacked, places, only),
  )
  prove every tray in repacked {
    end_postage(tariff, tray, repacked, places, only) == postage_in(tariff, tray, only)
  } by {
    prove every letter in tray.letters {
      end_price(tariff, letter.id, repacked, places, only)
        == if is_counted(letter.id, only) { price_in(tariff, tray, letter) } else { 0 }
    }
  }
}

proof fn line_fits(tariff: Tariff, rows: [Row], cause: Cause, letters: Int) {
  require are_few_and_priced(rows, tariff, letters)
  claim if can_total(tariff, letters) { amount_with(rows, cause).abs() <= Int.max_value() }

  if not can_total(tariff, letters) { return }
  dearest = Int.max_value() / max(letters, 1)
  prove every level in tariff.levels {
    every price in level.prices { price.units <= dearest }
  }

  prove every row in rows { -dearest <= row.amount().units <= dearest }
  prove amount_with(rows, cause) <= rows_with(rows, cause) * dearest
  prove amount_with(rows, cause) >= -rows_with(rows, cause) * dearest
}

proof fn causes_cover(rows: [Row]) {
  claim amount_for(rows, none)
    == amount_with(rows, :withdrawn)
      + amount_with(rows, :pages)
      + amount_with(rows, :address)
      + amount_with(rows, :repacking)
}
