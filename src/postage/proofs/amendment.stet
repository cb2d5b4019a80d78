// Why each stage of `amend` gets what it needs from the one before.
part of amendment

import ../changes { is_editing, is_withdrawn }
import ../instructions { can_be_compared }
import ../mailing { Letter, are_listed_once, counts_every_letter, distinct_ids_are_listed_once }
import ../repack { can_be_repacked }
import ../statement { total_fits, total_postage }

spec fn times_listed(letters: [Letter], id: Str) -> Int { letters.count(letter => letter.id == id) }

proof fn edits_add_no_id(
  tariff: Tariff,
  trays: [Tray],
  changes: [Change],
  edited: [Tray],
  id: Str,
) {
  require is_editing(tariff, trays, changes, edited)
  claim times_listed(edited.flat_map(tray => tray.letters), id)
    <= times_listed(trays.flat_map(tray => tray.letters), id)

  if trays.size == 0 { return }
  last = trays.size - 1
  edits_add_no_id(tariff, trays[..last], changes, edited[..last], id)
  kept = trays[last].letters.filter(letter => not is_withdrawn(changes, letter.id))
  prove times_listed(edited[last].letters, id)
    == times_listed(kept, id)
    <= times_listed(trays[last].letters, id)
}

proof fn distinct_by_count(letters: [Letter]) {
  claim letters.all_distinct(letter => letter.id)
    == every id: Text { times_listed(letters, id) <= 1 }

  prove every later, letter in letters {
    every earlier in 0..later {
      if letters[earlier].id == letter.id { times_listed(letters, letter.id) > 1 }
    }
  }
}

proof fn edits_can_be_repacked(tariff: Tariff, trays: [Tray], changes: [Change], edited: [Tray]) {
  require is_mailable(tariff, trays),
    can_be_made(tariff, trays, changes),
    is_editing(tariff, trays, changes, edited)
  claim every tray in edited { can_be_repacked(tariff, tray) }
  claim edited.all_distinct(tray => tray.id)
  claim edited.flat_map(tray => tray.letters).all_distinct(letter => letter.id)

  distinct_by_count(trays.flat_map(tray => tray.letters))
  prove every id: Text { times_listed(edited.flat_map(tray => tray.letters), id) <= 1 } by {
    edits_add_no_id(tariff, trays, changes, edited, id)
  }
}

proof fn both_totals_fit(
  tariff: Tariff,
  trays: [Tray],
  changes: [Change],
  edited: [Tray],
  repacked: [Tray],
) {
  require is_editing(tariff, trays, changes, edited)
  require is_permutation(
    repacked.flat_map(tray => tray.letters),
    edited.flat_map(tray => tray.letters),
  )
  claim letter_count(repacked) <= letter_count(trays)
  claim if can_total(tariff, letter_count(trays)) {
    max(total_postage(tariff, trays), total_postage(tariff, repacked)) <= Int.max_value()
  }

  // Changes never add a letter, so the bound on the paid trays covers the repacked ones.
  prove letter_count(edited) <= letter_count(trays)

  counts_every_letter(edited)
  total_fits(tariff, trays, letter_count(trays))
}

proof fn ready_for_instructions(
  tariff: Tariff,
  trays: [Tray],
  changes: [Change],
  edited: [Tray],
  repacked: [Tray],
) {
  require is_mailable(tariff, trays), can_be_made(tariff, trays, changes)
  require is_editing(tariff, trays, changes, edited), is_repacking(tariff, trays, edited, repacked)
  claim are_listed_once(trays), can_be_compared(edited, repacked)

  edits_can_be_repacked(tariff, trays, changes, edited)
  distinct_ids_are_listed_once(trays)
  permutation_has_same_items(
    repacked.flat_map(tray => tray.letters),
    edited.flat_map(tray => tray.letters),
  )
}
