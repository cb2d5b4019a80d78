// Why each stage of `amend` gets what it needs from the one before.
part of amendment

import ../areas { Name }
import ../changes { NetChange, is_edited, is_editing, is_withdrawn, pages_added, sums_up }
import ../following { are_for_letters, labels_in_turn, labels_stay, letters_in_turn }
import ../instructions { are_all_in, make_changes, pack }
import ../mailing {
  Letter, are_listed_once, counts_every_letter, distinct_ids_are_listed_once, holds,
}
import ../repack { can_be_repacked }
import ../statement { total_fits, total_postage }

spec fn times_listed(letters: [Letter], id: Str) -> Int { letters.count(letter => letter.id == id) }

proof fn edits_add_no_id(
  tariff: Tariff,
  trays: [Tray],
  changes: [Change],
  edited: [Tray],
  id: Str,
) {
  require is_editing(tariff, trays, changes, edited)
  claim times_listed(edited.flat_map(tray => tray.letters), id)
    <= times_listed(trays.flat_map(tray => tray.letters), id)

  if trays.size == 0 { return }
  last = trays.size - 1
  edits_add_no_id(tariff, trays[..last], changes, edited[..last], id)
  kept = trays[last].letters.filter(letter => not is_withdrawn(changes, letter.id))
  prove times_listed(edited[last].letters, id)
    == times_listed(kept, id)
    <= times_listed(trays[last].letters, id)
}

proof fn distinct_by_count(letters: [Letter]) {
  claim letters.all_distinct(letter => letter.id)
    == every id: Text { times_listed(letters, id) <= 1 }

  prove every later, letter in letters {
    every earlier in 0..later {
      if letters[earlier].id == letter.id { times_listed(letters, letter.id) > 1 }
    }
  }
}

proof fn edits_can_be_repacked(tariff: Tariff, trays: [Tray], changes: [Change], edited: [Tray]) {
  require is_mailable(tariff, trays),
    can_be_made(tariff, trays, changes),
    is_editing(tariff, trays, changes, edited)
  claim every tray in edited { can_be_repacked(tariff, tray) }
  claim edited.all_distinct(tray => tray.id)
  claim edited.flat_map(tray => tray.letters).all_distinct(letter => letter.id)

  distinct_by_count(trays.flat_map(tray => tray.letters))
  prove every id: Text { times_listed(edited.flat_map(tray => tray.letters), id) <= 1 } by {
    edits_add_no_id(tariff, trays, changes, edited, id)
  }
}

proof fn both_totals_fit(
  tariff: Tariff,
  trays: [Tray],
  changes: [Change],
  edited: [Tray],
  repacked: [Tray],
) {
  require is_editing(tariff, trays, changes, edited)
  require is_permutation(
    repacked.flat_map(tray => tray.letters),
    edited.flat_map(tray => tray.letters),
  )
  claim letter_count(repacked) <= letter_count(trays)
  claim if can_total(tariff, letter_count(trays)) {
    max(total_postage(tariff, trays), total_postage(tariff, repacked)) <= Int.max_value()
  }

  // Changes never add a letter, so the bound on the paid trays covers the repacked ones.
  prove letter_count(edited) <= letter_count(trays)

  counts_every_letter(edited)
  total_fits(tariff, trays, letter_count(trays))
}

proof fn ready_for_instructions(
  tariff: Tariff,
  trays: [Tray],
  changes: [Change],
  edited: [Tray],
  repacked: [Tray],
) {
  require is_mailable(tariff, trays), can_be_made(tariff, trays, changes)
  require is_editing(tariff, trays, changes, edited), is_repacking(tariff, trays, edited, repacked)
  claim are_listed_once(trays), are_listed_once(edited), are_listed_once(repacked)
  claim edited.all_distinct(tray => tray.id), are_all_in(edited, repacked)
  claim every tray in trays {
    every letter in tray.letters {
      is_withdrawn(changes, letter.id) or pages_added(changes, letter.id) <= Int.max_value()
    }
  }

  edits_can_be_repacked(tariff, trays, changes, edited)
  distinct_ids_are_listed_once(trays)
  permutation_has_same_items(
    repacked.flat_map(tray => tray.letters),
    edited.flat_map(tray => tray.letters),
  )
}

proof fn holds_the_rest(tariff: Tariff, changes: [Change], before: Tray, after: Tray, id: Name) {
  require is_edited(tariff, changes, before, after)
  claim holds(after, id) == (holds(before, id) and not is_withdrawn(changes, id))
}

proof fn one_after_the_other(
  changing: [Instruction],
  packing: [Instruction],
  net: Map<Text, NetChange>,
  tariff: Tariff,
  trays: [Tray],
  changes: [Change],
  edited: [Tray],
  repacked: [Tray],
) {
  require is_editing(tariff, trays, changes, edited), sums_up(net, changes)
  require are_for_letters(changing), make_changes(changing, trays, net)
  require labels_follow(packing, edited, repacked), pack(packing, edited, repacked)
  claim labels_follow(changing + packing, trays, repacked) by {
    labels_stay(changing)
    labels_in_turn(changing, packing)
  }

  claim letters_follow(changing + packing, changes, trays, repacked)

  letters_in_turn(changing, packing)
  prove every at, tray in edited {
    every id: Name {
      holds(tray, id) == (holds(trays[at], id) and not is_withdrawn(changes, id))
    }
  } by {
    holds_the_rest(tariff, changes, trays[at], tray, id)
  }
}
