// What each group of instructions does, and why they add up to the whole amendment.
part of instructions

import ../changes { is_edited, sums_up }
import ../following {
  Handling, Label, are_for_letters, handling_after, label_after, label_in, labels_in_turn,
  labels_stay, letter_stays, letters_in_turn, moved, next_label,
}

// To this tray, the steps do what the one step does, or nothing if there's none.
spec fn does_only(steps: [Instruction], step: Instruction?, id: Name) -> Bool {
  every label: Label {
    label_after(steps, id, label)
      == if step is some(own) { next_label(own, id, label) } else { label }
  }
}

spec fn ignore(steps: [Instruction], id: Name) -> Bool {
  every was: Handling { handling_after(steps, id, was) == was }
}

spec fn touch_only(steps: [Instruction], trays: [Tray]) -> Bool {
  every id: Name {
    ignore(steps, id) or any tray in trays { holds(tray, id) }
  }
}

spec fn have_few_pages(trays: [Tray], net: Map<Text, NetChange>) -> Bool {
  every tray in trays {
    every letter in tray.letters {
      if net.get(letter.id) is some(change) {
        change.is_withdrawn or 0 <= change.pages <= Int.max_value()
      }
    }
  }
}

spec fn changed(tray: Name, change: NetChange) -> Handling {
  if change.is_withdrawn { return Handling { tray: none } }
  Handling { tray, new_address: change.postal_code, extra_pages: change.pages }
}

spec fn change_all(
  steps: [Instruction],
  tray: Name,
  letters: [Letter],
  net: Map<Text, NetChange>,
) -> Bool {
  every letter in letters {
    handling_after(steps, letter.id, Handling { tray })
      == changed(tray, net.get(letter.id) else NetChange {})
  }
}

spec fn change_only(
  steps: [Instruction],
  tray: Name,
  letters: [Letter],
  net: Map<Text, NetChange>,
) -> Bool {
  change_all(steps, tray, letters, net) and every id: Name {
    ignore(steps, id) or any letter in letters { letter.id == id }
  }
}

spec fn make_changes(steps: [Instruction], trays: [Tray], net: Map<Text, NetChange>) -> Bool {
  every tray in trays { change_all(steps, tray.id, tray.letters, net) }
}

spec fn are_all_in(edited: [Tray], repacked: [Tray]) -> Bool {
  every before in edited {
    every letter in before.letters {
      any tray in repacked { holds(tray, letter.id) }
    }
  }
}

// The letter has only been moved, to the tray that should have it.
spec fn has_arrived(now: Handling, was: Handling, id: Name, repacked: [Tray]) -> Bool {
  now == moved(was, now.tray) and any tray in repacked { now.tray == tray.id and holds(tray, id) }
}

// The steps take each remaining letter to its tray, and do nothing to a withdrawn one.
spec fn pack(steps: [Instruction], edited: [Tray], repacked: [Tray]) -> Bool {
  every id: Name {
    every was: Handling {
      packs_one(handling_after(steps, id, was), was, id, edited, repacked)
    }
  }
}

spec fn packs_one(
  now: Handling,
  was: Handling,
  id: Name,
  edited: [Tray],
  repacked: [Tray],
) -> Bool {
  if was.tray is none {
    now == was or any tray in edited { holds(tray, id) }
  } else {
    every tray in edited {
      if was.tray == tray.id and holds(tray, id) { has_arrived(now, was, id, repacked) }
    }
  }
}

// A letter that `picks` doesn't deliver is left for `rests`, which only empties retired trays.
spec fn are_moves(
  picks: [Instruction],
  rests: [Instruction],
  trays: [Tray],
  repacked: [Tray],
) -> Bool {
  are_for_letters(picks)
    and are_for_letters(rests)
    and touch_only(picks, trays)
    and empty_only(rests, trays, repacked)
    and every tray in trays { deliver(picks, rests, tray, repacked) }
}

spec fn empty_only(rests: [Instruction], trays: [Tray], repacked: [Tray]) -> Bool {
  every id: Name {
    every was: Handling {
      handling_after(rests, id, was) == was
        or ((any tray in trays { was.tray == tray.id })
          and every kept in repacked { was.tray != kept.id })
    }
  }
}

spec fn deliver(picks: [Instruction], rests: [Instruction], tray: Tray, repacked: [Tray]) -> Bool {
  every letter in tray.letters {
    every was: Handling {
      picked = handling_after(picks, letter.id, was)
      was.tray != tray.id
        or has_arrived(picked, was, letter.id, repacked)
        or (picked == was
          and has_arrived(handling_after(rests, letter.id, was), was, letter.id, repacked))
    }
  }
}

spec fn destination(repacked: [Tray], places: Map<Str, Place>, id: Name) -> Name? {
  repacked.get((try places.get(id)).tray)?.id
}

spec fn are_bound_for(
  ids: [Name],
  to: Name,
  letters: [Letter],
  repacked: [Tray],
  places: Map<Str, Place>,
) -> Bool {
  every id in ids {
    destination(repacked, places, id) == to and any letter in letters { letter.id == id }
  }
}

spec fn are_shares(
  shares: [Share],
  from: Name,
  letters: [Letter],
  repacked: [Tray],
  places: Map<Str, Place>,
) -> Bool {
  shares.all_distinct(share => share.key)
    and (every share in shares {
      are_bound_for(share.value, share.key, letters, repacked, places)
    })
    and every letter in letters {
      destination(repacked, places, letter.id) == from
        or any share in shares { share.value.has(letter.id) }
    }
}

spec fn are_apart(shares: [Share]) -> Bool {
  every later, share in shares {
    every earlier in 0..later {
      every id in share.value { not shares[earlier].value.has(id) }
    }
  }
}

spec fn pick_only(steps: [Instruction], from: Name, shares: [Share]) -> Bool {
  (every id: Name {
    ignore(steps, id) or any share in shares { share.value.has(id) }
  })
    and every share in shares {
      every id in share.value {
        every was: Handling {
          if was.tray == from { handling_after(steps, id, was) == moved(was, share.key) }
        }
      }
    }
}

proof fn more_moves(
  picks: [Instruction],
  rests: [Instruction],
  own_picks: [Instruction],
  own_rests: [Instruction],
  edited: [Tray],
  done: Int,
  repacked: [Tray],
) {
  require 0 <= done < edited.size, are_listed_once(edited), edited.all_distinct(tray => tray.id)
  require are_moves(picks, rests, edited[..done], repacked),
    are_moves(own_picks, own_rests, [edited[done]], repacked)
  claim are_moves(picks + own_picks, rests + own_rests, edited[..done + 1], repacked)

  letters_in_turn(picks, own_picks)
  letters_in_turn(rests, own_rests)
  prove deliver(picks + own_picks, rests + own_rests, edited[done], repacked)
}

proof fn only_moves_matter(
  starting: [Instruction],
  moving: [Instruction],
  relabeling: [Instruction],
  retiring: [Instruction],
  edited: [Tray],
  repacked: [Tray],
) {
  require pack(moving, edited, repacked)
  require every step in starting + relabeling { step is :start_tray(_, _) | :relabel(_, _, _) }
  require every step in retiring {
    step is :start_tray(_, _) | :relabel(_, _, _)
      or (step is :retire(id) and every kept in repacked { kept.id != id })
  }

  claim pack(starting + moving + relabeling + retiring, edited, repacked)

  letters_in_turn(starting, moving)
  letters_in_turn(starting + moving, relabeling)
  letters_in_turn(starting + moving + relabeling, retiring)
  prove every id: Name {
    every was: Handling {
      packs_one(
        handling_after(starting + moving + relabeling + retiring, id, was),
        was,
        id,
        edited,
        repacked,
      )
    }
  } by {
    now = handling_after(moving, id, was)
    letter_stays(starting, id, was)
    letter_stays(relabeling, id, now)
    if now.tray is none or has_arrived(now, was, id, repacked) { letter_stays(retiring, id, now) }
  }
}

proof fn holds_the_rest(tariff: Tariff, changes: [Change], before: Tray, after: Tray, id: Name) {
  require is_edited(tariff, changes, before, after)
  claim holds(after, id) == (holds(before, id) and not is_withdrawn(changes, id))
}

proof fn one_after_the_other(
  changing: [Instruction],
  packing: [Instruction],
  net: Map<Text, NetChange>,
  tariff: Tariff,
  trays: [Tray],
  changes: [Change],
  edited: [Tray],
  repacked: [Tray],
) {
  require is_editing(tariff, trays, changes, edited), sums_up(net, changes)
  require are_for_letters(changing), make_changes(changing, trays, net)
  require labels_follow(packing, edited, repacked), pack(packing, edited, repacked)
  claim labels_follow(changing + packing, trays, repacked) by {
    labels_stay(changing)
    labels_in_turn(changing, packing)
  }

  claim letters_follow(changing + packing, changes, trays, repacked)

  letters_in_turn(changing, packing)
  prove every at, tray in edited {
    every id: Name {
      holds(tray, id) == (holds(trays[at], id) and not is_withdrawn(changes, id))
    }
  } by {
    holds_the_rest(tariff, changes, trays[at], tray, id)
  }
}
