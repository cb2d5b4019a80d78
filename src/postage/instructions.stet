// Tells staff how to get from the trays that they have to the repacked ones.
import ./areas { Name }
import ./changes { NetChange }
import ./mailing { Tray }

// Instructions come in the order of these cases, apart from the first three, which are together so
// that each tray is searched once. Two full trays may swap letters, so the letters of every `move`
// should be taken out before any are put in.
pub type Instruction =
  | withdraw(tray: Name, letter: Name)
  | readdress(tray: Name, letter: Name, postal_code: Name)
  | add_pages(tray: Name, letter: Name, pages: Int)
  | start_tray(tray: Name, area: Name)
  | move(from: Name, to: Name, letters: List<Name>)
  | move_rest(from: Name, to: Name, count: Int)  // Every letter that's still in the tray.
  | relabel(tray: Name, old_area: Name, new_area: Name)
  | retire(tray: Name)  // The tray is empty, and leaves the mailing.

internal fn change_instructions(trays: [Tray], net: Map<Text, NetChange>) -> List<Instruction> {
  var steps = List<Instruction>()
  for tray in trays {
    for letter in tray.letters {
      change = net.get(letter.id) else continue
      if change.is_withdrawn {
        steps.push(:withdraw(tray.id, letter.id))
        continue
      }

      // Even with the same postal code, the street may be new.
      if change.postal_code is some(code) { steps.push(:readdress(tray.id, letter.id, code)) }
      if change.pages > 0 {
        steps.push(:add_pages(tray.id, letter.id, Int(change.pages)))
      }
    }
  }

  steps
}

// Only compares the two lists, so a letter that the repacking moved twice is handled once.
internal fn packing_instructions(edited: [Tray], repacked: [Tray]) -> List<Instruction> {
  old_labels = Map.of(edited, tray => (tray.id, tray.area))
  new_labels = Map.of(repacked, tray => (tray.id, tray.area))
  var starts = List<Instruction>(), relabels = List<Instruction>()
  for tray in repacked {
    match old_labels.get(tray.id) {
      none => starts.push(:start_tray(tray.id, tray.area))
      some(area) => if area != tray.area { relabels.push(:relabel(tray.id, area, tray.area)) }
    }
  }

  var retirements = List<Instruction>()
  for tray in edited {
    if not new_labels.has(tray.id) { retirements.push(:retire(tray.id)) }
  }

  starts + moves(edited, repacked, new_labels) + relabels + retirements
}

fn moves(edited: [Tray], repacked: [Tray], new_labels: Map<Name, Name>) -> List<Instruction> {
  var holders = Map<Text, Int>()
  for at, tray in repacked {
    for letter in tray.letters { holders[letter.id] = at }
  }

  var picks = List<Instruction>(), rests = List<Instruction>()
  for tray in edited {
    var leaving = Map<Name, List<Name>>()
    for letter in tray.letters {
      to = repacked[holders[letter.id]].id
      if to != tray.id { leaving.get_or_insert(to, []).push(letter.id) }
    }

    // When a tray is emptied, its largest share can be tipped out without being picked.
    var shares = leaving.entry_list().sorted_by(share => share.value.size)
    if not new_labels.has(tray.id) and shares.pop() is some(largest) {
      rests.push(:move_rest(tray.id, largest.key, largest.value.size))
    }

    for share in shares { picks.push(:move(tray.id, share.key, share.value)) }
  }

  picks + rests
}
