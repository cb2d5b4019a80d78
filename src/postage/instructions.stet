// Tells staff how to get from the trays that they have to the repacked ones.
part proofs/instructions

import ./areas { Name }
import ./changes { NetChange }
import ./following {
  Label, are_for_letters, label_after, label_in, labels_follow, labels_in_turn, labels_stay,
  next_label,
}
import ./mailing { Tray }

// Instructions come in the order of these cases, apart from the first three, which are together so
// that each tray is searched once. Two full trays may swap letters, so the letters of every `move`
// should be taken out before any are put in.
pub type Instruction =
  | withdraw(tray: Name, letter: Name)
  | readdress(tray: Name, letter: Name, postal_code: Name)
  | add_pages(tray: Name, letter: Name, pages: Int)
  | start_tray(tray: Name, area: Name)
  | move(from: Name, to: Name, letters: List<Name>)
  | move_rest(from: Name, to: Name, count: Int)  // Every letter that's still in the tray.
  | relabel(tray: Name, old_area: Name, new_area: Name)
  | retire(tray: Name)  // The tray is empty, and leaves the mailing.

internal fn change_instructions(trays: [Tray], net: Map<Text, NetChange>) -> List<Instruction> {
  claim are_for_letters(result)

  var steps = List<Instruction>()
  for tray in trays {
    for letter in tray.letters {
      change = net.get(letter.id) else continue
      if change.is_withdrawn {
        steps.push(:withdraw(tray.id, letter.id))
        continue
      }

      // Even with the same postal code, the street may be new.
      if change.postal_code is some(code) { steps.push(:readdress(tray.id, letter.id, code)) }
      if change.pages > 0 {
        steps.push(:add_pages(tray.id, letter.id, Int(change.pages)))
      }
    }
  }

  steps
}

// Only compares the two lists, so a letter that the repacking moved twice is handled once.
internal fn packing_instructions(edited: [Tray], repacked: [Tray]) -> List<Instruction> {
  proved require edited.all_distinct(tray => tray.id) and repacked.all_distinct(tray => tray.id)
  claim labels_follow(result, edited, repacked)

  old_labels = labels_of(edited)
  new_labels = labels_of(repacked)
  starting = tray_steps(:start, old_labels, new_labels)
  moving = moves(edited, repacked, new_labels)
  relabeling = tray_steps(:relabel, old_labels, new_labels)
  retiring = tray_steps(:retire, old_labels, new_labels)
  proof {
    labels_stay(moving)
    labels_in_turn(starting, moving)
    labels_in_turn(starting + moving, relabeling)
    labels_in_turn(starting + moving + relabeling, retiring)
  }

  starting + moving + relabeling + retiring
}

// The area on each tray, by the tray's id.
type Labels = Map<Name, Name>

fn labels_of(trays: [Tray]) -> Labels {
  proved require trays.all_distinct(tray => tray.id)
  claim every id: Name {
    label_in(trays, id)
      == if result.get(id) is some(area) { Label.labeled(area) } else { Label.unused }
  }

  claim every tray in trays { result.has(tray.id) }

  Map.of(trays, tray => (tray.id, tray.area))
}

type Stage = start | relabel | retire

// Returns what has to be done to the tray itself at this stage, if anything.
fn tray_step(stage: Stage, id: Name, old_labels: Labels, new_labels: Labels) -> Instruction? {
  match (stage, old_labels.get(id), new_labels.get(id)) {
    (:start, none, some(area)) => :start_tray(id, area)
    (:relabel, some(was), some(area)) if was != area => :relabel(id, was, area)
    (:retire, some(_), none) => :retire(id)
    else => none
  }
}

fn tray_steps(stage: Stage, old_labels: Labels, new_labels: Labels) -> List<Instruction> {
  claim every id: Name {
    does_only(result, tray_step(stage, id, old_labels, new_labels), id)
  }

  trays = if stage is :retire { old_labels } else { new_labels }
  var steps = List<Instruction>()
  for tray, _ in trays {
    invariant every id: Name {
      does_only(
        steps,
        if _rest.has(id) { none } else { tray_step(stage, id, old_labels, new_labels) },
        id,
      )
    }

    if tray_step(stage, tray, old_labels, new_labels) is some(step) { steps.push(step) }
  }

  steps
}

fn moves(edited: [Tray], repacked: [Tray], new_labels: Map<Name, Name>) -> List<Instruction> {
  claim are_for_letters(result)

  var holders = Map<Text, Int>()
  for at, tray in repacked {
    for letter in tray.letters { holders[letter.id] = at }
  }

  var picks = List<Instruction>(), rests = List<Instruction>()
  for tray in edited {
    var leaving = Map<Name, List<Name>>()
    for letter in tray.letters {
      to = repacked[holders[letter.id]].id
      if to != tray.id { leaving.get_or_insert(to, []).push(letter.id) }
    }

    // When a tray is emptied, its largest share can be tipped out without being picked.
    var shares = leaving.entry_list().sorted_by(share => share.value.size)
    if not new_labels.has(tray.id) and shares.pop() is some(largest) {
      rests.push(:move_rest(tray.id, largest.key, largest.value.size))
    }

    for share in shares { picks.push(:move(tray.id, share.key, share.value)) }
  }

  picks + rests
}
