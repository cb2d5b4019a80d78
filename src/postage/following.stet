// What it means to follow instructions, told for one tray or one letter at a time.
// Only claims use this.
import ./areas { Name }
import ./changes { Change, is_withdrawn, last_address, pages_added }
import ./instructions { Instruction }
import ./mailing { Tray, holds }

// A tray is `muddled` once a step has expected it to have some other label.
pub type Label = unused | labeled(Name) | muddled

pub spec fn label_in(trays: [Tray], id: Name) -> Label {
  if trays.first_where(tray => tray.id == id) is some(tray) { :labeled(tray.area) } else { :unused }
}

pub spec fn next_label(step: Instruction, id: Name, label: Label) -> Label {
  match step {
    :start_tray(tray, area) if tray == id => if label is :unused {
      :labeled(area)
    } else {
      :muddled
    }
    :relabel(tray, old_area, new_area) if tray == id => if label == :labeled(old_area) {
      :labeled(new_area)
    } else {
      :muddled
    }
    :retire(tray) if tray == id => if label is :labeled(_) { :unused } else { :muddled }
    else => label
  }
}

pub spec fn label_after(steps: [Instruction], id: Name, label: Label) -> Label {
  last = steps.last() else return label
  next_label(last, id, label_after(steps[..steps.size - 1], id, label))
}

// The steps leave just the trays of `after` in use, each with its label.
pub spec fn labels_follow(steps: [Instruction], before: [Tray], after: [Tray]) -> Bool {
  every id: Name {
    label_after(steps, id, label_in(before, id)) == label_in(after, id)
  }
}

// What has happened to a letter so far.
pub spec data Handling {
  tray: Name?,  // This is none once it's withdrawn.
  new_address: Name? = none,
  extra_pages: Int = 0,
  // A step looked for it in the wrong tray, or retired the tray it was in.
  is_astray: Bool = false,
}

pub spec fn moved(was: Handling, to: Name?) -> Handling { Handling { ..was, tray: to } }

pub spec fn next_handling(step: Instruction, id: Name, was: Handling) -> Handling {
  (expected_in, now) = match step {
    :withdraw(tray, letter) if letter == id => (tray, moved(was, none))
    :readdress(tray, letter, code) if letter == id => (tray, Handling { ..was, new_address: code })
    :add_pages(tray, letter, pages) if letter == id =>
      (tray, Handling { ..was, extra_pages: was.extra_pages + pages })
    :move(from, to, letters) if letters.has(id) => (from, moved(was, to))
    :move_rest(from, to, _) if was.tray == from => (from, moved(was, to))
    :retire(tray) if was.tray == tray => (tray, Handling { ..was, is_astray: true })
    else => return was
  }

  if was.tray == expected_in { now } else { Handling { ..was, is_astray: true } }
}

pub spec fn handling_after(steps: [Instruction], id: Name, was: Handling) -> Handling {
  last = steps.last() else return was
  next_handling(last, id, handling_after(steps[..steps.size - 1], id, was))
}

// The steps find each letter where they say it is. They withdraw it if the changes do, and
// otherwise give it its new address and pages, and leave it in the tray of `after` that lists it.
pub spec fn letters_follow(
  steps: [Instruction],
  changes: [Change],
  before: [Tray],
  after: [Tray],
) -> Bool {
  every tray in before {
    every letter in tray.letters {
      is_handled(
        handling_after(steps, letter.id, Handling { tray: tray.id }),
        letter.id,
        changes,
        after,
      )
    }
  }
}

pub spec fn is_handled(end: Handling, id: Name, changes: [Change], after: [Tray]) -> Bool {
  if end.is_astray { return false }
  if is_withdrawn(changes, id) { return end.tray is none }
  end.new_address == last_address(changes, id)
    and end.extra_pages == pages_added(changes, id)
    and any tray in after { end.tray == tray.id and holds(tray, id) }
}

internal spec fn are_for_letters(steps: [Instruction]) -> Bool {
  every step in steps {
    step is not :start_tray(_, _) | :relabel(_, _, _) | :retire(_)
  }
}

internal proof fn labels_stay(steps: [Instruction]) {
  require are_for_letters(steps)
  claim every id: Name {
    every label: Label { label_after(steps, id, label) == label }
  }

  if steps.size > 0 { labels_stay(steps[..steps.size - 1]) }
}

internal proof fn labels_in_turn(first: [Instruction], second: [Instruction]) {
  claim every id: Name {
    every label: Label {
      label_after(first + second, id, label)
        == label_after(second, id, label_after(first, id, label))
    }
  }

  if second.size > 0 { labels_in_turn(first, second[..second.size - 1]) }
}

internal proof fn letter_stays(steps: [Instruction], id: Name, was: Handling) {
  require every step in steps { next_handling(step, id, was) == was }
  claim handling_after(steps, id, was) == was

  if steps.size > 0 { letter_stays(steps[..steps.size - 1], id, was) }
}

internal proof fn letters_in_turn(first: [Instruction], second: [Instruction]) {
  claim every id: Name {
    every was: Handling {
      handling_after(first + second, id, was)
        == handling_after(second, id, handling_after(first, id, was))
    }
  }

  if second.size > 0 { letters_in_turn(first, second[..second.size - 1]) }
}
