// What it means to follow instructions, told for one tray or one letter at a time. Only claims use
// this.
import ./areas { Name }
import ./instructions { Instruction }
import ./mailing { Tray }

// A tray is `muddled` once a step has expected it to have some other label.
pub type Label = unused | labeled(Name) | muddled

pub spec fn label_in(trays: [Tray], id: Name) -> Label {
  if trays.first_where(tray => tray.id == id) is some(tray) { :labeled(tray.area) } else { :unused }
}

pub spec fn next_label(step: Instruction, id: Name, label: Label) -> Label {
  match step {
    :start_tray(tray, area) if tray == id => if label is :unused {
      :labeled(area)
    } else {
      :muddled
    }
    :relabel(tray, old_area, new_area) if tray == id => if label == :labeled(old_area) {
      :labeled(new_area)
    } else {
      :muddled
    }
    :retire(tray) if tray == id => if label is :labeled(_) { :unused } else { :muddled }
    else => label
  }
}

pub spec fn label_after(steps: [Instruction], id: Name, label: Label) -> Label {
  last = steps.last() else return label
  next_label(last, id, label_after(steps[..steps.size - 1], id, label))
}

// The steps leave just the trays of `after` in use, each with its label.
pub spec fn labels_follow(steps: [Instruction], before: [Tray], after: [Tray]) -> Bool {
  every id: Name {
    label_after(steps, id, label_in(before, id)) == label_in(after, id)
  }
}

internal spec fn are_for_letters(steps: [Instruction]) -> Bool {
  every step in steps {
    step is not :start_tray(_, _) | :relabel(_, _, _) | :retire(_)
  }
}

internal proof fn labels_stay(steps: [Instruction]) {
  require are_for_letters(steps)
  claim every id: Name {
    every label: Label { label_after(steps, id, label) == label }
  }

  if steps.size > 0 { labels_stay(steps[..steps.size - 1]) }
}

internal proof fn labels_in_turn(first: [Instruction], second: [Instruction]) {
  claim every id: Name {
    every label: Label {
      label_after(first + second, id, label)
        == label_after(second, id, label_after(first, id, label))
    }
  }

  if second.size > 0 { labels_in_turn(first, second[..second.size - 1]) }
}
