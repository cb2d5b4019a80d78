// What each group of instructions does.
part of instructions

// To this tray, the steps do what the one step does, or nothing if there's none.
spec fn does_only(steps: [Instruction], step: Instruction?, id: Name) -> Bool {
  every label: Label {
    label_after(steps, id, label)
      == if step is some(own) { next_label(own, id, label) } else { label }
  }
}
