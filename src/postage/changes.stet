// Withdraws, readdresses and adds pages to letters, leaving each in the tray where it was.
import ./areas { Name, is_listed }
import ./mailing { Letter, Tray, can_deliver, holds }
import ./tariff { Count, Mass, Tariff }

pub type Action = withdraw | readdress(postal_code: Name) | add_pages(Count)
pub data Change { letter: Name, action: Action }

// What all of one letter's changes come to. No list of changes can overflow its pages.
internal data NetChange { is_withdrawn: Bool = false, postal_code: Name? = none, pages: i128 = 0 }

pub type ChangeProblem =
  | unknown_letter(letter: Text)
  | changed_after_withdrawal(letter: Text)
  | unknown_postal_code(letter: Text, postal_code: Text)
  | too_heavy(letter: Text)

pub ChangeProblem is Shown {
  fn text(self) -> LogLine {
    match self {
      :unknown_letter(letter) => "letter {letter} isn't in any tray"
      :changed_after_withdrawal(letter) => "letter {letter} is changed after it's withdrawn"
      :unknown_postal_code(letter, postal_code) =>
        "letter {letter} is readdressed to {postal_code}, which no area serves"
      :too_heavy(letter) => "letter {letter} is too heavy to mail with its extra pages"
    }
  }
}

pub spec fn is_withdrawn(changes: [Change], id: Str) -> Bool {
  any change in changes { change.letter == id and change.action is :withdraw }
}

pub spec fn pages_added(changes: [Change], id: Str) -> Int {
  claim result >= 0

  changes.sum(change => if change.letter == id and change.action is :add_pages(n) { n } else { 0 })
}

pub spec fn last_address(changes: [Change], id: Str) -> Name? {
  last = changes.last() else return none
  if last.letter == id and last.action is :readdress(postal_code) { return postal_code }
  last_address(changes[..changes.size - 1], id)
}

// `after` is the same letter, with the last address and all the pages that it was given.
pub spec fn is_updated(tariff: Tariff, changes: [Change], before: Letter, after: Letter) -> Bool {
  after.id == before.id
    and after.postal_code == (last_address(changes, before.id) else before.postal_code)
    and after.weight.units
      == before.weight.units + pages_added(changes, before.id) * tariff.page_weight.units
}

// `after` has just the letters that weren't withdrawn, in the same order, each of them updated.
pub spec fn are_edited(
  tariff: Tariff,
  changes: [Change],
  before: [Letter],
  after: [Letter],
) -> Bool {
  kept = before.filter(letter => not is_withdrawn(changes, letter.id))
  after.size == kept.size
    and every at, letter in kept { is_updated(tariff, changes, letter, after[at]) }
}

pub spec fn is_edited(tariff: Tariff, changes: [Change], before: Tray, after: Tray) -> Bool {
  after.id == before.id
    and after.area == before.area
    and are_edited(tariff, changes, before.letters, after.letters)
}

pub spec fn is_editing(tariff: Tariff, trays: [Tray], changes: [Change], edited: [Tray]) -> Bool {
  edited.size == trays.size
    and every at, tray in trays { is_edited(tariff, changes, tray, edited[at]) }
}

pub spec fn none_follows_a_withdrawal(changes: [Change]) -> Bool {
  every at, change in changes {
    change.action is :withdraw or not is_withdrawn(changes[..at], change.letter)
  }
}

pub spec fn has_letter(trays: [Tray], id: Str) -> Bool {
  any tray in trays { holds(tray, id) }
}

// The letter is withdrawn, or else ends up with an area, a weight step and room in an empty tray.
pub spec fn can_be_changed(tariff: Tariff, changes: [Change], letter: Letter) -> Bool {
  units = letter.weight.units + pages_added(changes, letter.id) * tariff.page_weight.units
  code = last_address(changes, letter.id) else letter.postal_code
  is_withdrawn(changes, letter.id)
    or (is_listed(tariff.hierarchy.listed, tariff.hierarchy.code_characters, code)
      and units <= tariff.capacity.weight.units
      and any limit in tariff.weight_steps { units <= limit.units })
}

pub spec fn can_be_made(tariff: Tariff, trays: [Tray], changes: [Change]) -> Bool {
  none_follows_a_withdrawal(changes)
    and (every change in changes { has_letter(trays, change.letter) })
    and every tray in trays {
      every letter in tray.letters { can_be_changed(tariff, changes, letter) }
    }
}

internal spec fn sums_up(net: Map<Text, NetChange>, changes: [Change]) -> Bool {
  every id: Text {
    change = net.get(id) else NetChange {}
    change.is_withdrawn == is_withdrawn(changes, id)
      and change.postal_code == last_address(changes, id)
      and change.pages == pages_added(changes, id)
  }
}

// Returns the net change to each letter that the changes name.
internal fn net_changes(changes: [Change]) -> Map<Text, NetChange> {
  claim succeeds == none_follows_a_withdrawal(changes)
  claim if succeeds {
    sums_up(result, changes) and every change in changes { result.has(change.letter) }
  }

  claim never panics

  var by_letter = Map<Text, NetChange>()
  for done, change in changes {
    invariant sums_up(by_letter, changes[..done])
    invariant every _, so_far in by_letter { so_far.pages <= done * Int.max_value() }

    edit net = by_letter.get_or_insert(change.letter, NetChange {})

    // Somebody wants the letter stopped and somebody wants it sent, so neither is a safe guess.
    if net.is_withdrawn and change.action is not :withdraw {
      fail ChangeProblem.changed_after_withdrawal(change.letter)
    }

    match change.action {
      :withdraw => net.is_withdrawn = true
      :readdress(postal_code) => net.postal_code = postal_code
      :add_pages(pages) => net.pages += pages
    }
  }

  by_letter
}

internal fn withdrawn_ids(changes: [Change]) -> Set<Text> {
  claim every id: Text { result.has(id) == is_withdrawn(changes, id) }

  var ids = Set<Text>()
  for change in changes {
    if change.action is :withdraw { ids.add(change.letter) }
  }

  ids
}

// The trays that are returned may be too small or too heavy, or hold letters that they don't serve.
internal fn apply_changes(tariff: Tariff, trays: [Tray], changes: [Change]) -> List<Tray> {
  proved require every tray in trays { can_deliver(tariff, tray) }
  claim succeeds == can_be_made(tariff, trays, changes)
  claim never panics
  claim if succeeds { is_editing(tariff, trays, changes, result) }

  net = net_changes(changes)
  found = changed_letters(trays, net)
  if changes.first_where(change => not found.has(change.letter)) is some(change) {
    fail ChangeProblem.unknown_letter(change.letter)
  }

  listed: ProofOnly<[Change]> = proof_only(changes)
  trays.map(tray => edited_tray(tariff, tray, net, listed))
}

fn changed_letters(trays: [Tray], net: Map<Text, NetChange>) -> Set<Text> {
  claim every id: Text { result.has(id) == (net.has(id) and has_letter(trays, id)) }

  var found = Set<Text>()
  for done, tray in trays {
    invariant every id: Text {
      found.has(id) == (net.has(id) and has_letter(trays[..done], id))
    }

    for letter in tray.letters {
      if net.has(letter.id) { found.add(letter.id) }
    }
  }

  found
}

fn edited_tray(
  tariff: Tariff,
  tray: Tray,
  net: Map<Text, NetChange>,
  changes: ProofOnly<[Change]>,
) -> Tray {
  proved require sums_up(net, changes) and can_deliver(tariff, tray)
  claim succeeds == every letter in tray.letters { can_be_changed(tariff, changes, letter) }
  claim if succeeds { is_edited(tariff, changes, tray, result) }

  var letters = List<Letter>()
  for done, letter in tray.letters {
    invariant are_edited(tariff, changes, tray.letters[..done], letters)

    match net.get(letter.id) {
      none => letters.push(letter)
      some(change) => if not change.is_withdrawn { letters.push(updated(tariff, letter, change)) }
    }
  }

  Tray { id: tray.id, area: tray.area, letters }
}

fn updated(tariff: Tariff, letter: Letter, change: NetChange) -> Letter {
  postal_code = change.postal_code else letter.postal_code
  if tariff.hierarchy.narrowest_for(postal_code) is none {
    fail ChangeProblem.unknown_postal_code(letter.id, postal_code)
  }

  pages = Int.of(change.pages) else fail ChangeProblem.too_heavy(letter.id)
  units = Int.of(i128(pages) * tariff.page_weight.units + letter.weight.units)
    else fail ChangeProblem.too_heavy(letter.id)
  weight = Mass.units(units)
  if not tariff.allows(weight) { fail ChangeProblem.too_heavy(letter.id) }
  Letter { id: letter.id, postal_code, weight }
}
