// Tells staff how to get from the trays that they have to the repacked ones.
part proofs/instructions

import ./areas { Name }
import ./changes { Change, NetChange, can_be_made, is_editing, is_withdrawn, net_changes }
import ./following { labels_follow, letters_follow }
import ./mailing { Letter, Place, Tray, are_listed_once, are_places, holds, places_in }
import ./tariff { Tariff }

// Instructions come in the order of these cases, apart from the first three, which are together so
// that each tray is searched once. Two full trays may swap letters, so the letters of every `move`
// should be taken out before any are put in.
pub type Instruction =
  | withdraw(tray: Name, letter: Name)
  | readdress(tray: Name, letter: Name, postal_code: Name)
  | add_pages(tray: Name, letter: Name, pages: Int)
  | start_tray(tray: Name, area: Name)
  | move(from: Name, to: Name, letters: List<Name>)
  | move_rest(from: Name, to: Name, count: Int)  // Every letter that's still in the tray.
  | relabel(tray: Name, old_area: Name, new_area: Name)
  | retire(tray: Name)  // The tray is empty, and leaves the mailing.

// Staff first make the changes, which turns `trays` into `edited`, and then repack.
internal fn instructions_for(
  tariff: Tariff,
  trays: [Tray],
  changes: [Change],
  edited: [Tray],
  repacked: [Tray],
) -> List<Instruction> {
  proved require can_be_made(tariff, trays, changes) and is_editing(tariff, trays, changes, edited)
  proved require are_listed_once(trays) and can_be_compared(edited, repacked)
  claim succeeds
    and labels_follow(result, trays, repacked)
    and letters_follow(result, changes, trays, repacked)
  claim never panics

  net = net_changes(changes)
  changing = change_instructions(trays, net)
  packing = packing_instructions(edited, repacked)
  proof one_after_the_other(changing, packing, net, tariff, trays, changes, edited, repacked)
  changing + packing
}

// Neither list repeats a tray or a letter, and every edited letter has been repacked.
internal spec fn can_be_compared(edited: [Tray], repacked: [Tray]) -> Bool {
  edited.all_distinct(tray => tray.id)
    and repacked.all_distinct(tray => tray.id)
    and are_listed_once(edited)
    and are_listed_once(repacked)
    and are_all_in(edited, repacked)
}

fn change_instructions(trays: [Tray], net: Map<Text, NetChange>) -> List<Instruction> {
  proved require are_listed_once(trays) and have_few_pages(trays, net)
  claim are_for_letters(result) and make_changes(result, trays, net)
  claim never panics

  var steps = List<Instruction>()
  for done, tray in trays {
    invariant are_for_letters(steps)
      and make_changes(steps, trays[..done], net)
      and touch_only(steps, trays[..done])

    more = changes_in(tray, net)
    proof letters_in_turn(steps, more)
    steps.append(more)
  }

  steps
}

fn changes_in(tray: Tray, net: Map<Text, NetChange>) -> List<Instruction> {
  proved require tray.letters.all_distinct(letter => letter.id) and have_few_pages([tray], net)
  claim are_for_letters(result) and change_only(result, tray.id, tray.letters, net)
  claim never panics

  var steps = List<Instruction>()
  for done, letter in tray.letters {
    invariant are_for_letters(steps) and change_only(steps, tray.id, tray.letters[..done], net)

    more = changes_to(tray.id, letter.id, net.get(letter.id) else continue)
    proof letters_in_turn(steps, more)
    steps.append(more)
  }

  steps
}

fn changes_to(tray: Name, letter: Name, change: NetChange) -> List<Instruction> {
  proved require change.is_withdrawn or 0 <= change.pages <= Int.max_value()
  claim are_for_letters(result)
  claim handling_after(result, letter, Handling { tray }) == changed(tray, change)
  claim every id: Name { id == letter or ignore(result, id) }
  claim never panics

  if change.is_withdrawn { return [:withdraw(tray, letter)] }

  // Even with the same postal code, the street may be new.
  var steps = List<Instruction>()
  if change.postal_code is some(code) { steps.push(:readdress(tray, letter, code)) }
  if change.pages > 0 { steps.push(:add_pages(tray, letter, Int(change.pages))) }
  steps
}

// Only compares the two lists, so a letter that the repacking moved twice is handled once.
fn packing_instructions(edited: [Tray], repacked: [Tray]) -> List<Instruction> {
  proved require can_be_compared(edited, repacked)
  claim labels_follow(result, edited, repacked) and pack(result, edited, repacked)
  claim never panics

  old_labels = labels_of(edited)
  new_labels = labels_of(repacked)
  starting = tray_steps(:start, old_labels, new_labels)
  moving = moves(edited, repacked, new_labels)
  relabeling = tray_steps(:relabel, old_labels, new_labels)
  retiring = tray_steps(:retire, old_labels, new_labels)
  proof {
    labels_stay(moving)
    only_moves_matter(starting, moving, relabeling, retiring, edited, repacked)
    labels_in_turn(starting, moving)
    labels_in_turn(starting + moving, relabeling)
    labels_in_turn(starting + moving + relabeling, retiring)
  }

  starting + moving + relabeling + retiring
}

// The area on each tray, by the tray's id.
type Labels = Map<Name, Name>

fn labels_of(trays: [Tray]) -> Labels {
  proved require trays.all_distinct(tray => tray.id)
  claim every id: Name {
    label_in(trays, id)
      == if result.get(id) is some(area) { Label.labeled(area) } else { Label.unused }
  }

  claim every tray in trays { result.has(tray.id) }

  Map.of(trays, tray => (tray.id, tray.area))
}

type Stage = start | relabel | retire

// Returns what has to be done to the tray itself at this stage, if anything.
fn tray_step(stage: Stage, id: Name, old_labels: Labels, new_labels: Labels) -> Instruction? {
  match (stage, old_labels.get(id), new_labels.get(id)) {
    (:start, none, some(area)) => :start_tray(id, area)
    (:relabel, some(was), some(area)) if was != area => :relabel(id, was, area)
    (:retire, some(_), none) => :retire(id)
    else => none
  }
}

fn tray_steps(stage: Stage, old_labels: Labels, new_labels: Labels) -> List<Instruction> {
  claim every step in result {
    step is :start_tray(_, _) | :relabel(_, _, _)
      or (stage is :retire and step is :retire(tray) and not new_labels.has(tray))
  }

  claim every id: Name {
    does_only(result, tray_step(stage, id, old_labels, new_labels), id)
  }

  trays = if stage is :retire { old_labels } else { new_labels }
  var steps = List<Instruction>()
  for tray, _ in trays {
    invariant every id: Name {
      does_only(
        steps,
        if _rest.has(id) { none } else { tray_step(stage, id, old_labels, new_labels) },
        id,
      )
    }

    if tray_step(stage, tray, old_labels, new_labels) is some(step) { steps.push(step) }
  }

  steps
}

fn moves(edited: [Tray], repacked: [Tray], new_labels: Labels) -> List<Instruction> {
  proved require are_listed_once(edited)
    and are_listed_once(repacked)
    and are_all_in(edited, repacked)
  proved require edited.all_distinct(tray => tray.id)
    and every tray in repacked { new_labels.has(tray.id) }
  claim are_for_letters(result) and pack(result, edited, repacked)
  claim never panics

  places = places_in(repacked)
  var picks = List<Instruction>(), rests = List<Instruction>()
  for done, tray in edited {
    invariant are_moves(picks, rests, edited[..done], repacked)

    (own_picks, own_rests) = moves_from(tray, repacked, places, not new_labels.has(tray.id))
    proof more_moves(picks, rests, own_picks, own_rests, edited, done, repacked)
    picks.append(own_picks)
    rests.append(own_rests)
  }

  proof letters_in_turn(picks, rests)
  picks + rests
}

// Returns the steps that pick letters out of a tray, and any that tips out the rest.
fn moves_from(
  tray: Tray,
  repacked: [Tray],
  places: Map<Str, Place>,
  is_retired: Bool,
) -> (List<Instruction>, List<Instruction>) {
  proved require are_places(places, repacked) and are_all_in([tray], repacked)
  proved require if is_retired {
    every kept in repacked { kept.id != tray.id }
  }

  claim are_moves(result.0, result.1, [tray], repacked)
  claim never panics

  var shares = shares_of(tray, repacked, places)

  // When a tray is emptied, its largest share can be tipped out without being picked.
  var rests = List<Instruction>()
  if is_retired and shares.pop() is some(largest) {
    rests.push(:move_rest(tray.id, largest.key, largest.value.size))
  }

  (pick_out(tray.id, shares), rests)
}

// The letters that leave a tray for one other tray.
type Share = MapEntry<Name, List<Name>>

// Returns the smallest share first.
fn shares_of(tray: Tray, repacked: [Tray], places: Map<Str, Place>) -> List<Share> {
  proved require are_places(places, repacked) and are_all_in([tray], repacked)
  claim are_shares(result, tray.id, tray.letters, repacked, places) and are_apart(result)
  claim never panics

  var leaving = Map<Name, List<Name>>()
  for done, letter in tray.letters {
    invariant every to, ids in leaving { are_bound_for(ids, to, tray.letters, repacked, places) }
    invariant every earlier in tray.letters[..done] {
      destination(repacked, places, earlier.id) is some(to)
        and (to == tray.id or (leaving.get(to) is some(ids) and ids.has(earlier.id)))
    }

    holder = repacked[places[letter.id].tray].id
    if holder != tray.id { leaving.get_or_insert(holder, []).push(letter.id) }
  }

  shares = leaving.entry_list()
  prove are_shares(shares, tray.id, tray.letters, repacked, places)
  shares.sorted_by(share => share.value.size)
}

fn pick_out(from: Name, shares: [Share]) -> List<Instruction> {
  proved require are_apart(shares)
  claim are_for_letters(result) and pick_only(result, from, shares)

  var steps = List<Instruction>()
  for done, share in shares {
    invariant are_for_letters(steps) and pick_only(steps, from, shares[..done])

    steps.push(:move(from, share.key, share.value))
  }

  steps
}
