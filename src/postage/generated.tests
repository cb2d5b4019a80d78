// Makes small random mailings, whose trays are often right at their limits. The hierarchy is that
// of the sample tariff, where an area's name is the start of every code that it serves.
import random
import ./areas { Name }
import ./changes { Change }
import ./mailing { Letter, Tray }
import ./samples { add_pages, readdress, small_terms, withdraw }
import ./tariff { Capacity, Mass, Terms }

pub data Case { terms: Terms, trays: List<Tray>, changes: List<Change> }

const labels: List<Text> = ["20001", "20001", "20002", "22201", "200", "200", "222", "mixed"]
const codes: List<Text> = ["20001", "20002", "20003", "22201", "22202", "99999"]

pub fn label_serves(label: Str, code: Str) -> Bool { label == "mixed" or code.starts_with(label) }

// Returns the position of a label's level in the sample tariff.
pub fn level_at(label: Str) -> Int {
  if label == "mixed" { 2 } else if label.size == 3 { 1 } else { 0 }
}

pub fn random_case(seed: u64) -> Case {
  var rng = random.new(seed), terms = small_terms()
  capacity = 1 + rng.below(9)
  terms.tray = Capacity { letters: capacity, weight: Mass(100 + rng.below(150)) }
  for level in 0..2 { terms.levels[level].minimum = 1 + rng.below(capacity) }

  trays = List.filled_by(rng.below(12), at => random_tray(edit rng, terms, "T{at}"))
  Case { terms, trays, changes: random_changes(edit rng, trays) }
}

fn pick(edit rng: random.Rng, names: [Text]) -> Text { names[rng.below(names.size)] }

fn random_tray(edit rng: random.Rng, terms: Terms, id: Name) -> Tray {
  area = pick(edit rng, labels)
  minimum = terms.levels[level_at(area)].minimum
  count = minimum + rng.below(2) * rng.below(terms.tray.letters - minimum + 1)
  heaviest = min(terms.tray.weight.to_int(:down) / count, 65)
  served = codes.filter(code => label_serves(area, code))
  letters = List.filled_by(count, at => Letter {
    id: "{id}-{at}",
    postal_code: pick(edit rng, served),
    weight: Mass(heaviest - rng.below(2) * rng.below(heaviest)),
  })

  Tray { id, area, letters }
}

// A letter may be changed in every way at once, but never past the heaviest weight step.
fn random_changes(edit rng: random.Rng, trays: [Tray]) -> List<Change> {
  one_in = 2 + rng.below(20)
  var changes = List<Change>(), withdrawals = List<Change>()
  for letter in trays.flat_map(tray => tray.letters) {
    for _ in 0..2 {
      if rng.below(one_in) == 0 { changes.push(readdress(letter.id, pick(edit rng, codes))) }
      if rng.below(one_in) == 0 { changes.push(add_pages(letter.id, 1 + rng.below(3))) }
    }

    if rng.below(one_in) == 0 { withdrawals.push(withdraw(letter.id)) }
  }

  rng.shuffle(edit changes)
  changes + withdrawals
}
