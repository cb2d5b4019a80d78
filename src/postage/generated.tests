// Makes small random tariffs, and mailings whose trays are often right at their limits.
import random
import ./areas { Area, Name }
import ./changes { Change }
import ./mailing { Letter, Tray }
import ./plain { areas_serving, level_for }
import ./samples { Case, add_pages, readdress, small_terms, withdraw }
import ./tariff { Capacity, Level, Mass, Money, Price, Terms }

const sample_codes: List<Text> = ["20001", "20002", "20003", "22201", "22202", "99999"]

// There are few of these, so that the areas' patterns overlap.
pub const short_codes: List<Text> = [
  "00", "01", "10", "11", "000", "001", "010", "011", "100", "101", "110", "111",
]

// One case in three has the sample tariff's areas, and the rest have random ones.
pub fn random_case(seed: u64) -> Case {
  var rng = random.new(seed)
  var terms = if rng.below(3) == 0 { small_terms() } else { random_terms(edit rng) }
  capacity = 1 + rng.below(9)
  terms.tray = Capacity { letters: capacity, weight: Mass(100 + rng.below(150)) }
  top_levels = terms.areas.filter(area => area.parent is none).map(area => area.level)
  for edit level in terms.levels {
    if not top_levels.has(level.name) { level.minimum = 1 + rng.below(capacity + 1) }
  }

  codes = (sample_codes + short_codes).filter(code => not areas_serving(terms, code).is_empty())
  trays = List.filled_by(rng.below(12), at => {
    id = if rng.below(8) == 0 { "new-{at}" } else { "T{at}" }
    random_tray(edit rng, terms, codes, id)
  })

  Case { terms, trays, changes: random_changes(edit rng, trays, codes, one_in: 2 + rng.below(20)) }
}

// Weight is what limits these trays. Their letters are uneven, and many change, so that each area
// has several groups and single letters to place at once.
pub fn crowded_case(seed: u64) -> Case {
  var rng = random.new(seed), terms = small_terms()
  minimum = 2 + rng.below(5)
  terms.tray = Capacity { letters: minimum + rng.below(4), weight: Mass(minimum * 25 + 50) }
  for edit level in terms.levels[..2] { level.minimum = minimum }

  codes: List<Text> = ["20001", "20002"]
  trays = List.filled_by(2 + rng.below(10), at => {
    var crowded = random_tray(edit rng, terms, codes, "T{at}")
    var room = terms.tray.weight.to_int(:down) - crowded.letters.size
    for edit letter in crowded.letters {
      extra = rng.below(min(room + 1, 65))
      letter.weight = Mass(1 + extra)
      room -= extra
    }

    crowded
  })

  Case { terms, trays, changes: random_changes(edit rng, trays, codes, one_in: 2 + rng.below(5)) }
}

// Prices often tie, and a broader level may be the cheaper one.
pub fn random_terms(edit rng: random.Rng) -> Terms {
  var terms = small_terms()
  terms.weight_steps.retain(limit => limit == 100 or rng.below(3) > 0)
  terms.levels = List.filled_by(5, at => Level {
    name: "level {at}",
    minimum: 1,
    prices: terms.weight_steps.map(_ => Price(Money.units(1125 * rng.below(6)))),
  })

  rng.shuffle(edit terms.levels)
  terms.areas = random_areas(edit rng)
  if rng.below(2) == 0 { terms.code_characters = random_code_characters(edit rng) }
  terms
}

// It has 0 and 1, so that every pattern matches one of the short codes.
fn random_code_characters(edit rng: random.Rng) -> Text {
  var characters: Text = "01"
  for _ in 0..rng.below(100) { characters.push_char(Char(u8(' ' + rng.below(95)))) }
  characters.replace("?", "")
}

// There may be several top areas, which use levels 0 and 1. An area has any number of codes, which
// needn't look like its parent's, and it may have the same level as its parent.
fn random_areas(edit rng: random.Rng) -> List<Area> {
  var areas = List.filled_by(1 + rng.below(8), at => if at == 0 or rng.below(5) == 0 {
    Area { name: "area {at}", level: "level {rng.below(2)}" }
  } else {
    Area { name: "area {at}", level: "level {1 + rng.below(4)}", parent: "area {rng.below(at)}" }
  })

  var patterns = Set<Text>()
  for _ in 0..1 + rng.below(12) {
    code = pick(edit rng, short_codes)
    patterns.add(code.first_bytes(rng.below(code.size + 1)).pad_end(code.size, '?'))
  }

  for pattern in patterns { areas[rng.below(areas.size)].codes.push(pattern) }
  rng.shuffle(edit areas)
  areas
}

// Replaces one character with a digit, a neighbor of the digits, or any other that's ASCII.
pub fn mistyped(edit rng: random.Rng, code: Name) -> Name {
  var bytes = copy code.bytes
  bytes[rng.below(bytes.size)] = if rng.below(2) == 0 {
    u8('/' + rng.below(12))
  } else {
    u8(rng.below(128))
  }

  text = bytes.utf8_lossy()
  if text.trim() == text { text } else { code }
}

fn pick(edit rng: random.Rng, names: [Text]) -> Text { names[rng.below(names.size)] }

fn random_tray(edit rng: random.Rng, terms: Terms, codes: [Text], id: Name) -> Tray {
  labels = areas_serving(terms, pick(edit rng, codes))
    .filter(label => level_for(terms, label).minimum <= terms.tray.letters)

  // Narrow labels are the likeliest, since those are the trays with discounts to lose.
  area = labels[rng.below(1 + rng.below(labels.size))]
  minimum = level_for(terms, area).minimum
  count = minimum + rng.below(2) * rng.below(terms.tray.letters - minimum + 1)
  heaviest = min(terms.tray.weight.to_int(:down) / count, 65)
  served = codes.filter(code => areas_serving(terms, code).has(area))
  letters = List.filled_by(count, at => Letter {
    id: "{id}-{at}",
    postal_code: pick(edit rng, served),
    weight: Mass(heaviest - rng.below(2) * rng.below(heaviest)),
  })

  Tray { id, area, letters }
}

// A letter may be changed in every way at once, but never past the heaviest weight step.
fn random_changes(edit rng: random.Rng, trays: [Tray], codes: [Text], one_in: Int) -> List<Change> {
  var changes = List<Change>(), withdrawals = List<Change>()
  for letter in trays.flat_map(tray => tray.letters) {
    for _ in 0..2 {
      if rng.below(one_in) == 0 { changes.push(readdress(letter.id, pick(edit rng, codes))) }
      if rng.below(one_in) == 0 { changes.push(add_pages(letter.id, 1 + rng.below(3))) }
    }

    if rng.below(one_in) == 0 { withdrawals.push(withdraw(letter.id)) }
  }

  rng.shuffle(edit changes)
  changes + withdrawals
}
