// A slow, plain model of the terms and changes as staff wrote them. It shares no code with the
// library.
import ./areas { Area }
import ./mailing { Letter, Tray }
import ./samples { Case }
import ./tariff { Level, Rate, Terms, Weight }

fn area_named(terms: Terms, name: Str) -> Area {
  terms.areas.first_where(area => area.name == name) else panic("there's no such area")
}

fn matches(terms: Terms, pattern: Str, code: Str) -> Bool {
  rest = code.strip_prefix(pattern.replace("?", "")) else return false
  pattern.size == code.size and rest.chars.all(c => terms.code_characters.char_list().has(c))
}

// Returns the areas that serve a code, narrowest first.
pub fn areas_serving(terms: Terms, code: Str) -> List<Text> {
  listings = terms.areas.flat_map(area => area.codes.map(pattern => (pattern, area.name)))
  best = listings.filter(entry => matches(terms, entry.0, code)).min_by(entry => entry.0.count("?"))
    else return []

  var chain: List<Text> = [best.1]
  while area_named(terms, chain[chain.size - 1]).parent is some(parent) { chain.push(parent) }
  chain
}

pub fn level_for(terms: Terms, label: Str) -> Level {
  name = area_named(terms, label).level
  terms.levels.first_where(level => level.name == name) else panic("there's no such level")
}

pub fn rate_for(terms: Terms, label: Str, weight: Weight) -> Rate {
  level = level_for(terms, label)
  step = terms.weight_steps.count(limit => limit < weight)
  Rate { level: level.name, up_to: terms.weight_steps[step], price: level.prices[step] }
}

// Makes the changes one at a time, and returns none if the letter is withdrawn.
pub fn changed(case: Case, original: Letter) -> Letter? {
  var letter = copy original
  for change in case.changes.filter(change => change.letter == original.id) {
    match change.action {
      :withdraw => return none
      :readdress(code) => letter.postal_code = code
      :add_pages(pages) => letter.weight += case.terms.page_weight * pages
    }
  }

  letter
}

pub fn holder(trays: [Tray], letter: Letter) -> Tray {
  trays.first_where(tray => tray.letters.has(letter)) else panic("a letter is lost")
}
