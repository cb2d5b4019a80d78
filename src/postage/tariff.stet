// The postal service's terms: the areas, the minimum and prices of each sort level, and what a tray
// can hold.
import json { Json }
import ./areas { Area, Hierarchy, Name, form_a_hierarchy }
import ./positions { are_positions }

pub type Count = Int where it >= 1

// Weights can be in grams or in ounces, as long as they all use the same unit.
pub type Mass = Decimal(3)
pub type Weight = Mass where it > 0

pub type Money = Decimal(4)
pub type Price = Money where it >= 0

pub type Hundredths = Decimal(2)
pub type Percent = Hundredths where 0 <= it <= 100

pub data Capacity { letters: Count, weight: Weight }

pub data Level {
  name: Name,
  minimum: Count,       // The fewest letters that a tray needs to get this level's prices.
  prices: List<Price>,  // One for each weight step.
}

// The terms as staff supply them. `Tariff.new` checks that they fit together.
pub data Terms is Json {
  tray: Capacity,
  page_weight: Weight,
  weight_steps: List<Weight>,  // The most that a letter may weigh at each price, lightest first.
  levels: List<Level>,
  areas: List<Area>,
  code_characters: Text = "0123456789",  // A ? in an area's code stands for any one of these.
  withdrawal_fee_percent: Percent = 0,   // The share of withdrawn postage that isn't refunded.
}

// What a letter pays in a tray of this level, if it weighs no more than `up_to`.
pub data Rate { level: Name, up_to: Weight, price: Price }

pub type TariffProblem =
  | bad_weight_steps
  | repeated_level(level: Text)
  | wrong_price_count(level: Text)
  | unknown_level(area: Text, level: Text)
  | no_fallback(area: Text)
  | bad_code_characters

pub TariffProblem is Shown {
  fn text(self) -> LogLine {
    match self {
      :bad_weight_steps => "there must be a weight step, and each must be heavier than the last"
      :repeated_level(level) => "level {level} is listed twice"
      :wrong_price_count(level) => "level {level} needs one price for each weight step"
      :unknown_level(area, level) => "area {area} has the unknown level {level}"
      :no_fallback(area) =>
        "area {area} has no parent to merge into, so its level needs a minimum of 1"
      :bad_code_characters =>
        "code_characters can't be empty, and must be ASCII, with no ? and no control character"
    }
  }
}

pub type Tariff {
  pub readonly capacity: Capacity,
  pub readonly page_weight: Weight,
  pub readonly weight_steps: List<Weight>,
  pub readonly levels: List<Level>,
  pub readonly hierarchy: Hierarchy,
  pub readonly withdrawal_fee_percent: Percent,
  level_positions: Map<Text, Int>,
}
  claim every at in 1..@weight_steps.size { @weight_steps[at - 1] < @weight_steps[at] }
  claim @levels.all_distinct(level => level.name)
  claim every level in @levels { level.prices.size == @weight_steps.size }
  claim every area in @hierarchy.listed { has_level(@levels, area) }
  claim are_positions(@level_positions, @levels, level => Text(level.name))

// The area's level is listed, and takes even one letter if there's no broader area.
pub spec fn has_level(levels: [Level], area: Area) -> Bool {
  any level in levels {
    level.name == area.level and (area.parent is not none or level.minimum == 1)
  }
}

pub spec fn are_code_characters(characters: [u8]) -> Bool {
  characters.size > 0 and every c in characters { 32 <= c < 127 and c != '?' }
}

pub spec fn fit_together(terms: Terms) -> Bool {
  steps = terms.weight_steps
  steps.size > 0
    and (every at in 1..steps.size { steps[at - 1] < steps[at] })
    and terms.levels.all_distinct(level => level.name)
    and (every level in terms.levels { level.prices.size == steps.size })
    and (every area in terms.areas { has_level(terms.levels, area) })
    and form_a_hierarchy(terms.areas)
    and are_code_characters(terms.code_characters)
}

pub fn Tariff.new(terms: Terms) -> Tariff {
  claim if fit_together(terms) { succeeds }
  claim if succeeds { are_code_characters(terms.code_characters) }
  claim never panics
  claim terminates
  claim if succeeds {
    result.capacity == terms.tray
      and result.page_weight == terms.page_weight
      and result.weight_steps == terms.weight_steps
      and result.levels == terms.levels
      and result.withdrawal_fee_percent == terms.withdrawal_fee_percent
      and result.hierarchy.listed == terms.areas
      and every c: u8 {
        result.hierarchy.code_characters.has(c) == terms.code_characters.bytes.has(c)
      }
  }

  steps = terms.weight_steps
  if steps.is_empty() { fail TariffProblem.bad_weight_steps }
  for at in 1..steps.size {
    if steps[at - 1] >= steps[at] { fail TariffProblem.bad_weight_steps }
  }

  var level_positions = Map<Text, Int>()
  for done, level in terms.levels {
    invariant are_positions(level_positions, terms.levels[..done], listed => Text(listed.name))

    if level_positions.has(level.name) { fail TariffProblem.repeated_level(level.name) }
    if level.prices.size != steps.size { fail TariffProblem.wrong_price_count(level.name) }
    level_positions[level.name] = done
  }

  for area in terms.areas {
    at = level_positions.get(area.level)
      else fail TariffProblem.unknown_level(area.name, area.level)

    // Otherwise a group could be too small for every tray that serves it.
    if area.parent is none and terms.levels[at].minimum > 1 {
      fail TariffProblem.no_fallback(area.name)
    }
  }

  characters = terms.code_characters.bytes
  if characters.is_empty() or characters.any(c => c is not ' '..='~' or c == '?') {
    fail TariffProblem.bad_code_characters
  }

  Tariff {
    capacity: terms.tray,
    page_weight: terms.page_weight,
    weight_steps: steps,
    levels: terms.levels,
    hierarchy: Hierarchy(terms.areas, ascii_set_where(c => characters.has(c))),
    withdrawal_fee_percent: terms.withdrawal_fee_percent,
    level_positions,
  }
}

// Returns a level's place in `levels`, or none if there's no such level.
internal fn Tariff.position_of(self, name: Str) -> Int? {
  claim (result is not none) == any level in @levels { level.name == name }
  claim if result is some(at) { 0 <= at < @levels.size and @levels[at].name == name }

  @level_positions.get(name)
}

// Returns the sort level of a tray with this label, or none if there's no such area.
pub fn Tariff.level_of(self, area: Str) -> read Level? {
  claim (result is not none) == any listed in @hierarchy.listed { listed.name == area }
  claim every listed in @hierarchy.listed {
    every level in @levels {
      if listed.name == area and level.name == listed.level { result == level }
    }
  }

  name = (try @hierarchy.get(area)).level
  @levels[try @position_of(name)]
}

// Returns the position of the lightest step that allows this weight, or none if it's above them
// all.
pub fn Tariff.step_of(self, weight: Weight) -> Int? {
  claim (result is none) == every limit in @weight_steps { weight > limit }
  claim if result is some(step) {
    0 <= step < @weight_steps.size
      and weight <= @weight_steps[step]
      and every lighter in 0..step { weight > @weight_steps[lighter] }
  }

  step = @weight_steps.partition_point(limit => limit < weight)
  if step < @weight_steps.size { step } else { none }
}

// A letter can be mailed if it has a price, and an empty tray can hold it.
pub fn Tariff.allows(self, weight: Weight) -> Bool {
  claim result == (weight <= @capacity.weight and any limit in @weight_steps { weight <= limit })

  @step_of(weight) is not none and weight <= @capacity.weight
}

// Returns what a letter of this weight pays in a tray with this label.
pub fn Tariff.rate_of(self, area: Str, weight: Weight) -> Rate? {
  claim (result is not none) == (@level_of(area) is not none and @step_of(weight) is not none)
  claim if result is some(rate)
      and @level_of(area) is some(level)
      and @step_of(weight) is some(step) {
    rate.level == level.name
      and rate.up_to == @weight_steps[step]
      and rate.price == level.prices[step]
  }

  // A letter never pays for too little weight, or for a heavier step than it needs.
  claim if result is some(rate) {
    weight <= rate.up_to and not any limit in @weight_steps { weight <= limit < rate.up_to }
  }

  claim never panics

  level = try @level_of(area)
  step = try @step_of(weight)
  Rate { level: level.name, up_to: @weight_steps[step], price: level.prices[step] }
}
