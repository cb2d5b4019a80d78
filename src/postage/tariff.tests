import random
import ./generated { random_terms, short_codes }
import ./plain { areas_serving, level_for, rate_for }
import ./samples { small_tariff, small_terms }

test "a label has its area's level" {
  expect small_tariff().level_of("200")?.name == "3-digit"
  expect small_tariff().level_of("201") is none
}

test "a letter that's exactly at a step's limit is in that step" {
  expect small_tariff().step_of(30) == 0
  expect small_tariff().step_of(30.001) == 1
  expect small_tariff().step_of(100) == 2
  expect small_tariff().step_of(100.001) is none
}

test "a letter needs a price, and has to fit in a tray" {
  expect small_tariff().allows(100) and not small_tariff().allows(101)

  flimsy = Tariff(Terms { ..small_terms(), tray: Capacity { letters: 6, weight: 50 } })
  expect flimsy.allows(50) and not flimsy.allows(51)
}

test "weight steps have to rise" {
  steps: List<Weight> = each([], [30, 30, 100], [60, 30, 100])
  expect Tariff(Terms { ..small_terms(), weight_steps: steps }) fails TariffProblem.bad_weight_steps
}

test "each level is listed once, with a price for each step" {
  var terms = small_terms()
  terms.levels[1].name = "5-digit"
  expect Tariff(terms) fails TariffProblem.repeated_level("5-digit")

  terms.levels[0].prices = [0.4]
  expect Tariff(terms) fails TariffProblem.wrong_price_count("5-digit")
}

test "an area needs a level" {
  var terms = small_terms()
  terms.areas[1].level = "regional"
  expect Tariff(terms) fails TariffProblem.unknown_level("200", "regional")
}

test "the broadest area has to take even one letter" {
  var terms = small_terms()
  terms.levels[2].minimum = 2
  expect Tariff(terms) fails TariffProblem.no_fallback("mixed")
}

fn with_code_characters(code_characters: Text) -> Tariff {
  Tariff(Terms { ..small_terms(), code_characters })
}

test "a ? stands for a digit if the terms don't say otherwise" {
  c = Char(u8(each(0..128)))
  expect small_tariff().hierarchy.serves("mixed", "9{c}999") == (c is '0'..='9')
}

test "code characters may be spaces, be repeated, and leave out the digits" {
  areas = with_code_characters(" A~A ").hierarchy
  expect areas.narrowest_for("A ~ A") == "mixed" and areas.narrowest_for("20001") == "20001"
  expect areas.narrowest_for(each("a ~ a", "99999", "20003")) is none
}

test "code characters have to be printable ASCII, other than ?" {
  text: Text = each("", "?", "01?", "0\u{0}", "0\t", "\u{1f}0", "0\u{7f}", "0\u{80}", "0é")
  expect with_code_characters(text) fails TariffProblem.bad_code_characters
}

test "the lookups agree with a plain search of the terms" (seed: u64) {
  var rng = random.new(seed)
  terms = random_terms(edit rng)
  tariff = Tariff(terms)
  for code in short_codes {
    chain = areas_serving(terms, code)
    expect tariff.hierarchy.narrowest_for(code) == chain.first()
    for area in terms.areas {
      expect tariff.hierarchy.serves(area.name, code) == chain.has(area.name)
    }
  }

  weights: List<Weight> = [0.001, 30, 30.001, 60, 60.001, 100]
  for area in terms.areas {
    expect tariff.level_of(area.name) == level_for(terms, area.name)
    for weight in weights {
      expect tariff.rate_of(area.name, weight) == rate_for(terms, area.name, weight)
    }
  }
}
