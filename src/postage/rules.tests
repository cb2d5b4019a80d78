// Tries the spec's rules on random mailings, with none of the library's own lookups or checks.
import random
import ./amendment { Amendment, amend }
import ./generated { crowded_case, mistyped, random_case }
import ./mailing { Letter, Tray }
import ./plain { areas_serving, changed, holder, level_for, rate_for }
import ./samples { Case, readdress }
import ./statement { Receipt }
import ./tariff { Hundredths, Money, Percent, Rate, Tariff, Terms }

fn amended_trays(case: Case) -> List<Tray> {
  amend(Tariff(case.terms), case.trays, case.changes).trays
}

fn is_accepted(case: Case) -> Bool {
  _ = amended_trays(case) catch _ { return false }
  true
}

fn can_hold(terms: Terms, letters: [Letter]) -> Bool {
  letters.size <= terms.tray.letters
    and letters.sum(letter => letter.weight.units) <= terms.tray.weight.units
}

fn cents_for(terms: Terms, trays: [Tray]) -> Int {
  var total: Money = 0
  for tray in trays {
    for letter in tray.letters { total += rate_for(terms, tray.area, letter.weight).price }
  }

  (total.units + 50) / 100
}

fn cents_owed(amendment: Amendment) -> Int {
  match amendment.settlement {
    :balance_due(amount) => amount.units
    :refund(amount) => -amount.units
    :nothing_due => 0
  }
}

test "every remaining letter is in exactly one tray, which serves it" (seed: u64) {
  case = random_case(seed)
  trays = amended_trays(case)
  remaining = case.trays.flat_map(tray => tray.letters).filter_map(letter => changed(case, letter))
  expect trays.sum(tray => tray.letters.size) == remaining.size
  for letter in remaining {
    expect areas_serving(case.terms, letter.postal_code).has(holder(trays, letter).area)
  }
}

test "a mistyped address is mailed only if the tariff's codes match it" (seed: u64) {
  var rng = random.new(seed)
  case = random_case(seed)
  if case.trays.is_empty() { return }

  at = rng.below(case.trays.size)
  letter = case.trays[at].letters[0]
  for _ in 0..20 {
    code = mistyped(edit rng, letter.postal_code)
    areas = areas_serving(case.terms, code)
    expect is_accepted(Case { ..case, changes: [readdress(letter.id, code)] })
      == not areas.is_empty()

    var listed = Case { ..case, changes: [] }
    listed.trays[at].letters[0].postal_code = code
    expect is_accepted(listed) == areas.has(case.trays[at].area)
  }
}

test "every tray meets its minimum and is within its capacity" (seed: u64) {
  case = random_case(seed)
  for tray in amended_trays(case) {
    expect tray.letters.size >= level_for(case.terms, tray.area).minimum
    expect can_hold(case.terms, tray.letters)
  }
}

test "a tray with no changed letter keeps its label, and its letters their rates" (seed: u64) {
  case = random_case(seed)
  trays = amended_trays(case)
  for before in case.trays {
    if before.letters.any(letter => changed(case, letter) != letter) { continue }
    expect trays.any(after => after.id == before.id and after.area == before.area)
    for letter in before.letters { expect holder(trays, letter).area == before.area }
  }
}

// Returns the letters that moved up past each area.
fn passed_over(case: Case, trays: [Tray]) -> Map<Text, List<Letter>> {
  var by_area = Map<Text, List<Letter>>()
  for before in case.trays {
    for letter in before.letters.filter_map(letter => changed(case, letter)) {
      chain = areas_serving(case.terms, letter.postal_code)
      start = chain.find(before.area) else 0
      end = chain.find(holder(trays, letter).area) else panic("its tray serves it")
      for at in start..end { by_area.get_or_insert(chain[at], []).push(letter) }
    }
  }

  by_area
}

test "no letter moves up past a tray that has room for it" (seed: u64) {
  case = each(random_case(seed), crowded_case(seed))
  trays = amended_trays(case)
  for area, letters in passed_over(case, trays) {
    for letter in letters {
      expect not trays.any(
        tray => tray.area == area and can_hold(case.terms, tray.letters + [letter])
      )
    }
  }
}

test "letters never move up past an area where they could have made a tray" (seed: u64) {
  case = each(random_case(seed), crowded_case(seed))
  for area, letters in passed_over(case, amended_trays(case)) {
    minimum = level_for(case.terms, area).minimum
    lightest = letters.sorted_by(letter => letter.weight)
    expect lightest.size < minimum or not can_hold(case.terms, lightest[..minimum])
  }
}

test "the balance or refund is the change in postage" (seed: u64) {
  case = random_case(seed)
  amendment = amend(Tariff(case.terms), case.trays, case.changes)
  expect amendment.paid.postage.units == cents_for(case.terms, case.trays)
  expect amendment.amended.postage.units == cents_for(case.terms, amendment.trays)
  expect amendment.paid.postage.units + cents_owed(amendment) == amendment.amended.postage.units
}

test "a fee adds its share of the withdrawn postage to what's owed, and alters nothing else" (
  seed: u64,
) {
  var rng = random.new(seed)
  percent = Percent(Hundredths.units(rng.below(10_001)))
  case = random_case(seed)
  var withdrawn: Money = 0
  for tray in case.trays {
    for letter in tray.letters.filter(letter => changed(case, letter) is none) {
      withdrawn += rate_for(case.terms, tray.area, letter.weight).price
    }
  }

  free = amend(Tariff(case.terms), case.trays, case.changes)
  tariff = Tariff(Terms { ..case.terms, withdrawal_fee_percent: percent })
  charged = amend(tariff, case.trays, case.changes)
  expect charged.withdrawal_fee.units == withdrawn.units.mul_div(percent.units, 1_000_000, :half_up)
  expect cents_owed(charged) == cents_owed(free) + charged.withdrawal_fee.units
  expect Amendment { ..charged, withdrawal_fee: 0, settlement: free.settlement } == free
}

test "a receipt is what's settled against, and alters nothing else" (seed: u64, receipt: Receipt) {
  case = random_case(seed)
  tariff = Tariff(Terms { ..case.terms, withdrawal_fee_percent: 12.5 })
  listed = amend(tariff, case.trays, case.changes)
  given = amend(tariff, case.trays, case.changes, receipt)
  expect receipt.units + cents_owed(given)
    == cents_for(case.terms, given.trays) + listed.withdrawal_fee.units
  expect given == Amendment { ..listed, already_paid: receipt, settlement: given.settlement }
}

test "an amended mailing is left alone when it's amended again with no changes" (seed: u64) {
  case = random_case(seed)
  trays = amended_trays(case)
  expect amend(Tariff(case.terms), trays, []).trays == trays
}

test "each letter is counted on the line for its level and weight step" (seed: u64) {
  case = random_case(seed)
  amendment = amend(Tariff(case.terms), case.trays, case.changes)
  var expected = Map<Rate, Int>()
  for tray in amendment.trays {
    for letter in tray.letters {
      expected.increment(rate_for(case.terms, tray.area, letter.weight))
    }
  }

  expect amendment.amended.lines.size == expected.size
  expect Map.of(amendment.amended.lines, line => (line.rate, line.letters)) == expected
}
