import ./generated { crowded_case, random_case }
import ./plain { areas_serving, changed, holder, rate_for }
import ./repricing { Cause }
import ./samples {
  Case, add_pages, readdress, short_beside_full, small_tariff, small_terms, tray, withdraw,
}
import ./tariff { Terms }

fn account_for(tariff: Tariff, trays: [Tray], changes: [Change]) -> Account {
  amend_with_account(tariff, trays, changes).1
}

fn brief_rows(account: Account) -> List<Text> {
  account.rows.map(row => "{row.letter} {row.cause.name} {row.amount()}")
}

test "pages are priced under the label that was paid, even if it no longer serves the letter" {
  changes = [readdress("A1", "99999"), add_pages("A1", 3)]
  expect brief_rows(account_for(small_tariff(), [tray("A", "20001", 5, "20001")], changes))
    == ["A1 pages 0.2000", "A1 address 0.3000"]
}

test "a new address isn't the cause if the label that was paid still serves it" {
  changes = [withdraw("A4"), readdress("A1", "99999"), readdress("A1", "20002")]
  expect brief_rows(account_for(small_tariff(), [tray("A", "200", 4, "20001")], changes))
    == ["A1 repacking 0.2450", "A2 repacking 0.2450", "A3 repacking 0.2450", "A4 withdrawn -0.4550"]
}

test "pages may lower a price, and a free letter's withdrawal has no row" {
  var terms = small_terms()
  terms.levels[2].prices = [0.7, 0, 1.1]
  trays = [tray("A", "mixed", 1, "20001"), tray("B", "mixed", 1, "20001", weight: 40)]
  expect brief_rows(account_for(Tariff(terms), trays, [add_pages("A1", 3), withdraw("B1")]))
    == ["A1 pages -0.7000"]
}

// Works out a paid tray's rows with none of the library's own lookups.
fn plain_rows(case: Case, before: Tray, repacked: [Tray]) -> List<Row> {
  var rows = List<Row>()
  for original in before.letters {
    paid = rate_for(case.terms, before.area, original.weight).price
    row = Row {
      letter: original.id,
      tray: before.id,
      new_tray: none,
      cause: :withdrawn,
      old_price: paid,
      new_price: 0,
    }

    letter = changed(case, original) else {
      rows.push(row)
      continue
    }

    after = holder(repacked, letter)
    heavier = rate_for(case.terms, before.area, letter.weight).price
    is_served = areas_serving(case.terms, letter.postal_code).has(before.area)
    rows.push(Row { ..row, new_tray: after.id, cause: :pages, new_price: heavier })
    rows.push(Row {
      ..row,
      new_tray: after.id,
      cause: if is_served { :repacking } else { :address },
      old_price: heavier,
      new_price: rate_for(case.terms, after.area, letter.weight).price,
    })
  }

  rows.filter(row => row.old_price != row.new_price)
}

test "the rows agree with a plain model, and the amendment is as it is without them" (seed: u64) {
  case = each(random_case(seed), crowded_case(seed))
  (amendment, account) = amend_with_account(Tariff(case.terms), case.trays, case.changes)
  expect amendment == amend(Tariff(case.terms), case.trays, case.changes)
  expect account.rows == case.trays.flat_map(before => plain_rows(case, before, amendment.trays))
}

test "the tables add up the rows, and with under a cent of rounding, the change in postage" (
  seed: u64,
) {
  case = each(random_case(seed), crowded_case(seed))
  (amendment, account) = amend_with_account(Tariff(case.terms), case.trays, case.changes)
  expect account.by_cause.map(line => line.cause) == [:withdrawn, :pages, :address, :repacking]
  for line in account.by_cause {
    rows = account.rows.filter(row => row.cause == line.cause)
    expect line.letters == rows.size and line.amount == rows.sum(row => row.amount())
  }

  expect account.by_cause.sum(line => line.amount) + account.rounding == account.total
  expect account.total.units == (amendment.amended.postage - amendment.paid.postage).units * 100
  expect account.rounding.abs() < 0.01

  // Each tray's line goes in ahead of the first that has a lower amount.
  var lines = List<TrayLine>()
  for before in case.trays {
    rows = account.rows.filter(row => row.tray == before.id and row.cause is :repacking)
    if rows.is_empty() { continue }
    amount = rows.sum(row => row.amount())
    at = lines.find_where(line => line.amount < amount) else lines.size
    lines.insert(at, TrayLine { tray: before.id, area: before.area, letters: rows.size, amount })
  }

  expect account.repacking_by_tray == lines
}

test "a receipt counts in the amendment, and not in its account" (seed: u64, receipt: Receipt) {
  case = random_case(seed)
  tariff = Tariff(case.terms)
  (amendment, account) = amend_with_account(tariff, case.trays, case.changes, receipt)
  expect amendment == amend(tariff, case.trays, case.changes, receipt)
  expect account == account_for(tariff, case.trays, case.changes)
}

test "a tray whose repacking rows cancel out still has a line" {
  var terms = small_terms(), uneven = tray("A", "20001", 4, "20001")
  terms.levels[2].prices = [0.5, 0.4, 1.1]
  uneven.letters[0].weight = 40
  expect account_for(Tariff(terms), [uneven], [withdraw("A4")]).repacking_by_tray
    == [TrayLine { tray: "A", area: "20001", letters: 3, amount: 0 }]
}

test "a line that can't be added up is refused, even if both statements can be" {
  var terms = small_terms()
  terms.levels[0].prices[1] = Money.units(Int.max_value())
  trays = [tray("A", "20001", 4, "20001")]
  one = [withdraw("A4"), add_pages("A1", 3)]
  two = one[..] + [add_pages("A2", 3)]
  expect account_for(Tariff(terms), trays, one).total == 0.7
  expect amend(Tariff(terms), trays, two).settlement == :balance_due(0.9)
  expect account_for(Tariff(terms), trays, two) fails PostageTooLarge {}
}

fn amend_with_fee(case: Case) -> (Amendment, Account) {
  tariff = Tariff(Terms { ..case.terms, withdrawal_fee_percent: 10 })
  amend_with_account(tariff, case.trays, case.changes)
}

test "the letters that a tray lends have no rows" {
  (amendment, account) = amend_with_fee(short_beside_full(75))
  expect account.rows.size == 75 and account.rows.all(row => row.cause is :withdrawn)
  expect account.rounding == 0.005 and account.repacking_by_tray.is_empty()
  expect amendment.withdrawal_fee == 4.45 and amendment.settlement == :refund(40.02)
}

test "a tray that loses its discount has a row for each remaining letter" {
  (amendment, account) = amend_with_fee(short_beside_full(76))
  expect account.by_cause.map(line => line.letters) == [76, 0, 0, 74]
  expect account.repacking_by_tray
    == [TrayLine { tray: "A", area: "20001", letters: 74, amount: 13.838 }]
  expect amendment.withdrawal_fee == 4.51 and amendment.settlement == :refund(26.72)
}
