import ./amendment { Amendment, amend }
import ./samples { add_pages, readdress, small_terms, tray, withdraw }
import ./tariff { Terms }

fn amend_at(percent: Percent, trays: [Tray], changes: [Change]) -> Amendment {
  amend(Tariff(Terms { ..small_terms(), withdrawal_fee_percent: percent }), trays, changes)
}

test "a share is rounded once, and half a cent goes up" {
  expect share_of(5.93, 50) == 2.97

  // This is 0.00495, which would go up if it were rounded to four places first.
  expect share_of(0.0099, 50) == 0
}

test "the fee is rounded for the whole mailing, and not for each letter or tray" {
  trays = [tray("A", "mixed", 1, "20001"), tray("B", "mixed", 1, "20001")]
  expect amend_at(0.5, trays, [withdraw("A1"), withdraw("B1")]).withdrawal_fee == 0.01
}

test "the fee is on the price paid, however often the letter is changed or withdrawn" {
  changes = [add_pages("A1", 3), withdraw("A1"), withdraw("A1")]
  amendment = amend_at(25, [tray("A", "20001", 5, "20001")], changes)
  expect amendment.withdrawal_fee == 0.1 and amendment.settlement == :refund(0.3)
}

test "no other saving bears a fee" {
  trays = [tray("A", "200", 5, "20001"), tray("B", "22201", 4, "22201")]
  amendment = amend_at(100, trays, [readdress("A1", "22201")])
  expect amendment.withdrawal_fee == 0 and amendment.settlement == :refund(0.06)
}

test "the largest postage can bear a fee" {
  var terms = Terms { ..small_terms(), withdrawal_fee_percent: 100 }
  terms.levels[2].prices[0] = Money.units(Int.max_value())
  amendment = amend(Tariff(terms), [tray("A", "mixed", 1, "20001")], [withdraw("A1")])
  expect amendment.withdrawal_fee == amendment.paid.postage and amendment.settlement == :nothing_due
}

test "the fee goes by the withdrawn letters' prices, even if the receipt shows less" {
  tariff = Tariff(Terms { ..small_terms(), withdrawal_fee_percent: 50 })
  amendment = amend(tariff, [tray("A", "mixed", 1, "20001")], [withdraw("A1")], receipt: 0)
  expect amendment.withdrawal_fee == 0.35 and amendment.settlement == :balance_due(0.35)
}
