import ./mailing { MailingProblem }
import ./samples { add_pages, small_tariff, tray, withdraw }

fn settlement(trays: [Tray], changes: [Change]) -> Settlement {
  amend(small_tariff(), trays, changes).settlement
}

test "with no changes, the trays stay as they are and nothing is due" {
  trays = [tray("A", "20001", 4, "20001"), tray("B", "mixed", 2, "20001")]
  amendment = amend(small_tariff(), trays, [])
  expect amendment.trays == trays and amendment.amended == amendment.paid
  expect amendment.settlement == :nothing_due
}

test "a withdrawn letter is refunded" {
  expect settlement([tray("A", "20001", 5, "20001")], [withdraw("A1")]) == :refund(0.4)
  expect settlement([tray("A", "mixed", 1, "20001")], [withdraw("A1")]) == :refund(0.7)
}

test "a withdrawal that loses a discount can cost more than it saves" {
  expect settlement([tray("A", "20001", 4, "20001")], [withdraw("A1")]) == :balance_due(0.5)
}

test "extra pages cost more only if they cross a weight step" {
  expect settlement([tray("A", "20001", 4, "20001")], [add_pages("A1", 2)]) == :nothing_due
  expect settlement([tray("A", "20001", 4, "20001")], [add_pages("A1", 3)]) == :balance_due(0.2)
}

test "the balance or refund is reckoned from the receipt, if there is one" {
  trays = [tray("A", "20001", 5, "20001")]
  expect amend(small_tariff(), trays, [withdraw("A1")]).already_paid == 2
  expect amend(small_tariff(), trays, [withdraw("A1")], 2.5).settlement == :refund(0.9)
  expect amend(small_tariff(), trays, [withdraw("A1")], 1.6).settlement == :nothing_due
  expect amend(small_tariff(), trays, [withdraw("A1")], 0).settlement == :balance_due(1.6)
  expect amend(small_tariff(), [], [], 3).settlement == :refund(3)
}

test "a tray list that already claims an unearned discount is refused" {
  expect settlement([tray("A", "20001", 3, "20001")], []) fails MailingProblem.below_minimum(
    "A",
    3,
    4,
  )
}
