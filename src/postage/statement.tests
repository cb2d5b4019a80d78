import ./samples { small_tariff, small_terms, tray }

test "a statement has a line for each rate that's used, in the tariff's order" {
  trays = [
    tray("A", "mixed", 1, "20001"),
    tray("B", "20001", 4, "20001", weight: 31),
    tray("C", "20001", 4, "20001", weight: 30),
    tray("D", "20002", 5, "20002"),
  ]

  expect statement_of(small_tariff(), trays) == Statement {
    lines: [
      Line { rate: Rate { level: "5-digit", up_to: 30, price: 0.4 }, letters: 9, amount: 3.6 },
      Line { rate: Rate { level: "5-digit", up_to: 60, price: 0.6 }, letters: 4, amount: 2.4 },
      Line { rate: Rate { level: "mixed", up_to: 30, price: 0.7 }, letters: 1, amount: 0.7 },
    ],
    total: 6.7,
    postage: 6.7,
  }
}

test "only the total is rounded, and half a cent goes up" {
  statement = statement_of(small_tariff(), [tray("A", "200", 5, "20001")])
  expect statement.total == 2.275 and statement.postage == 2.28
}

test "no trays cost nothing" {
  expect statement_of(small_tariff(), []) == Statement { lines: [], total: 0, postage: 0 }
}

test "postage that can't be added up is refused" {
  var terms = small_terms()
  terms.levels[2].prices[0] = Money.units(Int.max_value())
  expect statement_of(Tariff(terms), [tray("A", "mixed", 1, "20001")]).postage > 0
  expect statement_of(Tariff(terms), [tray("A", "mixed", 2, "20001")]) fails PostageTooLarge {}
}

expect settle(paid: 10, owed: 10.25) == :balance_due(0.25)
expect settle(paid: 10, owed: 9.99) == :refund(0.01)
expect settle(paid: 10, owed: 10) == :nothing_due
