import ./changes { Change, apply_changes }
import ./samples { add_pages, readdress, small_tariff, small_terms, tray, withdraw }

// Describes each tray that results by its id, its label and its letters.
fn repacked(trays: [Tray], changes: [Change]) -> List<Text> {
  tariff = small_tariff()
  repack(tariff, apply_changes(tariff, trays, changes)).map(result => {
    "{result.id} {result.area}: {result.letters.map(letter => letter.id).join(" ")}"
  })
}

test "a tray that still meets its minimum stays as it is, and an empty one is dropped" {
  trays = [tray("A", "20001", 5, "20001"), tray("B", "mixed", 1, "20001")]
  expect repacked(trays, [withdraw("A2"), withdraw("B1")]) == ["A 20001: A1 A3 A4 A5"]
}

test "an undersized tray is merged into a broader one that has room" {
  trays = [tray("A", "20001", 4, "20001"), tray("B", "200", 4, "20003")]
  expect repacked(trays, [withdraw("A1"), withdraw("A2")]) == ["B 200: A3 A4 B1 B2 B3 B4"]
}

test "two undersized trays make one for the area that they share" {
  trays = [tray("A", "20001", 4, "20001"), tray("B", "20002", 4, "20002")]
  expect repacked(trays, [withdraw("A1"), withdraw("B1")]) == ["A 200: A2 A3 A4 B2 B3 B4"]
}

test "a tray with nothing to join is relabeled at the broadest level" {
  trays = [tray("A", "20001", 4, "20001"), tray("B", "22201", 4, "22201")]
  expect repacked(trays, [withdraw("A1")]) == ["A mixed: A2 A3 A4", "B 22201: B1 B2 B3 B4"]
}

test "a group that can't make a tray fills what room there is before it moves up" {
  trays = [tray("A", "20001", 4, "20001"), tray("B", "200", 4, "20003", weight: 45)]
  expect repacked(trays, [withdraw("A1"), withdraw("A2")])
    == ["A mixed: A3", "B 200: A4 B1 B2 B3 B4"]
}

test "a readdressed letter stays if its tray serves it, and otherwise goes to the narrowest" {
  trays = [tray("A", "200", 5, "20003"), tray("B", "22201", 4, "22201")]
  expect repacked(trays, [readdress("A1", "20001"), readdress("A2", "22201")])
    == ["A 200: A1 A3 A4 A5", "B 22201: A2 B1 B2 B3 B4"]
}

test "a readdressed letter makes up for a withdrawn one" {
  trays = [tray("A", "20001", 4, "20001"), tray("B", "22201", 5, "22201")]
  expect repacked(trays, [withdraw("A1"), readdress("B1", "20001")])
    == ["A 20001: A2 A3 A4 B1", "B 22201: B2 B3 B4 B5"]
}

test "enough readdressed letters start a tray, with an id that isn't in use" {
  trays = [tray("A", "20001", 4, "20001"), tray("new-1", "mixed", 1, "99999")]
  changes = ["A1", "A2", "A3", "A4"].map(id => readdress(id, "22201"))
  expect repacked(trays, changes) == ["new-1 mixed: new-11", "new-2 22201: A1 A2 A3 A4"]
}

test "an extra page that overfills a tray sends out its heaviest letter" {
  expect repacked([tray("A", "20001", 5, "20001", weight: 40)], [add_pages("A3", 1)])
    == ["A 20001: A1 A2 A4 A5", "new-1 mixed: A3"]
}

test "a tray that can't hold its minimum after an extra page loses its discount" {
  expect repacked([tray("A", "20001", 4, "20001", weight: 50)], [add_pages("A3", 1)])
    == ["A mixed: A1 A2 A4", "new-1 mixed: A3"]
}

test "a top-up passes over a letter that would leave no room for the rest" {
  trays = [
    tray("A", "20001", 4, "20001", weight: 50),
    tray("B", "222", 4, "22202"),
    tray("C", "22201", 4, "22201"),
  ]

  // B1 weighs 90, B2 60 and B3 20, and there's room in A for 100.
  changes = [withdraw("A1"), withdraw("A2"), add_pages("B1", 14), add_pages("B2", 8)]
    + ["B1", "B2", "B3"].map(id => readdress(id, "20001"))
  expect repacked(trays, changes)[0] == "A 20001: A3 A4 B2 B3"
}

test "a tray keeps its discount by borrowing a spare letter from one with the same label" {
  trays = [tray("A", "20001", 4, "20001"), tray("B", "20001", 5, "20001")]
  expect repacked(trays, [withdraw("A1")]) == ["A 20001: A2 A3 A4 B5", "B 20001: B1 B2 B3 B4"]
}

test "a tray borrows no letter that a displaced one could stand in for" {
  trays = [
    tray("A", "20001", 4, "20001", weight: 50),
    tray("B", "20001", 6, "20001", weight: 30),
    tray("C", "22201", 6, "22201"),
  ]

  // A has room for 100. C1 weighs 65, so it fits once A has been given a light letter.
  changes = [withdraw("A1"), withdraw("A2"), readdress("C1", "20001"), add_pages("C1", 9)]
  expect repacked(trays, changes + [readdress("C2", "20001")])[0] == "A 20001: A3 A4 C1 C2"
  expect repacked(trays, changes)[0] == "A 20001: A3 A4 B6 C1"
}

test "a tray that's at its minimum lends nothing" {
  trays = [tray("A", "20001", 4, "20001"), tray("B", "20001", 4, "20001")]
  expect repacked(trays, [withdraw("A1")]) == ["A mixed: A2", "B 20001: A3 A4 B1 B2 B3 B4"]
}

test "a group that has moved up can borrow from the broader area's trays" {
  trays = [tray("A", "20001", 4, "20001"), tray("B", "200", 6, "20003")]
  expect repacked(trays, [withdraw("A1")]) == ["A 200: A2 A3 A4 B6", "B 200: B1 B2 B3 B4 B5"]
}

test "a group borrows no more letters than it has" {
  trays = [
    tray("A", "20001", 4, "20001"),
    tray("B", "20001", 6, "20001"),
    tray("C", "20001", 6, "20001"),
  ]
  expect repacked(trays, [withdraw("A1"), withdraw("A2")])[0] == "A 20001: A3 A4 B5 B6"
  expect repacked(trays, [withdraw("A1"), withdraw("A2"), withdraw("A3")])[0] == "A mixed: A4"
}

test "letters that won't all fit in the spare room start a tray before they use it" {
  trays = [
    tray("A", "20001", 4, "20001"),
    tray("B", "20001", 4, "20001"),
    tray("C", "22201", 5, "22201"),
  ]
  changes = ["C1", "C2", "C3", "C4", "C5"].map(id => readdress(id, "20001"))
  expect repacked(trays, changes)
    == ["A 20001: A1 A2 A3 A4", "B 20001: B1 B2 B3 B4", "new-1 20001: C1 C2 C3 C4 C5"]
}

test "letters that can make a tray do, even after a heavier one has failed to" {
  trays = [
    tray("A", "20001", 4, "20001", weight: 45),
    tray("B", "20001", 4, "20001"),
    tray("C", "22201", 4, "22201", weight: 50),
    tray("D", "20001", 4, "20001", weight: 35),
  ]

  // A has room for 20 more, so it takes B3. That leaves B4, which weighs 100, by itself. D has room
  // for just one of C's letters.
  changes = [
    withdraw("A1"),
    add_pages("A2", 9),
    withdraw("B1"),
    withdraw("B2"),
    add_pages("B4", 16),
  ] + ["C1", "C2", "C3", "C4"].map(id => readdress(id, "20001"))
  expect repacked(trays, changes)
    == ["A 20001: A2 A3 A4 B3", "B mixed: B4", "D 20001: D1 D2 D3 D4", "new-1 20001: C1 C2 C3 C4"]
}

test "one heavy letter doesn't cost a trayful of others their discount" {
  trays = [tray("A", "20001", 4, "20001", weight: 50), tray("B", "22201", 6, "22201", weight: 30)]

  // A2 weighs 55, so A has no room for B1 or B2, which weigh 50, while A2 is in it.
  changes = [withdraw("A1"), add_pages("A2", 1)]
    + ["B1", "B2"].flat_map(id => [readdress(id, "20001"), add_pages(id, 4)])
  expect repacked(trays, changes)
    == ["A 20001: A3 A4 B1 B2", "B 22201: B3 B4 B5 B6", "new-1 mixed: A2"]
}

test "a level whose minimum is more than a tray holds is passed over" {
  var terms = small_terms()
  terms.levels[1].minimum = 7
  tariff = Tariff(terms)
  trays = ["A", "B", "C"].map(id => tray(id, "20001", 4, "20001"))
  changes =
    trays.flat_map(old_tray => old_tray.letters).map(letter => readdress(letter.id, "20003"))
  expect repack(tariff, apply_changes(tariff, trays, changes)).map(result => result.area)
    == ["mixed", "mixed"]
}
