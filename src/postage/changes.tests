import ./samples { add_pages, readdress, small_tariff, tray, withdraw }

// Returns what's left of a tray that held A1 and A2.
fn after(changes: [Change]) -> List<Letter> {
  apply_changes(small_tariff(), [tray("A", "mixed", 2, "20001")], changes)[0].letters
}

fn letter(id: Name, postal_code: Name, grams: u8) -> Letter {
  Letter { id, postal_code, weight: Mass(grams) }
}

test "a withdrawn letter is gone, however often it's withdrawn" {
  expect after([withdraw("A1")]) == [letter("A2", "20001", 20)]
  expect after([withdraw("A1"), withdraw("A1")]) == [letter("A2", "20001", 20)]
}

test "pages add up, and the last address counts" {
  changes = [readdress("A2", "1"), add_pages("A2", 1), readdress("A2", "22201"), add_pages("A2", 2)]
  expect after(changes) == [letter("A1", "20001", 20), letter("A2", "22201", 35)]
}

test "a withdrawal cancels earlier changes, but can't be followed by one" {
  expect after([add_pages("A1", 99), withdraw("A1")]) == [letter("A2", "20001", 20)]
  expect after([add_pages("A1", Int.max_value()), add_pages("A1", 1), withdraw("A1")])
    == [letter("A2", "20001", 20)]
  expect after([
    withdraw("A1"),
    each(add_pages("A1", 1), readdress("A1", "22201")),
  ]) fails :changed_after_withdrawal("A1")
}

test "an unknown letter or postal code is refused" {
  expect after([withdraw("A1"), withdraw("A3")]) fails :unknown_letter("A3")
  expect after([readdress("A1", "2134")]) fails :unknown_postal_code("A1", "2134")
}

test "pages that make a letter too heavy to mail are refused" {
  expect after([add_pages("A1", 16)])[0].weight == 100
  expect after([add_pages("A1", each(17, Int.max_value()))]) fails :too_heavy("A1")
  expect after([add_pages("A1", Int.max_value()), add_pages("A1", 1)]) fails :too_heavy("A1")
}
