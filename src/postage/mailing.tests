import ./samples { small_tariff, tray }

fn check(trays: [Tray]) { check_trays(small_tariff(), trays) }

test "trays that are exactly at a limit are accepted" {
  check([])
  check([
    tray("A", "20001", 4, "20001", weight: 50),
    tray("B", "200", 6, "20001"),
    tray("C", "mixed", 1, "99999", weight: 100),
  ])
}

test "a tray below its minimum is refused" {
  expect check([tray("A", "20001", 3, "20001")]) fails :below_minimum("A", 3, 4)
  expect check([tray("A", "mixed", 0, "20001")]) fails :below_minimum("A", 0, 1)
}

test "a tray above its capacity is refused" {
  expect check([tray("A", "20001", 7, "20001")]) fails :too_many_letters("A", 7, 6)
  expect check([tray("A", "20001", 4, "20001", weight: 50.001)]) fails :overweight("A")
}

test "a letter that its tray can't deliver is refused" {
  expect check([tray("A", "201", 4, "20101")]) fails :unknown_area("A", "201")
  expect check([tray("A", "200", 4, "22201")]) fails :not_served("A", "A1", "22201")
  expect check([tray("A", "mixed", 1, "22201", weight: 101)]) fails :letter_too_heavy("A1")
}

test "a tray or a letter that's listed twice is refused" {
  first = tray("A", "mixed", 1, "20001")
  expect check([first, first]) fails :repeated_tray("A")
  expect check([first, Tray { ..first, id: "B" }]) fails :repeated_letter("A1")
}
