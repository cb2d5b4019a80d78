import ./samples { small_tariff, tray }

test "the audit rejects each kind of wrong repacking" {
  a = tray("A", "20001", 5, "20001")
  b = tray("B", "mixed", 1, "22201")
  without_a1 = Tray { ..a, letters: a.letters[1..] }
  expect passes_audit(small_tariff(), [a, b], [a, b], [a, b])

  wrong: List<Tray> = each(
    [without_a1, b],                                         // A letter is lost.
    [a, Tray { ..b, letters: b.letters + a.letters[..1] }],  // A letter is in two trays.
    [tray("A", "20001", 5, "20001", weight: 21), b],         // The letters are altered.
    [Tray { ..a, area: "200" }, b],                          // An untouched tray is relabeled.
    [Tray { ..a, id: "C" }, b],                              // An untouched tray is replaced.
    // A tray is below its minimum.
    [Tray { ..a, letters: a.letters[..3] }, Tray { ..b, letters: b.letters + a.letters[3..] }],
  )
  expect not passes_audit(small_tariff(), [a, b], [a, b], wrong)
}

test "the audit lets an untouched tray lend a letter only under its own label" {
  area: Text = each("20001", "200", "mixed")
  a = tray("A", "20001", 5, "20001")
  b = tray("B", area, 4, "20001")
  lent = [Tray { ..a, letters: a.letters[1..] }, Tray { ..b, letters: b.letters + a.letters[..1] }]
  expect passes_audit(small_tariff(), [a, b], [a, b], lent) == (area == "20001")
}
