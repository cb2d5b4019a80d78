// When an undersized tray borrows, and how many letters, mostly at the minimums of real mailings.
import random
import ./amendment { Amendment, amend }
import ./areas { Name }
import ./changes { Change }
import ./mailing { Tray }
import ./samples {
  add_pages, example_terms, example_terms_at, readdress, short_beside_full, tray, withdraw,
  withdraw_from,
}
import ./tariff { Capacity, Mass, Tariff }

fn sizes(amendment: Amendment) -> List<Text> {
  amendment.trays.map(after => "{after.id} {after.area}: {after.letters.size}")
}

// Counts the letters in tray A that started in another.
fn borrowed_by_a(amendment: Amendment) -> Int {
  a = amendment.trays.first_where(after => after.id == "A") else return 0
  a.letters.count(letter => not letter.id.starts_with("A"))
}

fn after_withdrawing(count: Size) -> Amendment {
  case = short_beside_full(count)
  amend(Tariff(case.terms), case.trays, case.changes)
}

test "a tray that's 3 short of 150 borrows 3" {
  amendment = after_withdrawing(3)
  expect sizes(amendment) == ["A 20001: 150", "B 20001: 497"] and borrowed_by_a(amendment) == 3
  expect amendment.paid.postage == 385.45 and amendment.settlement == :refund(1.78)
}

test "a tray that's 75 short of 150 borrows 75" {
  amendment = after_withdrawing(75)
  expect sizes(amendment) == ["A 20001: 150", "B 20001: 425"] and borrowed_by_a(amendment) == 75
  expect amendment.settlement == :refund(44.47)
}

test "a tray that's 76 short of 150 borrows nothing, and loses its discount" {
  amendment = after_withdrawing(76)
  expect sizes(amendment) == ["A mixed: 74", "B 20001: 500"] and borrowed_by_a(amendment) == 0
  expect amendment.settlement == :refund(31.23)
}

test "at any minimum, a tray borrows up to half of it, rounded down, and no more" {
  for minimum in List.filled_by(200, at => 3 + at) + [250, 251, 500, 501, 1000, 1001] {
    // B is full, so A's letters can't join it.
    full = 2 * minimum
    tariff = Tariff(example_terms_at(minimum, Capacity { letters: full, weight: Mass(20 * full) }))
    trays = [tray("A", "20001", minimum, "20001"), tray("B", "20001", full, "20001")]
    half = minimum / 2
    expect sizes(amend(tariff, trays, withdraw_from("A", half)))
      == ["A 20001: {minimum}", "B 20001: {full - half}"]
    expect sizes(amend(tariff, trays, withdraw_from("A", half + 1)))
      == ["A mixed: {minimum - half - 1}", "B 20001: {full}"]
  }
}

// Tray A falls short by about half of its minimum, or by any amount. The other trays have about as
// many letters to spare between them, or any number.
test "a tray keeps its discount if a loan within the limit would do" (seed: u64) {
  var rng = random.new(seed)
  minimum = 2 + rng.below(each(10, 300))
  near_half = (minimum / 2 - 1 + rng.below(3)).clamp(1, minimum - 1)
  short = if rng.below(3) == 0 { 1 + rng.below(minimum - 1) } else { near_half }
  spare = if rng.below(3) == 0 { rng.below(2 * minimum) } else { short - 1 + rng.below(3) }

  var lenders = List.filled(1 + rng.below(5), minimum)
  for _ in 0..spare { lenders[rng.below(lenders.size)] += 1 }

  // Either the count or the weight limits a tray, and the fullest has little room or none.
  grams = 1 + rng.below(99)
  most = (lenders.max() else panic("there's a lender")) + rng.below(3)
  capacity = if rng.below(2) == 0 {
    Capacity { letters: most, weight: Mass(100 * most) }
  } else {
    Capacity { letters: 2 * most, weight: Mass(grams * most) }
  }

  area: Name = if rng.below(2) == 0 { "20001" } else { "200" }
  var trays =
    List.filled_by(lenders.size, at => tray("B{at}-", area, lenders[at], "20001", Mass(grams)))
  trays.push(tray("A", area, minimum, "20001", Mass(grams)))
  rng.shuffle(edit trays)
  changes = withdraw_from("A", short).map(change => {
    if rng.below(4) == 0 { readdress(change.letter, "99999") } else { change }
  })

  amendment = amend(Tariff(example_terms_at(minimum, capacity)), trays, changes)
  if 2 * short <= minimum and short <= spare {
    for after in amendment.trays {
      expect after.area == area or after.letters.all(letter => letter.postal_code == "99999")
    }

    // A may have been merged into a tray with room, which needs no loan.
    expect borrowed_by_a(amendment) == short or not amendment.trays.any(after => after.id == "A")
  } else {
    expect borrowed_by_a(amendment) == 0
  }
}

const tray_of_200 = Capacity { letters: 200, weight: 6000 }

// A and B are at their minimum, and each lender has 50 letters to spare.
fn two_short_trays(
  from_a: Size,
  from_b: Size,
  lenders: [Name] = ["C", "D"],
  capacity: Capacity = tray_of_200,
) -> Amendment {
  trays = [tray("A", "20001", 150, "20001"), tray("B", "20001", 150, "20001")]
    + lenders.map(id => tray(id, "20001", 200, "20001"))
  changes = withdraw_from("A", from_a) + withdraw_from("B", from_b)
  amend(Tariff(example_terms_at(150, capacity)), trays, changes)
}

test "two trays that are 40 short borrow 40 each" {
  capacity = each(tray_of_200, Capacity { letters: 500, weight: 4000 })
  amendment = two_short_trays(40, 40, capacity: capacity)
  expect sizes(amendment) == ["A 20001: 150", "B 20001: 150", "C 20001: 150", "D 20001: 170"]
  expect amendment.paid.postage == 415.10 and amendment.amended.postage == 367.66
  expect amendment.settlement == :refund(47.44)
}

test "a tray that's 10 short leaves alone one that's 75 short" {
  amendment = two_short_trays(10, 75)
  expect sizes(amendment) == ["A 20001: 150", "B 20001: 150", "C 20001: 150", "D 20001: 165"]
  expect amendment.amended.postage == 364.70 and amendment.settlement == :refund(50.40)
}

test "two short trays that fit in one are merged, and borrow nothing" {
  amendment = two_short_trays(50, 50)
  expect sizes(amendment) == ["A 20001: 200", "C 20001: 200", "D 20001: 200"]
  expect amendment.settlement == :refund(59.30)
}

test "with too few spare letters for both, one short tray fills the other" {
  amendment = two_short_trays(40, 40, lenders: ["C"])
  expect sizes(amendment) == ["A 20001: 200", "B mixed: 20", "C 20001: 200"]
  expect amendment.settlement == :refund(43.70)
}

// Each short tray is within the limit, and the lenders have just enough to spare, or more. One may
// have moved up from a narrower area, and other letters may be readdressed to this one.
test "groups keep their discount if loans within the limit would do for them all" (seed: u64) {
  var rng = random.new(seed)
  minimum = 2 + rng.below(each(10, 200))
  shortfalls = List.filled_by(1 + rng.below(6), _ => 1 + rng.below(minimum / 2))
  var lenders = List.filled(1 + rng.below(8), minimum)
  for at in 0..shortfalls.sum() + rng.below(2) * rng.below(minimum) {
    lenders[at % lenders.size] += 1
  }

  grams = 1 + rng.below(99)
  most = lenders[0] + rng.below(2)
  capacity = if rng.below(2) == 0 {
    Capacity { letters: most, weight: Mass(100 * most) }
  } else {
    Capacity { letters: 2 * most, weight: Mass(grams * most + rng.below(grams)) }
  }

  var trays =
    List.filled_by(lenders.size, at => tray("B{at}-", "200", lenders[at], "20001", Mass(grams)))
  var changes = List<Change>()
  for at, short in shortfalls {
    area: Name = if at == 0 and rng.below(2) == 0 { "20001" } else { "200" }
    trays.push(tray("A{at}-", area, minimum, "20001", Mass(grams)))
    changes.append(withdraw_from("A{at}-", short))
  }

  if rng.below(3) == 0 {
    trays.push(tray("C", "22201", minimum, "22201", Mass(grams)))
    changes.append(List.filled_by(1 + rng.below(minimum), at => readdress("C{at + 1}", "20003")))
  }

  rng.shuffle(edit trays)
  for after in amend(Tariff(example_terms_at(minimum, capacity)), trays, changes).trays {
    expect after.area == "200" or after.letters.all(letter => letter.id.starts_with("C"))
    if not after.id.starts_with("B") {
      expect 2 * after.letters.count(letter => letter.id.starts_with("B")) <= minimum
    }
  }
}

test "neither a readdressed letter nor an emptied tray stops two short trays from borrowing" {
  trays = ["A", "B", "E"].map(id => tray(id, "20001", 150, "20001"))
    + ["C", "D"].map(id => tray(id, "20001", 200, "20001"))
    + [tray("F", "22201", 151, "22201")]
  changes = withdraw_from("A", 40)
    + withdraw_from("B", 40)
    + withdraw_from("E", 150)
    + [readdress("F1", "20001")]
  expect sizes(amend(Tariff(example_terms_at(150, tray_of_200)), trays, changes))
    == ["A 20001: 150", "B 20001: 150", "C 20001: 150", "D 20001: 171", "F 22201: 150"]
}

test "one extra page takes an area outside rule 13, and one short tray fills the other" {
  trays = ["A", "B"].map(id => tray(id, "20001", 150, "20001"))
    + ["C", "D"].map(id => tray(id, "20001", 200, "20001"))
  changes = withdraw_from("A", 40) + withdraw_from("B", 40) + [add_pages("C1", 1)]
  amendment = amend(Tariff(example_terms_at(150, tray_of_200)), trays, changes)
  expect sizes(amendment) == ["A 20001: 200", "B mixed: 20", "C 20001: 200", "D 20001: 200"]
  expect amendment.settlement == :refund(43.70)
}

test "an undersized tray doesn't move to a narrower one that has room" {
  trays = [tray("A", "200", 4, "20001"), tray("B", "20001", 4, "20001")]
  amendment = amend(Tariff(example_terms()), trays, [withdraw("A1")])
  expect amendment.instructions == [:withdraw("A", "A1"), :relabel("A", "200", "mixed")]
  expect amendment.already_paid == 4.94 and amendment.settlement == :refund(0.23)
}

test "a tray borrows nothing from a broader one, even if its letters would do" {
  trays = [tray("A", "20001", 4, "20001"), tray("B", "mixed", 2, "20001")]
  amendment = amend(Tariff(example_terms()), trays, [withdraw("A1")])
  expect amendment.instructions == [:withdraw("A", "A1"), :move_rest("A", "B", 3), :retire("A")]
  expect amendment.already_paid == 3.93 and amendment.settlement == :refund(0.03)
}

test "a changed letter can be lent, though its tray still serves it" {
  trays = [tray("A", "20001", 4, "20001"), tray("B", "20001", 5, "20001")]
  amendment = amend(Tariff(example_terms()), trays, [withdraw("A1"), readdress("B5", "20001")])
  expect amendment.instructions
    == [:withdraw("A", "A1"), :readdress("B", "B5", "20001"), :move("B", "A", ["B5"])]
  expect amendment.already_paid == 5.34 and amendment.settlement == :refund(0.60)
}
