import ./amendment { amend }
import ./changes { Change }
import ./floor { Floor }
import ./generated { random_case }
import ./samples { add_pages, readdress, small_tariff, tray, withdraw }
import ./tariff { Tariff }

fn steps(trays: [Tray], changes: [Change]) -> List<Instruction> {
  amend(small_tariff(), trays, changes).instructions
}

test "no changes need no work" { expect steps([tray("A", "200", 4, "20001")], []).is_empty() }

test "changes are listed in tray order, and only for what they come to" {
  changes = [
    add_pages("A3", 1),
    readdress("A2", "22201"),
    add_pages("A1", 1),
    readdress("A2", "20002"),
    withdraw("A1"),
    add_pages("A3", 2),
  ]

  expect steps([tray("A", "200", 5, "20001")], changes)
    == [:withdraw("A", "A1"), :readdress("A", "A2", "20002"), :add_pages("A", "A3", 3)]
}

test "a tray that's merged is tipped out and retired, and the one that it joins is relabeled" {
  trays = [tray("A", "20001", 4, "20001"), tray("B", "20002", 4, "20002")]
  expect steps(trays, [withdraw("A1"), withdraw("B1")])[2..]
    == [:move_rest("B", "A", 3), :relabel("A", "20001", "200"), :retire("B")]
}

test "a new tray is started before letters are moved to it" {
  expect steps([tray("A", "20001", 5, "20001")], [readdress("A2", "22201")])[1..]
    == [:start_tray("new-1", "mixed"), :move("A", "new-1", ["A2"])]
}

test "following the instructions gives the trays that the statement is for" (seed: u64) {
  case = random_case(seed)
  amendment = amend(Tariff(case.terms), case.trays, case.changes)
  var floor = Floor(case.trays, case.terms.page_weight)
  for step in amendment.instructions { floor.follow(step) }
  expect floor.holds(amendment.trays)
}
