import ./amendment { amend }
import ./changes { Change }
import ./generated { random_case }
import ./mailing { Letter }
import ./samples { add_pages, readdress, small_tariff, tray, withdraw }
import ./tariff { Tariff, Weight }

fn steps(trays: [Tray], changes: [Change]) -> List<Instruction> {
  amend(small_tariff(), trays, changes).instructions
}

test "no changes need no work" { expect steps([tray("A", "200", 4, "20001")], []).is_empty() }

test "changes are listed in tray order, and only for what they come to" {
  changes = [
    add_pages("A3", 1),
    readdress("A2", "22201"),
    add_pages("A1", 1),
    readdress("A2", "20002"),
    withdraw("A1"),
    add_pages("A3", 2),
  ]

  expect steps([tray("A", "200", 5, "20001")], changes)
    == [:withdraw("A", "A1"), :readdress("A", "A2", "20002"), :add_pages("A", "A3", 3)]
}

test "a tray that's merged is tipped out and retired, and the one that it joins is relabeled" {
  trays = [tray("A", "20001", 4, "20001"), tray("B", "20002", 4, "20002")]
  expect steps(trays, [withdraw("A1"), withdraw("B1")])[2..]
    == [:move_rest("B", "A", 3), :relabel("A", "20001", "200"), :retire("B")]
}

test "a new tray is started before letters are moved to it" {
  expect steps([tray("A", "20001", 5, "20001")], [readdress("A2", "22201")])[1..]
    == [:start_tray("new-1", "mixed"), :move("A", "new-1", ["A2"])]
}

// The trays on the mail room's floor. A step that can't be carried out fails the test.
type Floor { trays: Map<Text, Tray>, page_weight: Weight }

fn Floor.letter(self, tray_id: Str, id: Str) -> edit Letter {
  @trays[tray_id].letters.first_where(letter => letter.id == id) else panic("it isn't there")
}

fn Floor.take_out(edit self, tray_id: Str, id: Str) -> Letter {
  edit letters = @trays[tray_id].letters
  letters.remove(letters.find_where(letter => letter.id == id) else panic("it isn't there"))
}

fn Floor.follow(edit self, step: Instruction) {
  match step {
    :withdraw(from, id) => _ = @take_out(from, id)
    :readdress(from, id, code) => @letter(from, id).postal_code = code
    :add_pages(from, id, pages) => {
      added = @page_weight * pages
      @letter(from, id).weight += added
    }
    :start_tray(id, area) => {
      expect not @trays.has(id)
      @trays[id] = Tray { id, area, letters: [] }
    }
    :move(from, to, ids) => for id in ids {
      letter = @take_out(from, id)
      @trays[to].letters.push(letter)
    }
    :move_rest(from, to, count) => {
      rest = replace(edit @trays[from].letters, [])
      expect rest.size == count
      @trays[to].letters.append(rest)
    }
    :relabel(id, old_area, new_area) => {
      expect @trays[id].area == old_area
      @trays[id].area = new_area
    }
    :retire(id) => {
      expect @trays[id].letters.is_empty()
      _ = @trays.swap_remove(id)
    }
  }
}

fn in_order(trays: [Tray]) -> List<Tray> {
  trays
    .sorted_by(listed => listed.id[..])
    .map(listed => Tray { ..listed, letters: listed.letters.sorted_by(letter => letter.id[..]) })
}

test "following the instructions gives the trays that the statement is for" (seed: u64) {
  case = random_case(seed)
  amendment = amend(Tariff(case.terms), case.trays, case.changes)
  var floor = Floor {
    trays: Map.of(case.trays, listed => (Text(listed.id), listed)),
    page_weight: case.terms.page_weight,
  }

  for step in amendment.instructions { floor.follow(step) }
  expect in_order(floor.trays.values()) == in_order(amendment.trays)
}
