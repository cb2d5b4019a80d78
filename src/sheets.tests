import printf
import ./postage/areas { Name }
import ./postage/samples { add_pages, readdress, tray, withdraw }

const trays_header = "tray,area,letter,postal_code,weight\n"
const changes_header = "letter,change,detail\n"

test "a tray's rows are gathered, wherever they are" {
  rows = "A,200,A1,20001,20\nB,mixed,B1,02134,20.5\r\n A , 200 , A2 , 20001 , 20\n"
  expect read_trays(trays_header + rows)
    == [tray("A", "200", 2, "20001"), tray("B", "mixed", 1, "02134", weight: 20.5)]
}

test "a tray can't have two labels" {
  expect read_trays(
    trays_header + "A,200,A1,20001,20\nA,20001,A2,20001,20\n"
  ) fails SheetProblem.two_labels(3, "A")
}

test "a letter needs an id and a weight above 0" {
  expect read_trays(trays_header + "A,200,,20001,20\n") fails csv.RecordError {
    column: "letter",
    line: 2,
    ..,
  }

  expect read_trays(
    trays_header + "A,200,A1,20001,{each("0", "-1", "", "heavy", "1.0001")}\n"
  ) fails csv.RecordError { column: "weight", line: 2, .. }
}

test "a tray list reads back as it was written, if its names can be printed" (
  id: Name,
  area: Name,
  code: Name,
  weight: Weight,
) {
  trays = [tray(id, area, 2, code, weight)]
  if [id, area, code].all(name => printf.replace_control_chars(name) == name) {
    expect read_trays(write_trays(trays)) == trays
  } else {
    expect read_trays(write_trays(trays)) fails csv.RecordError { line: 2, .. }
  }
}

test "each kind of change is read" {
  expect read_changes(changes_header + "A1,withdraw,\nA2,readdress,02134\nA3,add_pages,2\n")
    == [withdraw("A1"), readdress("A2", "02134"), add_pages("A3", 2)]
}

test "a change needs the right kind of detail" {
  expect read_changes(changes_header + "A1,withdraw,20001") fails SheetProblem.bad_detail(2, :blank)
  expect read_changes(changes_header + "A1,readdress,") fails SheetProblem.bad_detail(
    2,
    :postal_code,
  )
  expect read_changes(
    changes_header + "A1,add_pages,{each("", "0", "-1", "1.5")}"
  ) fails SheetProblem.bad_detail(2, :pages)
  expect read_changes(changes_header + "A1,shred,") fails csv.RecordError { column: "change", .. }
}

test "an address with a control character is refused, even if a later one replaces it" {
  expect read_changes(
    changes_header + "A1,readdress,2\u{1}001\nA1,readdress,20001\n"
  ) fails csv.RecordError { column: "detail", line: 2, .. }
}

test "a list may have no rows, but it needs its header" {
  expect read_changes(changes_header).is_empty() and read_trays(trays_header).is_empty()
  expect read_changes(each("", "A1,withdraw,\n")) fails SheetProblem.missing_column("letter")
}

test "a header may have spaces around its cells, as a row may" {
  expect read_changes("letter, change, detail\nA1, withdraw,\n") == [withdraw("A1")]
  expect read_trays(" tray , area , letter , postal_code , weight \nA, 200, A1, 20001, 20\n")
    == [tray("A", "200", 1, "20001")]
}

test "an account's ids are written as the tray list's are" {
  (id, cell) =
    each((Name("Lee, Ann"), `"Lee, Ann"`), (Name(`A"1`), `"A""1"`), (Name("=1+1"), "=1+1"))
  letters: List<Letter> = [Letter { id, postal_code: "20001", weight: 20 }]
  row = repricing.Row {
    letter: id,
    tray: id,
    new_tray: id,
    cause: :pages,
    old_price: 1234.5,
    new_price: 0,
  }

  expect write_trays([Tray { id, area: "200", letters }]).lines()[1] == "{cell},200,{cell},20001,20"
  expect write_account([row]).lines()[1] == "{cell},{cell},{cell},pages,1234.5000,0.0000,-1234.5000"
}
