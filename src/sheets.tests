import printf
import random
import ./postage/areas { Name }
import ./postage/samples { add_pages, readdress, tray, withdraw }

const trays_header = "tray,area,letter,postal_code,weight\n"
const changes_header = "letter,change,detail\n"

test "a tray's rows are gathered, wherever they are" {
  rows = "A,200,A1,20001,20\nB,mixed,B1,02134,20.5\r\n A , 200 , A2 , 20001 , 20\n"
  expect read_trays(trays_header + rows)
    == [tray("A", "200", 2, "20001"), tray("B", "mixed", 1, "02134", weight: 20.5)]
}

test "a tray can't have two labels" {
  expect read_trays(
    trays_header + "A,200,A1,20001,20\nA,20001,A2,20001,20\n"
  ) fails SheetProblem.two_labels(3, "A")
}

test "a letter needs an id and a weight above 0" {
  expect read_trays(trays_header + "A,200,,20001,20\n") fails csv.RecordError {
    column: "letter",
    line: 2,
    ..,
  }

  expect read_trays(
    trays_header + "A,200,A1,20001,{each("0", "-1", "", "heavy", "1.0001")}\n"
  ) fails csv.RecordError { column: "weight", line: 2, .. }
}

test "a tray list reads back as it was written, if its names can be printed" (
  id: Name,
  area: Name,
  code: Name,
  weight: Weight,
) {
  trays = [tray(id, area, 2, code, weight)]
  if [id, area, code].all(name => printf.replace_control_chars(name) == name) {
    expect read_trays(write_trays(trays)) == trays
  } else {
    expect read_trays(write_trays(trays)) fails csv.RecordError { line: 2, .. }
  }
}

test "each kind of change is read" {
  expect read_changes(changes_header + "A1,withdraw,\nA2,readdress,02134\nA3,add_pages,2\n")
    == [withdraw("A1"), readdress("A2", "02134"), add_pages("A3", 2)]
}

test "a change needs the right kind of detail" {
  expect read_changes(changes_header + "A1,withdraw,20001") fails SheetProblem.bad_detail(2, :blank)
  expect read_changes(changes_header + "A1,readdress,") fails SheetProblem.bad_detail(
    2,
    :postal_code,
  )
  expect read_changes(
    changes_header + "A1,add_pages,{each("", "0", "-1", "1.5")}"
  ) fails SheetProblem.bad_detail(2, :pages)
  expect read_changes(changes_header + "A1,shred,") fails csv.RecordError { column: "change", .. }
}

test "an address with a control character is refused, even if a later one replaces it" {
  expect read_changes(
    changes_header + "A1,readdress,2\u{1}001\nA1,readdress,20001\n"
  ) fails csv.RecordError { column: "detail", line: 2, .. }
}

test "a list may have no rows, but it needs its header" {
  expect read_changes(changes_header).is_empty() and read_trays(trays_header).is_empty()
  expect read_changes(each("", "A1,withdraw,\n")) fails SheetProblem.missing_column("letter")
}

test "a header may have spaces around its cells, as a row may" {
  expect read_changes("letter, change, detail\nA1, withdraw,\n") == [withdraw("A1")]
  expect read_trays(" tray , area , letter , postal_code , weight \nA, 200, A1, 20001, 20\n")
    == [tray("A", "200", 1, "20001")]
}

test "an account's ids are written as the tray list's are" {
  (id, cell) =
    each((Name("Lee, Ann"), `"Lee, Ann"`), (Name(`A"1`), `"A""1"`), (Name("=1+1"), "=1+1"))
  letters: List<Letter> = [Letter { id, postal_code: "20001", weight: 20 }]
  row = repricing.Row {
    letter: id,
    tray: id,
    new_tray: id,
    cause: :pages,
    old_price: 1234.5,
    new_price: 0,
  }

  expect write_trays([Tray { id, area: "200", letters }]).lines()[1] == "{cell},200,{cell},20001,20"
  expect write_account([row]).lines()[1] == "{cell},{cell},{cell},pages,1234.5000,0.0000,-1234.5000"
}

const plain_notes: List<Text> = ["moved", "", `""`, `"moved, ""no"" address"`, `""""`]
const broken_notes: List<Text> = [`"`, `"moved`, `"""`, "\"a\nb\"", "\"a\rb\"", "\"\r\n\"", "a\rb"]

// Adds a column of notes and some empty lines, and may spoil any row, even the header. Returns the
// sheet, and the line on which the first spoiled row begins.
fn typed_by_hand(edit rng: random.Rng, sheet: Str) -> (Text, Int?) {
  ending = if rng.below(2) == 0 { "\n" } else { "\r\n" }
  column = rng.below(4)
  var typed = "", first_spoiled: Int? = none
  for line in sheet.lines() {
    typed.add(ending.repeat(rng.below(2)))
    var cells = line.split(',').map(cell => Text(cell))
    cells.insert(column, plain_notes[rng.below(plain_notes.size)])
    if rng.below(5) == 0 {
      first_spoiled = first_spoiled else typed.count("\n") + 1
      if rng.below(4) == 0 {
        edit cell = cells[(column + 1) % cells.size]
        cell = "\"{cell}{ending}\""
      } else {
        cells[column] = broken_notes[rng.below(broken_notes.size)]
      }
    }

    typed.add(cells.join(",") + ending)
  }

  (typed, first_spoiled)
}

// The number that follows "line " in a refusal.
fn line_named(message: Str) -> Int? {
  rest = try message.cut_text("line ").1
  rest.bytes[..rest.bytes.skip(0, ascii_set("0123456789"))].to_int()
}

test "each line is read as a row of its own, or the first row that isn't on one line is named" (
  seed: u64,
) {
  var rng = random.new(seed)
  trays = [tray("A", "200", 1 + rng.below(6), "20001")]
  changes = trays[0].letters.map(letter => withdraw(letter.id))
  is_tray_list = each(true, false)
  (sheet, spoiled) = typed_by_hand(
    edit rng,
    if is_tray_list {
      write_trays(trays)
    } else {
      changes_header + changes.map(change => "{change.letter},withdraw,\n").join("")
    },
  )

  is_whole = {
    if is_tray_list { read_trays(sheet) == trays } else { read_changes(sheet) == changes }
  } catch e {
    expect spoiled is not none and line_named("{e}") == spoiled
    return
  }

  expect is_whole and spoiled is none
}

test "a line break in a cell that's read is reported as that column's mistake" {
  expect read_changes(changes_header + "\"A\n1\",withdraw,\n") fails csv.RecordError {
    column: "letter",
    line: 2,
    ..,
  }
}

test "a line break is reported after a row's bad cell, and before its wrong detail" {
  header = "letter,change,detail,note\n"
  expect read_changes(header + "A1,shred,,\"a\nb\"\n") fails csv.RecordError {
    column: "change",
    line: 2,
    ..,
  }

  expect read_changes(header + "A1,withdraw,now,\"a\nb\"\n") fails SheetProblem.line_break(2)
}

test "a header that runs past its line is reported as that, whatever else is wrong with it" {
  header = each("\"the\nletter\",change,detail", "letter,letter,\"a\nb\"", "letter,\"change\n\"x")
  expect read_changes("\n{header}\n") fails SheetProblem.line_break(2)
}
