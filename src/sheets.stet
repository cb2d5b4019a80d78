// Reads the tray list and the changes from CSV, and writes a tray list or an account as CSV.
import csv
import ./postage/changes { Action, Change }
import ./postage/mailing { Letter, Tray }
import ./postage/repricing
import ./postage/tariff { Count, Weight }
import ./printable { Printable }

data TrayRow {
  tray: Printable,
  area: Printable,
  letter: Printable,
  postal_code: Printable,
  weight: Weight,
}

TrayRow is csv.Csv

type Verb = withdraw | readdress | add_pages
data ChangeRow { letter: Printable, change: Verb, detail: Printable? }
ChangeRow is csv.Csv

pub type SheetProblem =
  | missing_column(name: Text)
  | line_break(line: Int)
  | two_labels(line: Int, tray: Text)
  | bad_detail(line: Int, needed: Detail)

pub table Detail | rule: LogLine {
  blank          | "withdraw takes no detail"
  postal_code    | "readdress needs a postal code as its detail"
  pages          | "add_pages needs a number of pages, from 1 up, as its detail"
}

pub SheetProblem is Shown {
  fn text(self) -> LogLine {
    match self {
      :missing_column(name) => "the first line has no column named {name}"
      :line_break(line) =>
        "line {line}: a cell has a line break, or opens a quote that isn't closed on its line"
      :two_labels(line, tray) => "line {line}: tray {tray} has another area on an earlier line"
      :bad_detail(line, needed) => "line {line}: {needed.rule}"
    }
  }
}

fn for_each_row<Row: csv.Csv + Owned, E>(text: Str, handle: fn(Int, Row) fails E) {
  check_header_line(text)
  var reader = reader_with_columns(text, csv.column_names<Row>())
  while next_row(edit reader) {
    // Decoding goes first because its message is the more exact. It names the column of a bad cell,
    // even if the mistake is a line break.
    row = reader.decode<Row>(csv.RecordOptions { trim_cells: true })
    check_one_line(reader)
    handle(reader.line, row)
  }
}

// Reads the header as a plain row, before it's read as names. Otherwise a stray quote in it would
// be reported as a missing or repeated column, or as a mistake further down.
fn check_header_line(text: Str) {
  var reader = csv.reader(text, ',')
  if next_row(edit reader) { check_one_line(reader) }
}

// The columns are required even if no rows follow, so that an empty file doesn't pass for a list.
fn reader_with_columns(text: Str, columns: [Text]) -> csv.Reader {
  var reader = csv.named_reader(text, ',')
  reader.rename_columns(name => name.trim())
  for name in columns {
    if not reader.names.has(name) { fail SheetProblem.missing_column(name) }
  }

  reader
}

// If a row runs on and turns out to be malformed further down, the mistake is where it began.
fn next_row(edit reader: csv.Reader) -> Bool {
  reader.next() catch e {
    if e.line > reader.line { fail SheetProblem.line_break(reader.line) }
    fail e
  }
}

const line_breaks = ascii_set("\n\r")

// CSV lets a quoted cell span lines, so two ditto marks would make one cell of the rows between.
fn check_one_line(reader: csv.Reader) {
  if reader.row.any(cell => cell.bytes.find_in(line_breaks) is not none) {
    fail SheetProblem.line_break(reader.line)
  }
}

// Each row is a letter. A tray's rows don't have to be together.
pub fn read_trays(text: Str) -> List<Tray> {
  var trays = Map<Text, Tray>()
  for_each_row(text, (line: Int, row: TrayRow) => {
    edit tray =
      trays.get_or_insert_by(row.tray, () => Tray { id: row.tray, area: row.area, letters: [] })
    if tray.area != row.area { fail SheetProblem.two_labels(line, row.tray) }
    tray.letters.push(Letter { id: row.letter, postal_code: row.postal_code, weight: row.weight })
  })

  trays.values()
}

pub fn write_trays(trays: [Tray]) -> Text {
  var writer = csv.Writer.for_programs(',', line_ending: :lf)
  writer.write_header<TrayRow>()
  for tray in trays {
    for letter in tray.letters {
      weight = letter.weight.text().without_trailing_zeros()
      writer.write_row([tray.id, tray.area, letter.id, letter.postal_code, weight])
    }
  }

  writer.take_text()
}

pub fn write_account(rows: [repricing.Row]) -> Text {
  var writer = csv.Writer.for_programs(',', line_ending: :lf)
  writer.write_row(["letter", "tray", "new_tray", "cause", "old_price", "new_price", "amount"])
  for row in rows {
    writer.write_row([
      row.letter,
      row.tray,
      row.new_tray else "",
      row.cause.name,
      row.old_price.text(),
      row.new_price.text(),
      row.amount().text(),
    ])
  }

  writer.take_text()
}

pub fn read_changes(text: Str) -> List<Change> {
  var changes = List<Change>()
  for_each_row(text, (line: Int, row: ChangeRow) => {
    changes.push(Change { letter: row.letter, action: action_of(line, row) })
  })

  changes
}

fn action_of(line: Int, row: ChangeRow) -> Action {
  match row.change {
    :withdraw => if row.detail is none {
      :withdraw
    } else {
      fail SheetProblem.bad_detail(line, :blank)
    }
    :readdress => :readdress(row.detail else fail SheetProblem.bad_detail(line, :postal_code))
    :add_pages => :add_pages(page_count(row.detail) else fail SheetProblem.bad_detail(line, :pages))
  }
}

fn page_count(detail: Printable?) -> Count? { Count.of(try (try detail).to_int()) }
