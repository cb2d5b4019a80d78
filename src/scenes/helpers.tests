// The tests in this folder run the real command on a simulated machine, which starts with the files
// in example/. These are the steps that they share.
import json
import server/scenarios { CommandResult, read_file, run_command, write_file }
import ../main

pub const tariff_json: Str = embed "../../example/tariff.json"
pub const trays_csv: Str = embed "../../example/trays.csv"
pub const changes_csv: Str = embed "../../example/changes.csv"
pub const example_report: Str = embed "../../example/report.txt"
pub const example_account: Str = embed "../../example/account.csv"

pub const inputs = "tariff.json trays.csv changes.csv"
pub const both_outputs = "--save repacked.csv --account account.csv"

pub fn with_example(scene: fn()) {
  files = [("tariff.json", tariff_json), ("trays.csv", trays_csv), ("changes.csv", changes_csv)]
  scenarios.run(main.main, autostart: false, files: files.map(x => (x.0, x.1.bytes)), scene)
}

// Writes the example's tariff, with one more field, whose value is given as JSON.
pub fn write_tariff_with(field: Str, value: Str) {
  added = "{json.quote(field)}: {value}, "
  write_file("tariff.json", tariff_json.replace(`"areas"`, added + `"areas"`))
}

pub fn write_changes(rows: Str) { write_file("changes.csv", "letter,change,detail\n{rows}") }

// The rows that withdraw these letters of the example, where 1 is L01.
pub fn withdrawals(numbers: [Int]) -> Text {
  numbers.map(number => "L{number.zero_pad(2)},withdraw,\n").join("")
}

pub fn use_saved_list() {
  write_file("trays.csv", read_file("repacked.csv") else panic("it was saved"))
}

pub fn run_with_changes(rows: Str) -> CommandResult {
  write_changes(rows)
  run_command(inputs)
}

// Returns the report, and the rows that follow the account's header.
pub fn run_with_account(changes: Str) -> (Text, List<Text>) {
  write_changes(changes)
  result = run_command("{inputs} {both_outputs}")
  expect result.exit_code == 0
  written = read_file("account.csv") else panic("there's an account")
  expect written.starts_with("letter,tray,new_tray,cause,old_price,new_price,amount\n")
  (result.stdout, written.lines()[1..].map(line => Text(line)))
}

pub fn error_result(exit_code: u8, message: Str) -> CommandResult {
  CommandResult { exit_code, stderr: "amend-mailing: {message}\n" }
}

// Expects the command to stop with this code, with no report, and to leave the inputs and the files
// in `both_outputs` as they were. Returns its message.
pub fn stops_with(exit_code: u8, options: Str) -> Text {
  names = ["tariff.json", "trays.csv", "changes.csv", "repacked.csv", "account.csv"]
  before = names.map(name => read_file(name))
  result = run_command("{inputs} {options}")
  expect result.exit_code == exit_code and result.stdout == ""
  expect names.map(name => read_file(name)) == before
  result.stderr
}

// Expects this file to be refused, and returns the reason.
pub fn refusal_of(file: Str) -> Text {
  message = stops_with(1, both_outputs)
  start = "amend-mailing: {file}: "
  expect message.starts_with(start)
  message.trim_prefix(start).trim_end()
}
