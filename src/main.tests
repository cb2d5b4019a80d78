import random
import tasks
import server/scenarios { CommandResult, check_all_or_nothing, read_file, run_command, write_file }
import ./scenes/helpers {
  both_outputs, changes_csv, error_result, example_account, example_report, inputs, refusal_of,
  run_with_account, run_with_changes, stops_with, tariff_json, trays_csv, use_saved_list,
  with_example, withdrawals, write_changes, write_tariff_with,
}

// L10 has been moved to a new tray, and the difference is due.
fn goes_at_full_rate(result: CommandResult) -> Bool {
  result.exit_code == 0
    and result.stdout.contains("labeled mixed.\n3. From tray T3 to tray new-1, move L10.\n")
    and result.stdout.ends_with("Balance due      0.19\n")
}

test "the example is amended" with scenarios {
  with_example(() => {
    expect run_command(inputs) == CommandResult { stdout: example_report }
  })
}

test "a refund is reported" with scenarios {
  with_example(() => {
    expect run_with_changes("L09,withdraw,\n").stdout
      .ends_with("Amended postage  7.71\nAlready paid     8.30\nRefund           0.59\n")
  })
}

test "with no changes, there's nothing to do or to pay" with scenarios {
  with_example(() => {
    output = run_with_changes("").stdout
    expect output.contains("There is nothing to do.\n")
      and output.ends_with("Nothing due      0.00\n")
  })
}

test "input that can't be used exits with 1, and says why" with scenarios {
  with_example(() => {
    expect run_with_changes("L99,withdraw,\n") == error_result(1, "letter L99 isn't in any tray")
    expect run_with_changes("L01,readdress,2134\n")
      == error_result(1, "letter L01 is readdressed to 2134, which no area serves")
    expect run_with_changes("L01,withdraw,\nL02,withdraw,now\n")
      == error_result(1, "changes.csv: line 3: withdraw takes no detail")

    write_file("trays.csv", trays_csv.replace("T1,20001,L01,20001,20\n", ""))
    expect run_with_changes("")
      == error_result(1, "tray T1 needs 4 letters for its rate, but has 3")

    write_file("tariff.json", tariff_json.replace(`"parent": "222"`, `"parent": "221"`))
    expect run_command(inputs)
      == error_result(1, "tariff.json: area 22201 has the unknown parent 221")
  })
}

test "a letter can't be readdressed to junk" with scenarios {
  (junk, shown) =
    each(("222O1", "222O1"), ("#REF!", `"#REF!"`), ("n/a!!", `"n/a!!"`), ("22 01", `"22 01"`))
  with_example(() => {
    expect run_with_changes("L10,readdress,{junk}\n")
      == error_result(1, "letter L10 is readdressed to {shown}, which no area serves")
  })
}

test "any five digits can go at the full rate" with scenarios {
  with_example(() => {
    expect goes_at_full_rate(run_with_changes("L10,readdress,99999\n"))
  })
}

test "a tray list with a junk address is refused" with scenarios {
  with_example(() => {
    write_file("trays.csv", trays_csv + "T4,mixed,L15,n/a!!,20\n")
    expect run_with_changes("")
      == error_result(1, `tray T4 doesn't serve letter L15, which is addressed to "n/a!!"`)
  })
}

test "a ? stands for a digit after whatever a code spells out" with scenarios {
  with_example(() => {
    write_file("tariff.json", tariff_json.replace(`["22201"]`, `["22201", "22201-????"]`))
    output = run_with_changes("L10,readdress,22201-1234\n").stdout
    expect output.contains("1. In tray T3, readdress L10 to 22201-1234.\n\n")
      and output.ends_with("Nothing due      0.00\n")
    expect run_with_changes("L10,readdress,22201-12A4\n")
      == error_result(1, "letter L10 is readdressed to 22201-12A4, which no area serves")
  })
}

test "a tariff may say which characters a ? stands for" with scenarios {
  with_example(() => {
    write_tariff_with("code_characters", json.quote("0123456789ABK"))
    expect goes_at_full_rate(run_with_changes("L10,readdress,K1A0B\n"))
    expect run_with_changes("L10,readdress,k1a0b\n")
      == error_result(1, "letter L10 is readdressed to k1a0b, which no area serves")
  })
}

test "a tariff with bad code characters is refused" with scenarios {
  characters = each("", "0123456789?")
  reason = "code_characters can't be empty, and must be ASCII, with no ? and no control character"
  with_example(() => {
    write_tariff_with("code_characters", json.quote(characters))
    expect run_command(inputs) == error_result(1, "tariff.json: {reason}")
  })
}

test "a misspelled field or a negative price in the tariff is refused" with scenarios {
  (right, wrong) = each((`"codes"`, `"code"`), ("0.593", "-0.593"))
  with_example(() => {
    write_file("tariff.json", tariff_json.replace(right, wrong))
    result = run_command(inputs)
    expect result.exit_code == 1 and result.stderr.starts_with("amend-mailing: tariff.json: ")
  })
}

test "a missing file exits with 2" with scenarios {
  with_example(() => {
    expect run_command("tariff.json trays.csv x") == error_result(2, `"x": no such file or folder`)
  })
}

test "the saved trays can be amended again, from the postage that was settled" with scenarios {
  with_example(() => {
    expect run_command("{inputs} --save repacked.csv") == CommandResult { stdout: example_report }

    use_saved_list()
    output = run_with_changes("L07,withdraw,\n").stdout
    expect output.contains("1. In tray new-1, withdraw L07.\n")
    expect output.ends_with("Already paid     8.66\nRefund           0.78\n")
  })
}

test "an input is never replaced, and a refused run saves nothing" with scenarios {
  with_example(() => {
    expect stops_with(2, "--save ./trays.csv").contains("--save is one of the inputs")

    write_changes("L99,withdraw,\n")
    _ = stops_with(1, "--save repacked.csv")
  })
}

test "if the trays can't be saved, there's no report, and it exits with 3" with scenarios {
  with_example(() => { _ = stops_with(3, "--save missing/repacked.csv") })
}

test "whatever fails, the saved tray list is the old one or the new one" with scenarios {
  with_example(() => {
    write_file("repacked.csv", "an earlier list")
    check_all_or_nothing("{inputs} --save repacked.csv")
  })
}

test "an id with a control character is refused, even if no change names it" with scenarios {
  with_example(() => {
    write_file("trays.csv", trays_csv.replace("L13", "L\u{1}X"))
    expect refusal_of("trays.csv")
      == `"letter: can't have a control character, a line break or a direction mark, on line 14"`
  })
}

test "a level's name with a control character is refused" with scenarios {
  with_example(() => {
    write_file("tariff.json", tariff_json.replace("5-digit", `5-\u001bdigit`))
    expect refusal_of("tariff.json")
      == `"5-\x1bdigit" has a control character, a line break or a direction mark`
  })
}

test "tabs around a cell don't count, nor does a column that isn't read" with scenarios {
  with_example(() => {
    write_file("trays.csv", trays_csv.replace("\n", ",no\u{1}te\n"))
    expect run_with_changes("\tL10\t,withdraw,\t\n").stdout.contains("In tray T3, withdraw L10.")
  })
}

// The first and last of each run of characters that the report would replace.
const unprintable: List<(Int, Int)> = [
  (0, 0x1f),
  (0x7f, 0x9f),
  (0x61c, 0x61c),
  (0x200e, 0x200f),
  (0x2028, 0x202e),
  (0x2066, 0x2069),
  (0x10fe80, 0x10feff),
]

// Puts one of those in an ASCII word. A tab never goes at either end, where it wouldn't count.
fn spoiled(edit rng: random.Rng, word: Str) -> Text {
  (first, last) = unprintable[rng.below(unprintable.size)]
  c = Char.of(u32(first + rng.below(last - first + 1))) else panic("it's a character")
  at = rng.below(word.size + 1)
  if c == '\t' and (at == 0 or at == word.size) { return spoiled(edit rng, word) }
  "{word.first_bytes(at)}{c}{word.last_bytes(word.size - at)}"
}

test "no cell may have a character that the report would replace" (seed: u64) with scenarios {
  (file, text) = each(("trays.csv", trays_csv), ("changes.csv", changes_csv))
  with_example(() => {
    var rng = random.new(seed)
    rows = text.lines().map(line => line.split(',').map(cell => Text(cell)))
    row = 1 + rng.below(rows.size - 1)
    for column, cell in rows[row] {
      var altered = copy rows
      altered[row][column] = "\"{spoiled(edit rng, cell)}\""
      write_file(file, altered.map(cells => cells.join(",")).join("\n"))
      expect refusal_of(file).ends_with(", on line {row + 1}\"")
    }
  })
}

test "nor may any text in the tariff, even if it's spelled alike throughout" (seed: u64)
    with scenarios {
  with_example(() => {
    var rng = random.new(seed)
    parts = tariff_json.split('"').list()
    for word in Set.of(List.filled_by(parts.size / 2, at => Text(parts[2 * at + 1]))) {
      altered = json.quote(spoiled(edit rng, word))
      write_file("tariff.json", tariff_json.replace(json.quote(word), altered))
      _ = refusal_of("tariff.json")
    }
  })
}

test "any other character is accepted in a name, and printed as it is" with scenarios {
  c = each('~', '\u{a0}', 'é', '\u{200d}', '\u{202f}', '\u{fffd}', '\u{10fe7f}')
  with_example(() => {
    write_file("tariff.json", tariff_json.replace("mixed", "mi{c}xed"))
    write_file("trays.csv", trays_csv.replace("L", "L{c}").replace("T", "T{c}"))
    output = run_with_changes("L{c}10,readdress,99999\n").stdout
    expect output.contains("labeled mi{c}xed.\n3. From tray T{c}3 to tray new-1, move L{c}10.")
  })
}

test "damaged input is amended or refused, and never panics or hangs" (
  position: u16,
  new_byte: u8?,
) {
  var texts: List<Text> = [tariff_json, trays_csv, changes_csv]
  edit text = texts[each(0..3)]
  var bytes = copy text.bytes
  at = Int(position) % bytes.size
  if new_byte is some(byte) { bytes[at] = byte } else { bytes.truncate(at) }
  text = bytes.utf8_lossy()

  _ = tasks.isolated(limits: tasks.Limits { cpu: :total(1s), memory: 1 << 28 }, () => {
    amend_texts(texts) catch _ { "refused" }
  })
}

fn amend_texts(texts: [Text]) -> Text {
  tariff = read_tariff(texts[0])
  (amendment, account) =
    amend_with_account(tariff, sheets.read_trays(texts[1]), sheets.read_changes(texts[2]))
  report(amendment, account)
}

test "a bad tray list is refused with its file and line" with scenarios {
  with_example(() => {
    write_file("trays.csv", trays_csv.replace("T1,20001,L02", "T1,200,L02"))
    expect run_command(inputs)
      == error_result(1, "trays.csv: line 3: tray T1 has another area on an earlier line")
  })
}

test "a missing argument exits with 2" with scenarios {
  with_example(() => { expect run_command("tariff.json trays.csv").exit_code == 2 })
}

fn withdraw_all_but_t2() -> Text { withdrawals([1, 2, 3, 4, 9, 10, 11, 12, 13, 14]) }

test "the fee follows the amended postage, and comes out of the refund" with scenarios {
  with_example(() => {
    write_tariff_with("withdrawal_fee_percent", "50")
    expect run_with_changes(withdraw_all_but_t2()).stdout.ends_with("""
      Total                        4          2.3720

      Amended postage  2.37
      Withdrawal fee   2.97
      Already paid     8.30
      Refund           2.96

      """)
  })
}

test "a fee that comes to 0.00 has no line" with scenarios {
  percent = each("0", "0.84")
  with_example(() => {
    write_tariff_with("withdrawal_fee_percent", percent)
    expect run_with_changes("L02,withdraw,\n").stdout
      .ends_with("Amended postage  8.27\nAlready paid     8.30\nRefund           0.03\n")
  })
}

test "a fee can turn a refund into a balance due" with scenarios {
  percent = each("12.5", `"12.5"`)
  with_example(() => {
    write_tariff_with("withdrawal_fee_percent", percent)
    expect run_with_changes("L02,withdraw,\n").stdout
      .ends_with("Withdrawal fee   0.07\nAlready paid     8.30\nBalance due      0.04\n")
  })
}

test "a fee has to be a number from 0 to 100, with up to two decimal places" with scenarios {
  percent =
    each("-1", "-0.01", "100.01", "2.555", "1e30", "null", "true", `"half"`, `"101"`, "[50]")
  with_example(() => {
    write_tariff_with("withdrawal_fee_percent", percent)
    expect refusal_of("tariff.json").contains("withdrawal_fee_percent")
  })
}

test "the example's account is written, and its tables follow the statement" with scenarios {
  tables = """
    Why the postage changed
    Cause      Letters   Amount
    withdrawn        1  -0.5930
    pages            1   0.2800
    address          1   0.1870
    repacking        7   0.4850
    rounding             0.0010
    Total                0.3600

    Repacking by tray
    Tray  Label  Letters  Amount
    T3    22201        1  0.1970
    T1    20001        3  0.1440
    T2    20002        3  0.1440
    """
  stdout = example_report.replace("Amended postage  ", "{tables}\n\nAmended postage  ")
  with_example(() => {
    expect run_command("{inputs} --account account.csv") == CommandResult { stdout }
    expect read_file("account.csv") == example_account
  })
}

test "a later amendment is accounted for from the saved list's prices" with scenarios {
  with_example(() => {
    expect run_command("{inputs} {both_outputs}").exit_code == 0
    use_saved_list()
    (output, rows) = run_with_account(
      "L01,readdress,20002\nL05,readdress,22201\nL06,add_pages,1\nL03,withdraw,\nL04,withdraw,\n"
    )
    expect rows == [
      "L01,T1,new-1,repacking,0.6410,0.7800,0.1390",
      "L03,T1,,withdrawn,0.6410,0.0000,-0.6410",
      "L04,T1,,withdrawn,0.6410,0.0000,-0.6410",
      "L05,T1,T3,address,0.6410,0.5930,-0.0480",
      "L06,T1,new-1,repacking,0.6410,0.7800,0.1390",
      "L08,T1,new-1,repacking,0.6410,0.7800,0.1390",
    ]

    expect output.ends_with("""
      withdrawn        2  -1.2820
      pages            0   0.0000
      address          1  -0.0480
      repacking        3   0.4170
      rounding             0.0030
      Total               -0.9100

      Repacking by tray
      Tray  Label  Letters  Amount
      T1    200          3  0.4170

      Amended postage  7.75
      Already paid     8.66
      Refund           0.91

      """)
  })
}

test "a withdrawn letter has one row, and its fee is in no table and isn't charged again"
    with scenarios {
  (percent, fee, settlement) =
    each(("50", "0.30", "Refund           0.29"), ("100", "0.59", "Nothing due      0.00"))
  with_example(() => {
    write_tariff_with("withdrawal_fee_percent", percent)
    (output, rows) = run_with_account("L10,add_pages,1\nL10,withdraw,\nL10,withdraw,\n")
    expect rows == ["L10,T3,,withdrawn,0.5930,0.0000,-0.5930"]
    expect output.ends_with("""
      Total               -0.5900

      Repacking by tray
      Repacking changed no price.

      Amended postage  7.71
      Withdrawal fee   {fee}
      Already paid     8.30
      {settlement}

      """)

    use_saved_list()
    (later, later_rows) = run_with_account("")
    expect later_rows.is_empty()
    expect later.ends_with("Amended postage  7.71\nAlready paid     7.71\nNothing due      0.00\n")
  })
}

test "a fee alters nothing but the report's last lines" with scenarios {
  with_example(() => {
    write_tariff_with("withdrawal_fee_percent", "0")
    (free, free_rows) = run_with_account("L02,withdraw,\n")
    saved = read_file("repacked.csv")

    write_tariff_with("withdrawal_fee_percent", "12.5")
    (charged, rows) = run_with_account("L02,withdraw,\n")
    expect rows == free_rows and read_file("repacked.csv") == saved
    expect charged.cut_text("Withdrawal fee").0 == free.cut_text("Already paid").0
  })
}

test "the account never replaces an input" with scenarios {
  file = each("tariff.json", "trays.csv", "changes.csv")
  with_example(() => {
    expect stops_with(2, "--save repacked.csv --account ./{file}")
      .contains("--account is one of the inputs")
  })
}

test "the account and the saved list can't be one file, even one that doesn't exist yet"
    with scenarios {
  earlier: Text? = each(none, "an earlier list")
  with_example(() => {
    if earlier is some(text) { write_file("repacked.csv", text) }
    expect stops_with(2, "--save repacked.csv --account ./repacked.csv")
      .contains("--account is the same file as --save")
  })
}

test "a refused change writes no account" with scenarios {
  with_example(() => {
    write_changes("L99,withdraw,\n")
    expect stops_with(1, "--account account.csv") == "amend-mailing: letter L99 isn't in any tray\n"
  })
}

test "if the account can't be written, there's no report or saved list, and it exits with 3"
    with scenarios {
  with_example(() => {
    _ = stops_with(3, "--account missing/account.csv{each("", " --save repacked.csv")}")
  })
}

test "whatever fails, the account is the old one or the new one" with scenarios {
  with_example(() => {
    write_file("account.csv", "an earlier account")
    check_all_or_nothing("{inputs} --account account.csv")
  })
}

fn run_paid(amount: Str) -> CommandResult { run_command("{inputs} --paid {amount}") }

// The example's instructions and amended statement, and then these lines.
fn example_ending(lines: Str) -> CommandResult {
  CommandResult { stdout: "{example_report.cut_text("Amended postage  ").0}{lines}\n" }
}

test "the balance or refund is reckoned from the receipt, and the difference is pointed out"
    with scenarios {
  (amount, shown, settlement, gap) = each(
    ("8.50", "8.50", "Balance due      0.16", "0.20 less"),
    ("9", "9.00", "Refund           0.34", "0.70 less"),
    ("8.66", "8.66", "Nothing due      0.00", "0.36 less"),
    ("0", "0.00", "Balance due      8.66", "8.30 more"),
  )
  with_example(() => {
    expect run_paid(amount) == example_ending("""
      Amended postage  8.66
      Already paid     {shown}
      {settlement}

      The tray list comes to 8.30, which is {gap} than was paid.
      """)
  })
}

test "a receipt that agrees with the tray list, to the cent, leaves the report as it is"
    with scenarios {
  amount = each("8.3", "08.30")
  with_example(() => {
    expect run_paid(amount) == CommandResult { stdout: example_report }
  })
}

test "a large receipt has commas" with scenarios {
  with_example(() => {
    expect run_paid("1234.5") == example_ending("""
      Amended postage      8.66
      Already paid     1,234.50
      Refund           1,225.84

      The tray list comes to 8.30, which is 1,226.20 less than was paid.
      """)
    expect run_paid("999999999999.99").stdout.contains("Refund           999,999,999,991.33\n")
  })
}

test "so has a large tray list's postage" with scenarios {
  with_example(() => {
    write_file("tariff.json", tariff_json.replace("0.593", "593"))
    expect run_paid("8.30").stdout
      .ends_with("\n\nThe tray list comes to 8,302.00, which is 8,293.70 more than was paid.\n")
  })
}

test "a receipt doesn't alter the fee" with scenarios {
  with_example(() => {
    write_tariff_with("withdrawal_fee_percent", "50")
    write_changes(withdraw_all_but_t2())
    expect run_paid("8").stdout.ends_with("""
      Amended postage  2.37
      Withdrawal fee   2.97
      Already paid     8.00
      Refund           2.66

      The tray list comes to 8.30, which is 0.30 more than was paid.

      """)
  })
}

test "a receipt is settled even if there are no changes" with scenarios {
  with_example(() => {
    write_changes("")
    output = run_paid("8.29").stdout
    expect output.contains("There is nothing to do.\n")
    expect output.ends_with(
      "Balance due      0.01\n\nThe tray list comes to 8.30, which is 0.01 more than was paid.\n"
    )
  })
}

test "a receipt isn't saved, so a later amendment goes by its own tray list" with scenarios {
  with_example(() => {
    expect run_command("{inputs} --save listed.csv").exit_code == 0
    expect run_command("{inputs} --paid 8.50 --save repacked.csv").exit_code == 0
    expect read_file("repacked.csv") == read_file("listed.csv")

    use_saved_list()
    expect run_with_changes("").stdout.ends_with("Already paid     8.66\nNothing due      0.00\n")
  })
}

test "with a receipt, the account and its tables still go by the tray list" with scenarios {
  with_example(() => {
    listed = run_command("{inputs} --account listed.csv").stdout
    expect run_command("{inputs} --account account.csv --paid 8.50").stdout == """
      {listed.cut_text("Already paid").0}Already paid     8.50
      Balance due      0.16

      The tray list comes to 8.30, which is 0.20 less than was paid.

      """
    expect read_file("account.csv") == example_account
  })
}

test "a wrong amount exits with 2, and nothing is written" with scenarios {
  amount = each("-1", "+8", "8.305", "8.300", "8.", ".5", "1,000", "1e2", "$8", "1000000000000", "")
  with_example(() => {
    expect stops_with(2, "{both_outputs} --paid '{amount}'")
      .contains("must be an amount such as 8, 8.3")
  })
}

const line_break = "a cell has a line break, or opens a quote that isn't closed on its line"

fn write_reasons(reason: Str, ending: Str) {
  rows = "L01,withdraw,,deceased\nL02,withdraw,,{reason}\nL03,withdraw,,{reason}\n"
  write_file("changes.csv", "letter,change,detail,reason\n{rows}".replace("\n", ending))
}

test "ditto marks in the changes are refused, and reasons of one line aren't" with scenarios {
  ending = each("\n", "\r\n")
  with_example(() => {
    write_reasons(`"`, ending)
    expect refusal_of("changes.csv") == "line 3: {line_break}"

    for reason in ["deceased", `"moved, ""no"" address"`] {
      write_reasons(reason, ending)
      expect run_command(inputs).stdout.ends_with("Refund           1.59\n")
    }
  })
}

test "ditto marks in the tray list are refused" with scenarios {
  with_example(() => {
    rows = trays_csv.lines()[1..].map(row => {
      if row.contains("L12") or row.contains("L13") { "{row},\"\n" } else { "{row},x\n" }
    })

    write_file("trays.csv", "tray,area,letter,postal_code,weight,note\n{rows.join("")}")
    expect refusal_of("trays.csv") == "line 13: {line_break}"
  })
}

test "a note or a heading of two lines is refused" with scenarios {
  (heading, reason, line) = each(("reason", "\"moved\naway\"", 2), ("\"the\nreason\"", "moved", 1))
  with_example(() => {
    write_file("changes.csv", "letter,change,detail,{heading}\nL01,withdraw,,{reason}\n")
    expect refusal_of("changes.csv") == "line {line}: {line_break}"
  })
}

test "a repeated option exits with 2, and nothing is written" with scenarios {
  (options, name) = each(
    ("--paid 8 --paid 9", "--paid"),
    ("--paid 8 --paid 8", "--paid"),
    ("--paid=8 --paid 9", "--paid"),
    ("--save repacked.csv --save account.csv", "--save"),
    ("--save repacked.csv --paid 8 --save=repacked.csv", "--save"),
    ("--account account.csv --account repacked.csv", "--account"),
    ("--account account.csv --save repacked.csv --account account.csv", "--account"),
  )
  with_example(() => {
    expect stops_with(2, options).contains("{name} was given twice")
  })
}

test "each option may be given once, beside the others" with scenarios {
  with_example(() => {
    result = run_command("{inputs} --paid 8.30 --save a --account b")
    expect result.exit_code == 0 and result.stdout.ends_with("Balance due      0.36\n")
    expect read_file("a") is not none and read_file("b") == example_account
  })
}

test "withdrawing every letter refunds it all, and saves a list that has no rows" with scenarios {
  with_example(() => {
    write_changes(withdrawals(List.filled_by(14, at => at + 1)))
    expect run_command("{inputs} --save repacked.csv").stdout.ends_with("""
      15. Remove the empty tray T1.
      16. Remove the empty tray T2.
      17. Remove the empty tray T3.

      Amended postage statement
      Level  Weight up to  Letters  Price  Amount
      Total                      0         0.0000

      Amended postage  0.00
      Already paid     8.30
      Refund           8.30

      """)
    expect read_file("repacked.csv") == "tray,area,letter,postal_code,weight\n"

    use_saved_list()
    expect run_with_changes("").stdout.ends_with("Nothing due      0.00\n")
  })
}

test "a tray list may have a byte order mark, and its columns in any order" with scenarios {
  rows = trays_csv.lines()[1..].map(row => "{row.split(',').list().reversed().join(",")},x\n")
  with_example(() => {
    expect run_command("{inputs} --save example.csv").exit_code == 0

    write_file("trays.csv", "\u{feff}weight,postal_code,letter,area,tray,note\n{rows.join("")}")
    expect run_command("{inputs} --save repacked.csv") == CommandResult { stdout: example_report }
    expect read_file("repacked.csv") == read_file("example.csv")
  })
}

test "a tray below its minimum is refused, even if the changes would put it right" with scenarios {
  with_example(() => {
    write_file("trays.csv", trays_csv.replace("T1,20001,L01,20001,20\n", ""))
    expect run_with_changes("L09,readdress,20001\n")
      == error_result(1, "tray T1 needs 4 letters for its rate, but has 3")
  })
}

test "if the trays can't be saved, the account has already been written" with scenarios {
  with_example(() => {
    _ = stops_with(3, "--account a.csv --save missing/out.csv")
    expect read_file("a.csv") == example_account
  })
}
