// Writes an amendment for people to read.
import printf
import unicode
import ./postage/account { Account, TrayLine }
import ./postage/amendment { Amendment }
import ./postage/instructions { Instruction }
import ./postage/statement { Payment, Settlement, Statement }

pub fn report(amendment: Amendment, account: Account? = none) -> Text {
  var sections: List<Text> = [
    "Repacking instructions\n{instruction_list(amendment.instructions)}",
    "Amended postage statement\n{statement_table(amendment.amended)}",
  ]

  if account is some(figures) {
    sections.push("Why the postage changed\n{cause_table(figures)}")
    sections.push("Repacking by tray\n{tray_table(figures.repacking_by_tray)}")
  }

  sections.push(summary(amendment))
  if amendment.paid.postage != amendment.already_paid {
    sections.push(discrepancy(amendment.paid.postage, amendment.already_paid))
  }

  sections.join("\n")
}

fn instruction_list(steps: [Instruction]) -> Text {
  if steps.is_empty() { return "There is nothing to do.\n" }

  var list = ""
  for at, step in steps {
    list.add("{at + 1}. {printf.replace_control_chars(sentence(step))}\n")
  }

  if steps.count(step => step is :move(_, _, _)) > 1 {
    list.add("If a tray is full, set its new letters aside until the others have been taken out.\n")
  }

  list
}

fn sentence(step: Instruction) -> Text {
  match step {
    :withdraw(tray, letter) => "In tray {named(tray)}, withdraw {named(letter)}."
    :readdress(tray, letter, code) =>
      "In tray {named(tray)}, readdress {named(letter)} to {named(code)}."
    :add_pages(tray, letter, pages) =>
      "In tray {named(tray)}, add {pages.with_noun("page", "pages")} to {named(letter)}."
    :start_tray(tray, area) => "Start tray {named(tray)}, labeled {named(area)}."
    :move(from, to, letters) => "{route(from, to)}, move {letters.map(id => named(id)).join(", ")}."
    :move_rest(from, to, count) =>
      "{route(from, to)}, move the remaining {count.with_noun("letter", "letters")}."
    :relabel(tray, old_area, new_area) =>
      "Relabel tray {named(tray)} from {named(old_area)} to {named(new_area)}."
    :retire(tray) => "Remove the empty tray {named(tray)}."
  }
}

fn route(from: Str, to: Str) -> Text { "From tray {named(from)} to tray {named(to)}" }

// Without its quotes, the one letter "Lee, Ann" would read as two.
fn named(name: Str) -> Text {
  if not name.bytes.any(c => c is ' ' | ',' | '"') { return name }
  "\"{name.replace(`"`, `""`)}\""
}

fn statement_table(statement: Statement) -> Text {
  var rows: List<List<Text>> = [["Level", "Weight up to", "Letters", "Price", "Amount"]]
  for line in statement.lines {
    rows.push([
      line.rate.level,
      line.rate.up_to.text().without_trailing_zeros(),
      line.letters.with_commas(),
      line.rate.price.text(),
      line.amount.text().with_commas(),
    ])
  }

  letters = statement.lines.sum(line => line.letters)
  rows.push(["Total", "", letters.with_commas(), "", statement.total.text().with_commas()])
  unicode.format_table(rows, [:left, :right, :right, :right, :right])
}

fn cause_table(account: Account) -> Text {
  var rows: List<List<Text>> = [["Cause", "Letters", "Amount"]]
  for line in account.by_cause {
    rows.push([line.cause.name, line.letters.with_commas(), line.amount.text().with_commas()])
  }

  rows.push(["rounding", "", account.rounding.text()])
  rows.push(["Total", "", account.total.text().with_commas()])
  unicode.format_table(rows, [:left, :right, :right])
}

fn tray_table(lines: [TrayLine]) -> Text {
  if lines.is_empty() { return "Repacking changed no price.\n" }

  var rows: List<List<Text>> = [["Tray", "Label", "Letters", "Amount"]]
  for line in lines {
    rows.push([line.tray, line.area, line.letters.with_commas(), line.amount.text().with_commas()])
  }

  unicode.format_table(rows, [:left, :left, :right, :right])
}

fn summary(amendment: Amendment) -> Text {
  var rows: List<List<Text>> = [["Amended postage", amendment.amended.postage.text().with_commas()]]
  if amendment.withdrawal_fee != 0 {
    rows.push(["Withdrawal fee", amendment.withdrawal_fee.text().with_commas()])
  }

  rows.push(["Already paid", amendment.already_paid.text().with_commas()])
  rows.push(settlement_row(amendment.settlement))
  unicode.format_table(rows, [:left, :right])
}

fn settlement_row(settlement: Settlement) -> List<Text> {
  match settlement {
    :balance_due(amount) => ["Balance due", amount.text().with_commas()]
    :refund(amount) => ["Refund", amount.text().with_commas()]
    :nothing_due => ["Nothing due", "0.00"]
  }
}

fn discrepancy(listed: Payment, paid: Payment) -> Text {
  gap = (listed - paid).abs().text().with_commas()
  side = if listed > paid { "more" } else { "less" }
  "The tray list comes to {listed.text().with_commas()}, which is {gap} {side} than was paid.\n"
}
