// The report's last lines: the balance or refund, the withdrawal fee and the receipt.
import server/scenarios { CommandResult, read_file, run_command, write_file }
import ./helpers {
  example_report, inputs, run_with_account, run_with_changes, tariff_json, use_saved_list,
  with_example, withdrawals, write_changes, write_tariff_with,
}

fn withdraw_all_but_t2() -> Text { withdrawals([1, 2, 3, 4, 9, 10, 11, 12, 13, 14]) }

fn run_paid(amount: Str) -> CommandResult { run_command("{inputs} --paid {amount}") }

// The example's instructions and amended statement, and then these lines.
fn example_ending(lines: Str) -> CommandResult {
  CommandResult { stdout: "{example_report.cut_text("Amended postage  ").0}{lines}\n" }
}

test "a refund is reported" with scenarios {
  with_example(() => {
    expect run_with_changes("L09,withdraw,\n").stdout
      .ends_with("Amended postage  7.71\nAlready paid     8.30\nRefund           0.59\n")
  })
}

test "with no changes, there's nothing to do or to pay" with scenarios {
  with_example(() => {
    output = run_with_changes("").stdout
    expect output.contains("There is nothing to do.\n")
      and output.ends_with("Nothing due      0.00\n")
  })
}

test "the fee follows the amended postage, and comes out of the refund" with scenarios {
  with_example(() => {
    write_tariff_with("withdrawal_fee_percent", "50")
    expect run_with_changes(withdraw_all_but_t2()).stdout.ends_with("""
      Total                        4          2.3720

      Amended postage  2.37
      Withdrawal fee   2.97
      Already paid     8.30
      Refund           2.96

      """)
  })
}

test "a fee that comes to 0.00 has no line" with scenarios {
  percent = each("0", "0.84")
  with_example(() => {
    write_tariff_with("withdrawal_fee_percent", percent)
    expect run_with_changes("L02,withdraw,\n").stdout
      .ends_with("Amended postage  8.27\nAlready paid     8.30\nRefund           0.03\n")
  })
}

test "a fee can turn a refund into a balance due" with scenarios {
  percent = each("12.5", `"12.5"`)
  with_example(() => {
    write_tariff_with("withdrawal_fee_percent", percent)
    expect run_with_changes("L02,withdraw,\n").stdout
      .ends_with("Withdrawal fee   0.07\nAlready paid     8.30\nBalance due      0.04\n")
  })
}

test "a fee alters nothing but the report's last lines" with scenarios {
  with_example(() => {
    write_tariff_with("withdrawal_fee_percent", "0")
    (free, free_rows) = run_with_account("L02,withdraw,\n")
    saved = read_file("repacked.csv")

    write_tariff_with("withdrawal_fee_percent", "12.5")
    (charged, rows) = run_with_account("L02,withdraw,\n")
    expect rows == free_rows and read_file("repacked.csv") == saved
    expect charged.cut_text("Withdrawal fee").0 == free.cut_text("Already paid").0
  })
}

test "the balance or refund is reckoned from the receipt, and the difference is pointed out"
    with scenarios {
  (amount, shown, settlement, gap) = each(
    ("8.50", "8.50", "Balance due      0.16", "0.20 less"),
    ("9", "9.00", "Refund           0.34", "0.70 less"),
    ("8.66", "8.66", "Nothing due      0.00", "0.36 less"),
    ("0", "0.00", "Balance due      8.66", "8.30 more"),
  )
  with_example(() => {
    expect run_paid(amount) == example_ending("""
      Amended postage  8.66
      Already paid     {shown}
      {settlement}

      The tray list comes to 8.30, which is {gap} than was paid.
      """)
  })
}

test "a receipt that agrees with the tray list, to the cent, leaves the report as it is"
    with scenarios {
  amount = each("8.3", "08.30")
  with_example(() => {
    expect run_paid(amount) == CommandResult { stdout: example_report }
  })
}

test "a large receipt has commas" with scenarios {
  with_example(() => {
    expect run_paid("1234.5") == example_ending("""
      Amended postage      8.66
      Already paid     1,234.50
      Refund           1,225.84

      The tray list comes to 8.30, which is 1,226.20 less than was paid.
      """)
    expect run_paid("999999999999.99").stdout.contains("Refund           999,999,999,991.33\n")
  })
}

test "so has a large tray list's postage" with scenarios {
  with_example(() => {
    write_file("tariff.json", tariff_json.replace("0.593", "593"))
    expect run_paid("8.30").stdout
      .ends_with("\n\nThe tray list comes to 8,302.00, which is 8,293.70 more than was paid.\n")
  })
}

test "a receipt doesn't alter the fee" with scenarios {
  with_example(() => {
    write_tariff_with("withdrawal_fee_percent", "50")
    write_changes(withdraw_all_but_t2())
    expect run_paid("8").stdout.ends_with("""
      Amended postage  2.37
      Withdrawal fee   2.97
      Already paid     8.00
      Refund           2.66

      The tray list comes to 8.30, which is 0.30 more than was paid.

      """)
  })
}

test "a receipt is settled even if there are no changes" with scenarios {
  with_example(() => {
    write_changes("")
    output = run_paid("8.29").stdout
    expect output.contains("There is nothing to do.\n")
    expect output.ends_with(
      "Balance due      0.01\n\nThe tray list comes to 8.30, which is 0.01 more than was paid.\n"
    )
  })
}

test "a receipt isn't saved, so a later amendment goes by its own tray list" with scenarios {
  with_example(() => {
    expect run_command("{inputs} --save listed.csv").exit_code == 0
    expect run_command("{inputs} --paid 8.50 --save repacked.csv").exit_code == 0
    expect read_file("repacked.csv") == read_file("listed.csv")

    use_saved_list()
    expect run_with_changes("").stdout.ends_with("Already paid     8.66\nNothing due      0.00\n")
  })
}
