// The files that --save and --account write, and what's left when they can't be written.
import server/scenarios { CommandResult, check_all_or_nothing, read_file, run_command, write_file }
import ./helpers {
  example_account, example_report, inputs, run_with_changes, stops_with, use_saved_list,
  with_example, withdrawals, write_changes,
}

test "the saved trays can be amended again, from the postage that was settled" with scenarios {
  with_example(() => {
    expect run_command("{inputs} --save repacked.csv") == CommandResult { stdout: example_report }

    use_saved_list()
    output = run_with_changes("L07,withdraw,\n").stdout
    expect output.contains("1. In tray new-1, withdraw L07.\n")
    expect output.ends_with("Already paid     8.66\nRefund           0.78\n")
  })
}

test "withdrawing every letter refunds it all, and saves a list that has no rows" with scenarios {
  with_example(() => {
    write_changes(withdrawals(List.filled_by(14, at => at + 1)))
    expect run_command("{inputs} --save repacked.csv").stdout.ends_with("""
      15. Remove the empty tray T1.
      16. Remove the empty tray T2.
      17. Remove the empty tray T3.

      Amended postage statement
      Level  Weight up to  Letters  Price  Amount
      Total                      0         0.0000

      Amended postage  0.00
      Already paid     8.30
      Refund           8.30

      """)
    expect read_file("repacked.csv") == "tray,area,letter,postal_code,weight\n"

    use_saved_list()
    expect run_with_changes("").stdout.ends_with("Nothing due      0.00\n")
  })
}

test "an input is never replaced, and a refused run saves nothing" with scenarios {
  with_example(() => {
    expect stops_with(2, "--save ./trays.csv").contains("--save is one of the inputs")

    write_changes("L99,withdraw,\n")
    _ = stops_with(1, "--save repacked.csv")
  })
}

test "the account never replaces an input" with scenarios {
  file = each("tariff.json", "trays.csv", "changes.csv")
  with_example(() => {
    expect stops_with(2, "--save repacked.csv --account ./{file}")
      .contains("--account is one of the inputs")
  })
}

test "the account and the saved list can't be one file, even one that doesn't exist yet"
    with scenarios {
  earlier: Text? = each(none, "an earlier list")
  with_example(() => {
    if earlier is some(text) { write_file("repacked.csv", text) }
    expect stops_with(2, "--save repacked.csv --account ./repacked.csv")
      .contains("--account is the same file as --save")
  })
}

test "a refused change writes no account" with scenarios {
  with_example(() => {
    write_changes("L99,withdraw,\n")
    expect stops_with(1, "--account account.csv") == "amend-mailing: letter L99 isn't in any tray\n"
  })
}

test "if the account can't be written, there's no report or saved list, and it exits with 3"
    with scenarios {
  with_example(() => {
    _ = stops_with(3, "--account missing/account.csv{each("", " --save repacked.csv")}")
  })
}

test "if the trays can't be saved, there's no report, and it exits with 3" with scenarios {
  with_example(() => { _ = stops_with(3, "--save missing/repacked.csv") })
}

test "if the trays can't be saved, the account has already been written" with scenarios {
  with_example(() => {
    _ = stops_with(3, "--account a.csv --save missing/out.csv")
    expect read_file("a.csv") == example_account
  })
}

test "whatever fails, the saved tray list is the old one or the new one" with scenarios {
  with_example(() => {
    write_file("repacked.csv", "an earlier list")
    check_all_or_nothing("{inputs} --save repacked.csv")
  })
}

test "whatever fails, the account is the old one or the new one" with scenarios {
  with_example(() => {
    write_file("account.csv", "an earlier account")
    check_all_or_nothing("{inputs} --account account.csv")
  })
}
