// A wrong argument, or an input that can't be read, exits with 2.
import server/scenarios { read_file, run_command, write_file }
import ./helpers { both_outputs, error_result, example_account, inputs, stops_with, with_example }

test "a missing argument exits with 2" with scenarios {
  with_example(() => { expect run_command("tariff.json trays.csv").exit_code == 2 })
}

test "a missing file exits with 2" with scenarios {
  with_example(() => {
    expect run_command("tariff.json trays.csv x") == error_result(2, `"x": no such file or folder`)
  })
}

test "a missing file is reported before one that would be refused" with scenarios {
  with_example(() => {
    write_file("tariff.json", "not JSON")
    expect run_command("tariff.json trays.csv x") == error_result(2, `"x": no such file or folder`)
  })
}

test "a wrong amount exits with 2, and nothing is written" with scenarios {
  amount = each("-1", "+8", "8.305", "8.300", "8.", ".5", "1,000", "1e2", "$8", "1000000000000", "")
  with_example(() => {
    expect stops_with(2, "{both_outputs} --paid '{amount}'")
      .contains("must be an amount such as 8, 8.3")
  })
}

test "a repeated option exits with 2, and nothing is written" with scenarios {
  (options, name) = each(
    ("--paid 8 --paid 9", "--paid"),
    ("--paid 8 --paid 8", "--paid"),
    ("--paid=8 --paid 9", "--paid"),
    ("--save repacked.csv --save account.csv", "--save"),
    ("--save repacked.csv --paid 8 --save=repacked.csv", "--save"),
    ("--account account.csv --account repacked.csv", "--account"),
    ("--account account.csv --save repacked.csv --account account.csv", "--account"),
  )
  with_example(() => {
    expect stops_with(2, options).contains("{name} was given twice")
  })
}

test "each option may be given once, beside the others" with scenarios {
  with_example(() => {
    result = run_command("{inputs} --paid 8.30 --save a --account b")
    expect result.exit_code == 0 and result.stdout.ends_with("Balance due      0.36\n")
    expect read_file("a") is not none and read_file("b") == example_account
  })
}
