// Which tariffs, tray lists and changes are accepted. One that's refused exits with 1.
import json
import server/scenarios { CommandResult, run_command, write_file }
import ./helpers {
  error_result, inputs, refusal_of, run_with_changes, tariff_json, trays_csv, with_example,
  write_tariff_with,
}

// L10 has been moved to a new tray, and the difference is due.
fn goes_at_full_rate(result: CommandResult) -> Bool {
  result.exit_code == 0
    and result.stdout.contains("labeled mixed.\n3. From tray T3 to tray new-1, move L10.\n")
    and result.stdout.ends_with("Balance due      0.19\n")
}

test "input that can't be used exits with 1, and says why" with scenarios {
  with_example(() => {
    expect run_with_changes("L99,withdraw,\n") == error_result(1, "letter L99 isn't in any tray")
    expect run_with_changes("L01,readdress,2134\n")
      == error_result(1, "letter L01 is readdressed to 2134, which no area serves")
    expect run_with_changes("L01,withdraw,\nL02,withdraw,now\n")
      == error_result(1, "changes.csv: line 3: withdraw takes no detail")

    write_file("trays.csv", trays_csv.replace("T1,20001,L01,20001,20\n", ""))
    expect run_with_changes("")
      == error_result(1, "tray T1 needs 4 letters for its rate, but has 3")

    write_file("tariff.json", tariff_json.replace(`"parent": "222"`, `"parent": "221"`))
    expect run_command(inputs)
      == error_result(1, "tariff.json: area 22201 has the unknown parent 221")
  })
}

test "a bad tray list is refused with its file and line" with scenarios {
  with_example(() => {
    write_file("trays.csv", trays_csv.replace("T1,20001,L02", "T1,200,L02"))
    expect run_command(inputs)
      == error_result(1, "trays.csv: line 3: tray T1 has another area on an earlier line")
  })
}

test "a tray below its minimum is refused, even if the changes would put it right" with scenarios {
  with_example(() => {
    write_file("trays.csv", trays_csv.replace("T1,20001,L01,20001,20\n", ""))
    expect run_with_changes("L09,readdress,20001\n")
      == error_result(1, "tray T1 needs 4 letters for its rate, but has 3")
  })
}

test "a misspelled field or a negative price in the tariff is refused" with scenarios {
  (right, wrong) = each((`"codes"`, `"code"`), ("0.593", "-0.593"))
  with_example(() => {
    write_file("tariff.json", tariff_json.replace(right, wrong))
    result = run_command(inputs)
    expect result.exit_code == 1 and result.stderr.starts_with("amend-mailing: tariff.json: ")
  })
}

test "a fee has to be a number from 0 to 100, with up to two decimal places" with scenarios {
  percent =
    each("-1", "-0.01", "100.01", "2.555", "1e30", "null", "true", `"half"`, `"101"`, "[50]")
  with_example(() => {
    write_tariff_with("withdrawal_fee_percent", percent)
    expect refusal_of("tariff.json").contains("withdrawal_fee_percent")
  })
}

test "a letter can't be readdressed to junk" with scenarios {
  (junk, shown) =
    each(("222O1", "222O1"), ("#REF!", `"#REF!"`), ("n/a!!", `"n/a!!"`), ("22 01", `"22 01"`))
  with_example(() => {
    expect run_with_changes("L10,readdress,{junk}\n")
      == error_result(1, "letter L10 is readdressed to {shown}, which no area serves")
  })
}

test "any five digits can go at the full rate" with scenarios {
  with_example(() => {
    expect goes_at_full_rate(run_with_changes("L10,readdress,99999\n"))
  })
}

test "a tray list with a junk address is refused" with scenarios {
  with_example(() => {
    write_file("trays.csv", trays_csv + "T4,mixed,L15,n/a!!,20\n")
    expect run_with_changes("")
      == error_result(1, `tray T4 doesn't serve letter L15, which is addressed to "n/a!!"`)
  })
}

test "a ? stands for a digit after whatever a code spells out" with scenarios {
  with_example(() => {
    write_file("tariff.json", tariff_json.replace(`["22201"]`, `["22201", "22201-????"]`))
    output = run_with_changes("L10,readdress,22201-1234\n").stdout
    expect output.contains("1. In tray T3, readdress L10 to 22201-1234.\n\n")
      and output.ends_with("Nothing due      0.00\n")
    expect run_with_changes("L10,readdress,22201-12A4\n")
      == error_result(1, "letter L10 is readdressed to 22201-12A4, which no area serves")
  })
}

test "a tariff may say which characters a ? stands for" with scenarios {
  with_example(() => {
    write_tariff_with("code_characters", json.quote("0123456789ABK"))
    expect goes_at_full_rate(run_with_changes("L10,readdress,K1A0B\n"))
    expect run_with_changes("L10,readdress,k1a0b\n")
      == error_result(1, "letter L10 is readdressed to k1a0b, which no area serves")
  })
}

test "a tariff with bad code characters is refused" with scenarios {
  characters = each("", "0123456789?")
  reason = "code_characters can't be empty, and must be ASCII, with no ? and no control character"
  with_example(() => {
    write_tariff_with("code_characters", json.quote(characters))
    expect run_command(inputs) == error_result(1, "tariff.json: {reason}")
  })
}
