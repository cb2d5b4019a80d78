// What the account and its two tables show.
import server/scenarios { CommandResult, read_file, run_command }
import ./helpers {
  both_outputs, example_account, example_report, inputs, run_with_account, use_saved_list,
  with_example, write_tariff_with,
}

test "the example's account is written, and its tables follow the statement" with scenarios {
  tables = """
    Why the postage changed
    Cause      Letters   Amount
    withdrawn        1  -0.5930
    pages            1   0.2800
    address          1   0.1870
    repacking        7   0.4850
    rounding             0.0010
    Total                0.3600

    Repacking by tray
    Tray  Label  Letters  Amount
    T3    22201        1  0.1970
    T1    20001        3  0.1440
    T2    20002        3  0.1440
    """
  stdout = example_report.replace("Amended postage  ", "{tables}\n\nAmended postage  ")
  with_example(() => {
    expect run_command("{inputs} --account account.csv") == CommandResult { stdout }
    expect read_file("account.csv") == example_account
  })
}

test "a later amendment is accounted for from the saved list's prices" with scenarios {
  with_example(() => {
    expect run_command("{inputs} {both_outputs}").exit_code == 0
    use_saved_list()
    (output, rows) = run_with_account(
      "L01,readdress,20002\nL05,readdress,22201\nL06,add_pages,1\nL03,withdraw,\nL04,withdraw,\n"
    )
    expect rows == [
      "L01,T1,new-1,repacking,0.6410,0.7800,0.1390",
      "L03,T1,,withdrawn,0.6410,0.0000,-0.6410",
      "L04,T1,,withdrawn,0.6410,0.0000,-0.6410",
      "L05,T1,T3,address,0.6410,0.5930,-0.0480",
      "L06,T1,new-1,repacking,0.6410,0.7800,0.1390",
      "L08,T1,new-1,repacking,0.6410,0.7800,0.1390",
    ]

    expect output.ends_with("""
      withdrawn        2  -1.2820
      pages            0   0.0000
      address          1  -0.0480
      repacking        3   0.4170
      rounding             0.0030
      Total               -0.9100

      Repacking by tray
      Tray  Label  Letters  Amount
      T1    200          3  0.4170

      Amended postage  7.75
      Already paid     8.66
      Refund           0.91

      """)
  })
}

test "a withdrawn letter has one row, and its fee is in no table and isn't charged again"
    with scenarios {
  (percent, fee, settlement) =
    each(("50", "0.30", "Refund           0.29"), ("100", "0.59", "Nothing due      0.00"))
  with_example(() => {
    write_tariff_with("withdrawal_fee_percent", percent)
    (output, rows) = run_with_account("L10,add_pages,1\nL10,withdraw,\nL10,withdraw,\n")
    expect rows == ["L10,T3,,withdrawn,0.5930,0.0000,-0.5930"]
    expect output.ends_with("""
      Total               -0.5900

      Repacking by tray
      Repacking changed no price.

      Amended postage  7.71
      Withdrawal fee   {fee}
      Already paid     8.30
      {settlement}

      """)

    use_saved_list()
    (later, later_rows) = run_with_account("")
    expect later_rows.is_empty()
    expect later.ends_with("Amended postage  7.71\nAlready paid     7.71\nNothing due      0.00\n")
  })
}

test "with a receipt, the account and its tables still go by the tray list" with scenarios {
  with_example(() => {
    listed = run_command("{inputs} --account listed.csv").stdout
    expect run_command("{inputs} --account account.csv --paid 8.50").stdout == """
      {listed.cut_text("Already paid").0}Already paid     8.50
      Balance due      0.16

      The tray list comes to 8.30, which is 0.20 less than was paid.

      """
    expect read_file("account.csv") == example_account
  })
}
