// The command that drives the library in postage/.
import cli
import io
import json
import ./paid_amount { PaidAmount }
import ./paths { check_outputs }
import ./postage/account { Account, amend_with_account }
import ./postage/amendment { Amendment, amend }
import ./postage/changes { Change }
import ./postage/mailing { Tray }
import ./postage/tariff { Tariff, Terms }
import ./printable { check_names }
import ./report { report }
import ./sheets

// Prints the repacking instructions, the amended postage statement and the balance or refund for a
// paid mailing whose letters have changed.
data Options {
  tariff: cli.File,    // the areas, minimums, prices and tray capacity, as JSON
  trays: cli.File,     // the mailing that was paid for, as CSV
  changes: cli.File,   // the withdrawals, new addresses and extra pages, as CSV
  save: cli.File?,     // also write the repacked tray list to FILE
  account: cli.File?,  // also write each change of price to FILE, and report their causes
  paid: PaidAmount?,   // settle against AMOUNT, from the receipt, and not the tray list's postage
}

Options is cli.Cli {
  tariff as "TARIFF",
  trays as "TRAYS",
  changes as "CHANGES",
  save as "--save FILE",
  account as "--account FILE",
  paid as "--paid AMOUNT"
}

const command_name: Literal = "amend-mailing"

// A wrong argument is a `cli.Error`, which exits with 2 as well.
table Trouble       | exit_code: u8 {
  refused_input     | 1
  unreadable_input  | 2
  unwritable_output | 3
}

data Stop { trouble: Trouble, message: LogLine }

fn refusal(message: LogLine) -> Stop { Stop { trouble: :refused_input, message } }

data Inputs { tariff: Tariff, trays: List<Tray>, changes: List<Change> }

fn main() -> u8 {
  {
    options = cli.read<Options>(command_name, reject_repeats: true)
    check_paths(options)
    amend_files(options)
  } catch e {
    return match e {
      cli.Error(wrong_argument) => cli.report(wrong_argument)
      Stop(stop) => io.report(stop.trouble.exit_code, "{command_name}: {stop.message}")
    }
  }

  0
}

fn check_paths(options: Options) {
  inputs = [options.tariff.path(), options.trays.path(), options.changes.path()]
  check_outputs(inputs, options.save?.path(), options.account?.path()) catch problem {
    match problem {
      :clash(reason) => fail cli.invalid(command_name, reason)
      :bad_input(e) => fail Stop { trouble: :unreadable_input, message: "{e}" }
      :bad_output(e) => fail Stop { trouble: :unwritable_output, message: "{e}" }
    }
  }
}

fn amend_files(options: Options) {
  Inputs { tariff, trays, changes } = read_inputs(options) catch io.Error(e) {
    fail Stop { trouble: :unreadable_input, message: "{e}" }
  }

  receipt = options.paid?.receipt
  {
    if options.account is some(out) {
      (amendment, account) = amend_with_account(tariff, trays, changes, receipt) catch e {
        fail refusal("{e}")
      }

      // The account goes first, so that if it can't be written, the saved list stays as it was.
      io.save(out.path(), sheets.write_account(account.rows))
      save_and_report(options, amendment, account)
    } else {
      amendment = amend(tariff, trays, changes, receipt) catch e { fail refusal("{e}") }
      save_and_report(options, amendment, none)
    }
  } catch io.Error(e) {
    fail Stop { trouble: :unwritable_output, message: "couldn't write the results: {e}" }
  }
}

// All three are read before any is parsed, so an unreadable file is reported before a refused one.
fn read_inputs(options: Options) -> Inputs {
  tariff_text = io.read_text(options.tariff.path())
  trays_text = io.read_text(options.trays.path())
  changes_text = io.read_text(options.changes.path())
  Inputs {
    tariff: read_tariff(tariff_text) catch e { fail refusal("{options.tariff}: {e}") },
    trays: sheets.read_trays(trays_text) catch e { fail refusal("{options.trays}: {e}") },
    changes: sheets.read_changes(changes_text) catch e { fail refusal("{options.changes}: {e}") },
  }
}

fn read_tariff(text: Str) -> Tariff {
  terms = json.decode_strict<Terms>(text)
  check_names(terms)
  Tariff(terms)
}

fn save_and_report(options: Options, amendment: Amendment, account: Account?) {
  if options.save is some(out) { io.save(out.path(), sheets.write_trays(amendment.trays)) }
  io.write_stdout(report(amendment, account))
}
