// The command that drives the library in postage/.
import cli
import file_details
import io
import json
import ./paid_amount { PaidAmount }
import ./postage/account { Account, amend_with_account }
import ./postage/amendment { Amendment, amend }
import ./postage/tariff { Tariff, Terms }
import ./printable { check_names }
import ./report { report }
import ./sheets

// Prints the repacking instructions, the amended postage statement and the balance or refund for a
// paid mailing whose letters have changed.
data Options {
  tariff: cli.File,    // the areas, minimums, prices and tray capacity, as JSON
  trays: cli.File,     // the mailing that was paid for, as CSV
  changes: cli.File,   // the withdrawals, new addresses and extra pages, as CSV
  save: cli.File?,     // also write the repacked tray list to FILE
  account: cli.File?,  // also write each change of price to FILE, and report their causes
  paid: PaidAmount?,   // settle against AMOUNT, from the receipt, and not the tray list's postage
}

Options is cli.Cli {
  tariff as "TARIFF",
  trays as "TRAYS",
  changes as "CHANGES",
  save as "--save FILE",
  account as "--account FILE",
  paid as "--paid AMOUNT"
}

// The input was read, but can't be used.
data Refused { message: LogLine }

fn read_tariff(text: Str) -> Tariff {
  terms = json.decode_strict<Terms>(text)
  check_names(terms)
  Tariff(terms)
}

fn amend_files(options: Options) -> (Amendment, Account?) {
  tariff_text = io.read_text(options.tariff.path())
  trays_text = io.read_text(options.trays.path())
  changes_text = io.read_text(options.changes.path())

  tariff = read_tariff(tariff_text) catch e { fail Refused { message: "{options.tariff}: {e}" } }

  trays = sheets.read_trays(trays_text) catch e { fail Refused { message: "{options.trays}: {e}" } }
  changes = sheets.read_changes(changes_text) catch e {
    fail Refused { message: "{options.changes}: {e}" }
  }

  receipt = options.paid?.receipt
  {
    if options.account is none { return (amend(tariff, trays, changes, receipt), none) }
    (amendment, account) = amend_with_account(tariff, trays, changes, receipt)
    (amendment, some(account))
  } catch e {
    fail Refused { message: "{e}" }
  }
}

fn input_paths(options: Options) -> List<Path> {
  [options.tariff.path(), options.trays.path(), options.changes.path()]
}

fn can_look_for_inputs(options: Options) -> Bool {
  for input in input_paths(options) {
    _ = io.stat(input) catch _ { return false }
  }

  true
}

// An input is never replaced. It's the record of what was paid for, and a second run on the
// repacked trays would add the same pages again.
fn would_replace_input(options: Options, output: cli.File?) -> Bool {
  out = output else return false
  input_paths(options).any(input => io.is_same_file(input, out.path()))
}

// `is_same_file` only knows files that exist. Two paths that are each within the other lead to the
// same place, even if nothing is there yet. A save would follow a link to such a place too.
fn is_same_output(first: Path, second: Path) -> Bool {
  if io.is_same_file(first, second) { return true }
  one = file_details.resolve_link(first)
  other = file_details.resolve_link(second)
  io.is_within(one, other) and io.is_within(other, one)
}

// Says why the outputs can't go where they were asked to, or returns none if they can.
fn output_clash(options: Options) -> LogLine? {
  if would_replace_input(options, options.save) { return "--save is one of the inputs" }
  if would_replace_input(options, options.account) { return "--account is one of the inputs" }
  if is_same_output(try options.save?.path(), try options.account?.path()) {
    return "--account is the same file as --save"
  }

  none
}

// The account goes first, so that if it can't be written, the saved tray list stays as it was.
fn write_results(options: Options, amendment: Amendment, account: Account?) {
  if options.account is some(out) and account is some(Account { rows, .. }) {
    io.save(out.path(), sheets.write_account(rows))
  }

  if options.save is some(out) { io.save(out.path(), sheets.write_trays(amendment.trays)) }
  io.write_stdout(report(amendment, account))
}

fn main() -> u8 {
  options = cli.read<Options>("amend-mailing", reject_repeats: true) catch e {
    return cli.report(e)
  }

  clash = output_clash(options) catch e {
    // An output that can't even be looked for can't be written.
    return io.report(if can_look_for_inputs(options) { 3 } else { 2 }, "amend-mailing: {e}")
  }

  if clash is some(reason) { return cli.report(cli.invalid("amend-mailing", reason)) }

  (amendment, account) = amend_files(options) catch e {
    return match e {
      Refused(refused) => io.report(1, "amend-mailing: {refused.message}")
      io.Error(reason) => io.report(2, "amend-mailing: {reason}")
    }
  }

  write_results(options, amendment, account) catch e {
    return io.report(3, "amend-mailing: couldn't write the results: {e}")
  }

  0
}
