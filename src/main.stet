// The command that drives the library in postage/.
import cli
import io
import json
import ./postage/amendment { Amendment, amend }
import ./postage/tariff { Tariff, Terms }
import ./printable { check_names }
import ./report { report }
import ./sheets

// Prints the repacking instructions, the amended postage statement and the balance or refund for a
// paid mailing whose letters have changed.
data Options {
  tariff: cli.File,   // the areas, minimums, prices and tray capacity, as JSON
  trays: cli.File,    // the mailing that was paid for, as CSV
  changes: cli.File,  // the withdrawals, new addresses and extra pages, as CSV
  save: cli.File?,    // also write the repacked tray list to FILE
}

Options is cli.Cli {
  tariff as "TARIFF", trays as "TRAYS", changes as "CHANGES", save as "--save FILE"
}

// The input was read, but can't be used.
data Refused { message: LogLine }

fn read_tariff(text: Str) -> Tariff {
  terms = json.decode_strict<Terms>(text)
  check_names(terms)
  Tariff(terms)
}

fn amend_files(options: Options) -> Amendment {
  tariff_text = io.read_text(options.tariff.path())
  trays_text = io.read_text(options.trays.path())
  changes_text = io.read_text(options.changes.path())

  tariff = read_tariff(tariff_text) catch e { fail Refused { message: "{options.tariff}: {e}" } }

  trays = sheets.read_trays(trays_text) catch e { fail Refused { message: "{options.trays}: {e}" } }
  changes = sheets.read_changes(changes_text) catch e {
    fail Refused { message: "{options.changes}: {e}" }
  }

  amend(tariff, trays, changes) catch e { fail Refused { message: "{e}" } }
}

// An input is never replaced. It's the record of what was paid for, and a second run on the
// repacked trays would add the same pages again.
fn would_replace_input(options: Options) -> Bool {
  out = options.save else return false
  [options.tariff.path(), options.trays.path(), options.changes.path()].any(
    input => io.is_same_file(input, out.path())
  )
}

fn write_results(options: Options, amendment: Amendment) {
  if options.save is some(out) { io.save(out.path(), sheets.write_trays(amendment.trays)) }
  io.write_stdout(report(amendment))
}

fn main() -> u8 {
  options = cli.read<Options>("amend-mailing") catch e { return cli.report(e) }
  replaces_input = would_replace_input(options) catch e {
    return io.report(2, "amend-mailing: {e}")
  }

  if replaces_input {
    return cli.report(cli.invalid("amend-mailing", "--save is one of the inputs"))
  }

  amendment = amend_files(options) catch e {
    return match e {
      Refused(refused) => io.report(1, "amend-mailing: {refused.message}")
      io.Error(reason) => io.report(2, "amend-mailing: {reason}")
    }
  }

  write_results(options, amendment) catch e {
    return io.report(3, "amend-mailing: couldn't write the results: {e}")
  }

  0
}
