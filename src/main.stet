// The command that drives the library in postage/.
import cli
import io
import json
import ./postage/amendment { Amendment, amend }
import ./postage/tariff { Tariff, Terms }
import ./report { report }
import ./sheets

// Prints the repacking instructions, the amended postage statement and the balance or refund for a
// paid mailing whose letters have changed.
data Options {
  tariff: cli.File,   // the areas, minimums, prices and tray capacity, as JSON
  trays: cli.File,    // the mailing that was paid for, as CSV
  changes: cli.File,  // the withdrawals, new addresses and extra pages, as CSV
}

Options is cli.Cli { tariff as "TARIFF", trays as "TRAYS", changes as "CHANGES" }

// The input was read, but can't be used.
data Refused { message: LogLine }

fn amend_files(options: Options) -> Amendment {
  tariff_text = io.read_text(options.tariff.path())
  trays_text = io.read_text(options.trays.path())
  changes_text = io.read_text(options.changes.path())

  tariff = Tariff(json.decode_strict<Terms>(tariff_text)) catch e {
    fail Refused { message: "{options.tariff}: {e}" }
  }

  trays = sheets.read_trays(trays_text) catch e { fail Refused { message: "{options.trays}: {e}" } }
  changes = sheets.read_changes(changes_text) catch e {
    fail Refused { message: "{options.changes}: {e}" }
  }

  amend(tariff, trays, changes) catch e { fail Refused { message: "{e}" } }
}

fn main() -> u8 {
  options = cli.read<Options>("amend-mailing") catch e { return cli.report(e) }
  amendment = amend_files(options) catch e {
    return match e {
      Refused(refused) => io.report(1, "amend-mailing: {refused.message}")
      io.Error(reason) => io.report(2, "amend-mailing: {reason}")
    }
  }

  io.write_stdout(report(amendment)) catch e {
    return io.report(3, "amend-mailing: the report is incomplete: {e}")
  }

  0
}
