// Accounts for the difference between the postage that was paid and the amended postage.
import ./amendment { Amendment, amend }
import ./changes { Change }
import ./mailing { Tray, places_in }
import ./repricing { Row, rows_of_tray }
import ./tariff { Tariff }

pub data Account {
  rows: List<Row>,  // In the order of the paid trays and their letters, with `pages` first.
}

// Returns what `amend` does, and its account, which takes a further pass over the letters.
pub fn amend_with_account(
  tariff: Tariff,
  trays: [Tray],
  changes: [Change],
) -> (Amendment, Account) {
  amendment = amend(tariff, trays, changes)
  account = account_of(tariff, trays, amendment)
  (amendment, account)
}

fn account_of(tariff: Tariff, trays: [Tray], amendment: Amendment) -> Account {
  places = places_in(amendment.trays)
  Account { rows: trays.flat_map(tray => rows_of_tray(tariff, tray, amendment.trays, places)) }
}
