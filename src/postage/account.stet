// Accounts for the difference between the postage that was paid and the amended postage.
import ./amendment { Amendment, amend }
import ./areas { Name }
import ./changes { Change }
import ./mailing { Tray, places_in }
import ./repricing { Cause, Row, rows_of_tray }
import ./statement { PostageTooLarge, Statement }
import ./tariff { Money, Tariff }

// How many rows have a cause, and what they come to.
pub data CauseLine { cause: Cause, letters: Int, amount: Money }

// The same for the `repacking` rows of one paid tray. `area` is the label that it was paid under.
pub data TrayLine { tray: Name, area: Name, letters: Int, amount: Money }

pub data Account {
  rows: List<Row>,  // In the order of the paid trays and their letters, with `pages` first.
  by_cause: List<CauseLine>,  // One for each cause, even if it has no rows.
  rounding: Money,  // What rounding the two statements adds.
  total: Money,  // The amended postage, less what was paid.
  repacking_by_tray: List<TrayLine>,  // The highest amount first, and ties in the trays' order.
}

// Returns what `amend` does, and its account, which takes a further pass over the letters.
// It also fails if one of the account's lines is too large to add up.
pub fn amend_with_account(
  tariff: Tariff,
  trays: [Tray],
  changes: [Change],
) -> (Amendment, Account) {
  amendment = amend(tariff, trays, changes)
  account = account_of(tariff, trays, amendment)
  (amendment, account)
}

fn account_of(tariff: Tariff, trays: [Tray], amendment: Amendment) -> Account {
  places = places_in(amendment.trays)
  var rows = List<Row>(), by_tray = List<TrayLine>()
  for tray in trays {
    own_rows = rows_of_tray(tariff, tray, amendment.trays, places)
    CauseLine { letters, amount, .. } = add_up(own_rows, :repacking)
    if letters > 0 {
      by_tray.push(TrayLine { tray: tray.id, area: tray.area, letters, amount })
    }

    rows.append(own_rows)
  }

  by_tray.sort_by(line => -i128(line.amount.units))
  by_cause = Cause.all.map(cause => add_up(rows, cause))
  Account {
    rows,
    by_cause,
    rounding: rounding_of(amendment.amended) - rounding_of(amendment.paid),
    total: postage_of(amendment.amended) - postage_of(amendment.paid),
    repacking_by_tray: by_tray,
  }
}

// A line can be too large even though both statements fit, since a letter's price between its two
// rows is on neither of them.
fn add_up(rows: [Row], cause: Cause) -> CauseLine {
  var letters = 0, units: i128 = 0
  for row in rows {
    if row.cause != cause { continue }
    letters += 1
    units += row.amount().units
  }

  CauseLine { cause, letters, amount: Money.units(Int.of(units) else fail PostageTooLarge {}) }
}

fn postage_of(statement: Statement) -> Money { Money.units(statement.postage.units * 100) }

fn rounding_of(statement: Statement) -> Money { postage_of(statement) - statement.total }
