// Accounts for the difference between the tray list's postage and the amended postage. A receipt
// has no part in that, since no letter's price would explain why it differs.
part proofs/account

import ./amendment { Amendment, amend }
import ./areas { Name }
import ./changes { Change, apply_changes, can_be_made }
import ./mailing { Place, Tray, is_mailable, letter_count, places_in }
import ./repricing { Cause, Row, amount_for, amount_with, postage_for, rows_of_tray, rows_with }
import ./statement { PostageTooLarge, Receipt, Statement, can_total, is_statement_of, price_in }
import ./tariff { Money, Tariff }

// How many rows have a cause, and what they come to.
pub data CauseLine { cause: Cause, letters: Int, amount: Money }

// The same for the `repacking` rows of one paid tray. `area` is the label that it was paid under.
pub data TrayLine { tray: Name, area: Name, letters: Int, amount: Money }

pub data Account {
  rows: List<Row>,  // In the order of the paid trays and their letters, with `pages` first.
  by_cause: List<CauseLine>,  // One for each cause, even if it has no rows.
  rounding: Money,  // What rounding the two statements adds.
  total: Money,  // The amended postage, less the tray list's.
  repacking_by_tray: List<TrayLine>,  // The highest amount first, and ties in the trays' order.
}

pub spec fn is_subtotal(line: CauseLine, rows: [Row]) -> Bool {
  line.letters == rows_with(rows, line.cause) and line.amount.units == amount_with(rows, line.cause)
}

pub spec fn share_the_repacking(lines: [TrayLine], rows: [Row]) -> Bool {
  lines.sum(line => line.letters) == rows_with(rows, :repacking)
    and lines.sum(line => line.amount.units) == amount_with(rows, :repacking)
}

// The tables add up the rows, and leave less than a cent of the change in postage to rounding.
pub spec fn is_balanced(account: Account, amendment: Amendment) -> Bool {
  account.by_cause.map(line => line.cause) == Cause.all
    and (every line in account.by_cause { is_subtotal(line, account.rows) })
    and share_the_repacking(account.repacking_by_tray, account.rows)
    and account.by_cause.sum(line => line.amount.units) + account.rounding.units
      == account.total.units
    and account.total.units
      == (amendment.amended.postage.units - amendment.paid.postage.units) * 100
    and -100 < account.rounding.units < 100
}

// Returns what `amend` does, and its account, which takes a further pass over the letters.
// It also fails if one of the account's lines is too large to add up.
pub fn amend_with_account(
  tariff: Tariff,
  trays: [Tray],
  changes: [Change],
  receipt: Receipt? = none,
) -> (Amendment, Account) {
  claim if is_mailable(tariff, trays)
      and can_be_made(tariff, trays, changes)
      and can_total(tariff, letter_count(trays)) {
    succeeds
  }

  claim never panics
  claim terminates
  claim if succeeds {
    amend(tariff, trays, changes, receipt) returns alone and alone == result.0
  }

  claim if succeeds { is_balanced(result.1, result.0) }

  // Each letter's rows add up to what the amended statement charges for it, less what was paid.
  claim if succeeds {
    every id: Text {
      amount_for(result.1.rows, id)
        == postage_for(tariff, result.0.trays, id) - postage_for(tariff, trays, id)
    }
  }

  amendment = amend(tariff, trays, changes, receipt)
  places = places_in(amendment.trays)
  proof distinct_ids_are_listed_once(amendment.trays)
  prove reach_all(places, tariff, trays, amendment.trays) by {
    if apply_changes(tariff, trays, changes) returns edited {
      prove every only: Text? {
        trays.sum(tray => end_postage(tariff, tray, amendment.trays, places, only))
          == postage_for(tariff, amendment.trays, only)
      } by {
        reaches_every_letter(tariff, trays, changes, edited, amendment.trays, places, only)
      }
    }
  }

  account = account_of(tariff, trays, amendment, places)
  (amendment, account)
}

fn account_of(
  tariff: Tariff,
  trays: [Tray],
  amendment: Amendment,
  places: Map<Str, Place>,
) -> Account {
  proved require is_statement_of(amendment.paid, tariff, trays)
  proved require is_statement_of(amendment.amended, tariff, amendment.trays)
  proved require has_only_places(places, amendment.trays)
  proved require reach_all(places, tariff, trays, amendment.trays)
  claim if can_total(tariff, letter_count(trays)) { succeeds }
  claim never panics
  claim if succeeds { is_balanced(result, amendment) }
  claim if succeeds {
    every only: Text? {
      amount_for(result.rows, only)
        == postage_for(tariff, amendment.trays, only) - postage_for(tariff, trays, only)
    }
  }

  var rows = List<Row>(), by_tray = List<TrayLine>()
  for done, tray in trays {
    invariant share_the_repacking(by_tray, rows)
    invariant are_few_and_priced(rows, tariff, letter_count(trays[..done]))
    invariant every only: Text? {
      amount_for(rows, only)
        == trays[..done].sum(paid => end_postage(tariff, paid, amendment.trays, places, only))
          - postage_for(tariff, trays[..done], only)
    }

    own_rows = rows_of_tray(tariff, tray, amendment.trays, places)
    proof line_fits(tariff, own_rows, :repacking, letter_count(trays))
    CauseLine { letters, amount, .. } = add_up(own_rows, :repacking)
    if letters > 0 {
      by_tray.push(TrayLine { tray: tray.id, area: tray.area, letters, amount })
    }

    rows.append(own_rows)
  }

  by_tray.sort_by(line => -i128(line.amount.units))
  prove every cause: Cause {
    if can_total(tariff, letter_count(trays)) { amount_with(rows, cause).abs() <= Int.max_value() }
  } by {
    line_fits(tariff, rows, cause, letter_count(trays))
  }

  prove postage_for(tariff, trays, none) == amendment.paid.total.units
  prove postage_for(tariff, amendment.trays, none) == amendment.amended.total.units
  by_cause = cause_lines(rows)
  Account {
    rows,
    by_cause,
    rounding: rounding_of(amendment.amended) - rounding_of(amendment.paid),
    total: postage_of(amendment.amended) - postage_of(amendment.paid),
    repacking_by_tray: by_tray,
  }
}

fn cause_lines(rows: [Row]) -> List<CauseLine> {
  claim if every cause: Cause { amount_with(rows, cause).abs() <= Int.max_value() } { succeeds }
  claim if succeeds {
    result.map(line => line.cause) == Cause.all
      and (every line in result { is_subtotal(line, rows) })
      and result.sum(line => line.amount.units) == amount_for(rows, none)
  }

  claim never panics

  proof causes_cover(rows)
  Cause.all.map(cause => add_up(rows, cause))
}

// A line can be too large even though both statements fit, since a letter's price between its two
// rows is on neither of them.
fn add_up(rows: [Row], cause: Cause) -> CauseLine {
  claim succeeds == (Int.min_value() <= amount_with(rows, cause) <= Int.max_value())
  claim if succeeds { result.cause == cause and is_subtotal(result, rows) }
  claim never panics

  var letters = 0, units: i128 = 0
  for row in rows {
    if row.cause != cause { continue }
    letters += 1
    units += row.amount().units
  }

  CauseLine { cause, letters, amount: Money.units(Int.of(units) else fail PostageTooLarge {}) }
}

fn postage_of(statement: Statement) -> Money { Money.units(statement.postage.units * 100) }

fn rounding_of(statement: Statement) -> Money { postage_of(statement) - statement.total }
