// The library's entry point. `amend` takes a paid mailing and its changes, and returns the
// instructions for repacking it, the amended statement and the balance or refund.
part proofs/amendment

import ./areas { is_listed }
import ./audit { passes_audit }
import ./changes { Change, apply_changes, can_be_made }
import ./fee { fee_for, is_fee_for }
import ./following { labels_follow, letters_follow }
import ./instructions { Instruction, instructions_for }
import ./mailing { Tray, check_trays, is_mailable, is_under_label, letter_count }
import ./repack { repack }
import ./statement {
  Payment, Receipt, Settlement, Statement, can_total, is_statement_of, settle, settles,
  statement_of,
}
import ./tariff { Tariff }

pub data Amendment {
  instructions: List<Instruction>,
  trays: List<Tray>,  // The repacked mailing, which can be amended again.
  paid: Statement,    // The tray list's postage, whatever the receipt says.
  amended: Statement,
  withdrawal_fee: Payment,  // It counts in the settlement, but isn't postage.
  already_paid: Payment,    // The receipt's amount, or without one, the tray list's postage.
  settlement: Settlement,
}

// Each tray that the changes left as it was is still in use, under the same label.
internal spec fn keeps_labels(original: [Tray], edited: [Tray], repacked: [Tray]) -> Bool {
  every at, before in original {
    if edited.get(at) == before {
      any after in repacked { after.id == before.id and after.area == before.area }
    }
  }
}

// Such a tray may lend its spare letters, but only to one with the same label and prices.
internal spec fn keeps_rates(original: [Tray], edited: [Tray], repacked: [Tray]) -> Bool {
  every at, before in original {
    if edited.get(at) == before {
      every letter in before.letters { is_under_label(repacked, before.area, letter) }
    }
  }
}

internal spec fn is_repacking(
  tariff: Tariff,
  original: [Tray],
  edited: [Tray],
  repacked: [Tray],
) -> Bool {
  is_mailable(tariff, repacked)
    and is_permutation(
      repacked.flat_map(tray => tray.letters),
      edited.flat_map(tray => tray.letters),
    )
    and keeps_labels(original, edited, repacked)
    and keeps_rates(original, edited, repacked)
}

// Fails if the trays already break a postal rule, or if any of the changes can't be made.
pub fn amend(
  tariff: Tariff,
  trays: [Tray],
  changes: [Change],
  receipt: Receipt? = none,
) -> Amendment {
  spec is_valid = is_mailable(tariff, trays) and can_be_made(tariff, trays, changes)

  claim if succeeds { is_valid }
  claim if is_valid and can_total(tariff, letter_count(trays)) { succeeds }
  claim never panics
  claim terminates

  claim if succeeds {
    apply_changes(tariff, trays, changes) returns edited
      and is_repacking(tariff, trays, edited, result.trays)
  }

  // Nobody pays for a letter whose address matches none of the tariff's codes.
  claim if succeeds {
    every tray in result.trays {
      every letter in tray.letters {
        is_listed(tariff.hierarchy.listed, tariff.hierarchy.code_characters, letter.postal_code)
      }
    }
  }

  claim if succeeds {
    is_statement_of(result.paid, tariff, trays)
      and is_statement_of(result.amended, tariff, result.trays)
      and is_fee_for(result.withdrawal_fee, tariff, trays, changes)
      and result.already_paid == (receipt else result.paid.postage)
      and settles(
        result.settlement,
        result.already_paid,
        result.amended.postage + result.withdrawal_fee,
      )
  }

  // Nobody claims back more than they paid.
  claim if succeeds and result.settlement is :refund(amount) {
    amount <= (receipt else result.paid.postage)
  }

  // The fee is never more than the tray list's postage, and is nothing unless a letter is
  // withdrawn.
  claim if succeeds {
    0 <= result.withdrawal_fee <= result.paid.postage
      and (result.withdrawal_fee == 0 or any change in changes { change.action is :withdraw })
  }

  claim if succeeds {
    labels_follow(result.instructions, trays, result.trays)
      and letters_follow(result.instructions, changes, trays, result.trays)
  }

  check_trays(tariff, trays)
  edited = apply_changes(tariff, trays, changes)
  proof edits_can_be_repacked(tariff, trays, changes, edited)
  repacked = repack(tariff, edited)
  if not passes_audit(tariff, trays, edited, repacked) { panic("the repacking breaks a rule") }

  proof ready_for_instructions(tariff, trays, changes, edited, repacked)
  instructions = instructions_for(tariff, trays, changes, edited, repacked)
  proof both_totals_fit(tariff, trays, changes, edited, repacked)
  paid = statement_of(tariff, trays)
  amended = statement_of(tariff, repacked)
  withdrawal_fee = fee_for(tariff, trays, changes)
  already_paid = receipt else paid.postage
  settlement = settle(already_paid, amended.postage + withdrawal_fee)
  Amendment {
    instructions,
    trays: repacked,
    paid,
    amended,
    withdrawal_fee,
    already_paid,
    settlement,
  }
}

// A receipt alters no instruction, tray, statement or fee.
pub proof fn receipt_only_settles(
  tariff: Tariff,
  trays: [Tray],
  changes: [Change],
  receipt: Receipt,
) {
  claim if amend(tariff, trays, changes) returns listed {
    amend(tariff, trays, changes, receipt) returns given
      and given == Amendment { ..listed, already_paid: receipt, settlement: given.settlement }
  }
}
