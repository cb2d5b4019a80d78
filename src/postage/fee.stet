// The share of withdrawn postage that the post office keeps.
import ./changes { Change, is_withdrawn, withdrawn_ids }
import ./mailing { Tray }
import ./statement { Payment, has_rates, price_in, price_of, total_postage, tray_postage }
import ./tariff { Money, Percent, Tariff }

pub spec fn withdrawn_from(tariff: Tariff, tray: Tray, changes: [Change]) -> Int {
  claim 0 <= result <= tray_postage(tariff, tray)

  tray.letters.sum(letter => if is_withdrawn(changes, letter.id) {
    price_in(tariff, tray, letter)
  } else {
    0
  })
}

// What was paid for the letters that the changes withdraw.
pub spec fn withdrawn_postage(tariff: Tariff, trays: [Tray], changes: [Change]) -> Int {
  claim 0 <= result <= total_postage(tariff, trays)
  claim result == 0 or any change in changes { change.action is :withdraw }

  trays.sum(tray => withdrawn_from(tariff, tray, changes))
}

// The fee is the tariff's share of that, rounded once, with halves up. Both amounts here are in
// millionths of a cent.
pub spec fn is_fee_for(fee: Payment, tariff: Tariff, trays: [Tray], changes: [Change]) -> Bool {
  exact = withdrawn_postage(tariff, trays, changes) * tariff.withdrawal_fee_percent.units
  -500_000 < fee.units * 1_000_000 - exact <= 500_000
}

internal fn fee_for(tariff: Tariff, trays: [Tray], changes: [Change]) -> Payment {
  proved require every tray in trays { has_rates(tariff, tray) }
  proved require total_postage(tariff, trays) <= Int.max_value()
  claim is_fee_for(result, tariff, trays, changes)
  claim never panics

  // A tariff with no fee needn't wait for a search of the trays.
  if tariff.withdrawal_fee_percent == 0 { return 0 }

  withdrawn = withdrawn_ids(changes)
  var paid: Money = 0
  for done, tray in trays {
    invariant paid.units == withdrawn_postage(tariff, trays[..done], changes)

    prove paid.units + withdrawn_from(tariff, tray, changes)
      <= withdrawn_postage(tariff, trays, changes)
    for letter in tray.letters {
      if withdrawn.has(letter.id) { paid += price_of(tariff, tray.area, letter.weight) }
    }
  }

  share_of(paid, tariff.withdrawal_fee_percent)
}

// `Money.mul_div` would round to four places first, and so round twice.
fn share_of(amount: Money, percent: Percent) -> Payment {
  proved require amount >= 0

  Payment.units(Int((i128(amount.units) * percent.units + 500_000) / 1_000_000))
}
