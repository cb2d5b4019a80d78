// The value of `--paid`. It has fewer spellings than `Payment.read` allows, so that a slip such as
// 8.300 for 8,300 is noticed.
import ./postage/statement { Payment, Receipt }

pub data PaidAmount { receipt: Receipt }

pub PaidAmount is Shown {
  fn text(self) -> Text { @receipt.text() }
}

pub PaidAmount is FromText {
  misfit = "must be an amount such as 8, 8.3 or 8.30, and below 1,000,000,000,000"

  fn read(text: Str) -> PaidAmount? {
    (whole, fraction) = text.cut('.')
    if not is_digits(whole) { return none }
    if fraction is some(places) and (places.size > 2 or not is_digits(places)) { return none }
    PaidAmount { receipt: try Receipt.of(try Payment.read(text)) }
  }
}

fn is_digits(text: Str) -> Bool { not text.is_empty() and text.bytes.all(c => c.is_digit()) }
