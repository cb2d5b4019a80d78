// The postage statement for a list of trays, and what's owed when one statement replaces another.
import ./mailing { Letter, Tray, letter_count }
import ./positions { are_positions }
import ./tariff { Money, Price, Rate, Tariff, Weight }

// Money that can change hands, unlike a price, which may have a fraction of a cent.
pub type Payment = Decimal(2)

// What the post office's receipt says was paid for a mailing.
pub type Receipt = Payment where 0 <= it < 1_000_000_000_000

pub data Line { rate: Rate, letters: Int, amount: Money }

pub data Statement {
  lines: List<Line>,  // One for each rate that's used, in the tariff's order.
  total: Money,
  postage: Payment,  // The total, rounded to the cent.
}

pub type Settlement = balance_due(Payment) | refund(Payment) | nothing_due

pub data PostageTooLarge {}

pub PostageTooLarge is Shown {
  fn text(self) -> LogLine { "the postage is too large to add up" }
}

pub spec fn has_rates(tariff: Tariff, tray: Tray) -> Bool {
  every letter in tray.letters { tariff.rate_of(tray.area, letter.weight) is not none }
}

// This and the next are only meaningful for a tray that `has_rates`.
pub spec fn price_in(tariff: Tariff, tray: Tray, letter: Letter) -> Int {
  tariff.rate_of(tray.area, letter.weight)?.price.units else 0
}

pub spec fn tray_postage(tariff: Tariff, tray: Tray) -> Int {
  claim result >= 0

  tray.letters.sum(letter => price_in(tariff, tray, letter))
}

pub spec fn total_postage(tariff: Tariff, trays: [Tray]) -> Int {
  trays.sum(tray => tray_postage(tariff, tray))
}

pub spec fn letters_at(tariff: Tariff, tray: Tray, rate: Rate) -> Int {
  tray.letters.count(letter => tariff.rate_of(tray.area, letter.weight) == rate)
}

pub spec fn letters_charged(lines: [Line], rate: Rate) -> Int {
  lines.sum(line => if line.rate == rate { line.letters } else { 0 })
}

// No line is empty, and no rate has two.
pub spec fn adds_up(lines: [Line], total: Money) -> Bool {
  lines.all_distinct(line => line.rate)
    and lines.sum(line => line.amount.units) == total.units
    and every line in lines {
      line.letters > 0 and line.amount.units == line.letters * line.rate.price.units
    }
}

// Each letter has a rate, and is charged once, on the line that names its level, its weight step
// and its price. The total is rounded once, with halves up.
pub spec fn is_statement_of(statement: Statement, tariff: Tariff, trays: [Tray]) -> Bool {
  (every tray in trays { has_rates(tariff, tray) })
    and (every rate: Rate {
      letters_charged(statement.lines, rate) == trays.sum(tray => letters_at(tariff, tray, rate))
    })
    and statement.total.units == total_postage(tariff, trays)
    and statement.lines.sum(line => line.letters) == letter_count(trays)
    and adds_up(statement.lines, statement.total)
    and -50 < statement.postage.units * 100 - statement.total.units <= 50
}

pub spec fn settles(settlement: Settlement, paid: Payment, owed: Payment) -> Bool {
  match settlement {
    :balance_due(amount) => amount > 0 and paid.units + amount.units == owed.units
    :refund(amount) => amount > 0 and paid.units - amount.units == owed.units
    :nothing_due => paid == owed
  }
}

// This many letters cost no more than Money can hold, which is over 900 trillion, at any price.
pub spec fn can_total(tariff: Tariff, letters: Int) -> Bool {
  every level in tariff.levels {
    every price in level.prices { letters * price.units <= Int.max_value() }
  }
}

internal proof fn total_fits(tariff: Tariff, trays: [Tray], letters: Int) {
  require letter_count(trays) <= letters
  claim if can_total(tariff, letters) { total_postage(tariff, trays) <= Int.max_value() }

  if not can_total(tariff, letters) { return }
  dearest = Int.max_value() / max(letters, 1)
  prove every level in tariff.levels {
    every price in level.prices { price.units <= dearest }
  }

  prove every tray in trays { tray_postage(tariff, tray) <= tray.letters.size * dearest } by {
    prove every letter in tray.letters { price_in(tariff, tray, letter) <= dearest }
  }

  prove total_postage(tariff, trays) <= letter_count(trays) * dearest
}

internal fn statement_of(tariff: Tariff, trays: [Tray]) -> Statement {
  proved require every tray in trays { has_rates(tariff, tray) }
  proved require letter_count(trays) <= Int.max_value()
  claim never panics
  claim succeeds == (total_postage(tariff, trays) <= Int.max_value())
  claim if succeeds { is_statement_of(result, tariff, trays) }

  var tally = Tally {}
  for done, tray in trays {
    invariant have_levels(tariff, tally.lines)
    invariant tally.total.units == total_postage(tariff, trays[..done])
    invariant tally.letter_count() == letter_count(trays[..done])
    invariant every rate: Rate {
      letters_charged(tally.lines, rate)
        == trays[..done].sum(other => letters_at(tariff, other, rate))
    }

    tally.charge_tray(tariff, tray)
  }

  lines = tally.lines.sorted_by(
    line => (tariff.position_of(line.rate.level) else panic("a known level"), line.rate.up_to)
  )
  postage = Payment.from_decimal(tally.total, :half_up) else panic("rounding leaves fewer digits")
  Statement { lines, total: tally.total, postage }
}

spec fn have_levels(tariff: Tariff, lines: [Line]) -> Bool {
  every line in lines {
    any level in tariff.levels { level.name == line.rate.level }
  }
}

// A statement that's being added up. Its lines are in the order that their rates were first used.
type Tally { lines: List<Line> = [], positions: Map<Rate, Int> = Map(), total: Money = 0 }
  claim @total >= 0 and adds_up(@lines, @total)
  claim are_positions(@positions, @lines, line => line.rate)

spec fn Tally.letter_count(self) -> Int { @lines.sum(line => line.letters) }

fn Tally.charge_tray(edit self, tariff: Tariff, tray: Tray) {
  proved require has_rates(tariff, tray) and have_levels(tariff, @lines)
  proved require @letter_count() + tray.letters.size <= Int.max_value()
  claim never panics
  claim have_levels(tariff, @lines)
  claim succeeds == (old @total.units + tray_postage(tariff, tray) <= Int.max_value())
  claim if succeeds {
    @total.units == old @total.units + tray_postage(tariff, tray)
      and @letter_count() == (old self).letter_count() + tray.letters.size
      and every rate: Rate {
        letters_charged(@lines, rate)
          == letters_charged(old @lines, rate) + letters_at(tariff, tray, rate)
      }
  }

  for done, letter in tray.letters {
    invariant have_levels(tariff, @lines)
    invariant @total.units
      == old @total.units + tray.letters[..done].sum(charged => price_in(tariff, tray, charged))
    invariant @letter_count() == (old self).letter_count() + done
    invariant every other: Rate {
      letters_charged(@lines, other)
        == letters_charged(old @lines, other) + tray.letters[..done].count(
          charged => tariff.rate_of(tray.area, charged.weight) == other
        )
    }

    @charge(tariff.rate_of(tray.area, letter.weight) else panic("a checked letter has a rate"))
  }
}

fn Tally.charge(edit self, rate: Rate) {
  @total = @total.checked_add(rate.price) else fail PostageTooLarge {}
  if @positions.get(rate) is some(at) {
    prove every line in @lines { line.amount >= 0 }
    @lines[at].letters += 1
    @lines[at].amount += rate.price
  } else {
    @positions[rate] = @lines.size
    @lines.push(Line { rate, letters: 1, amount: rate.price })
  }
}

internal fn price_of(tariff: Tariff, area: Str, weight: Weight) -> Price {
  proved require tariff.rate_of(area, weight) is not none

  tariff.rate_of(area, weight)?.price else panic("a checked letter has a rate")
}

internal fn settle(paid: Payment, owed: Payment) -> Settlement {
  claim settles(result, paid, owed)

  if owed > paid { return :balance_due(owed - paid) }
  if owed < paid { return :refund(paid - owed) }
  :nothing_due
}
