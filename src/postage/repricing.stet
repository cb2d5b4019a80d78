// Follows each letter from the price that was paid for it to its amended price.
import ./areas { Name }
import ./mailing { Letter, Place, Tray, has_only_places }
import ./statement { has_rates, price_in, price_of }
import ./tariff { Money, Price, Tariff }

pub type Cause = withdrawn | pages | address | repacking

// One step in a letter's price.
pub data Row {
  letter: Name,
  tray: Name,       // The tray that it was paid in.
  new_tray: Name?,  // Where it ends up, or none if it's withdrawn.
  cause: Cause,
  old_price: Price,
  new_price: Price,
}

pub fn Row.amount(self) -> Money {
  claim result.units == @new_price.units - @old_price.units

  @new_price - @old_price
}

// These sums are for just the letter `only`, or for all the letters if that's none.
pub spec fn is_counted(id: Str, only: Text?) -> Bool { only is none or only == id }

pub spec fn amount_for(rows: [Row], only: Text?) -> Int {
  rows.sum(row => if is_counted(row.letter, only) { row.amount().units } else { 0 })
}

pub spec fn postage_in(tariff: Tariff, tray: Tray, only: Text?) -> Int {
  tray.letters.sum(letter => if is_counted(letter.id, only) {
    price_in(tariff, tray, letter)
  } else {
    0
  })
}

pub spec fn postage_for(tariff: Tariff, trays: [Tray], only: Text?) -> Int {
  trays.sum(tray => postage_in(tariff, tray, only))
}

// What a letter costs at its place in the repacked trays.
internal spec fn end_price(
  tariff: Tariff,
  id: Str,
  repacked: [Tray],
  places: Map<Str, Place>,
  only: Text?,
) -> Int {
  place = places.get(id) else return 0
  tray = repacked.get(place.tray) else return 0
  letter = tray.letters.get(place.letter) else return 0
  if is_counted(id, only) { price_in(tariff, tray, letter) } else { 0 }
}

internal spec fn end_postage(
  tariff: Tariff,
  tray: Tray,
  repacked: [Tray],
  places: Map<Str, Place>,
  only: Text?,
) -> Int {
  tray.letters.sum(letter => end_price(tariff, letter.id, repacked, places, only))
}

pub spec fn rows_with(rows: [Row], cause: Cause) -> Int { rows.count(row => row.cause == cause) }

pub spec fn amount_with(rows: [Row], cause: Cause) -> Int {
  rows.sum(row => if row.cause == cause { row.amount().units } else { 0 })
}

internal spec fn is_price(tariff: Tariff, price: Price) -> Bool {
  price == 0 or any level in tariff.levels { level.prices.has(price) }
}

// No cause has more rows than there are letters, and the rows have only the tariff's prices.
internal spec fn are_few_and_priced(rows: [Row], tariff: Tariff, letters: Int) -> Bool {
  (every cause: Cause { rows_with(rows, cause) <= letters }) and every row in rows {
    is_price(tariff, row.old_price) and is_price(tariff, row.new_price)
  }
}

// Returns the rows for a paid tray's letters. One with no place in `repacked` was withdrawn.
internal fn rows_of_tray(
  tariff: Tariff,
  tray: Tray,
  repacked: [Tray],
  places: Map<Str, Place>,
) -> List<Row> {
  proved require has_rates(tariff, tray) and has_only_places(places, repacked)
  proved require every new_tray in repacked { has_rates(tariff, new_tray) }
  claim every only: Text? {
    amount_for(result, only)
      == end_postage(tariff, tray, repacked, places, only) - postage_in(tariff, tray, only)
  }

  claim are_few_and_priced(result, tariff, tray.letters.size)
  claim never panics

  var rows = List<Row>()
  for done, letter in tray.letters {
    invariant are_few_and_priced(rows, tariff, done)
    invariant every only: Text? {
      so_far = Tray { ..tray, letters: tray.letters[..done] }
      amount_for(rows, only)
        == end_postage(tariff, so_far, repacked, places, only) - postage_in(tariff, so_far, only)
    }

    if places.get(letter.id) is some(place) {
      new_tray = repacked[place.tray]
      rows.append(rows_if_mailed(tariff, tray, letter, new_tray, new_tray.letters[place.letter]))
    } else {
      rows.append(rows_if_withdrawn(tariff, tray, letter))
    }
  }

  rows
}

fn rows_if_withdrawn(tariff: Tariff, tray: Tray, letter: Letter) -> List<Row> {
  proved require tariff.rate_of(tray.area, letter.weight) is not none
  claim every only: Text? {
    amount_for(result, only)
      == if is_counted(letter.id, only) { -price_in(tariff, tray, letter) } else { 0 }
  }

  claim are_few_and_priced(result, tariff, 1)
  claim never panics

  paid = price_of(tariff, tray.area, letter.weight)
  step(letter, tray, none, :withdrawn, paid, 0)
}

// `changed` is the letter with its last address and its extra pages.
fn rows_if_mailed(
  tariff: Tariff,
  tray: Tray,
  letter: Letter,
  new_tray: Tray,
  changed: Letter,
) -> List<Row> {
  proved require tariff.rate_of(tray.area, letter.weight) is not none
  proved require tariff.rate_of(new_tray.area, changed.weight) is not none
  claim every only: Text? {
    change = price_in(tariff, new_tray, changed) - price_in(tariff, tray, letter)
    amount_for(result, only) == if is_counted(letter.id, only) { change } else { 0 }
  }

  claim are_few_and_priced(result, tariff, 1)
  claim never panics

  paid = price_of(tariff, tray.area, letter.weight)
  reweighed = price_of(tariff, tray.area, changed.weight)
  amended = price_of(tariff, new_tray.area, changed.weight)
  cause: Cause = if tariff.hierarchy.serves(tray.area, changed.postal_code) {
    :repacking
  } else {
    :address
  }

  step(letter, tray, new_tray.id, :pages, paid, reweighed)
    + step(letter, tray, new_tray.id, cause, reweighed, amended)
}

// A step that leaves the price as it was has no row.
fn step(
  letter: Letter,
  tray: Tray,
  new_tray: Name?,
  cause: Cause,
  old_price: Price,
  new_price: Price,
) -> List<Row> {
  if old_price == new_price { return [] }
  [Row { letter: letter.id, tray: tray.id, new_tray, cause, old_price, new_price }]
}
