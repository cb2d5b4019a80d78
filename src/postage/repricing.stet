// Follows each letter from the price that was paid for it to its amended price.
import ./areas { Name }
import ./mailing { Letter, Place, Tray }
import ./statement { price_of }
import ./tariff { Money, Price, Tariff }

pub type Cause = withdrawn | pages | address | repacking

// One step in a letter's price.
pub data Row {
  letter: Name,
  tray: Name,       // The tray that it was paid in.
  new_tray: Name?,  // Where it ends up, or none if it's withdrawn.
  cause: Cause,
  old_price: Price,
  new_price: Price,
}

pub fn Row.amount(self) -> Money {
  claim result.units == @new_price.units - @old_price.units

  @new_price - @old_price
}

// Returns the rows for a paid tray's letters. One with no place in `repacked` was withdrawn.
internal fn rows_of_tray(
  tariff: Tariff,
  tray: Tray,
  repacked: [Tray],
  places: Map<Str, Place>,
) -> List<Row> {
  var rows = List<Row>()
  for letter in tray.letters {
    if places.get(letter.id) is some(place) {
      new_tray = repacked[place.tray]
      rows.append(rows_if_mailed(tariff, tray, letter, new_tray, new_tray.letters[place.letter]))
    } else {
      rows.append(rows_if_withdrawn(tariff, tray, letter))
    }
  }

  rows
}

fn rows_if_withdrawn(tariff: Tariff, tray: Tray, letter: Letter) -> List<Row> {
  paid = price_of(tariff, tray.area, letter.weight)
  step(letter, tray, none, :withdrawn, paid, 0)
}

// `changed` is the letter with its last address and its extra pages.
fn rows_if_mailed(
  tariff: Tariff,
  tray: Tray,
  letter: Letter,
  new_tray: Tray,
  changed: Letter,
) -> List<Row> {
  paid = price_of(tariff, tray.area, letter.weight)
  reweighed = price_of(tariff, tray.area, changed.weight)
  amended = price_of(tariff, new_tray.area, changed.weight)
  cause: Cause = if tariff.hierarchy.serves(tray.area, changed.postal_code) {
    :repacking
  } else {
    :address
  }

  step(letter, tray, new_tray.id, :pages, paid, reweighed)
    + step(letter, tray, new_tray.id, cause, reweighed, amended)
}

// A step that leaves the price as it was has no row.
fn step(
  letter: Letter,
  tray: Tray,
  new_tray: Name?,
  cause: Cause,
  old_price: Price,
  new_price: Price,
) -> List<Row> {
  if old_price == new_price { return [] }
  [Row { letter: letter.id, tray: tray.id, new_tray, cause, old_price, new_price }]
}
