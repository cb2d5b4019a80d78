// The tariffs, and the short ways to write trays and changes, that the tests share.
import json
import ./areas { Area, Name }
import ./changes { Change }
import ./mailing { Letter, Tray }
import ./tariff { Capacity, Count, Level, Tariff, Terms, Weight }

pub data Case { terms: Terms, trays: List<Tray>, changes: List<Change> }

// A tray holds 6 letters or 200 grams, and needs 4 letters for a discount.
//
//   mixed ── 200 ── 20001, 20002
//         └─ 222 ── 22201
pub fn small_terms() -> Terms {
  Terms {
    tray: Capacity { letters: 6, weight: 200 },
    page_weight: 5,
    weight_steps: [30, 60, 100],
    levels: [
      Level { name: "5-digit", minimum: 4, prices: [0.4, 0.6, 0.8] },
      Level { name: "3-digit", minimum: 4, prices: [0.455, 0.655, 0.855] },
      Level { name: "mixed", minimum: 1, prices: [0.7, 0.9, 1.1] },
    ],
    areas: [
      Area { name: "mixed", level: "mixed", codes: ["?????"] },
      Area { name: "200", level: "3-digit", parent: "mixed", codes: ["200??"] },
      Area { name: "222", level: "3-digit", parent: "mixed", codes: ["222??"] },
      Area { name: "20001", level: "5-digit", parent: "200", codes: ["20001"] },
      Area { name: "20002", level: "5-digit", parent: "200", codes: ["20002"] },
      Area { name: "22201", level: "5-digit", parent: "222", codes: ["22201"] },
    ],
  }
}

pub fn small_tariff() -> Tariff { Tariff(small_terms()) }

const example_json: Str = embed "../../example/tariff.json"

// A tray holds 6 letters or 150 grams, and needs 4 letters for a discount.
pub fn example_terms() -> Terms { json.decode_strict<Terms>(example_json) }

// The example's areas and prices, with another minimum for both discounts and another size of tray.
pub fn example_terms_at(minimum: Count, capacity: Capacity) -> Terms {
  var terms = Terms { ..example_terms(), tray: capacity }
  for edit level in terms.levels[..2] { level.minimum = minimum }
  terms
}

// Tray A is this many letters short of its minimum of 150, and tray B has 350 to spare.
pub fn short_beside_full(short: Size) -> Case {
  Case {
    terms: example_terms_at(150, Capacity { letters: 500, weight: 11000 }),
    trays: [tray("A", "20001", 150, "20001"), tray("B", "20001", 500, "20001")],
    changes: withdraw_from("A", short),
  }
}

// Tray A's letters are A1, A2 and so on.
pub fn tray(id: Name, area: Name, count: Size, postal_code: Name, weight: Weight = 20) -> Tray {
  letters = List.filled_by(count, at => Letter { id: "{id}{at + 1}", postal_code, weight })
  Tray { id, area, letters }
}

pub fn withdraw(letter: Name) -> Change { Change { letter, action: :withdraw } }

// Withdraws the first letters of a tray that `tray` made.
pub fn withdraw_from(id: Name, count: Size) -> List<Change> {
  List.filled_by(count, at => withdraw("{id}{at + 1}"))
}

pub fn readdress(letter: Name, postal_code: Name) -> Change {
  Change { letter, action: :readdress(postal_code) }
}

pub fn add_pages(letter: Name, pages: Count) -> Change {
  Change { letter, action: :add_pages(pages) }
}
