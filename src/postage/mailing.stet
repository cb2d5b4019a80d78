// A sorted mailing, and the postal rules that its trays have to meet.
part proofs/mailing

import ./areas { Name }
import ./tariff { Tariff, Weight }

pub data Letter { id: Name, postal_code: Name, weight: Weight }

// `area` is the tray's label, which decides its level and so its prices.
pub data Tray { id: Name, area: Name, letters: List<Letter> }

pub type MailingProblem =
  | repeated_tray(tray: Text)
  | repeated_letter(letter: Text)
  | unknown_area(tray: Text, area: Text)
  | below_minimum(tray: Text, letters: Int, minimum: Int)
  | too_many_letters(tray: Text, letters: Int, capacity: Int)
  | overweight(tray: Text)
  | not_served(tray: Text, letter: Text, postal_code: Text)
  | letter_too_heavy(letter: Text)

pub MailingProblem is Shown {
  fn text(self) -> LogLine {
    match self {
      :repeated_tray(tray) => "tray {tray} is listed twice"
      :repeated_letter(letter) => "letter {letter} is listed twice"
      :unknown_area(tray, area) => "tray {tray} is labeled with the unknown area {area}"
      :below_minimum(tray, letters, minimum) =>
        "tray {tray} needs {minimum} letters for its rate, but has {letters}"
      :too_many_letters(tray, letters, capacity) =>
        "tray {tray} has {letters} letters, but can hold only {capacity}"
      :overweight(tray) => "tray {tray} has more weight than it can hold"
      :not_served(tray, letter, postal_code) =>
        "tray {tray} doesn't serve letter {letter}, which is addressed to {postal_code}"
      :letter_too_heavy(letter) => "letter {letter} is too heavy to mail"
    }
  }
}

pub spec fn meets_minimum(tariff: Tariff, tray: Tray) -> Bool {
  tariff.level_of(tray.area) is some(level) and tray.letters.size >= level.minimum
}

pub spec fn is_within_capacity(tariff: Tariff, tray: Tray) -> Bool {
  tray.letters.size <= tariff.capacity.letters
    and tray.letters.sum(letter => letter.weight.units) <= tariff.capacity.weight.units
}

pub spec fn can_deliver(tariff: Tariff, tray: Tray) -> Bool {
  every letter in tray.letters {
    tariff.hierarchy.serves(tray.area, letter.postal_code) and tariff.allows(letter.weight)
  }
}

pub spec fn is_sound(tariff: Tariff, tray: Tray) -> Bool {
  meets_minimum(tariff, tray) and is_within_capacity(tariff, tray) and can_deliver(tariff, tray)
}

// The trays could be handed to the postal service as they are.
pub spec fn is_mailable(tariff: Tariff, trays: [Tray]) -> Bool {
  trays.all_distinct(tray => tray.id)
    and trays.flat_map(tray => tray.letters).all_distinct(letter => letter.id)
    and every tray in trays { is_sound(tariff, tray) }
}

pub spec fn holds(tray: Tray, id: Str) -> Bool {
  any letter in tray.letters { letter.id == id }
}

pub spec fn is_under_label(trays: [Tray], area: Str, letter: Letter) -> Bool {
  any tray in trays { tray.area == area and tray.letters.has(letter) }
}

pub spec fn letter_count(trays: [Tray]) -> Int { trays.sum(tray => tray.letters.size) }

pub fn letters_in(trays: [Tray]) -> List<Letter> { trays.flat_map(tray => tray.letters) }

internal spec fn are_listed_once(trays: [Tray]) -> Bool {
  every i, tray in trays {
    every a, letter in tray.letters {
      every j, other_tray in trays {
        every b, other in other_tray.letters {
          if letter.id == other.id { i == j and a == b }
        }
      }
    }
  }
}

// The position of a tray in its list, and of a letter in that tray.
internal data Place { tray: Int, letter: Int }

internal spec fn are_places(places: Map<Str, Place>, trays: [Tray]) -> Bool {
  every i, tray in trays {
    every at, letter in tray.letters {
      places.get(letter.id) is some(place) and place.tray == i and place.letter == at
    }
  }
}

internal spec fn has_only_places(places: Map<Str, Place>, trays: [Tray]) -> Bool {
  every id, place in places {
    0 <= place.tray < trays.size
      and 0 <= place.letter < trays[place.tray].letters.size
      and trays[place.tray].letters[place.letter].id == id
  }
}

internal fn places_in(trays: [Tray]) -> Map<Str, Place> {
  claim if are_listed_once(trays) { are_places(result, trays) }
  claim has_only_places(result, trays)
  claim never panics

  var places = Map<Str, Place>()
  for done, tray in trays {
    invariant if are_listed_once(trays) { are_places(places, trays[..done]) }

    for at, letter in tray.letters {
      invariant if are_listed_once(trays) {
        are_places(places, trays[..done]) and every earlier in 0..at {
          places.get(tray.letters[earlier].id) == Place { tray: done, letter: earlier }
        }
      }

      places[letter.id] = Place { tray: done, letter: at }
    }
  }

  places
}

// Fails with the first rule that the trays break.
pub fn check_trays(tariff: Tariff, trays: [Tray]) {
  claim succeeds == is_mailable(tariff, trays)
  claim if succeeds { letter_count(trays) <= Int.max_value() } by { counts_every_letter(trays) }

  if first_repeat(trays.map(tray => tray.id)) is some(id) { fail MailingProblem.repeated_tray(id) }
  if first_repeat(letters_in(trays).map(letter => letter.id)) is some(id) {
    fail MailingProblem.repeated_letter(id)
  }

  for tray in trays { check_tray(tariff, tray) }
}

fn first_repeat(ids: [Name]) -> Text? {
  claim (result is none) == ids.all_distinct(id => id)

  var seen = Set<Text>()
  for at, id in ids {
    invariant every known in seen { ids[..at].has(known) }

    if seen.has(id) { return id }
    seen.add(id)
  }

  none
}

fn check_tray(tariff: Tariff, tray: Tray) {
  claim succeeds == is_sound(tariff, tray)

  count = tray.letters.size
  level = tariff.level_of(tray.area) else fail MailingProblem.unknown_area(tray.id, tray.area)
  if count < level.minimum {
    fail MailingProblem.below_minimum(tray.id, count, level.minimum)
  }

  if count > tariff.capacity.letters {
    fail MailingProblem.too_many_letters(tray.id, count, tariff.capacity.letters)
  }

  // Counting down, unlike adding up, can't overflow.
  var room = tariff.capacity.weight.units
  for letter in tray.letters {
    if not tariff.hierarchy.serves(tray.area, letter.postal_code) {
      fail MailingProblem.not_served(tray.id, letter.id, letter.postal_code)
    }

    if not tariff.allows(letter.weight) { fail MailingProblem.letter_too_heavy(letter.id) }
    if letter.weight.units > room { fail MailingProblem.overweight(tray.id) }
    room -= letter.weight.units
  }
}
