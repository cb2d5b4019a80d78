// How the list of all a mailing's letters lines up with its trays.
part of mailing

internal proof fn counts_every_letter(trays: [Tray]) {
  claim letter_count(trays) == trays.flat_map(tray => tray.letters).size

  if trays.size > 0 { counts_every_letter(trays[..trays.size - 1]) }
}

internal spec fn starts_at(part: [Letter], first: Int, letters: [Letter]) -> Bool {
  0 <= first <= letters.size - part.size
    and every at, letter in part { letters[first + at] == letter }
}

internal proof fn lies_at(trays: [Tray], at: Int) {
  require 0 <= at < trays.size
  claim starts_at(
    trays[at].letters,
    letter_count(trays[..at]),
    trays.flat_map(tray => tray.letters),
  )

  counts_every_letter(trays[..at])
}

internal proof fn distinct_ids_are_listed_once(trays: [Tray]) {
  require trays.flat_map(tray => tray.letters).all_distinct(letter => letter.id)
  claim are_listed_once(trays)

  prove every i, tray in trays {
    starts_at(tray.letters, letter_count(trays[..i]), trays.flat_map(other => other.letters))
  } by {
    lies_at(trays, i)
  }
}
