// Reads the printed report as staff would, with nothing else to go on.
import ./postage/amendment { amend }
import ./postage/areas { Name }
import ./postage/floor { Floor }
import ./postage/generated { random_case }
import ./postage/tariff { Tariff }

// A name in quotes is never taken for one of the sentence's own words.
data Word { text: Text = "", is_quoted: Bool = false }

fn words_of(printed: Str) -> List<Word> {
  var words: List<Word> = [Word {}], in_quotes = false
  for c in (printed.strip_suffix(".") else panic("a sentence ends with a period")).chars {
    edit word = words[words.size - 1]
    if c == '"' {
      if word.is_quoted and not in_quotes { word.text.push('"') }
      word.is_quoted = true
      in_quotes = not in_quotes
    } else if in_quotes or c is not ' ' | ',' {
      word.text.push_char(c)
    } else if c == ' ' {
      words.push(Word {})
    }
  }

  words
}

// Returns the words that fill the form's blanks, and any that follow it.
fn blanks(words: [Word], form: Str) -> List<Text>? {
  expected = form.words().list()
  if words.size < expected.size { return none }
  var filled = List<Text>()
  for at, word in words {
    if at >= expected.size or expected[at] == "_" {
      filled.push(word.text)
    } else if word.is_quoted or word.text != expected[at] {
      return none
    }
  }

  filled
}

fn number(text: Str) -> Int { text.to_int() else panic("it isn't a number") }

fn read_sentence(printed: Str) -> Instruction {
  words = words_of(printed)
  if blanks(words, "In tray _ withdraw _") is some([tray, id]) { return :withdraw(tray, id) }
  if blanks(words, "In tray _ readdress _ to _") is some([tray, id, code]) {
    return :readdress(tray, id, code)
  }

  if blanks(words, "In tray _ add _ _ to _") is some([tray, count, "page" | "pages", id]) {
    return :add_pages(tray, id, number(count))
  }

  if blanks(words, "Start tray _ labeled _") is some([tray, area]) {
    return :start_tray(tray, area)
  }

  if blanks(words, "From tray _ to tray _ move the remaining _ _") is some([from, to, count, _]) {
    return :move_rest(from, to, number(count))
  }

  if blanks(words, "From tray _ to tray _ move _") is some(names) {
    return :move(names[0], names[1], names[2..].map(id => Name(id)))
  }

  if blanks(words, "Relabel tray _ from _ to _") is some([tray, was, now]) {
    return :relabel(tray, was, now)
  }

  if blanks(words, "Remove the empty tray _") is some([tray]) { return :retire(tray) }
  panic("staff wouldn't understand it")
}

test "following the printed sentences gives the trays that the statement is for" (seed: u64) {
  case = random_case(seed)
  amendment = amend(Tariff(case.terms), case.trays, case.changes)
  printed = report(amendment)
  var floor = Floor(case.trays, case.terms.page_weight)
  for at, line in printed.lines()[1..] {
    step = read_sentence(line.strip_prefix("{at + 1}. ") else break)
    floor.follow(step)

    // Staff are warned whenever a tray may be too full for a while.
    if step is :move(_, to, _) | :move_rest(_, to, _)
        and not printed.contains("If a tray is full") {
      expect floor.trays[to].letters.size <= case.terms.tray.letters
      expect floor.trays[to].letters.sum(letter => letter.weight.units)
        <= case.terms.tray.weight.units
    }
  }

  expect floor.holds(amendment.trays)
}

const awkward_names: List<Name> = [
  "L1",
  "L1, L2",
  "L1,",
  "1.",
  "A to tray B",
  "the remaining 2 letters",
  "N10 3AB",
  `"A"`,
  `A", "B`,
  "é",
]

test "a sentence has one meaning, whatever the names in it" {
  a = awkward_names[each(0..awkward_names.size)]
  b = awkward_names[each(0..awkward_names.size)]
  steps: List<Instruction> = [
    :withdraw(a, b),
    :readdress(a, b, a),
    :add_pages(a, b, 1000),
    :start_tray(a, b),
    :move(a, b, [a]),
    :move(a, b, [b, a]),
    :move_rest(a, b, 1000),
    :relabel(a, b, a),
    :retire(a),
  ]

  for step in steps { expect read_sentence(sentence(step)) == step }
}

test "an id can't put control characters in the report" {
  expect instruction_list([:withdraw("T\u{1b}3", "L09")])
    == "1. In tray T\u{fffd}3, withdraw L09.\n"
}
