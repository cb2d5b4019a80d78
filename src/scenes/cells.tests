// What a cell of a CSV file, or a text in the tariff, may hold.
import json
import random
import server/scenarios { CommandResult, read_file, run_command, write_file }
import ./helpers {
  changes_csv, example_report, inputs, refusal_of, run_with_changes, tariff_json, trays_csv,
  with_example,
}

const line_break = "a cell has a line break, or opens a quote that isn't closed on its line"

// The first and last of each run of characters that the report would replace.
const unprintable: List<(Int, Int)> = [
  (0, 0x1f),
  (0x7f, 0x9f),
  (0x61c, 0x61c),
  (0x200e, 0x200f),
  (0x2028, 0x202e),
  (0x2066, 0x2069),
  (0x10fe80, 0x10feff),
]

// Puts one of those in an ASCII word. A tab never goes at either end, where it wouldn't count.
fn spoiled(edit rng: random.Rng, word: Str) -> Text {
  (first, last) = unprintable[rng.below(unprintable.size)]
  c = Char.of(u32(first + rng.below(last - first + 1))) else panic("it's a character")
  at = rng.below(word.size + 1)
  if c == '\t' and (at == 0 or at == word.size) { return spoiled(edit rng, word) }
  "{word.first_bytes(at)}{c}{word.last_bytes(word.size - at)}"
}

fn write_reasons(reason: Str, ending: Str) {
  rows = "L01,withdraw,,deceased\nL02,withdraw,,{reason}\nL03,withdraw,,{reason}\n"
  write_file("changes.csv", "letter,change,detail,reason\n{rows}".replace("\n", ending))
}

test "a tray list may have a byte order mark, and its columns in any order" with scenarios {
  rows = trays_csv.lines()[1..].map(row => "{row.split(',').list().reversed().join(",")},x\n")
  with_example(() => {
    expect run_command("{inputs} --save example.csv").exit_code == 0

    write_file("trays.csv", "\u{feff}weight,postal_code,letter,area,tray,note\n{rows.join("")}")
    expect run_command("{inputs} --save repacked.csv") == CommandResult { stdout: example_report }
    expect read_file("repacked.csv") == read_file("example.csv")
  })
}

test "tabs around a cell don't count, nor does a column that isn't read" with scenarios {
  with_example(() => {
    write_file("trays.csv", trays_csv.replace("\n", ",no\u{1}te\n"))
    expect run_with_changes("\tL10\t,withdraw,\t\n").stdout.contains("In tray T3, withdraw L10.")
  })
}

test "an id with a control character is refused, even if no change names it" with scenarios {
  with_example(() => {
    write_file("trays.csv", trays_csv.replace("L13", "L\u{1}X"))
    expect refusal_of("trays.csv")
      == `"letter: can't have a control character, a line break or a direction mark, on line 14"`
  })
}

test "a level's name with a control character is refused" with scenarios {
  with_example(() => {
    write_file("tariff.json", tariff_json.replace("5-digit", `5-\u001bdigit`))
    expect refusal_of("tariff.json")
      == `"5-\x1bdigit" has a control character, a line break or a direction mark`
  })
}

test "no cell may have a character that the report would replace" (seed: u64) with scenarios {
  (file, text) = each(("trays.csv", trays_csv), ("changes.csv", changes_csv))
  with_example(() => {
    var rng = random.new(seed)
    rows = text.lines().map(line => line.split(',').map(cell => Text(cell)))
    row = 1 + rng.below(rows.size - 1)
    for column, cell in rows[row] {
      var altered = copy rows
      altered[row][column] = "\"{spoiled(edit rng, cell)}\""
      write_file(file, altered.map(cells => cells.join(",")).join("\n"))
      expect refusal_of(file).ends_with(", on line {row + 1}\"")
    }
  })
}

test "nor may any text in the tariff, even if it's spelled alike throughout" (seed: u64)
    with scenarios {
  with_example(() => {
    var rng = random.new(seed)
    parts = tariff_json.split('"').list()
    for word in Set.of(List.filled_by(parts.size / 2, at => Text(parts[2 * at + 1]))) {
      altered = json.quote(spoiled(edit rng, word))
      write_file("tariff.json", tariff_json.replace(json.quote(word), altered))
      _ = refusal_of("tariff.json")
    }
  })
}

test "any other character is accepted in a name, and printed as it is" with scenarios {
  c = each('~', '\u{a0}', 'é', '\u{200d}', '\u{202f}', '\u{fffd}', '\u{10fe7f}')
  with_example(() => {
    write_file("tariff.json", tariff_json.replace("mixed", "mi{c}xed"))
    write_file("trays.csv", trays_csv.replace("L", "L{c}").replace("T", "T{c}"))
    output = run_with_changes("L{c}10,readdress,99999\n").stdout
    expect output.contains("labeled mi{c}xed.\n3. From tray T{c}3 to tray new-1, move L{c}10.")
  })
}

test "ditto marks in the changes are refused, and reasons of one line aren't" with scenarios {
  ending = each("\n", "\r\n")
  with_example(() => {
    write_reasons(`"`, ending)
    expect refusal_of("changes.csv") == "line 3: {line_break}"

    for reason in ["deceased", `"moved, ""no"" address"`] {
      write_reasons(reason, ending)
      expect run_command(inputs).stdout.ends_with("Refund           1.59\n")
    }
  })
}

test "ditto marks in the tray list are refused" with scenarios {
  with_example(() => {
    rows = trays_csv.lines()[1..].map(row => {
      if row.contains("L12") or row.contains("L13") { "{row},\"\n" } else { "{row},x\n" }
    })

    write_file("trays.csv", "tray,area,letter,postal_code,weight,note\n{rows.join("")}")
    expect refusal_of("trays.csv") == "line 13: {line_break}"
  })
}

test "a note or a heading of two lines is refused" with scenarios {
  (heading, reason, line) = each(("reason", "\"moved\naway\"", 2), ("\"the\nreason\"", "moved", 1))
  with_example(() => {
    write_file("changes.csv", "letter,change,detail,{heading}\nL01,withdraw,,{reason}\n")
    expect refusal_of("changes.csv") == "line {line}: {line_break}"
  })
}
