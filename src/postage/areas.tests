fn area(name: Name, parent: Name?, codes: List<Name> = []) -> Area {
  Area { name, level: "any", parent, codes }
}

const digits = ascii_set("0123456789")

fn hierarchy(list: [Area]) -> Hierarchy { Hierarchy(list, digits) }

fn capital(code_characters: AsciiSet = digits) -> Hierarchy {
  list = [
    area("mixed", none),
    area("20001", "200", ["20001"]),
    area("200", "mixed", ["200??"]),
    area("virginia", "mixed", ["22???", "20041"]),
    area("london", none, ["N1 ???", "N10 ???"]),
  ]

  Hierarchy(list, code_characters)
}

test "a code belongs to the area that lists it most exactly" {
  expect capital().narrowest_for("20001") == "20001"
  expect capital().narrowest_for("20002") == "200"
  expect capital().narrowest_for("20041") == "virginia"
  expect capital().narrowest_for("N10 312") == "london"
}

test "a code that isn't listed, or has the wrong length, has no area" {
  expect capital().narrowest_for(each("99999", "2000", "200011", "", "200é", "2000?")) is none
}

test "a ? stands for nothing but a digit" {
  expect capital().narrowest_for(each("200O1", "2000/", "2000:", "22 01", "N10 3AB")) is none
}

test "a ? stands for just the characters that are given, and the rest of a code for itself" {
  lettered = capital(ascii_set("3AB "))
  expect lettered.narrowest_for(each("N10 3AB", "N1 3 A")) == "london"
  expect lettered.narrowest_for("20001") == "20001"
  expect lettered.narrowest_for(each("N10 3ab", "N10 4AB", "20002")) is none
}

test "an area serves its own codes and those of the areas inside it" {
  expect capital().serves(each("20001", "200", "mixed"), "20001")
  expect not capital().serves(each("virginia", "london", "nowhere"), "20001")
  expect not capital().serves("20001", "20002")
  expect not capital().serves("200", "20041")
  expect not capital().serves("mixed", "99999")
}

test "each area comes before its parent" {
  expect capital().narrowest_first == ["20001", "200", "virginia", "mixed", "london"]
}

test "areas that don't form a hierarchy are refused" {
  expect hierarchy([area("a", none), area("a", none)]) fails :repeated_area("a")
  expect hierarchy([area("a", "b"), area("b", "c")]) fails :unknown_parent("b", "c")
  expect hierarchy([area("a", "a")]) fails :inside_itself("a")
  expect hierarchy([area("a", "b"), area("b", "c"), area("c", "b")]) fails :inside_itself("a")
}

test "codes that are malformed, or that two areas list, are refused" {
  expect hierarchy([area("a", none, ["2?1"])]) fails :malformed_code("a", "2?1")
  expect hierarchy([area("a", none, ["é?"])]) fails :malformed_code("a", "é?")
  expect hierarchy([area("a", none, ["2?"]), area("b", "a", ["2?"])]) fails :repeated_code(
    "b",
    "2?",
  )
}
