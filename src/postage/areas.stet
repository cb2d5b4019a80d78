// The postal code hierarchy: which areas there are, and which addresses each of them serves.
part proofs/areas

import json { Json }

// A name, an id or a postal code. Spaces around one would make two of them look alike.
pub type Name = Text
  where not it.is_empty() and it.trim() == it, "can't be blank, or begin or end with a space"

pub data Area is Json {
  name: Name,
  level: Name,             // The sort level, which sets the minimum and the prices of its trays.
  parent: Name? = none,    // The next broader area.
  codes: List<Name> = [],  // Each is a postal code, which may end in a ? for each free character.
}

pub type AreaProblem =
  | repeated_area(area: Text)
  | unknown_parent(area: Text, parent: Text)
  | inside_itself(area: Text)
  | malformed_code(area: Text, code: Text)
  | repeated_code(area: Text, code: Text)

pub AreaProblem is Shown {
  fn text(self) -> LogLine {
    match self {
      :repeated_area(area) => "area {area} is listed twice"
      :unknown_parent(area, parent) => "area {area} has the unknown parent {parent}"
      :inside_itself(area) => "the parents of area {area} go round in a circle"
      :malformed_code(area, code) =>
        "area {area} lists the code {code}, but a code is ASCII, and has ? only at its end"
      :repeated_code(area, code) => "area {area} lists the code {code}, which is already listed"
    }
  }
}

// A ? in a listed code stands for any one of `characters`. An address can't have a ? itself.
pub spec fn matches(pattern: [u8], characters: AsciiSet, code: [u8]) -> Bool {
  pattern.size == code.size and every at, c in code {
    c < 128 and c != '?' and (pattern[at] == c or (pattern[at] == '?' and characters.has(c)))
  }
}

pub spec fn free_characters(pattern: [u8]) -> Int { pattern.count(c => c == '?') }

pub spec fn is_listed(areas: [Area], characters: AsciiSet, code: Str) -> Bool {
  any area in areas {
    any pattern in area.codes { matches(pattern, characters, code) }
  }
}

// The area matches the code with fewer ?s than any other area does.
pub spec fn is_best_match(areas: [Area], characters: AsciiSet, name: Str, code: Str) -> Bool {
  any area in areas {
    area.name == name and any pattern in area.codes {
      matches(pattern, characters, code)
        and others_need_more(areas, characters, name, code, free_characters(pattern))
    }
  }
}

pub spec fn others_need_more(
  areas: [Area],
  characters: AsciiSet,
  name: Str,
  code: Str,
  free: Int,
) -> Bool {
  every other in areas {
    every pattern in other.codes {
      if other.name != name and matches(pattern, characters, code) {
        free_characters(pattern) > free
      }
    }
  }
}

// Following the parents from this area comes to one that has none, within `limit` areas.
pub spec fn reaches_top(areas: [Area], name: Str, limit: Int) -> Bool {
  decreases limit

  area = areas.first_where(listed => listed.name == name) else return false
  limit > 0 and if area.parent is some(parent) { reaches_top(areas, parent, limit - 1) }
}

pub spec fn is_pattern(code: [u8]) -> Bool {
  every at, c in code { c < 128 and (c == '?' or not code[..at].has('?')) }
}

pub spec fn have_valid_codes(areas: [Area]) -> Bool {
  every at, area in areas {
    area.codes.all_distinct(code => code) and every code in area.codes {
      is_pattern(code) and every earlier in areas[..at] { not earlier.codes.has(code) }
    }
  }
}

pub spec fn form_a_hierarchy(areas: [Area]) -> Bool {
  areas.all_distinct(area => area.name)
    and have_valid_codes(areas)
    and every area in areas { reaches_top(areas, area.name, areas.size) }
}

pub type Hierarchy {
  pub readonly listed: ProofOnly<List<Area>>,  // The areas as staff supplied them.
  pub readonly code_characters: AsciiSet,      // What a ? stands for.
  areas: Map<Text, Area>,
  area_by_code: CodeIndex,
  pub readonly narrowest_first: List<Text>,
}
  claim is_by_name(@areas, @listed)
  claim is_index_of(@area_by_code, @listed)
  claim is_narrowest_first(@narrowest_first, @areas)

// For each length of code, the area that lists each fixed beginning.
type CodeIndex = Map<Int, Map<Text, Text>>

pub fn Hierarchy.new(list: [Area], code_characters: AsciiSet) -> Hierarchy {
  claim if form_a_hierarchy(list) { succeeds }
  claim if succeeds {
    result.listed == list and result.code_characters == code_characters
  }

  areas = by_name(list)
  prove every area in list {
    reaches_top(list, area.name, list.size) == ends_within(areas, area.name, list.size)
  } by {
    same_parents(areas, list, area.name, list.size)
  }

  narrowest_first = order_by_depth(areas)
  Hierarchy {
    listed: proof_only(list),
    code_characters,
    areas,
    area_by_code: index_codes(list),
    narrowest_first,
  }
}

fn by_name(list: [Area]) -> Map<Text, Area> {
  claim succeeds == list.all_distinct(area => area.name)
  claim if succeeds { is_by_name(result, list) and result.size == list.size }

  var areas = Map<Text, Area>()
  for done, area in list {
    invariant is_by_name(areas, list[..done]) and areas.size == done

    if areas.has(area.name) { fail AreaProblem.repeated_area(area.name) }
    areas[area.name] = area
  }

  areas
}

fn order_by_depth(areas: Map<Text, Area>) -> List<Text> {
  claim if every name, _ in areas { ends_within(areas, name, areas.size) } { succeeds }
  claim if succeeds { is_narrowest_first(result, areas) }

  var depths = areas.keys().map(name => (name, depth(areas, name)))

  depths.sort_by(entry => -entry.1)
  proof deepest_first(depths, areas)
  depths.map(entry => entry.0)
}

// Counts the areas that are broader than this one.
fn depth(areas: Map<Text, Area>, start: Str) -> Int {
  proved require areas.has(start)
  claim never panics
  claim if ends_within(areas, start, areas.size) { succeeds }
  claim if succeeds { has_depth(areas, start, result) }

  var name = start
  for steps in 0..areas.size {
    invariant areas.has(name)
    invariant if ends_within(areas, start, areas.size) {
      ends_within(areas, name, areas.size - steps)
    }

    invariant every rest in 0..areas.size - steps {
      if has_depth(areas, name, rest) { has_depth(areas, start, steps + rest) }
    }

    parent = areas[name].parent else return steps
    if not areas.has(parent) { fail AreaProblem.unknown_parent(name, parent) }

    name = parent
  }

  fail AreaProblem.inside_itself(start)
}

fn index_codes(list: [Area]) -> CodeIndex {
  claim if have_valid_codes(list) { succeeds }
  claim if succeeds { is_index_of(result, list) }

  var index: CodeIndex = Map()
  for done, area in list {
    invariant has_only_listed(index, list) and has_only_codes(index, list[..done], [])

    for at, code in area.codes {
      invariant every earlier in list[..done] { has_codes(index, earlier.name, earlier.codes) }
      invariant has_codes(index, area.name, area.codes[..at])
      invariant has_only_codes(index, list[..done], area.codes[..at])

      proof has_its_own_entry(code)
      add_code(edit index, area.name, code)
    }
  }

  index
}

fn add_code(edit index: CodeIndex, area: Str, code: Str) {
  claim succeeds == (is_well_formed(code) and entry(old index, code.size, fixed_part(code)) is none)

  claim if succeeds {
    every size: Int {
      every start: Text {
        entry(index, size, start)
          == if size == code.size and start == fixed_part(code) {
            some(area)
          } else {
            entry(old index, size, start)
          }
      }
    }
  }

  fixed = fixed_part(code)
  if not code.is_ascii() or code.bytes[fixed.size..].any(c => c != '?') {
    fail AreaProblem.malformed_code(area, code)
  }

  edit same_length = index.get_or_insert(code.size, Map())
  if same_length.has(fixed) { fail AreaProblem.repeated_code(area, code) }
  same_length[fixed] = area
}

fn fixed_part(pattern: Str) -> Str { pattern.cut('?').0 }

pub fn Hierarchy.get(self, name: Str) -> read Area? {
  claim if result is some(area) { area.name == name and @listed.has(area) }
  claim every area in @listed {
    if area.name == name { result == area }
  }

  @areas.get(name)
}

// Returns the area that lists this code, or else the matching code with the fewest ?s. The length
// has to match, so that a code which has lost a leading zero isn't sent to the wrong area.
pub fn Hierarchy.narrowest_for(self, code: Str) -> Str? {
  claim (result is not none) == is_listed(@listed, @code_characters, code)
  claim if result is some(name) {
    is_best_match(@listed, @code_characters, name, code) and @get(name) is not none
  }

  claim never panics
  claim terminates

  if not code.is_ascii() or code.has('?') { return none }
  proof matches_are_indexed(@area_by_code, @listed, @code_characters, code)
  same_length = try @area_by_code.get(code.size)
  for fixed in reverse 0..code.size + 1 {
    // No code with fewer ?s matches.
    invariant every longer in fixed..code.size + 1 {
      entry(@area_by_code, code.size, code.first_bytes(longer)) is none
    }

    if same_length.get(code.first_bytes(fixed)) is some(area) {
      // If these ?s can't stand for the rest, a code with more of them can't either.
      if not code.bytes[fixed..].all(c => @code_characters.has(c)) { return none }
      proof longest_is_best(@area_by_code, @listed, @code_characters, code, fixed, area)
      return area
    }
  }

  none
}

// `inner` is `outer`, or its parent is within `outer`.
pub spec fn Hierarchy.is_within(self, inner: Str, outer: Str) -> Bool {
  decreases @narrowest_first.size - rank(@narrowest_first, inner)

  inner == outer or (@get(inner)?.parent is some(parent) and @is_within(parent, outer))
}

// An area serves its own codes, and those of all the areas inside it.
pub fn Hierarchy.serves(self, area: Str, code: Str) -> Bool {
  claim result == (@narrowest_for(code) is some(own) and @is_within(own, area))
  claim never panics
  claim terminates

  var name = @narrowest_for(code) else return false
  spec start = name
  while name != area {
    invariant @areas.has(name) and @is_within(name, area) == @is_within(start, area)
    decreases @narrowest_first.size - rank(@narrowest_first, name)

    name = @areas[name].parent else return false
  }

  true
}
