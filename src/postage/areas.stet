// The postal code hierarchy: which areas there are, and which addresses each of them serves.
import json { Json }

// A name, an id or a postal code. Spaces around one would make two of them look alike.
pub type Name = Text
  where not it.is_empty() and it.trim() == it, "can't be blank, or begin or end with a space"

pub data Area is Json {
  name: Name,
  level: Name,             // The sort level, which sets the minimum and the prices of its trays.
  parent: Name? = none,    // The next broader area.
  codes: List<Name> = [],  // Each is a postal code, which may end in a ? for each free character.
}

pub type AreaProblem =
  | repeated_area(area: Text)
  | unknown_parent(area: Text, parent: Text)
  | inside_itself(area: Text)
  | malformed_code(area: Text, code: Text)
  | repeated_code(area: Text, code: Text)

pub AreaProblem is Shown {
  fn text(self) -> LogLine {
    match self {
      :repeated_area(area) => "area {area} is listed twice"
      :unknown_parent(area, parent) => "area {area} has the unknown parent {parent}"
      :inside_itself(area) => "the parents of area {area} go round in a circle"
      :malformed_code(area, code) =>
        "area {area} lists the code {code}, but a code is ASCII, and has ? only at its end"
      :repeated_code(area, code) => "area {area} lists the code {code}, which is already listed"
    }
  }
}

// Every parent is one of the areas, and no area is inside itself.
pub type Hierarchy {
  areas: Map<Text, Area>,
  // For each length of code, the area that lists each fixed beginning.
  area_by_code: Map<Int, Map<Text, Text>>,
  pub readonly narrowest_first: List<Text>,  // Each area comes before its parent.
}

pub fn Hierarchy.new(list: [Area]) -> Hierarchy {
  var areas = Map<Text, Area>()
  for area in list {
    if areas.has(area.name) { fail AreaProblem.repeated_area(area.name) }
    areas[area.name] = area
  }

  by_depth = list.map(area => (area.name, depth(areas, area))).sorted_by(entry => -entry.1)
  Hierarchy {
    areas,
    area_by_code: index_codes(list),
    narrowest_first: by_depth.map(entry => Text(entry.0)),
  }
}

// Counts the areas that are broader than this one.
fn depth(areas: Map<Text, Area>, start: Area) -> Int {
  var name: Str = start.name
  for steps in 0..areas.size {
    parent = areas[name].parent else return steps
    if not areas.has(parent) { fail AreaProblem.unknown_parent(name, parent) }
    name = parent
  }

  fail AreaProblem.inside_itself(start.name)
}

fn index_codes(list: [Area]) -> Map<Int, Map<Text, Text>> {
  var index = Map<Int, Map<Text, Text>>()
  for area in list {
    for code in area.codes {
      (fixed, _) = code.cut('?')
      if not code.is_ascii() or fixed.size + code.count("?") != code.size {
        fail AreaProblem.malformed_code(area.name, code)
      }

      edit same_length = index.get_or_insert(code.size, Map())
      if same_length.has(fixed) { fail AreaProblem.repeated_code(area.name, code) }
      same_length[fixed] = area.name
    }
  }

  index
}

pub fn Hierarchy.get(self, name: Str) -> read Area? { @areas.get(name) }

// Returns the area that lists this code, or else the matching code with the fewest ?s. The length
// has to match, so that a code which has lost a leading zero isn't sent to the wrong area.
pub fn Hierarchy.narrowest_for(self, code: Str) -> Str? {
  if not code.is_ascii() or code.has('?') { return none }
  same_length = try @area_by_code.get(code.size)
  for fixed in reverse 0..=code.size {
    if same_length.get(code.first_bytes(fixed)) is some(area) { return area }
  }

  none
}

// An area serves its own codes, and those of all the areas inside it.
pub fn Hierarchy.serves(self, area: Str, code: Str) -> Bool {
  var name = @narrowest_for(code) else return false
  while name != area { name = @areas[name].parent else return false }
  true
}
