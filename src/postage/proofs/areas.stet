// What a Hierarchy's indexes hold, and why searching them finds what staff listed.
part of areas

spec fn is_by_name(areas: Map<Text, Area>, list: [Area]) -> Bool {
  (every area in list { areas.get(area.name) == area })
    and every name, area in areas { area.name == name and list.has(area) }
}

internal spec fn rank(order: [Text], name: Str) -> Int {
  order.find_where(other => other == name) else order.size
}

// Each area is there once, and comes before its parent. So no area is inside itself.
spec fn is_narrowest_first(order: [Text], areas: Map<Text, Area>) -> Bool {
  (every at, name in order { areas.has(name) and rank(order, name) == at })
    and every name, area in areas {
      rank(order, name) < order.size
        and if area.parent is some(parent) { rank(order, name) < rank(order, parent) < order.size }
    }
}

// This is `reaches_top`, for the areas by name.
spec fn ends_within(areas: Map<Text, Area>, name: Str, limit: Int) -> Bool {
  decreases limit

  area = areas.get(name) else return false
  limit > 0 and if area.parent is some(parent) { ends_within(areas, parent, limit - 1) }
}

proof fn same_parents(areas: Map<Text, Area>, list: [Area], name: Str, limit: Int) {
  require is_by_name(areas, list)
  decreases limit
  claim reaches_top(list, name, limit) == ends_within(areas, name, limit)

  if limit > 0 and areas.get(name)?.parent is some(parent) {
    same_parents(areas, list, parent, limit - 1)
  }
}

spec fn has_depth(areas: Map<Text, Area>, name: Str, steps: Int) -> Bool {
  decreases steps

  area = areas.get(name) else return false
  parent = area.parent else return steps == 0
  steps > 0 and has_depth(areas, parent, steps - 1)
}

proof fn has_one_depth(areas: Map<Text, Area>, name: Str, a: Int, b: Int) {
  decreases a
  claim if has_depth(areas, name, a) and has_depth(areas, name, b) { a == b }

  if a > 0 and areas.get(name)?.parent is some(parent) {
    has_one_depth(areas, parent, a - 1, b - 1)
  }
}

proof fn deepest_first(depths: [(Text, Int)], areas: Map<Text, Area>) {
  require depths.all_distinct(item => item.0)
  require every item in depths { has_depth(areas, item.0, item.1) }
  require every name, _ in areas {
    any item in depths { item.0 == name }
  }

  require every later in 0..depths.size {
    every earlier in 0..later { depths[earlier].1 >= depths[later].1 }
  }

  claim is_narrowest_first(depths.map(item => item.0), areas)

  order = depths.map(item => item.0)
  prove every name, area in areas {
    if area.parent is some(parent) { rank(order, name) < rank(order, parent) < order.size }
  } by {
    if area.parent is some(parent) {
      has_one_depth(areas, parent, depths[rank(order, name)].1 - 1, depths[rank(order, parent)].1)
    }
  }
}

internal proof fn is_ordered(hierarchy: Hierarchy) {
  order = hierarchy.narrowest_first
  claim every at, name in order { rank(order, name) == at }
  claim every area in hierarchy.listed {
    rank(order, area.name) < order.size
      and if area.parent is some(parent) {
        rank(order, area.name) < rank(order, parent) and hierarchy.get(parent) is not none
      }
  }
}

proof fn is_within_parent(hierarchy: Hierarchy, inner: Str, area: Str, parent: Str) {
  require hierarchy.get(area)?.parent == parent, hierarchy.is_within(inner, area)
  decreases hierarchy.narrowest_first.size - rank(hierarchy.narrowest_first, inner)
  claim hierarchy.is_within(inner, parent)

  if inner != area and hierarchy.get(inner)?.parent is some(next) {
    is_within_parent(hierarchy, next, area, parent)
  }
}

internal proof fn parent_serves(hierarchy: Hierarchy, area: Str, parent: Str, code: Str) {
  require hierarchy.get(area)?.parent == parent, hierarchy.serves(area, code)
  claim hierarchy.serves(parent, code)

  if hierarchy.narrowest_for(code) is some(own) { is_within_parent(hierarchy, own, area, parent) }
}

spec fn entry(index: CodeIndex, size: Int, start: Str) -> Text? { (try index.get(size)).get(start) }

spec fn is_well_formed(pattern: Str) -> Bool {
  every at, c in pattern.bytes { c < 128 and (c == '?') == (at >= fixed_part(pattern).size) }
}

spec fn has_codes(index: CodeIndex, name: Str, codes: [Name]) -> Bool {
  every code in codes {
    is_well_formed(code) and entry(index, code.size, fixed_part(code)) == name
  }
}

spec fn lists(list: [Area], name: Str, size: Int, start: Str) -> Bool {
  any area in list {
    area.name == name and any code in area.codes { code.size == size and fixed_part(code) == start }
  }
}

spec fn has_only_listed(index: CodeIndex, list: [Area]) -> Bool {
  every size: Int {
    every start: Text {
      if entry(index, size, start) is some(name) { lists(list, name, size, start) }
    }
  }
}

spec fn is_index_of(index: CodeIndex, list: [Area]) -> Bool {
  has_only_listed(index, list) and every area in list { has_codes(index, area.name, area.codes) }
}

spec fn has_only_codes(index: CodeIndex, list: [Area], more: [Name]) -> Bool {
  every code: Name {
    if is_well_formed(code) and entry(index, code.size, fixed_part(code)) is not none {
      more.has(code) or any area in list { area.codes.has(code) }
    }
  }
}

proof fn has_its_own_entry(code: Name) {
  claim if is_pattern(code) { is_well_formed(code) }
  claim every other: Name {
    if is_well_formed(code)
        and is_well_formed(other)
        and other.size == code.size
        and fixed_part(other) == fixed_part(code) {
      other == code
    }
  }
}

spec fn is_address(code: [u8]) -> Bool {
  every c in code { c < 128 and c != '?' }
}

// A ? can stand for each character from this one on.
spec fn is_free_from(code: [u8], start: Int, characters: AsciiSet) -> Bool {
  every at, c in code { at < start or characters.has(c) }
}

proof fn matches_by_start(pattern: Str, characters: AsciiSet, code: Str) {
  require is_well_formed(pattern), is_address(code)
  claim free_characters(pattern) == pattern.size - fixed_part(pattern).size
  claim matches(pattern, characters, code)
    == (pattern.size == code.size
      and code.first_bytes(fixed_part(pattern).size) == fixed_part(pattern)
      and is_free_from(code, fixed_part(pattern).size, characters))
}

proof fn matches_are_indexed(index: CodeIndex, list: [Area], characters: AsciiSet, code: Str) {
  require is_index_of(index, list), is_address(code)
  claim every area in list {
    every pattern in area.codes {
      if matches(pattern, characters, code) {
        entry(index, code.size, code.first_bytes(code.size - free_characters(pattern))) == area.name
          and is_free_from(code, code.size - free_characters(pattern), characters)
      }
    }
  } by {
    matches_by_start(pattern, characters, code)
  }
}

proof fn longest_is_best(
  index: CodeIndex,
  list: [Area],
  characters: AsciiSet,
  code: Str,
  fixed: Int,
  name: Str,
) {
  require is_index_of(index, list), is_address(code), 0 <= fixed <= code.size
  require entry(index, code.size, code.first_bytes(fixed)) == name
  require is_free_from(code, fixed, characters)
  require every longer in fixed + 1..code.size + 1 {
    entry(index, code.size, code.first_bytes(longer)) is none
  }

  claim is_best_match(list, characters, name, code)

  prove others_need_more(list, characters, name, code, code.size - fixed) by {
    matches_are_indexed(index, list, characters, code)
  }

  start = code.first_bytes(fixed)
  if list.first_where(
    area => area.name == name
      and area.codes.any(pattern => pattern.size == code.size and fixed_part(pattern) == start)
  ) is some(owner) {
    if owner.codes.first_where(
      pattern => pattern.size == code.size and fixed_part(pattern) == start
    ) is some(best) {
      matches_by_start(best, characters, code)
    }
  }
}
