// What it means for a Map to say where each item of a list is. Only claims use this.

// Just the items' keys are there, each with its item's place in the list.
internal spec fn are_positions<K: Key, T: Exact>(
  positions: Map<K, Int>,
  items: [T],
  key_of: fn(T) -> K,
) -> Bool {
  (every at, item in items { positions.get(key_of(item)) == at })
    and every key, at in positions { 0 <= at < items.size and key_of(items[at]) == key }
}
