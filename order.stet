// The order of keys and of a set's values, as the claims describe it.

part of multimap

// The items with this one last, unless it's there already.
pub spec fn with_arrival<T: Equal + Exact>(items: [T], item: T) -> [T] {
  if items.has(item) { items } else { items + [item] }
}

// The items without this one, whose place the last one takes.
pub spec fn with_gap_filled<T: Equal + Exact>(items: [T], item: T) -> [T] {
  at = items.find(item) else return items
  items.with_item_at(at, items[items.size - 1])[..items.size - 1]
}

// The keys after an edit of one key's values.
pub spec fn keys_after<K: Equal + Exact>(keys: [K], key: K, has_values: Bool) -> [K] {
  if has_values { with_arrival(keys, key) } else { with_gap_filled(keys, key) }
}
