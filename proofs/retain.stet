// Why `retain` keeps the order of the keys.

part of multimap

// Dropping the entries that have no values leaves the other keys in their order.
proof fn dropping_keeps_key_order<K: Key + Copy + Owned, Values>(
  before: Map<K, Values>,
  after: Map<K, Values>,
  has_values: fn(Values) -> Bool,
  is_left: fn(K) -> Bool,
) {
  spec entries = before.entry_list()

  require identical(after.entry_list(), entries.filter(entry => has_values(entry.value)))
  require every entry in entries { is_left(entry.key) == has_values(entry.value) }

  claim identical(after.keys(), before.keys().filter(is_left))

  filter_before_map(entries, entry => entry.key, entry => has_values(entry.value), is_left)
}

// A list can be filtered before it's mapped or afterward, if the two tests agree.
proof fn filter_before_map<T: Exact, U: Exact>(
  items: [T],
  f: fn(T) -> U,
  keeps_before: fn(T) -> Bool,
  keeps_after: fn(U) -> Bool,
) {
  require every item in items { keeps_before(item) == keeps_after(f(item)) }
  claim identical(items.filter(keeps_before).map(f), items.map(f).filter(keeps_after))

  if items.size > 0 {
    filter_before_map(items[..items.size - 1], f, keeps_before, keeps_after)
  }
}
