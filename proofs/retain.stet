// Why `retain` keeps the order of the keys.

part of multimap

// A list can be filtered before it's mapped or afterward, if the two tests agree.
proof fn filter_before_map<T: Exact, U: Exact>(
  items: [T],
  f: fn(T) -> U,
  keeps_before: fn(T) -> Bool,
  keeps_after: fn(U) -> Bool,
) {
  require every item in items { keeps_before(item) == keeps_after(f(item)) }
  claim identical(items.filter(keeps_before).map(f), items.map(f).filter(keeps_after))

  if items.size > 0 {
    filter_before_map(items[..items.size - 1], f, keeps_before, keeps_after)
  }
}
