// A slow, plain way to compose, which relations.tests and order.tests compare with.

// Returns a pair for each route through the two, in order.
pub fn plain_compose<K: Copy + Owned, V: Equal, W: Copy + Owned>(
  first: [(K, V)],
  second: [(V, W)],
) -> List<(K, W)> {
  var routes = List<(K, W)>()
  for (key, value) in first {
    for (other, end) in second {
      if value == other { routes.push((key, end)) }
    }
  }

  routes
}
