// Why a plan and the cycles are right, given that the components of the numbered links are.

part of multimap

// Whether these are the positions, among the values, of just those in `next`.
spec fn are_positions<T: Key + Copy + Owned>(
  values: Set<T>,
  next: Set<T>,
  positions: [Size],
) -> Bool {
  (every at in positions { at < values.size and next.has(values.key_at(at)) }) and every x: T {
    if next.has(x) {
      any at in positions { values.key_at(at) == x }
    }
  }
}

// Whether each node that has its links has one for each of its pairs, and no other.
spec fn are_linked<T: Key + Copy + Owned>(
  relation: SetMultimap<T, T>,
  values: Set<T>,
  links: [List<Size>],
) -> Bool {
  links.size <= values.size and every node, targets in links {
    are_positions(values, relation.get(values.key_at(node)), targets)
  }
}

spec fn Region.mirrors(self, relation: SetMultimap<T, T>) -> Bool {
  @links.size == @values.size and are_linked(relation, @values, @links)
}
