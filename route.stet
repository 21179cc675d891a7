// A shortest route through a relation from a type to itself.

part of multimap

// Returns a shortest route of one or more steps from a start to the goal, with both of its ends, or
// none if there isn't one. Of several, it's the one from the earliest start, and then the one that
// takes the value that's earlier in its set. It only looks at the pairs on the way.
pub fn shortest_route<T: Key + Copy + Owned>(
  relation: SetMultimap<T, T>,
  starts: [T],
  goal: T,
) -> List<T>? {
  // The search is breadth first, and keeps the first way to each value, which settles the ties.
  var found = Set.of(starts), came_from = List<Size?>.filled(found.size, none), at = 0
  while at < found.size {
    values = relation.get(found.key_at(at))

    // The goal may be a start, so it's looked for among the values and not among what's found.
    if values.has(goal) {
      var route = route_to(at, found, came_from)
      route.push(goal)
      return route
    }

    for value in values {
      if found.add(value) { came_from.push(at) }
    }

    at += 1
  }

  none
}

// Returns the values from a start to the one that was found at this position. `came_from` has the
// position that led to each, or none for a start.
fn route_to<T: Key + Copy + Owned>(last: Size, found: Set<T>, came_from: [Size?]) -> List<T> {
  var route: List<T> = [found.key_at(last)], at = last
  while came_from[at] is some(previous) {
    route.push(found.key_at(previous))
    at = previous
  }

  route.reverse()
  route
}
