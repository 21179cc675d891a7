// A shortest route through a relation from a type to itself.

part of multimap

// Returns a shortest route of one or more steps from a start to the goal, with both of its ends, or
// none if there isn't one. Of several, it's the one from the earliest start, and then the one that
// takes the value that's earlier in its set. It only looks at the pairs on the way.
pub fn shortest_route<T: Key + Copy + Owned>(
  relation: SetMultimap<T, T>,
  starts: [T],
  goal: T,
) -> List<T>? {
  claim (result is not none) == any_reaches(relation, starts, goal)
  claim if result is some(route) {
    route.size >= 2 and starts.has(route[0]) and route[route.size - 1] == goal
  }

  claim if result is some(route) { follows_pairs(relation, route) }

  // No route is shorter.
  claim if result is some(route) {
    every start in starts {
      every steps in 1..route.size - 1 { not reaches_in(relation, start, goal, steps) }
    }
  }

  claim terminates

  // The search is breadth first, and keeps the first way to each value, which settles the ties.
  var found = Set.of(starts), came_from = List<Size?>.filled(found.size, none), at = 0
  spec var depths = came_from.map(_ => 0)
  while at < found.size {
    decreases Int.max_value() - at
    invariant 0 <= at <= found.size
    invariant is_trail(relation, starts, found, came_from, depths)
    invariant is_searched(relation, starts, goal, found, depths, at)
    invariant if at < found.size {
      every depth in depths { depth <= depths[at] + 1 }
    }

    invariant every x in found { starts.has(x) or any_reaches(relation, starts, x) }

    values = relation.get(found.key_at(at))
    proof search_stays_in_reach(relation, starts, found.key_at(at))

    // The goal may be a start, so it's looked for among the values and not among what's found.
    if values.has(goal) {
      proof no_shorter_route(relation, starts, goal, found, depths, at)
      var route = route_to(at, found, came_from)
      proof trail_is_route(relation, starts, found, came_from, depths, at)
      route.push(goal)
      return route
    }

    spec key = found.key_at(at)
    for value in values {
      invariant at < found.size and found.key_at(at) == key
      invariant is_trail(relation, starts, found, came_from, depths)
      invariant is_searched(relation, starts, goal, found, depths, at)
      invariant every depth in depths { depth <= depths[at] + 1 }
      invariant every x in found { starts.has(x) or any_reaches(relation, starts, x) }
      invariant every x in values { _rest.has(x) or found.has(x) }

      if found.add(value) {
        came_from.push(at)
        spec depths = depths + [depths[at] + 1]
      }
    }

    at += 1
  }

  proof no_route(relation, starts, goal, found, depths)
  none
}

// Returns the values from a start to the one that was found at this position. `came_from` has the
// position that led to each, or none for a start.
fn route_to<T: Key + Copy + Owned>(last: Size, found: Set<T>, came_from: [Size?]) -> List<T> {
  proved require last < found.size and came_from.size == found.size and leads_back(came_from)
  claim result == trail_to(last, found, came_from)

  var route: List<T> = [found.key_at(last)], at = last
  while came_from[at] is some(previous) {
    decreases at
    invariant at <= last and route.size > 0 and route[route.size - 1] == found.key_at(at)
    invariant trail_to(last, found, came_from)
      == trail_to(at, found, came_from) + route.reversed()[1..]

    route.push(found.key_at(previous))
    at = previous
  }

  route.reverse()
  route
}

// Whether each value but the last is paired with the next.
pub spec fn follows_pairs<T: Key + Copy + Owned>(relation: SetMultimap<T, T>, route: [T]) -> Bool {
  every at in 1..route.size { relation.has(route[at - 1], route[at]) }
}
