// Why `shortest_route` is right. `depths` has the number of steps to each value that's been found.

part of multimap

spec fn leads_back(came_from: [Size?]) -> Bool {
  every at, source in came_from {
    if source is some(previous) { previous < at }
  }
}

// The values that `came_from` leads through, from a start to this position.
spec fn trail_to<T: Key + Copy + Owned>(at: Int, found: Set<T>, came_from: [Size?]) -> [T] {
  decreases at

  if not (0 <= at < found.size and at < came_from.size) { return [] }
  if came_from[at] is some(previous) and previous < at {
    trail_to(previous, found, came_from) + [found.key_at(at)]
  } else {
    [found.key_at(at)]
  }
}

// Whether each found value is a start, or is one step on from the one that it came from.
spec fn is_trail<T: Key + Copy + Owned>(
  relation: SetMultimap<T, T>,
  starts: [T],
  found: Set<T>,
  came_from: [Size?],
  depths: [Int],
) -> Bool {
  came_from.size == found.size and depths.size == found.size and every at in 0..found.size {
    if came_from[at] is some(previous) {
      previous < at
        and relation.has(found.key_at(previous), found.key_at(at))
        and depths[at] == depths[previous] + 1
    } else {
      starts.has(found.key_at(at)) and depths[at] == 0
    }
  }
}

proof fn trail_is_route<T: Key + Copy + Owned>(
  relation: SetMultimap<T, T>,
  starts: [T],
  found: Set<T>,
  came_from: [Size?],
  depths: [Int],
  at: Int,
) {
  require is_trail(relation, starts, found, came_from, depths), 0 <= at < found.size

  spec route = trail_to(at, found, came_from)
  claim route.size == depths[at] + 1 and route.size > 0
  claim starts.has(route[0]) and route[route.size - 1] == found.key_at(at)
  claim follows_pairs(relation, route)

  decreases at

  if came_from[at] is some(previous) {
    trail_is_route(relation, starts, found, came_from, depths, previous)
  }
}

spec fn is_found_within<T: Key + Copy + Owned>(
  found: Set<T>,
  depths: [Int],
  value: T,
  steps: Int,
) -> Bool {
  found.position(value) is some(at) and at < depths.size and depths[at] <= steps
}

// Whether the values were found nearest first, and the first `done` of them have been followed
// without meeting the goal.
spec fn is_searched<T: Key + Copy + Owned>(
  relation: SetMultimap<T, T>,
  starts: [T],
  goal: T,
  found: Set<T>,
  depths: [Int],
  done: Int,
) -> Bool {
  depths.size == found.size
    and 0 <= done <= found.size
    and (every j in 0..depths.size {
      every i in 0..j { depths[i] <= depths[j] }
    })
    and (every start in starts { is_found_within(found, depths, start, 0) })
    and every at in 0..done {
      every value: T {
        if relation.has(found.key_at(at), value) {
          value != goal and is_found_within(found, depths, value, depths[at] + 1)
        }
      }
    }
}

// A route that's no longer than the search has gone ends at a found value, which isn't the goal.
proof fn short_routes_are_known<T: Key + Copy + Owned>(
  relation: SetMultimap<T, T>,
  starts: [T],
  goal: T,
  found: Set<T>,
  depths: [Int],
  done: Int,
  start: T,
  steps: Int,
) {
  require is_searched(relation, starts, goal, found, depths, done), starts.has(start)
  require done == found.size or steps <= depths[done]
  claim every end: T {
    if reaches_in(relation, start, end, steps) {
      end != goal and is_found_within(found, depths, end, steps)
    }
  }

  decreases steps

  if steps > 1 {
    short_routes_are_known(relation, starts, goal, found, depths, done, start, steps - 1)
  }
}

proof fn no_shorter_route<T: Key + Copy + Owned>(
  relation: SetMultimap<T, T>,
  starts: [T],
  goal: T,
  found: Set<T>,
  depths: [Int],
  done: Int,
) {
  require is_searched(relation, starts, goal, found, depths, done), done < found.size
  claim every start in starts {
    every steps in 1..depths[done] + 1 { not reaches_in(relation, start, goal, steps) }
  } by {
    short_routes_are_known(relation, starts, goal, found, depths, done, start, steps)
  }
}

proof fn no_route<T: Key + Copy + Owned>(
  relation: SetMultimap<T, T>,
  starts: [T],
  goal: T,
  found: Set<T>,
  depths: [Int],
) {
  require is_searched(relation, starts, goal, found, depths, found.size)
  claim not any_reaches(relation, starts, goal)

  prove every start in starts {
    every length: Length { not reaches_in(relation, start, goal, length.steps) }
  } by {
    short_routes_are_known(relation, starts, goal, found, depths, found.size, start, length.steps)
  }
}
