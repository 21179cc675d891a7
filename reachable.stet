// What some starts reach, in a relation from a type to itself.

part of multimap

// Returns all that the starts reach in one or more steps, so a start is only included if one of
// them leads to it. It only looks at the pairs on the way, and is far cheaper than the closure.
pub fn reachable<T: Key + Copy + Owned>(relation: SetMultimap<T, T>, starts: [T]) -> Set<T> {
  claim every end: T { result.has(end) == any_reaches(relation, starts, end) }
  claim terminates

  // Repeated starts are dropped, so that each one's values are only copied once.
  distinct = Set.of(starts)
  var reached = Set<T>(), pending = List<T>()
  for start in distinct {
    invariant every x in distinct { _rest.has(x) or is_covered(relation, x, reached, pending) }
    invariant every x in pending { any_reaches(relation, starts, x) }

    proof search_stays_in_reach(relation, starts, start)
    pending.append(relation.get(start).keys())
  }

  while pending.pop() is some(key) {
    // A pass either reaches something new, which can only happen so often, or shortens the list.
    decreases (Int.max_value() - reached.size, pending.size)
    invariant is_on_course(relation, starts, reached, pending)

    proof search_stays_in_reach(relation, starts, key)
    if reached.add(key) { pending.append(relation.get(key).keys()) }
  }

  proof search_is_complete(relation, starts, reached)
  reached
}

// The claims above are written in terms of these definitions.

// Whether exactly this many steps lead from start to end. No steps lead nowhere.
pub spec fn reaches_in<T: Key + Copy + Owned>(
  relation: SetMultimap<T, T>,
  start: T,
  end: T,
  steps: Int,
) -> Bool {
  decreases steps

  if steps <= 1 { return steps == 1 and relation.has(start, end) }
  any middle: T {
    reaches_in(relation, start, middle, steps - 1) and relation.has(middle, end)
  }
}

// The number of steps in a route. An Int in a spec type has no limit, so any number will do.
spec data Length { steps: Int }

// Whether one or more steps lead from start to end.
pub spec fn reaches<T: Key + Copy + Owned>(relation: SetMultimap<T, T>, start: T, end: T) -> Bool {
  opaque

  any length: Length { reaches_in(relation, start, end, length.steps) }
}

pub spec fn any_reaches<T: Key + Copy + Owned>(
  relation: SetMultimap<T, T>,
  starts: [T],
  end: T,
) -> Bool {
  any start in starts { reaches(relation, start, end) }
}
