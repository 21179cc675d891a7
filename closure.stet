// What a relation from a type to itself reaches in one or more steps.

part of multimap

// Returns all that the starts reach in one or more steps, so a start is only included if one of
// them leads to it. It only looks at the pairs on the way, and is far cheaper than the closure.
pub fn reachable<T: Key + Copy + Owned>(relation: SetMultimap<T, T>, starts: [T]) -> Set<T> {
  claim every end: T { result.has(end) == any_reaches(relation, starts, end) }

  var reached = Set<T>(), pending = Set.of(starts).into_list()
  while pending.pop() is some(key) {
    invariant every x in reached { any_reaches(relation, starts, x) }
    invariant every x in pending { starts.has(x) or reached.has(x) }
    invariant every x: T {
      if starts.has(x) or reached.has(x) { pending.has(x) or is_followed(relation, x, reached) }
    }

    proof search_stays_in_reach(relation, starts, key)
    values = relation.get(key)
    for value in values {
      invariant every x in reached { any_reaches(relation, starts, x) }
      invariant every x in pending { starts.has(x) or reached.has(x) }
      invariant every x: T {
        if x != key and (starts.has(x) or reached.has(x)) {
          pending.has(x) or is_followed(relation, x, reached)
        }
      }

      invariant every x in values { reached.has(x) or _rest.has(x) }

      if reached.add(value) { pending.push(value) }
    }
  }

  proof search_is_complete(relation, starts, reached)
  reached
}

// Pairs each key with all that it reaches in one or more steps, so a key is paired with itself only
// if it's on a cycle. With n keys, the result can have about n * n pairs.
pub fn transitive_closure<T: Key + Copy + Owned>(relation: SetMultimap<T, T>) -> SetMultimap<T, T> {
  claim every start: T {
    every end: T { result.has(start, end) == reaches(relation, start, end) }
  }

  proof only_keys_reach(relation)
  var closure = SetMultimap<T, T>.new()
  for key, _ in relation.groups {
    invariant every start: T {
      every end: T {
        closure.has(start, end) == (not _rest.has(start) and reaches(relation, start, end))
      }
    }

    closure.add_all(key, reachable(relation, [key]))
  }

  closure
}

// The claims above are written in terms of these definitions.

// Whether exactly this many steps lead from start to end. No steps lead nowhere.
pub spec fn reaches_in<T: Key + Copy + Owned>(
  relation: SetMultimap<T, T>,
  start: T,
  end: T,
  steps: Int,
) -> Bool {
  decreases steps

  if steps <= 1 { return steps == 1 and relation.has(start, end) }
  any middle: T {
    reaches_in(relation, start, middle, steps - 1) and relation.has(middle, end)
  }
}

// An Int in a spec type has no limit, so a route can be of any length.
spec data Route { steps: Int }

// Whether one or more steps lead from start to end.
pub spec fn reaches<T: Key + Copy + Owned>(relation: SetMultimap<T, T>, start: T, end: T) -> Bool {
  opaque

  any route: Route { reaches_in(relation, start, end, route.steps) }
}

pub spec fn any_reaches<T: Key + Copy + Owned>(
  relation: SetMultimap<T, T>,
  starts: [T],
  end: T,
) -> Bool {
  any start in starts { reaches(relation, start, end) }
}
