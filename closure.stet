// What a relation from a type to itself reaches in one or more steps.

part of multimap

import graph { Graph }

// Returns all that the starts reach in one or more steps, so a start is only included if one of
// them leads to it. It only looks at the pairs on the way, and is far cheaper than the closure.
pub fn reachable<T: Key + Copy + Owned>(relation: SetMultimap<T, T>, starts: [T]) -> Set<T> {
  claim every end: T { result.has(end) == any_reaches(relation, starts, end) }
  claim terminates

  // A search copies a start's values each time that the start is listed.
  search(relation, Set.of(starts).keys(), Map())
}

// Pairs each key with all that it reaches in one or more steps, so a key is paired with itself only
// if it's on a cycle. The keys keep their order. With n of them, there can be about n * n pairs.
pub fn transitive_closure<T: Key + Copy + Owned>(relation: SetMultimap<T, T>) -> SetMultimap<T, T> {
  claim every start: T {
    every end: T { result.has(start, end) == reaches(relation, start, end) }
  }

  claim terminates

  // Any order gives the right answer. This one lets each search reuse the earlier ones.
  var known = Map<T, Set<T>>()
  order = keys_in_search_order(relation)
  for at, key in order {
    invariant are_exact(relation, known)
    invariant every x in order[..at] { known.has(x) }

    known[key] = search(relation, [key], known)
  }

  proof only_keys_reach(relation)
  var closure = SetMultimap<T, T>.new()
  for key, _ in relation.groups {
    invariant are_exact(relation, known)
    invariant every start: T {
      every end: T {
        closure.has(start, end) == (not _rest.has(start) and reaches(relation, start, end))
      }
    }

    invariant every x: T {
      if _rest.has(x) { known.has(x) }
    }

    // So the panic below can't happen.
    prove known.has(key)
    closure.add_all(key, known.swap_remove(key) else panic("the order has every key"))
  }

  closure
}

// Returns the keys, each after those that it leads to, as far as cycles allow. Where some all reach
// each other, each but the first has an earlier one of them as a value, and can take its answer.
fn keys_in_search_order<T: Key + Copy + Owned>(relation: SetMultimap<T, T>) -> List<T> {
  claim every key, _ in relation.groups { result.has(key) }

  keys = relation.keys()
  links = Graph.of(keys, (edit links, key) => {
    for value in relation.get(key) {
      if relation.groups.position(value) is some(target) { links.add(target) }
    }
  })

  // A walk against the links comes to a key from one of its values, and finishes the key first.
  var order = links.reversed().postorder(List.filled_by(keys.size, at => at))
  order.reverse()
  order.map(at => keys[at])
}

// Returns all that the starts reach. `known` has the answer for some keys, and the search may take
// that in place of going on from them.
fn search<T: Key + Copy + Owned>(
  relation: SetMultimap<T, T>,
  starts: [T],
  known: Map<T, Set<T>>,
) -> Set<T> {
  proved require are_exact(relation, known)
  claim every end: T { result.has(end) == any_reaches(relation, starts, end) }

  var reached = Set<T>(), pending = List<T>()
  for at, start in starts {
    invariant every x in starts[..at] { is_covered(relation, x, reached, pending) }

    pending.append(values_by_answer_size(relation, start, known))
  }

  while pending.pop() is some(key) {
    // A pass either reaches something new, which can only happen so often, or shortens the list.
    decreases (Int.max_value() - reached.size, pending.size)
    invariant every x in reached { any_reaches(relation, starts, x) }
    invariant every x in pending { any_reaches(relation, starts, x) }
    invariant every x: T {
      if starts.has(x) or reached.has(x) { is_covered(relation, x, reached, pending) }
    }

    proof search_stays_in_reach(relation, starts, key)
    if not reached.add(key) { continue }
    if known.get(key) is some(ends) {
      proof known_answer_fits(relation, starts, key, ends)
      follow_last(relation, edit reached, ends)
    } else {
      pending.append(values_by_answer_size(relation, key, known))
    }
  }

  proof search_is_complete(relation, starts, reached)
  reached
}

// Goes on from the last value reached, whose answer is `ends`, until that leads to nothing new.
//
// Copying the answer is wasteful if most of it has been reached, and following pairs is wasteful if
// many lead to the same values. So this follows pairs, but copies the answer once they'd come to
// half of what that could waste. It never costs more than a few times the cheaper way.
fn follow_last<T: Key + Copy + Owned>(
  relation: SetMultimap<T, T>,
  edit reached: Set<T>,
  ends: Set<T>,
) {
  proved require reached.size > 0
  proved require is_followed(relation, reached.key_at(reached.size - 1), ends)
  proved require every x in ends { is_followed(relation, x, ends) }
  claim (old reached).keys().is_prefix_of(reached.keys())
  claim every i in (old reached).size..reached.size { ends.has(reached.key_at(i)) }
  claim every i in (old reached).size - 1..reached.size {
    is_followed(relation, reached.key_at(i), reached)
  }

  var at = reached.size - 1, allowance = min(ends.size, reached.size) / 2
  while at < reached.size {
    decreases Int.max_value() - at
    invariant (old reached).size - 1 <= at <= reached.size
    invariant (old reached).keys().is_prefix_of(reached.keys())
    invariant every i in (old reached).size..reached.size { ends.has(reached.key_at(i)) }
    invariant every i in (old reached).size - 1..at {
      is_followed(relation, reached.key_at(i), reached)
    }

    values = relation.get(reached.key_at(at))
    if values.size > allowance {
      reached.add_all(ends)
      return
    }

    allowance -= values.size
    reached.add_all(values)
    at += 1
  }
}

// Returns the key's values with the largest known answers last. A search takes those first, since
// they often cover the other values.
fn values_by_answer_size<T: Key + Copy + Owned>(
  relation: SetMultimap<T, T>,
  key: T,
  known: Map<T, Set<T>>,
) -> List<T> {
  claim every value: T { result.has(value) == relation.has(key, value) }

  var values = relation.get(key).keys()
  values.sort_by_int(value => known.get(value)?.size else 0)
  values
}

// The claims above are written in terms of these definitions.

// Whether exactly this many steps lead from start to end. No steps lead nowhere.
pub spec fn reaches_in<T: Key + Copy + Owned>(
  relation: SetMultimap<T, T>,
  start: T,
  end: T,
  steps: Int,
) -> Bool {
  decreases steps

  if steps <= 1 { return steps == 1 and relation.has(start, end) }
  any middle: T {
    reaches_in(relation, start, middle, steps - 1) and relation.has(middle, end)
  }
}

// An Int in a spec type has no limit, so a route can be of any length.
spec data Route { steps: Int }

// Whether one or more steps lead from start to end.
pub spec fn reaches<T: Key + Copy + Owned>(relation: SetMultimap<T, T>, start: T, end: T) -> Bool {
  opaque

  any route: Route { reaches_in(relation, start, end, route.steps) }
}

pub spec fn any_reaches<T: Key + Copy + Owned>(
  relation: SetMultimap<T, T>,
  starts: [T],
  end: T,
) -> Bool {
  any start in starts { reaches(relation, start, end) }
}

// Whether each key that has an answer has exactly what it reaches.
spec fn are_exact<T: Key + Copy + Owned>(
  relation: SetMultimap<T, T>,
  answers: Map<T, Set<T>>,
) -> Bool {
  every key, ends in answers {
    every end: T { ends.has(end) == reaches(relation, key, end) }
  }
}
