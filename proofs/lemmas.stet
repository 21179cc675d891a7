part of multimap

// Two set multimaps that have the same pairs are `==`, whatever order they hold them in.
pub proof fn same_pairs_are_equal<K: Key + Copy + Owned, V: Key + Copy>(
  a: SetMultimap<K, V>,
  b: SetMultimap<K, V>,
) {
  require every key: K {
    every value: V { a.has(key, value) == b.has(key, value) }
  }

  claim a == b

  prove every key, values in a.groups { b.has(key, values.key_at(0)) }
  prove every key, values in b.groups { a.has(key, values.key_at(0)) }
  prove every key: K { a.groups.has(key) == b.groups.has(key) }
  prove every key: K {
    every value: V { a.get(key).has(value) == b.get(key).has(value) }
  }

  prove every key: K { a.get(key) == b.get(key) }
  prove a.groups == b.groups

  spec a_keys = a.groups.entry_list().map(entry => entry.key)
  spec b_keys = b.groups.entry_list().map(entry => entry.key)
  prove every key: K { a_keys.count_of(key) == Int(a.groups.has(key)) }
  prove every key: K { b_keys.count_of(key) == Int(b.groups.has(key)) }
  prove is_permutation(a_keys, b_keys)
  prove a.size == a_keys.sum(key => a.get(key).size)
  prove b.size == b_keys.sum(key => b.get(key).size)
  prove b.size == b_keys.sum(key => a.get(key).size)
  prove a.size == b.size
}

proof fn one_step_reaches<T: Key + Copy + Owned>(relation: SetMultimap<T, T>, start: T, end: T) {
  require relation.has(start, end)
  claim reaches(relation, start, end)

  spec length = Length { steps: 1 }
  prove reaches_in(relation, start, end, length.steps)
}

proof fn one_more_step<T: Key + Copy + Owned>(
  relation: SetMultimap<T, T>,
  start: T,
  middle: T,
  end: T,
) {
  require reaches(relation, start, middle), relation.has(middle, end)
  claim reaches(relation, start, end)

  prove every length: Length {
    if reaches_in(relation, start, middle, length.steps) { reaches(relation, start, end) }
  } by {
    spec longer = Length { steps: length.steps + 1 }
    prove reaches_in(relation, start, end, longer.steps)
  }
}

// Whether the set has all of the key's values.
spec fn is_followed<T: Key + Copy + Owned>(
  relation: SetMultimap<T, T>,
  key: T,
  set: Set<T>,
) -> Bool {
  every value: T {
    if relation.has(key, value) { set.has(value) }
  }
}

proof fn search_stays_in_reach<T: Key + Copy + Owned>(
  relation: SetMultimap<T, T>,
  starts: [T],
  key: T,
) {
  require starts.has(key) or any_reaches(relation, starts, key)
  claim every value: T {
    if relation.has(key, value) { any_reaches(relation, starts, value) }
  }

  prove every value: T {
    if relation.has(key, value) { any_reaches(relation, starts, value) }
  } by {
    one_step_reaches(relation, key, value)
    prove every start in starts {
      if reaches(relation, start, key) { reaches(relation, start, value) }
    } by {
      one_more_step(relation, start, key, value)
    }
  }
}

// A set that has the values of the starts, and of its own members, has all that the starts reach.
proof fn search_is_complete<T: Key + Copy + Owned>(
  relation: SetMultimap<T, T>,
  starts: [T],
  set: Set<T>,
) {
  require every x: T {
    if starts.has(x) or set.has(x) { is_followed(relation, x, set) }
  }

  claim every end: T {
    if any_reaches(relation, starts, end) { set.has(end) }
  }

  prove every start in starts {
    every length: Length {
      every end: T {
        if reaches_in(relation, start, end, length.steps) { set.has(end) }
      }
    }
  } by {
    routes_stay_inside(relation, start, set, length.steps)
  }
}

proof fn routes_stay_inside<T: Key + Copy + Owned>(
  relation: SetMultimap<T, T>,
  start: T,
  set: Set<T>,
  steps: Int,
) {
  require every x: T {
    if x == start or set.has(x) { is_followed(relation, x, set) }
  }

  claim every end: T {
    if reaches_in(relation, start, end, steps) { set.has(end) }
  }

  decreases steps

  if steps > 1 { routes_stay_inside(relation, start, set, steps - 1) }
}

proof fn only_keys_reach<T: Key + Copy + Owned>(relation: SetMultimap<T, T>) {
  claim every start: T {
    every end: T {
      if reaches(relation, start, end) { relation.groups.has(start) }
    }
  }

  prove every start: T {
    if not relation.groups.has(start) {
      every end: T { not reaches(relation, start, end) }
    }
  } by {
    prove every length: Length {
      every end: T { not reaches_in(relation, start, end, length.steps) }
    } by {
      routes_stay_inside(relation, start, relation.no_values, length.steps)
    }
  }
}

proof fn reaching_is_transitive<T: Key + Copy + Owned>(
  relation: SetMultimap<T, T>,
  start: T,
  middle: T,
) {
  require reaches(relation, start, middle)
  claim every end: T {
    if reaches(relation, middle, end) { reaches(relation, start, end) }
  }

  prove every length: Length {
    every end: T {
      if reaches_in(relation, middle, end, length.steps) { reaches(relation, start, end) }
    }
  } by {
    routes_join(relation, start, middle, length.steps)
  }
}

proof fn routes_join<T: Key + Copy + Owned>(
  relation: SetMultimap<T, T>,
  start: T,
  middle: T,
  steps: Int,
) {
  require reaches(relation, start, middle)
  claim every end: T {
    if reaches_in(relation, middle, end, steps) { reaches(relation, start, end) }
  }

  decreases steps

  if steps > 1 { routes_join(relation, start, middle, steps - 1) }
  prove every last: T {
    every end: T {
      if reaches(relation, start, last) and relation.has(last, end) {
        reaches(relation, start, end)
      }
    }
  } by {
    one_more_step(relation, start, last, end)
  }
}

// Whatever a relation's closure reaches, it already has as a pair.
pub proof fn closure_is_closed<T: Key + Copy + Owned>(
  relation: SetMultimap<T, T>,
  closure: SetMultimap<T, T>,
) {
  require every start: T {
    every end: T { closure.has(start, end) == reaches(relation, start, end) }
  }

  claim every start: T {
    every end: T { reaches(closure, start, end) == closure.has(start, end) }
  }

  prove every start: T {
    every end: T {
      if closure.has(start, end) { reaches(closure, start, end) }
    }
  } by {
    one_step_reaches(closure, start, end)
  }

  prove every start: T {
    every middle: T {
      if closure.has(start, middle) { is_followed(closure, middle, closure.get(start)) }
    }
  } by {
    reaching_is_transitive(relation, start, middle)
  }

  prove every start: T {
    every length: Length {
      every end: T {
        if reaches_in(closure, start, end, length.steps) { closure.has(start, end) }
      }
    }
  } by {
    routes_stay_inside(closure, start, closure.get(start), length.steps)
  }
}

// Whether a search has reached each of the key's values, or is going to.
spec fn is_covered<T: Key + Copy + Owned>(
  relation: SetMultimap<T, T>,
  key: T,
  reached: Set<T>,
  pending: [T],
) -> Bool {
  every value: T {
    if relation.has(key, value) { reached.has(value) or pending.has(value) }
  }
}

// Whether a search has met only what the starts reach, and has lost nothing that it has to follow.
spec fn is_on_course<T: Key + Copy + Owned>(
  relation: SetMultimap<T, T>,
  starts: [T],
  reached: Set<T>,
  pending: [T],
) -> Bool {
  (every x in reached { any_reaches(relation, starts, x) })
    and (every x in pending { any_reaches(relation, starts, x) })
    and every x: T {
      if starts.has(x) or reached.has(x) { is_covered(relation, x, reached, pending) }
    }
}

// A key's whole answer adds nothing that's out of reach, and leaves nothing to follow.
proof fn known_answer_fits<T: Key + Copy + Owned>(
  relation: SetMultimap<T, T>,
  starts: [T],
  key: T,
  ends: Set<T>,
) {
  require any_reaches(relation, starts, key)
  require every end: T { ends.has(end) == reaches(relation, key, end) }
  claim every end in ends { any_reaches(relation, starts, end) }
  claim every x: T {
    if x == key or ends.has(x) { is_followed(relation, x, ends) }
  }

  prove every start in starts {
    if reaches(relation, start, key) {
      every end in ends { reaches(relation, start, end) }
    }
  } by {
    reaching_is_transitive(relation, start, key)
  }

  prove every value: T {
    if relation.has(key, value) { ends.has(value) }
  } by {
    one_step_reaches(relation, key, value)
  }

  prove every x: T {
    every value: T {
      if ends.has(x) and relation.has(x, value) { ends.has(value) }
    }
  } by {
    one_more_step(relation, key, x, value)
  }
}
