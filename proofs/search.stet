// What stays true during a search from some starts, and why it ends with just what they reach.

part of multimap

// Whether a search has reached each of the key's values, or is going to.
spec fn is_covered<T: Key + Copy + Owned>(
  relation: SetMultimap<T, T>,
  key: T,
  reached: Set<T>,
  pending: [T],
) -> Bool {
  every value: T {
    if relation.has(key, value) { reached.has(value) or pending.has(value) }
  }
}

// Whether a search has met only what the starts reach, and has lost nothing that it has to follow.
spec fn is_on_course<T: Key + Copy + Owned>(
  relation: SetMultimap<T, T>,
  starts: [T],
  reached: Set<T>,
  pending: [T],
) -> Bool {
  (every x in reached { any_reaches(relation, starts, x) })
    and (every x in pending { any_reaches(relation, starts, x) })
    and every x: T {
      if starts.has(x) or reached.has(x) { is_covered(relation, x, reached, pending) }
    }
}

proof fn search_stays_in_reach<T: Key + Copy + Owned>(
  relation: SetMultimap<T, T>,
  starts: [T],
  key: T,
) {
  require starts.has(key) or any_reaches(relation, starts, key)
  claim every value: T {
    if relation.has(key, value) { any_reaches(relation, starts, value) }
  }

  prove every value: T {
    if relation.has(key, value) { any_reaches(relation, starts, value) }
  } by {
    one_step_reaches(relation, key, value)
    prove every start in starts {
      if reaches(relation, start, key) { reaches(relation, start, value) }
    } by {
      one_more_step(relation, start, key, value)
    }
  }
}

// A set that has the values of the starts, and of its own members, has all that the starts reach.
proof fn search_is_complete<T: Key + Copy + Owned>(
  relation: SetMultimap<T, T>,
  starts: [T],
  set: Set<T>,
) {
  require every x: T {
    if starts.has(x) or set.has(x) { is_followed(relation, x, set) }
  }

  claim every end: T {
    if any_reaches(relation, starts, end) { set.has(end) }
  }

  prove every start in starts {
    every length: Length {
      every end: T {
        if reaches_in(relation, start, end, length.steps) { set.has(end) }
      }
    }
  } by {
    routes_stay_inside(relation, start, set, length.steps)
  }
}

// A key's whole answer adds nothing that's out of reach, and leaves nothing to follow.
proof fn known_answer_fits<T: Key + Copy + Owned>(
  relation: SetMultimap<T, T>,
  starts: [T],
  key: T,
  ends: Set<T>,
) {
  require any_reaches(relation, starts, key)
  require every end: T { ends.has(end) == reaches(relation, key, end) }
  claim every end in ends { any_reaches(relation, starts, end) }
  claim every x: T {
    if x == key or ends.has(x) { is_followed(relation, x, ends) }
  }

  prove every start in starts {
    if reaches(relation, start, key) {
      every end in ends { reaches(relation, start, end) }
    }
  } by {
    reaching_is_transitive(relation, start, key)
  }

  prove every value: T {
    if relation.has(key, value) { ends.has(value) }
  } by {
    one_step_reaches(relation, key, value)
  }

  prove every x: T {
    every value: T {
      if ends.has(x) and relation.has(x, value) { ends.has(value) }
    }
  } by {
    one_more_step(relation, key, x, value)
  }
}
