// Facts about reaching in a relation, which hold however it's searched.

part of multimap

proof fn one_step_reaches<T: Key + Copy + Owned>(relation: SetMultimap<T, T>, start: T, end: T) {
  require relation.has(start, end)
  claim reaches(relation, start, end)

  spec length = Length { steps: 1 }
  prove reaches_in(relation, start, end, length.steps)
}

proof fn one_more_step<T: Key + Copy + Owned>(
  relation: SetMultimap<T, T>,
  start: T,
  middle: T,
  end: T,
) {
  require reaches(relation, start, middle), relation.has(middle, end)
  claim reaches(relation, start, end)

  prove every length: Length {
    if reaches_in(relation, start, middle, length.steps) { reaches(relation, start, end) }
  } by {
    spec longer = Length { steps: length.steps + 1 }
    prove reaches_in(relation, start, end, longer.steps)
  }
}

// Whether the set has all of the key's values.
spec fn is_followed<T: Key + Copy + Owned>(
  relation: SetMultimap<T, T>,
  key: T,
  set: Set<T>,
) -> Bool {
  every value: T {
    if relation.has(key, value) { set.has(value) }
  }
}

proof fn routes_stay_inside<T: Key + Copy + Owned>(
  relation: SetMultimap<T, T>,
  start: T,
  set: Set<T>,
  steps: Int,
) {
  require every x: T {
    if x == start or set.has(x) { is_followed(relation, x, set) }
  }

  claim every end: T {
    if reaches_in(relation, start, end, steps) { set.has(end) }
  }

  decreases steps

  if steps > 1 { routes_stay_inside(relation, start, set, steps - 1) }
}

proof fn only_keys_reach<T: Key + Copy + Owned>(relation: SetMultimap<T, T>) {
  claim every start: T {
    every end: T {
      if reaches(relation, start, end) { relation.groups.has(start) }
    }
  }

  prove every start: T {
    if not relation.groups.has(start) {
      every end: T { not reaches(relation, start, end) }
    }
  } by {
    prove every length: Length {
      every end: T { not reaches_in(relation, start, end, length.steps) }
    } by {
      routes_stay_inside(relation, start, relation.no_values, length.steps)
    }
  }
}

proof fn reaching_is_transitive<T: Key + Copy + Owned>(
  relation: SetMultimap<T, T>,
  start: T,
  middle: T,
) {
  require reaches(relation, start, middle)
  claim every end: T {
    if reaches(relation, middle, end) { reaches(relation, start, end) }
  }

  prove every length: Length {
    every end: T {
      if reaches_in(relation, middle, end, length.steps) { reaches(relation, start, end) }
    }
  } by {
    routes_join(relation, start, middle, length.steps)
  }
}

proof fn routes_join<T: Key + Copy + Owned>(
  relation: SetMultimap<T, T>,
  start: T,
  middle: T,
  steps: Int,
) {
  require reaches(relation, start, middle)
  claim every end: T {
    if reaches_in(relation, middle, end, steps) { reaches(relation, start, end) }
  }

  decreases steps

  if steps > 1 { routes_join(relation, start, middle, steps - 1) }
  prove every last: T {
    every end: T {
      if reaches(relation, start, last) and relation.has(last, end) {
        reaches(relation, start, end)
      }
    }
  } by {
    one_more_step(relation, start, last, end)
  }
}

// Whatever a relation's closure reaches, it already has as a pair.
pub proof fn closure_is_closed<T: Key + Copy + Owned>(
  relation: SetMultimap<T, T>,
  closure: SetMultimap<T, T>,
) {
  require every start: T {
    every end: T { closure.has(start, end) == reaches(relation, start, end) }
  }

  claim every start: T {
    every end: T { reaches(closure, start, end) == closure.has(start, end) }
  }

  prove every start: T {
    every end: T {
      if closure.has(start, end) { reaches(closure, start, end) }
    }
  } by {
    one_step_reaches(closure, start, end)
  }

  prove every start: T {
    every middle: T {
      if closure.has(start, middle) { is_followed(closure, middle, closure.get(start)) }
    }
  } by {
    reaching_is_transitive(relation, start, middle)
  }

  prove every start: T {
    every length: Length {
      every end: T {
        if reaches_in(closure, start, end, length.steps) { closure.has(start, end) }
      }
    }
  } by {
    routes_stay_inside(closure, start, closure.get(start), length.steps)
  }
}
