// The transitive closure. It searches from each key as `reachable` does, and keeps what it finds as
// that key's answer. A later search that comes to the key can copy the answer, and go no further.

part of multimap

import graph { Graph }

// Pairs each key with all that it reaches in one or more steps, so a key is paired with itself only
// if it's on a cycle. The keys keep their order. With n of them, there can be about n * n pairs.
pub fn transitive_closure<T: Key + Copy + Owned>(relation: SetMultimap<T, T>) -> SetMultimap<T, T> {
  claim every start: T {
    every end: T { result.has(start, end) == reaches(relation, start, end) }
  }

  claim terminates

  // Any order gives the right answer. This one lets each search reuse the earlier ones.
  var known = Map<T, Set<T>>()
  order = keys_in_search_order(relation)
  for at, key in order {
    invariant are_exact(relation, known)
    invariant every x in order[..at] { known.has(x) }

    known[key] = search_with_answers(relation, key, known)
  }

  proof only_keys_reach(relation)
  var closure = SetMultimap<T, T>.new()
  for key, _ in relation.groups {
    invariant are_exact(relation, known)
    invariant every start: T {
      every end: T {
        closure.has(start, end) == (not _rest.has(start) and reaches(relation, start, end))
      }
    }

    invariant every x: T {
      if _rest.has(x) { known.has(x) }
    }

    // So the panic below can't happen.
    prove known.has(key)
    closure.add_all(key, known.swap_remove(key) else panic("the order has every key"))
  }

  closure
}

// Returns the keys, each after those that it leads to, as far as cycles allow. Where some all reach
// each other, each but the first has an earlier one of them as a value, and can take its answer.
fn keys_in_search_order<T: Key + Copy + Owned>(relation: SetMultimap<T, T>) -> List<T> {
  claim every key, _ in relation.groups { result.has(key) }

  keys = relation.keys()
  links = Graph.of(keys, (edit links, key) => {
    for value in relation.get(key) {
      if relation.groups.position(value) is some(target) { links.add(target) }
    }
  })

  // A walk against the links comes to a key from one of its values, and finishes the key first.
  var order = links.reversed().postorder(List.filled_by(keys.size, at => at))
  order.reverse()
  order.map(at => keys[at])
}

// Returns all that the start reaches, given the answers of some other keys.
fn search_with_answers<T: Key + Copy + Owned>(
  relation: SetMultimap<T, T>,
  start: T,
  known: Map<T, Set<T>>,
) -> Set<T> {
  proved require are_exact(relation, known)
  claim every end: T { result.has(end) == reaches(relation, start, end) }

  proof search_stays_in_reach(relation, [start], start)
  var reached = Set<T>(), pending = values_by_answer_size(relation, start, known)
  while pending.pop() is some(key) {
    decreases (Int.max_value() - reached.size, pending.size)
    invariant is_on_course(relation, [start], reached, pending)

    proof search_stays_in_reach(relation, [start], key)
    if not reached.add(key) { continue }
    if known.get(key) is some(answer) {
      proof known_answer_fits(relation, [start], key, answer)
      spec before = reached
      add_answer(relation, key, answer, edit reached)

      // The prover is slow to find the invariant without these steps.
      prove every x in before { is_covered(relation, x, reached, pending) }
      prove is_on_course(relation, [start], reached, pending)
    } else {
      pending.append(values_by_answer_size(relation, key, known))
    }
  }

  proof search_is_complete(relation, [start], reached)
  reached
}

// Adds what the key reaches, which is its answer, and leaves the search nothing to follow from it.
//
// Copying the answer is wasteful if most of it has been reached, and following pairs is wasteful if
// many lead to the same values. So this follows pairs, but copies the answer once they'd come to
// half of what that could waste. It never costs more than a few times the cheaper way.
fn add_answer<T: Key + Copy + Owned>(
  relation: SetMultimap<T, T>,
  key: T,
  answer: Set<T>,
  edit reached: Set<T>,
) {
  proved require is_followed(relation, key, answer)
  proved require every x in answer { is_followed(relation, x, answer) }
  claim every x in old reached { reached.has(x) }
  claim is_followed(relation, key, reached)
  claim every x in reached {
    (old reached).has(x) or (answer.has(x) and is_followed(relation, x, reached))
  }

  // A set adds new values at its end, so the ones still to follow are those from `next` on.
  var values: read Set<T> = relation.get(key), next = reached.size
  var allowance = min(answer.size, reached.size) / 2
  spec first = next
  while values.size <= allowance {
    decreases Int.max_value() - next
    invariant first <= next <= reached.size and (old reached).keys().is_prefix_of(reached.keys())
    invariant identical(
      values,
      relation.get(if next == first { key } else { reached.key_at(next - 1) }),
    )
    invariant every at in first..reached.size { answer.has(reached.key_at(at)) }
    invariant next == first or is_followed(relation, key, reached)
    invariant every at in first..next - 1 { is_followed(relation, reached.key_at(at), reached) }

    allowance -= values.size
    reached.add_all(values)
    if next == reached.size { return }
    values = relation.get(reached.key_at(next))
    next += 1
  }

  reached.add_all(answer)
}

// Returns the key's values with the largest known answers last. A search takes those first, since
// they often cover the other values.
fn values_by_answer_size<T: Key + Copy + Owned>(
  relation: SetMultimap<T, T>,
  key: T,
  known: Map<T, Set<T>>,
) -> List<T> {
  claim every value: T { result.has(value) == relation.has(key, value) }

  var values = relation.get(key).keys()
  values.sort_by_int(value => known.get(value)?.size else 0)
  values
}

// Whether each key that has an answer has exactly what it reaches.
spec fn are_exact<T: Key + Copy + Owned>(
  relation: SetMultimap<T, T>,
  answers: Map<T, Set<T>>,
) -> Bool {
  every key, ends in answers {
    every end: T { ends.has(end) == reaches(relation, key, end) }
  }
}
