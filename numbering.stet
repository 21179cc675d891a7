// Numbering values by their positions in a set, which plans and composing both do.

part of multimap

// Returns the position of each of these among the values, where the new ones are added last.
fn number_all<T: Key + Copy>(edit values: Set<T>, next: Set<T>) -> List<Size> {
  from next

  claim every x: T { values.has(x) == ((old values).has(x) or next.has(x)) }
  claim (old values).keys().is_prefix_of(values.keys())
  claim are_positions(values, next, result)

  var positions = List<Size>()
  for value in next {
    invariant every at in positions { at < values.size and next.has(values.key_at(at)) }
    invariant every x in next {
      _rest.has(x) or any at in positions { values.key_at(at) == x }
    }

    if values.position(value) is some(at) {
      positions.push(at)
    } else {
      positions.push(values.size)
      values.add(value)
    }
  }

  positions
}

// Whether these are the positions, among the values, of just those in `next`.
spec fn are_positions<T: Key + Copy>(values: Set<T>, next: Set<T>, positions: [Size]) -> Bool {
  (every at in positions { at < values.size and next.has(values.key_at(at)) }) and every x: T {
    if next.has(x) {
      any at in positions { values.key_at(at) == x }
    }
  }
}
