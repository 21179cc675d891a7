// Speeds up composing where many sets have much the same values, as with a common header.
//
// A set that keeps adding little to a union is given bits, one for each of its values. Comparing
// those with the union's bits finds what's new in it, 64 values at a time.

part of multimap

import bitset { BitSet }

// A smaller set is added about as fast as its bits can be found and compared.
const min_size_for_bits = 16

// Working out a set's bits costs as much as adding it a few times, so it has to waste more first.
const wasted_adds_for_bits = 8

// What one call of `compose` has learned about the second multimap's sets.
type Overlaps<K: Key + Copy + Owned, V: Key + Copy> {
  // How often adding each key's set has found that most of it was there already.
  wasted_adds: Map<K, Int> = Map(),
  // A value's bit is its position here.
  numbered: Set<V> = Set(),
  bits: Map<K, BitSet> = Map(),
}

// Adds the values that any of these keys has, in the order that they come.
fn Overlaps.add_values_of(edit self, sets: SetMultimap<K, V>, keys: Set<K>, edit union: Set<V>) {
  from sets

  proved require @mirrors(sets)
  claim @mirrors(sets)
  claim every value: V {
    union.has(value)
      == ((old union).has(value) or any key: K { keys.has(key) and sets.has(key, value) })
  }

  // `seen` has the bits of the sets so far. The union can have more, from sets that have no bits.
  var seen = BitSet.new()
  for key in keys {
    invariant @mirrors(sets)
    invariant has_no_stray_bits(@numbered, seen, union)
    invariant every v: V {
      union.has(v)
        == ((old union).has(v) or any k: K { keys.has(k) and not _rest.has(k) and sets.has(k, v) })
    }

    values = sets.get(key)
    if values.size < min_size_for_bits {
      union.add_all(values)
    } else if @bits.get(key) is some(bits) {
      if seen.has_all(bits) { continue }
      var unseen = copy bits
      unseen.remove_all(seen)
      seen.add_all(bits)
      add_unseen(edit union, values, @numbered, unseen)
    } else {
      size_before = union.size
      union.add_all(values)
      if union.size - size_before < values.size / 2 { @note_wasted_add(sets, key) }
    }
  }
}

fn Overlaps.note_wasted_add(edit self, sets: SetMultimap<K, V>, key: K) {
  from sets

  proved require @mirrors(sets)
  claim @mirrors(sets)
  claim (old @numbered).keys().is_prefix_of(@numbered.keys())

  values = sets.get(key)

  // With more than a word for each value, the bits would be slower than the set.
  if @numbered.size / 64 > values.size { return }
  @wasted_adds.increment(key)
  if @wasted_adds[key] == wasted_adds_for_bits {
    bits = BitSet.of(number_all(edit @numbered, values))
    prove every value in values { has_bit(@numbered, bits, value) }
    prove has_no_stray_bits(@numbered, bits, values)

    // No value's number has changed, so the other sets' bits are still right.
    prove every value in old @numbered {
      @numbered.position(value) == (old @numbered).position(value)
    }

    @bits[key] = bits
  }
}

// Does what `union.add_all(values)` would, given that it can only lack those whose bits are unseen.
fn add_unseen<V: Key + Copy>(edit union: Set<V>, values: Set<V>, numbered: Set<V>, unseen: BitSet) {
  from values

  proved require has_no_stray_bits(numbered, unseen, values)
  proved require every value in values { union.has(value) or has_bit(numbered, unseen, value) }
  claim every value: V {
    union.has(value) == ((old union).has(value) or values.has(value))
  }

  // Putting them back in the set's order only pays if they're few.
  if unseen.count() > values.size / 8 {
    union.add_all(values)
    return
  }

  var positions = unseen.list()
    .map(bit => values.position(numbered.key_at(bit)) else panic("each bit is one of the values"))
  positions.sort()
  for done, at in positions {
    invariant every value: V {
      union.has(value)
        == ((old union).has(value)
          or (values.position(value) is some(place) and positions[..done].has(place)))
    }

    union.add(values.key_at(at))
  }
}
