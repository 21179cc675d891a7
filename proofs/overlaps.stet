// What it means for bits to stand for a set's values.

part of multimap

spec fn has_bit<V: Key + Copy>(numbered: Set<V>, bits: BitSet, value: V) -> Bool {
  numbered.position(value) is some(bit) and bits.has(bit)
}

// Whether each of the bits stands for one of the values.
spec fn has_no_stray_bits<V: Key + Copy>(numbered: Set<V>, bits: BitSet, values: Set<V>) -> Bool {
  every bit: Int {
    if bits.has(bit) {
      0 <= bit < numbered.size and values.has(numbered.key_at(bit))
    }
  }
}

// Whether each key that has bits has one for each of its values, and no other.
spec fn Overlaps.mirrors(self, sets: SetMultimap<K, V>) -> Bool {
  every key, bits in @bits {
    has_no_stray_bits(@numbered, bits, sets.get(key))
      and every value in sets.get(key) { has_bit(@numbered, bits, value) }
  }
}
