part of multimap

// A map from each key to a set of values. It holds each pair once, so it serves as a relation.
pub type SetMultimap<K: Key + Copy + Owned, V: Key + Copy> {
  // Each key with its values. `for key, values in multimap.groups` visits them without copying.
  pub readonly groups: Map<K, Set<V>>,
  // The number of pairs.
  pub readonly size: Size,
  // What `get` lends for a key that isn't present.
  no_values: Set<V>,
}
  // No key is left without values.
  claim every _, values in @groups { values.size > 0 }
  claim @size == @groups.entry_list().sum(entry => entry.value.size)
  claim @no_values.size == 0

// Two are equal if they have the same pairs, in any order.
SetMultimap is Equal

pub fn SetMultimap.new() -> SetMultimap<K, V> {
  claim every key: K { result.get(key).size == 0 }

  SetMultimap { groups: Map(), size: 0, no_values: Set() }
}

pub fn SetMultimap.of_pairs(take pairs: List<(K, V)>) -> SetMultimap<K, V> {
  claim every key: K {
    every value: V { result.has(key, value) == (old pairs).has((key, value)) }
  }

  var multimap = SetMultimap<K, V>.new()
  for (key, value) in take pairs { multimap.add(key, value) }
  multimap
}

// Puts a copy of each distinct item under its key. It stops at the first failure of key_of.
pub fn SetMultimap.group_by<K, V, E>(items: [V], key_of: fn(V) -> K fails E) -> SetMultimap<K, V>
    fails E {
  claim fails == any item in items { key_of(item) fails }
  claim if succeeds {
    every key: K {
      every item: V {
        result.has(key, item) == (items.has(item) and key_of(item) == key)
      }
    }
  }

  var multimap = SetMultimap<K, V>.new()
  for item in items { multimap.add(key_of(item), item) }
  multimap
}

// The same as group_by, for what an iterator yields. It also stops if the iterator fails.
pub fn SetMultimap.group_iterator_by<K, V, I: Iterator of V, E>(
  take items: I,
  key_of: fn(V) -> K fails E,
) -> SetMultimap<K, V> fails I.Failure | E {
  var multimap = SetMultimap<K, V>.new()
  for item in take items { multimap.add(key_of(item), item) }
  multimap
}

// Returns the key's values. There are none if the key isn't present.
pub fn SetMultimap.get(self, key: K) -> read Set<V> {
  from self

  // The other claims are in terms of this call, so this ties them to what `groups` shows.
  claim if @groups.has(key) { identical(result, @groups[key]) } else { result.size == 0 }

  values = @groups.get(key) else return @no_values
  values
}

pub fn SetMultimap.has_key(self, key: K) -> Bool {
  claim result == (@get(key).size > 0)

  @groups.has(key)
}

pub fn SetMultimap.has(self, key: K, value: V) -> Bool {
  claim result == @get(key).has(value)

  @groups.get(key) is some(values) and values.has(value)
}

pub fn SetMultimap.is_empty(self) -> Bool {
  claim result == (@size == 0)

  @groups.is_empty()
}

pub fn SetMultimap.key_count(self) -> Size {
  claim result == @keys().size

  @groups.size
}

// Returns each key once.
pub fn SetMultimap.keys(self) -> List<K> {
  claim every key: K { result.count_of(key) == Int(@get(key).size > 0) }

  @groups.keys()
}

// Returns a copy of every pair, key by key.
pub fn SetMultimap.pairs(self) -> List<(K, V)> {
  claim every key: K {
    every value: V { result.count_of((key, value)) == Int(@has(key, value)) }
  }

  var pairs = List<(K, V)>()
  for key, values in @groups {
    invariant every k: K {
      every v: V {
        pairs.count_of((k, v)) == Int(@has(k, v) and not _rest.has(k))
      }
    }

    spec before = pairs
    for value in values {
      invariant every k: K {
        every v: V {
          pairs.count_of((k, v))
            == before.count_of((k, v)) + Int(k == key and values.has(v) and not _rest.has(v))
        }
      }

      pairs.push((key, value))
    }
  }

  pairs
}

// Adds a pair, and returns whether it's new.
pub fn SetMultimap.add(edit self, key: K, take value: V) -> ignorable Bool {
  claim result == not (old self).has(key, old value)
  claim every k: K {
    every v: V {
      @has(k, v) == ((old self).has(k, v) or (k == key and v == old value))
    }
  }

  claim identical(@keys(), keys_after((old self).keys(), key, @has_key(key)))
  claim identical(@get(key).keys(), with_arrival((old self).get(key).keys(), old value))
  claim @differs_only_at(old self, key)

  is_new = @groups.get_or_insert(key, Set()).put(value)
  if is_new { @size += 1 }
  is_new
}

// Pairs the key with each of the values. If there are none, the key isn't added.
pub fn SetMultimap.add_all(edit self, key: K, take values: Set<V>) {
  claim every k: K {
    every v: V {
      @has(k, v) == ((old self).has(k, v) or (k == key and (old values).has(v)))
    }
  }

  claim identical(@keys(), keys_after((old self).keys(), key, @has_key(key)))
  claim (old self).get(key).keys().is_prefix_of(@get(key).keys())
  claim if not (old self).has_key(key) { identical(@get(key).keys(), (old values).keys()) }
  claim @differs_only_at(old self, key)

  if values.is_empty() { return }
  if edit @groups.get(key) is some(present) {
    @size -= present.size
    present.add_all(values)
    @size += present.size
  } else {
    @size += values.size
    @groups[key] = values
  }
}

// Removes a pair, and returns whether it was there. The key's last value takes its place, and if no
// value is left, the key goes too, as in remove_key.
pub fn SetMultimap.remove(edit self, key: K, value: V) -> ignorable Bool {
  claim result == (old self).has(key, value)
  claim every k: K {
    every v: V {
      @has(k, v) == ((old self).has(k, v) and not (k == key and v == value))
    }
  }

  claim identical(@keys(), keys_after((old self).keys(), key, @has_key(key)))
  claim identical(@get(key).keys(), with_gap_filled((old self).get(key).keys(), value))
  claim @differs_only_at(old self, key)

  edit values = @groups.get(key) else return false
  if not values.swap_remove(value) { return false }
  if values.is_empty() { _ = @groups.swap_remove(key) }
  @size -= 1
  true
}

// Removes a key and returns its values. The last key takes its place in the order of keys, so use
// retain where that order has to be kept.
pub fn SetMultimap.remove_key(edit self, key: K) -> ignorable Set<V> {
  claim every v: V { result.has(v) == (old self).has(key, v) }
  claim every k: K {
    every v: V { @has(k, v) == ((old self).has(k, v) and k != key) }
  }

  claim identical(@keys(), keys_after((old self).keys(), key, @has_key(key)))
  claim @differs_only_at(old self, key)

  values = @groups.swap_remove(key) else return Set()
  @size -= values.size
  values
}

// Gives a key just these values, and returns the ones that it had. The key keeps its place, unless
// there are no values, which removes it.
pub fn SetMultimap.replace(edit self, key: K, take values: Set<V>) -> ignorable Set<V> {
  claim every v: V { result.has(v) == (old self).has(key, v) }
  claim every k: K {
    every v: V {
      @has(k, v) == if k == key { (old values).has(v) } else { (old self).has(k, v) }
    }
  }

  claim identical(@keys(), keys_after((old self).keys(), key, @has_key(key)))
  claim identical(@get(key).keys(), (old values).keys())
  claim @differs_only_at(old self, key)

  if values.is_empty() { return @remove_key(key) }
  @size += values.size
  replaced = @groups.put(key, values) else Set()
  @size -= replaced.size
  replaced
}

// Keeps only the pairs that pass the test, and the keys that still have a value, both in order.
pub fn SetMultimap.retain(edit self, should_keep: fn(K, V) -> Bool) {
  claim every key: K {
    every value: V {
      @has(key, value) == ((old self).has(key, value) and should_keep(key, value))
    }
  }

  claim identical(@keys(), (old self).keys().filter(key => @has_key(key)))

  for key, edit values in @groups {
    invariant identical(@groups.keys(), (old @groups).keys())
    invariant every k: K {
      every v: V {
        (@groups.get(k) is some(kept) and kept.has(v))
          == ((old self).has(k, v) and (_rest.has(k) or should_keep(k, v)))
      }
    }

    @size -= values.size
    values.retain(value => should_keep(key, value))
    @size += values.size
  }

  spec filtered = @groups
  @groups.retain((_, values) => not values.is_empty())
  proof dropping_keeps_key_order(filtered, @groups, values => values.size > 0, key => @has_key(key))
}

// Returns a copy with only the pairs that pass the test. It stops at the test's first failure.
pub fn SetMultimap.filter<K, V, E>(self, should_keep: fn(K, V) -> Bool fails E) -> SetMultimap<K, V>
    fails E {
  claim fails == any key: K {
    any value: V { @has(key, value) and should_keep(key, value) fails }
  }

  claim if succeeds {
    every key: K {
      every value: V {
        result.has(key, value) == (@has(key, value) and should_keep(key, value) returns true)
      }
    }
  }

  var kept = SetMultimap<K, V>.new()
  for key, values in @groups {
    invariant every k: K {
      every v: V {
        kept.has(k, v) == (@has(k, v) and not _rest.has(k) and should_keep(k, v) returns true)
      }
    }

    invariant every k: K {
      every v: V {
        if @has(k, v) and not _rest.has(k) { should_keep(k, v) succeeds }
      }
    }

    prove every value: V { values.has(value) == @has(key, value) }
    passed = values.filter(value => should_keep(key, value))
    prove every value: V {
      if values.has(value) { should_keep(key, value) succeeds }
    }

    prove every value: V {
      passed.has(value) == (values.has(value) and should_keep(key, value) returns true)
    }

    kept.add_all(key, passed)
  }

  kept
}

// Whether every other key has the values that it had before, in the same order.
spec fn SetMultimap.differs_only_at(self, before: SetMultimap<K, V>, key: K) -> Bool {
  every other: K { other == key or identical(@get(other), before.get(other)) }
}
