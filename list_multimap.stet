part of multimap

// A map from each key to a list of values, which keeps repeats and the order they were added in.
pub type ListMultimap<K: Key + Copy + Owned, V> {
  // Each key with its values. `for key, values in multimap.groups` visits them without copying.
  pub readonly groups: Map<K, List<V>>,
  // The number of pairs, counting repeats.
  pub readonly size: Size,
}
  // No key is left without values.
  claim every _, values in @groups { values.size > 0 }
  claim @size == @groups.entry_list().sum(entry => entry.value.size)

// Two are equal if each key has the same values in the same order. The order of keys is ignored.
ListMultimap is Equal

pub fn ListMultimap.new() -> ListMultimap<K, V> {
  claim every key: K { result.get(key).size == 0 }

  ListMultimap { groups: Map(), size: 0 }
}

pub fn ListMultimap.of_pairs(take pairs: List<(K, V)>) -> ListMultimap<K, V> {
  claim every key: K { identical(result.get(key), values_under(old pairs, key)) }

  var multimap = ListMultimap<K, V>.new()
  for (key, value) in take pairs { multimap.add(key, value) }

  multimap
}

// Puts a copy of each item under its key, in order. It stops at the first failure of key_of.
pub fn ListMultimap.group_by<K, V: Copy, E>(
  items: [V],
  key_of: fn(V) -> K fails E,
) -> ListMultimap<K, V> fails E {
  claim fails == any item in items { key_of(item) fails }
  claim if succeeds {
    every key: K {
      identical(result.get(key), items.filter(item => key_of(item) == key))
    }
  }

  var multimap = ListMultimap<K, V>.new()
  for item in items { multimap.add(key_of(item), item) }
  multimap
}

// The same as group_by, for what an iterator yields. It also stops if the iterator fails.
pub fn ListMultimap.group_iterator_by<K, V, I: Iterator of V, E>(
  take items: I,
  key_of: fn(V) -> K fails E,
) -> ListMultimap<K, V> fails I.Failure | E {
  var multimap = ListMultimap<K, V>.new()
  for item in take items { multimap.add(key_of(item), item) }
  multimap
}

// Returns the key's values in order. There are none if the key isn't present.
pub fn ListMultimap.get(self, key: K) -> [V] {
  from self

  // The other claims are in terms of this call, so this ties them to what `groups` shows.
  claim if @groups.has(key) { identical(result, @groups[key]) } else { result.size == 0 }

  values = @groups.get(key) else return []
  values
}

pub fn ListMultimap.has_key(self, key: K) -> Bool {
  claim result == (@get(key).size > 0)

  @groups.has(key)
}

// Searches the key's values from the first.
pub fn ListMultimap.has<K, V: Equal>(self, key: K, value: V) -> Bool {
  claim result == any held in @get(key) { held == value }

  @get(key).has(value)
}

pub fn ListMultimap.is_empty(self) -> Bool {
  claim result == (@size == 0)

  @groups.is_empty()
}

pub fn ListMultimap.key_count(self) -> Size {
  claim result == @keys().size

  @groups.size
}

// Returns each key once.
pub fn ListMultimap.keys(self) -> List<K> {
  claim every key: K { result.count_of(key) == Int(@get(key).size > 0) }

  @groups.keys()
}

// Returns a copy of every pair, key by key.
pub fn ListMultimap.pairs<K, V: Copy>(self) -> List<(K, V)> {
  claim every key: K { identical(values_under(result, key), @get(key)) }

  var pairs = List<(K, V)>()
  for key, values in @groups {
    invariant every k: K {
      identical(values_under(pairs, k), if _rest.has(k) { [] } else { @get(k) })
    }

    spec before = pairs
    for at, value in values {
      invariant every k: K {
        identical(
          values_under(pairs, k),
          if k == key { values[..at] } else { values_under(before, k) },
        )
      }

      pairs.push((key, value))
    }
  }

  pairs
}

// Puts a value after the key's others.
pub fn ListMultimap.add(edit self, key: K, take value: V) {
  claim identical(@get(key), (old self).get(key) + [old value])
  claim @differs_only_at(old self, key)
  claim identical(@keys(), keys_after((old self).keys(), key, @has_key(key)))

  @groups.get_or_insert(key, []).push(value)
  @size += 1
}

// Puts the values after the key's others. If there are none, the key isn't added.
pub fn ListMultimap.add_all(edit self, key: K, take values: List<V>) {
  claim identical(@get(key), (old self).get(key) + old values)
  claim @differs_only_at(old self, key)
  claim identical(@keys(), keys_after((old self).keys(), key, @has_key(key)))

  if values.is_empty() { return }
  @size += values.size
  @groups.get_or_insert(key, []).append(values)
}

// Removes the first of the key's values that equals this one, and returns whether there was one.
// If no value is left, the key goes too, as in remove_key.
pub fn ListMultimap.remove<K, V: Equal>(edit self, key: K, value: V) -> ignorable Bool {
  spec before = (old self).get(key)

  claim result == before.has(value)
  claim identical(
    @get(key),
    if before.find(value) is some(at) { before.without(at) } else { before },
  )
  claim @differs_only_at(old self, key)
  claim identical(@keys(), keys_after((old self).keys(), key, @has_key(key)))

  edit values = @groups.get(key) else return false
  at = values.find(value) else return false
  _ = values.remove(at)
  if values.is_empty() { _ = @groups.swap_remove(key) }
  @size -= 1
  true
}

// Removes a key and returns its values. The last key takes its place in the order of keys, so use
// retain where that order has to be kept.
pub fn ListMultimap.remove_key(edit self, key: K) -> ignorable List<V> {
  claim identical(result, (old self).get(key)) and @get(key).size == 0
  claim @differs_only_at(old self, key)
  claim identical(@keys(), keys_after((old self).keys(), key, @has_key(key)))

  values = @groups.swap_remove(key) else return []
  @size -= values.size
  values
}

// Gives a key just these values, and returns the ones that it had. The key keeps its place, unless
// there are no values, which removes it.
pub fn ListMultimap.replace(edit self, key: K, take values: List<V>) -> ignorable List<V> {
  claim identical(result, (old self).get(key)) and identical(@get(key), old values)
  claim @differs_only_at(old self, key)
  claim identical(@keys(), keys_after((old self).keys(), key, @has_key(key)))

  if values.is_empty() { return @remove_key(key) }
  @size += values.size
  replaced = @groups.put(key, values) else []
  @size -= replaced.size
  replaced
}

// Keeps only the pairs that pass the test, and the keys that still have a value, both in order.
pub fn ListMultimap.retain(edit self, should_keep: fn(K, V) -> Bool) {
  claim every key: K {
    identical(@get(key), (old self).get(key).filter(value => should_keep(key, value)))
  }

  claim identical(@keys(), (old self).keys().filter(key => @has_key(key)))

  for key, edit values in @groups {
    invariant identical(@groups.keys(), (old @groups).keys())
    invariant every other: K { @groups.has(other) == (old @groups).has(other) }
    invariant every other, before in old @groups {
      identical(
        @groups.get(other),
        some(
          if _rest.has(other) { before } else { before.filter(value => should_keep(other, value)) }
        ),
      )
    }

    @size -= values.size
    values.retain(value => should_keep(key, value))
    @size += values.size
  }

  spec filtered = @groups
  @groups.retain((_, values) => not values.is_empty())
  proof dropping_keeps_key_order(filtered, @groups, values => values.size > 0, key => @has_key(key))
}

// Returns a copy with only the pairs that pass the test. It stops at the test's first failure.
pub fn ListMultimap.filter<K, V: Copy, E>(
  self,
  should_keep: fn(K, V) -> Bool fails E,
) -> ListMultimap<K, V> fails E {
  claim fails == any key, values in @groups {
    any value in values { should_keep(key, value) fails }
  }

  claim if succeeds {
    every key: K {
      identical(result.get(key), @get(key).filter(value => should_keep(key, value) returns true))
    }
  }

  var kept = ListMultimap<K, V>.new()
  for key, values in @groups {
    invariant every k: K {
      identical(
        kept.get(k),
        if _rest.has(k) { [] } else { @get(k).filter(value => should_keep(k, value) returns true) },
      )
    }

    passed = values.filter(value => should_keep(key, value))
    prove every value in values { should_keep(key, value) succeeds }
    prove identical(passed, values.filter(value => should_keep(key, value) returns true))
    prove kept.get(key).size == 0
    kept.add_all(key, passed)
  }

  kept
}

// The values that the pairs have for one key, in order.
spec fn values_under<K: Equal + Exact, V: Exact>(pairs: [(K, V)], key: K) -> [V] {
  pairs.filter(pair => pair.0 == key).map(pair => pair.1)
}

// Whether every other key has the values that it had before, in the same order.
spec fn ListMultimap.differs_only_at(self, before: ListMultimap<K, V>, key: K) -> Bool {
  every other: K { other == key or identical(@get(other), before.get(other)) }
}
