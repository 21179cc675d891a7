// Turning one kind of multimap into the other. The keys keep their order.

part of multimap

// Returns the same pairs without their repeats. Each value stays where it first appeared.
pub fn ListMultimap.to_set_multimap<K, V: Key + Copy>(self) -> SetMultimap<K, V> {
  claim every key: K {
    every value: V { result.has(key, value) == @get(key).has(value) }
  }

  var sets = SetMultimap<K, V>.new()
  for key, values in @groups {
    invariant every k: K {
      every v: V { sets.has(k, v) == (not _rest.has(k) and @get(k).has(v)) }
    }

    sets.add_all(key, Set.of(values))
  }

  sets
}

// Returns the same pairs, with each key's values listed in the order that its set has them.
pub fn SetMultimap.to_list_multimap(self) -> ListMultimap<K, V> {
  claim every key: K {
    every value: V { result.get(key).count_of(value) == Int(@has(key, value)) }
  }

  var lists = ListMultimap<K, V>.new()
  for key, values in @groups {
    invariant every k: K {
      every v: V {
        lists.get(k).count_of(v) == Int(not _rest.has(k) and @has(k, v))
      }
    }

    // The prover is very slow without these steps.
    prove every v: V { values.keys().count_of(v) == Int(@has(key, v)) }
    spec before = lists
    lists.add_all(key, values.keys())
    prove every v: V {
      lists.get(key).count_of(v) == before.get(key).count_of(v) + Int(@has(key, v))
    }
  }

  lists
}
