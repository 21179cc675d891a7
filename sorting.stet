// Putting keys and values in order. These are the only calls that need a type to have `<`. What's
// added afterward still goes at the end.

part of multimap

pub fn ListMultimap.sort_keys<K: Ordered, V>(edit self) {
  claim every key: K { identical(@get(key), (old self).get(key)) }
  claim identical(@keys(), (old self).keys().sorted())

  var sorted = ListMultimap<K, V>.new()
  keys = @keys().sorted()
  for at, key in keys {
    invariant every k: K { identical(sorted.get(k) + @get(k), (old self).get(k)) }
    invariant identical(sorted.keys(), keys[..at])
    invariant every k: K { @has_key(k) == keys[at..].has(k) }

    proof key_comes_up_once(keys, at)
    sorted.add_all(key, @remove_key(key))
    prove sorted.has_key(key)
  }

  self = sorted
}

pub fn SetMultimap.sort_keys<K: Ordered, V>(edit self) {
  claim every key: K {
    every value: V { @has(key, value) == (old self).has(key, value) }
  }

  claim identical(@keys(), (old self).keys().sorted())
  claim every key: K { identical(@get(key).keys(), (old self).get(key).keys()) }

  var sorted = SetMultimap<K, V>.new()
  keys = @keys().sorted()
  for at, key in keys {
    invariant every k: K {
      every v: V { (sorted.has(k, v) or @has(k, v)) == (old self).has(k, v) }
    }

    invariant every k: K {
      every v: V {
        if @has(k, v) { keys[at..].has(k) }
      }
    }

    invariant identical(sorted.keys(), keys[..at])
    invariant every k in keys[at..] { @has_key(k) }
    invariant every k: K {
      identical(sorted.get(k).keys() + @get(k).keys(), (old self).get(k).keys())
    }

    proof key_comes_up_once(keys, at)
    sorted.add_all(key, @remove_key(key))
    prove sorted.has_key(key)
  }

  self = sorted
}

// Sorts each key's values. The sort is stable.
pub fn ListMultimap.sort_values<K, V: Ordered>(edit self) {
  claim every key: K { identical(@get(key), (old self).get(key).sorted()) }
  claim identical(@keys(), (old self).keys())

  for _, edit values in @groups {
    invariant identical(@groups.keys(), (old @groups).keys())
    invariant every key, before in old @groups {
      identical(@groups.get(key), some(if _rest.has(key) { before } else { before[..].sorted() }))
    }

    spec before = values
    values.sort()
    prove identical(values, before[..].sorted())
  }
}

// Sorts each key's values.
pub fn SetMultimap.sort_values<K, V: Ordered>(edit self) {
  claim every key: K {
    identical(@get(key).keys(), (old self).get(key).keys().sorted())
  }

  claim identical(@keys(), (old self).keys())

  keys = @keys()
  for at, key in keys {
    invariant identical(@keys(), keys)
    invariant every k: K {
      identical(
        @get(k).keys(),
        if keys[..at].has(k) {
          (old self).get(k).keys().sorted()
        } else {
          (old self).get(k).keys()
        },
      )
    }

    // Each key comes up once, so its values are still as they were.
    proof {
      prove keys.count_of(key) == 1
      prove not keys[..at].has(key)
      prove identical(@get(key).keys(), (old self).get(key).keys())
      prove every k: K { keys[..at + 1].has(k) == (keys[..at].has(k) or k == key) }
    }

    @replace(key, sorted_set(@get(key)))
  }
}

fn sorted_set<T: Key + Copy + Ordered>(set: Set<T>) -> Set<T> {
  claim identical(result.keys(), set.keys().sorted())

  Set.of(set.keys().sorted())
}
