// Putting keys and values in order. These are the only calls that need a type to have `<`. What's
// added afterward still goes at the end.

part of multimap

pub fn ListMultimap.sort_keys<K: Ordered, V>(edit self) {
  claim every key: K { identical(@get(key), (old self).get(key)) }

  var sorted = ListMultimap<K, V>.new()
  keys = @keys().sorted()
  for key in keys {
    invariant every k: K { identical(sorted.get(k) + @get(k), (old self).get(k)) }

    sorted.add_all(key, @remove_key(key))
  }

  self = sorted
}

pub fn SetMultimap.sort_keys<K: Ordered, V>(edit self) {
  claim every key: K {
    every value: V { @has(key, value) == (old self).has(key, value) }
  }

  var sorted = SetMultimap<K, V>.new()
  keys = @keys().sorted()
  for at, key in keys {
    invariant every k: K {
      every v: V { (sorted.has(k, v) or @has(k, v)) == (old self).has(k, v) }
    }

    invariant every k: K {
      every v: V {
        if @has(k, v) { keys[at..].has(k) }
      }
    }

    sorted.add_all(key, @remove_key(key))
  }

  self = sorted
}

// Sorts each key's values. The sort is stable.
pub fn ListMultimap.sort_values<K, V: Ordered>(edit self) {
  for _, edit values in @groups { values.sort() }
}

// Sorts each key's values.
pub fn SetMultimap.sort_values<K, V: Ordered>(edit self) {
  for key in @keys() { @replace(key, Set.of(@get(key).keys().sorted())) }
}
