// When two multimaps are `==`, which the laws in proved.stet rest on.

part of multimap

// Two set multimaps that have the same pairs are `==`, whatever order they hold them in.
pub proof fn same_pairs_are_equal<K: Key + Copy + Owned, V: Key + Copy>(
  a: SetMultimap<K, V>,
  b: SetMultimap<K, V>,
) {
  require every key: K {
    every value: V { a.has(key, value) == b.has(key, value) }
  }

  claim a == b

  prove every key, values in a.groups { b.has(key, values.key_at(0)) }
  prove every key, values in b.groups { a.has(key, values.key_at(0)) }
  prove every key: K { a.groups.has(key) == b.groups.has(key) }
  prove every key: K {
    every value: V { a.get(key).has(value) == b.get(key).has(value) }
  }

  prove every key: K { a.get(key) == b.get(key) }
  prove a.groups == b.groups

  spec a_keys = a.groups.entry_list().map(entry => entry.key)
  spec b_keys = b.groups.entry_list().map(entry => entry.key)
  prove every key: K { a_keys.count_of(key) == Int(a.groups.has(key)) }
  prove every key: K { b_keys.count_of(key) == Int(b.groups.has(key)) }
  prove is_permutation(a_keys, b_keys)
  prove a.size == a_keys.sum(key => a.get(key).size)
  prove b.size == b_keys.sum(key => b.get(key).size)
  prove b.size == b_keys.sum(key => a.get(key).size)
  prove a.size == b.size
}
