import multimap { ListMultimap, SetMultimap }

data Version { major: Int, minor: Int }
Version is Ordered

test "keys are sorted by their own type's order, and their values stay as they were" {
  newer = Version { major: 1, minor: 10 }
  older = Version { major: 1, minor: 9 }
  var changes = ListMultimap.of_pairs([(newer, 'z'), (older, 'b'), (newer, 'a')])
  changes.sort_keys()
  expect changes.pairs() == [(older, 'b'), (newer, 'z'), (newer, 'a')]
}

data Label { text: Text }

test "no call but a sort needs the keys or the values to have an order" {
  (a, b) = (Label { text: "a" }, Label { text: "b" })
  var lists = ListMultimap.of_pairs([(a, b)]), sets = SetMultimap.of_pairs([(a, b)])
  lists.add(b, a)
  lists.add_all(b, [b])
  lists.replace(a, lists.remove_key(b))
  lists.retain((_, _) => true)
  expect lists.remove(a, a) and lists.has(a, b) and lists.has_key(a) and not lists.is_empty()
  expect lists.get(a) == [b] and lists.keys() == [a] and lists.key_count() == 1
  expect lists.filter((_, _) => true).compose(lists.inverted()).pairs() == [(a, a)]

  sets.add(b, a)
  sets.add_all(b, Set.of([b]))
  sets.replace(a, sets.remove_key(b))
  sets.retain((_, _) => true)
  expect sets.remove(a, a) and sets.has(a, b) and sets.has_key(a) and not sets.is_empty()
  expect sets.get(a) == Set.of([b]) and sets.keys() == [a] and sets.key_count() == 1
  expect sets.filter((_, _) => true).compose(sets.inverted()).pairs() == [(a, a)]
  expect lists.to_set_multimap() == sets and sets.to_list_multimap() == lists
}

test "what's added after sorting still goes at the end" {
  pairs: List<(Char, Int)> = [('c', 2), ('a', 3), ('a', 1)]
  var lists = ListMultimap.of_pairs(pairs), sets = SetMultimap.of_pairs(pairs)
  lists.sort_keys()
  lists.sort_values()
  sets.sort_keys()
  sets.sort_values()
  for (key, value) in [('b', 0), ('a', 2)] {
    lists.add(key, value)
    sets.add(key, value)
  }

  expected: List<(Char, Int)> = [('a', 1), ('a', 3), ('a', 2), ('c', 2), ('b', 0)]
  expect lists.pairs() == expected and sets.pairs() == expected
}

type Digit = Int where 0 <= it <= 9

test "sorting keys and values sorts the pairs" (pairs: List<(Digit, Digit)>) {
  var lists = ListMultimap.of_pairs(pairs), sets = SetMultimap.of_pairs(pairs)
  keys = lists.keys()
  lists.sort_values()
  sets.sort_values()
  expect lists.keys() == keys and sets.keys() == keys
  lists.sort_keys()
  sets.sort_keys()
  expect lists.pairs() == pairs.sorted()
  expect sets.pairs() == Set.of(pairs).keys().sorted()
}

// 0.0 and -0.0 tie, but have different bits, so they show whether a sort is stable.
fn bits_of(values: [F64]) -> List<u64> { values.map(value => value.bits()) }

test "values that tie stay in their order" {
  var readings = ListMultimap<Char, F64>.new()
  readings.add_all('a', [1.0, -0.0, 0.0, -1.0, 0.0])
  readings.sort_values()
  expect bits_of(readings.get('a')) == bits_of([-1.0, -0.0, 0.0, 0.0, 1.0])
}

test "values that tie stay in their order in a long list" (signs: List<Bool>) {
  zeros = List.filled(50, signs).flat_map(part => part.map(sign => if sign { -0.0 } else { 0.0 }))
  var readings = ListMultimap<Char, F64>.new()
  for zero in zeros { readings.add_all('a', [1.0, zero]) }
  readings.sort_values()
  expect bits_of(readings.get('a')) == bits_of(zeros + List.filled(zeros.size, 1.0))
}

test "a NaN is sorted last, and isn't lost" {
  var readings = ListMultimap<Char, F64>.new()
  readings.add_all('a', [2.0, 0.0 / 0.0, 1.0])
  readings.sort_values()
  expect readings.size == 3 and readings.get('a')[..2] == [1.0, 2.0]
  expect readings.get('a')[2].is_nan()
}
