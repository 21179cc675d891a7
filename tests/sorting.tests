import multimap { ListMultimap, SetMultimap }

data Version { major: Int, minor: Int }
Version is Ordered

test "keys are sorted by their own type's order, and their values stay as they were" {
  newer = Version { major: 1, minor: 10 }
  older = Version { major: 1, minor: 9 }
  var changes = ListMultimap.of_pairs([(newer, 'z'), (older, 'b'), (newer, 'a')])
  changes.sort_keys()
  expect changes.pairs() == [(older, 'b'), (newer, 'z'), (newer, 'a')]
}

type Digit = Int where 0 <= it <= 9

test "sorting keys and values sorts the pairs" (pairs: List<(Digit, Digit)>) {
  var lists = ListMultimap.of_pairs(pairs), sets = SetMultimap.of_pairs(pairs)
  keys = lists.keys()
  lists.sort_values()
  sets.sort_values()
  expect lists.keys() == keys and sets.keys() == keys
  lists.sort_keys()
  sets.sort_keys()
  expect lists.pairs() == pairs.sorted()
  expect sets.pairs() == Set.of(pairs).keys().sorted()
}
