import multimap { ListMultimap, SetMultimap }
import ./samples { Color, Name }

test "going through a set multimap keeps the first of each repeat" {
  lists = ListMultimap.of_pairs([('b', 2), ('a', 1), ('b', 1), ('b', 2)])
  expect lists.to_set_multimap().to_list_multimap().pairs() == [('b', 2), ('b', 1), ('a', 1)]
}

test "converting keeps every distinct pair, in order" (pairs: List<(Name, Color)>) {
  sets = SetMultimap.of_pairs(pairs)
  expect ListMultimap.of_pairs(pairs).to_set_multimap().pairs() == sets.pairs()
  expect sets.to_list_multimap().pairs() == sets.pairs()
  expect sets.to_list_multimap().to_set_multimap() == sets
}
