import multimap { ListMultimap, SetMultimap }
import ./samples { Color, Name }

test "an inverted list has the keys in their order, once for each repeat" {
  likes = ListMultimap.of_pairs([('b', 1), ('a', 2), ('a', 1), ('b', 1)])
  expect likes.inverted().pairs() == [(1, 'b'), (1, 'b'), (1, 'a'), (2, 'a')]
}

test "inverting a list multimap turns its pairs around, in order" (pairs: List<(Name, Color)>) {
  colors = ListMultimap.of_pairs(pairs)
  expect colors.inverted() == ListMultimap.of_pairs(colors.pairs().map(((a, b)) => (b, a)))
}

test "inverting a set multimap turns its pairs around, and back" (pairs: List<(Name, Color)>) {
  colors = SetMultimap.of_pairs(pairs)
  expect colors.inverted() == SetMultimap.of_pairs(pairs.map(((a, b)) => (b, a)))
  expect colors.inverted().inverted() == colors
}

test "composing lists keeps each route, and drops a key that leads nowhere" {
  first = ListMultimap.of_pairs([('a', 2), ('a', 1), ('a', 2), ('b', 3)])
  second = ListMultimap.of_pairs([(1, 'x'), (2, 'y'), (2, 'x')])
  expect first.compose(second).get('a') == ['y', 'x', 'x', 'y', 'x']
  expect first.compose(second).keys() == ['a']
}

test "composing joins the pairs" (first: List<(Name, Color)>, second: List<(Color, Bool)>) {
  var joined = List<(Name, Bool)>()
  for (name, color) in first {
    for (other, flag) in second {
      if color == other { joined.push((name, flag)) }
    }
  }

  lists = ListMultimap.of_pairs(first).compose(ListMultimap.of_pairs(second))
  expect lists == ListMultimap.of_pairs(joined)
  sets = SetMultimap.of_pairs(first).compose(SetMultimap.of_pairs(second))
  expect sets == SetMultimap.of_pairs(joined)
}
