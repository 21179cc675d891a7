import multimap { ListMultimap, SetMultimap }
import random
import ./compose_model { plain_compose }
import ./notation { lists_of, relation_of }
import ./samples { Color, Name }

test "an inverted list has the keys in their order, once for each repeat" {
  likes = ListMultimap.of_pairs([('b', 1), ('a', 2), ('a', 1), ('b', 1)])
  expect likes.inverted().pairs() == [(1, 'b'), (1, 'b'), (1, 'a'), (2, 'a')]
}

test "equal list multimaps can have different inverses, until their keys are sorted" {
  first = lists_of("a>x b>x")
  var second = lists_of("b>x a>x")
  expect first == second
  expect first.inverted().get("x") == ["a", "b"] and second.inverted().get("x") == ["b", "a"]
  second.sort_keys()
  expect second.inverted().get("x") == ["a", "b"]
}

test "inverting a list multimap turns its pairs around, in order" (pairs: List<(Name, Color)>) {
  colors = ListMultimap.of_pairs(pairs)
  expect colors.inverted() == ListMultimap.of_pairs(colors.pairs().map(((a, b)) => (b, a)))
}

test "inverting a set multimap turns its pairs around, and back" (pairs: List<(Name, Color)>) {
  colors = SetMultimap.of_pairs(pairs)
  expect colors.inverted() == SetMultimap.of_pairs(pairs.map(((a, b)) => (b, a)))
  expect colors.inverted().inverted() == colors
}

test "composing lists keeps each route, and drops a key that leads nowhere" {
  first = ListMultimap.of_pairs([('a', 2), ('a', 1), ('a', 2), ('b', 3)])
  second = ListMultimap.of_pairs([(1, 'x'), (2, 'y'), (2, 'x')])
  expect first.compose(second).get('a') == ['y', 'x', 'x', 'y', 'x']
  expect first.compose(second).keys() == ['a']
}

test "a list multimap composed with itself keeps its repeats, until it's converted" {
  lists = lists_of("a>a a>b a>a b>c")
  composed = lists.compose(lists)
  expect composed.keys() == ["a"] and composed.get("a") == ["a", "b", "a", "c", "a", "b", "a"]
  expect composed.to_set_multimap().get("a").keys() == ["a", "b", "c"]
}

test "composing joins the pairs" (first: List<(Name, Color)>, second: List<(Color, Bool)>) {
  joined = plain_compose(first, second)
  lists = ListMultimap.of_pairs(first).compose(ListMultimap.of_pairs(second))
  expect lists == ListMultimap.of_pairs(joined)
  sets = SetMultimap.of_pairs(first).compose(SetMultimap.of_pairs(second))
  expect sets == SetMultimap.of_pairs(joined)
}

test "composing sets that are equal keeps the order of each" {
  first = relation_of("a>p a>q a>r d>t b>r b>q c>r c>p")
  second = relation_of("p>x p>y q>z q>y q>w r>y r>x")
  expect first.compose(second).pairs()
    == relation_of("a>x a>y a>z a>w b>y b>x b>z b>w c>y c>x").pairs()
}

fn expect_plain_order(first: SetMultimap<Int, Int>, second: SetMultimap<Int, Int>) {
  routes = plain_compose(first.pairs(), second.pairs())
  expect first.compose(second).pairs() == SetMultimap.of_pairs(routes).pairs()
}

// Composing only takes its short cuts on large sets that overlap many times, which generated lists
// of pairs don't have. These sets range from empty to nearly the whole pool, with a few other
// values.
test "composing sets that often overlap keeps every pair and the order" (seed: Int) {
  var rng = random.new(seed)
  var first = SetMultimap<Int, Int>.new(), second = SetMultimap<Int, Int>.new()
  pool_size = 20 + rng.below(120)
  for key in 0..8 {
    var values = List.filled_by(rng.below(4 * pool_size), _ => Int(rng.below(pool_size)))
    for _ in 0..rng.below(4) { values.push(-1 - rng.below(20)) }
    rng.shuffle(edit values)
    second.add_all(key, Set.of(values))
  }

  for _ in 0..200 { first.add(rng.below(40), rng.below(9)) }
  expect_plain_order(first, second)
}

test "composing small sets that overlap after far larger ones keeps every pair and the order" {
  var first = SetMultimap<Int, Int>.new(), second = SetMultimap<Int, Int>.new()
  for key, size in [2000, 2001, 20, 21] {
    second.add_all(key, Set.of(List.filled_by(size, at => at - key)))
  }

  for key in 0..20 { first.add_all(key, Set.of([0, 1])) }
  for key in 20..40 { first.add_all(key, Set.of([2, 3, 1])) }
  expect_plain_order(first, second)
}

// The sizes lie around the least that's compared as bits, and around the end of a word of bits.
test "composing two sets that overlap keeps the order of whichever comes first" {
  n = each(13, 14, 16, 62, 63, 65)
  rising = List.filled_by(n, at => Int(at))
  falling = [101] + rising.reversed() + [100]
  var first = SetMultimap<Int, Char>.new(), second = SetMultimap<Char, Int>.new()
  for key in 0..40 {
    first.add_all(key, Set.of(if key % 2 == 0 { ['p', 'q'] } else { ['q', 'p'] }))
  }

  second.add_all('p', Set.of(rising))
  second.add_all('q', Set.of(falling))

  composed = first.compose(second)
  expect composed.keys() == List.filled_by(40, key => key)
  for key, values in composed.groups {
    expect values.keys() == if key % 2 == 0 { rising + [101, 100] } else { falling }
  }
}

test "a composed set's values can be borrowed" {
  line = List.filled_by(30, at => "word{at}").join(" ")
  var first = SetMultimap<Int, Int>.new(), second = SetMultimap<Int, Str>.new()
  for key in 0..20 { first.add_all(key, Set.of([0, 1, 2])) }
  for key in 0..3 {
    for word in line.words() { second.add(key, word) }
  }

  expect first.compose(second).get(19).keys().join(" ") == line
}
