import multimap { ListMultimap, SetMultimap }

data Sale { town: Text, cents: Int }
data BadNumber { text: Text }

// An iterator of a user's own, which can fail.
type Numbers { texts: List<Text>, at: Size = 0 }

Numbers is Iterator {
  fn next(edit self) -> Int? fails BadNumber {
    text = try @texts.get(@at)
    @at += 1
    number_in(text)
  }
}

fn number_in(text: Str) -> Int fails BadNumber { text.to_int() else fail BadNumber { text } }

test "records are grouped by a field" {
  first = Sale { town: "Oslo", cents: 5 }
  second = Sale { town: "Rome", cents: 7 }
  by_town = ListMultimap.group_by([first, second, first], sale => sale.town)
  expect by_town.keys() == ["Oslo", "Rome"]
  expect by_town.get("Oslo") == [first, first] and by_town.get("Rome") == [second]
}

test "each list is the items that have its key, in order" (items: List<u8>) {
  groups = ListMultimap.group_by(items, item => item % 3)
  for key in u8(0)..3 {
    expect groups.get(key) == items.filter(item => item % 3 == key)
  }

  expect groups.size == items.size
  expect groups == ListMultimap.of_pairs(items.map(item => (item % 3, item)))
}

test "an iterator's items are grouped, even if they're borrowed" {
  by_size = ListMultimap.group_iterator_by("to be or not to be".words(), word => word.size)
  expect by_size.get(2) == ["to", "be", "or", "to", "be"] and by_size.get(3) == ["not"]
}

test "a failure of the key function or the iterator reaches the caller" {
  texts: List<Text> = ["1", "x", "y"]
  expect ListMultimap.group_by(texts, text => number_in(text)) fails BadNumber { text: "x" }
  expect ListMultimap.group_iterator_by(Numbers { texts }, n => n % 2) fails BadNumber { text: "x" }
}

test "each set is the distinct items that have its key" (items: List<u8>) {
  groups = SetMultimap.group_by(items, item => item % 3)
  for key in u8(0)..3 {
    expect groups.get(key) == Set.of(items.filter(item => item % 3 == key))
  }

  expect groups.size == Set.of(items).size
  expect groups == SetMultimap.of_pairs(items.map(item => (item % 3, item)))
}

test "an iterator's items are grouped into sets" {
  by_size = SetMultimap.group_iterator_by("to be or not to be".words(), word => word.size)
  expect by_size.pairs() == [(2, "to"), (2, "be"), (2, "or"), (3, "not")]
}

test "a failure reaches the caller when grouping into sets" {
  texts: List<Text> = ["1", "x", "y"]
  expect SetMultimap.group_by(texts, text => number_in(text)) fails BadNumber { text: "x" }
  expect SetMultimap.group_iterator_by(Numbers { texts }, n => n % 2) fails BadNumber { text: "x" }
}

fn numbers_of(items: [Int]) -> Numbers { Numbers { texts: items.map(n => "{n}") } }

fn expect_same_groups(items: [Int], key_count: Int) {
  pairs = items.map(n => (n % key_count, n))
  lists = ListMultimap.of_pairs(pairs).pairs()
  sets = SetMultimap.of_pairs(pairs).pairs()
  expect lists.size == items.size and sets.size == Set.of(items).size
  expect ListMultimap.group_by(items, n => n % key_count).pairs() == lists
  expect SetMultimap.group_by(items, n => n % key_count).pairs() == sets
  expect ListMultimap.group_iterator_by(numbers_of(items), n => n % key_count).pairs() == lists
  expect SetMultimap.group_iterator_by(numbers_of(items), n => n % key_count).pairs() == sets
}

test "a slice and an iterator give the same groups, in the same order" (items: List<Int>) {
  expect_same_groups(items, 3)
}

// Generated lists are short.
test "a long sequence loses nothing, whether it has few keys or many" {
  expect_same_groups(List.filled_by(5_000, n => n % 4_000), each(1, 7, 5_000))
}

// Groups the texts in one of four ways, and returns the number of pairs.
fn group_texts(way: Int, texts: [Text], key_of: fn(Str) -> Int fails BadNumber) -> Int {
  joined = texts.join(" ")
  match way {
    0 => ListMultimap.group_by(texts, text => key_of(text)).size
    1 => SetMultimap.group_by(texts, text => key_of(text)).size
    2 => ListMultimap.group_iterator_by(joined.words(), text => key_of(text)).size
    else => SetMultimap.group_iterator_by(joined.words(), text => key_of(text)).size
  }
}

test "the key function is asked about each item in order, until it fails" {
  texts: List<Text> = ["2", "1", "2", "x", "3", "y"]
  var asked = List<Text>()
  expect group_texts(each(0..4), texts, text => {
    asked.push(text)
    number_in(text)
  }) fails BadNumber { text: "x" }

  expect asked == ["2", "1", "2", "x"]
}

test "an iterator isn't read past the item that has no key" {
  texts: List<Text> = ["1", "2", "x"]
  expect ListMultimap.group_iterator_by(Numbers { texts }, n => odd(n)) fails BadNumber {
    text: "2",
  }

  expect SetMultimap.group_iterator_by(Numbers { texts }, n => odd(n)) fails BadNumber { text: "2" }
}

fn odd(n: Int) -> Int fails BadNumber {
  if n % 2 == 1 { n } else { fail BadNumber { text: "{n}" } }
}

test "filter asks about each pair in order, until its test fails" {
  pairs: List<(Char, Int)> = [('a', 1), ('b', 4), ('a', 3), ('a', 2), ('a', 5)]
  var asked = List<Int>()
  expect ListMultimap.of_pairs(pairs).filter((_, n) => is_small(edit asked, n)) fails BadNumber {
    text: "2",
  }

  expect SetMultimap.of_pairs(pairs).filter((_, n) => is_small(edit asked, n)) fails BadNumber {
    text: "2",
  }

  expect asked == [1, 3, 2, 1, 3, 2]
}

fn is_small(edit asked: List<Int>, n: Int) -> Bool fails BadNumber {
  asked.push(n)
  odd(n) < 3
}

test "a set or a range is grouped by way of a list" {
  expect ListMultimap.group_by(Set.of([5, 2, 3]).keys(), n => n % 2).get(1) == [5, 3]
  expect ListMultimap.group_by(List.filled_by(8 - 3, at => 3 + at), n => n % 2).get(1) == [3, 5, 7]
}
