import multimap { ListMultimap, SetMultimap }

data Sale { town: Text, cents: Int }
data BadNumber { text: Text }

// An iterator of a user's own, which can fail.
type Numbers { texts: List<Text>, at: Size = 0 }

Numbers is Iterator {
  fn next(edit self) -> Int? fails BadNumber {
    text = try @texts.get(@at)
    @at += 1
    number_in(text)
  }
}

fn number_in(text: Str) -> Int fails BadNumber { text.to_int() else fail BadNumber { text } }

test "records are grouped by a field" {
  first = Sale { town: "Oslo", cents: 5 }
  second = Sale { town: "Rome", cents: 7 }
  by_town = ListMultimap.group_by([first, second, first], sale => sale.town)
  expect by_town.keys() == ["Oslo", "Rome"]
  expect by_town.get("Oslo") == [first, first] and by_town.get("Rome") == [second]
}

test "each list is the items that have its key, in order" (items: List<u8>) {
  groups = ListMultimap.group_by(items, item => item % 3)
  for key in u8(0)..3 {
    expect groups.get(key) == items.filter(item => item % 3 == key)
  }

  expect groups.size == items.size
  expect groups == ListMultimap.of_pairs(items.map(item => (item % 3, item)))
}

test "an iterator's items are grouped, even if they're borrowed" {
  by_size = ListMultimap.group_iterator_by("to be or not to be".words(), word => word.size)
  expect by_size.get(2) == ["to", "be", "or", "to", "be"] and by_size.get(3) == ["not"]
}

test "a failure of the key function or the iterator reaches the caller" {
  texts: List<Text> = ["1", "x", "y"]
  expect ListMultimap.group_by(texts, text => number_in(text)) fails BadNumber { text: "x" }
  expect ListMultimap.group_iterator_by(Numbers { texts }, n => n % 2) fails BadNumber { text: "x" }
}

test "each set is the distinct items that have its key" (items: List<u8>) {
  groups = SetMultimap.group_by(items, item => item % 3)
  for key in u8(0)..3 {
    expect groups.get(key) == Set.of(items.filter(item => item % 3 == key))
  }

  expect groups.size == Set.of(items).size
  expect groups == SetMultimap.of_pairs(items.map(item => (item % 3, item)))
}

test "an iterator's items are grouped into sets" {
  by_size = SetMultimap.group_iterator_by("to be or not to be".words(), word => word.size)
  expect by_size.pairs() == [(2, "to"), (2, "be"), (2, "or"), (3, "not")]
}

test "a failure reaches the caller when grouping into sets" {
  texts: List<Text> = ["1", "x", "y"]
  expect SetMultimap.group_by(texts, text => number_in(text)) fails BadNumber { text: "x" }
  expect SetMultimap.group_iterator_by(Numbers { texts }, n => n % 2) fails BadNumber { text: "x" }
}
