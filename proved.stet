// This file is only here for its proofs, and the package's users can't import it.
import ./multimap { ListMultimap, SetMultimap }

// The claims of a function that takes a closure are only proved for the closures that it's given.
// But one call only asks about so many things, so a table of answers can stand for any closure that
// keeps no state. These are proved for every table. A missing answer is a failure, so a table that
// has every answer stands for a closure that can't fail.

pub data Missing { word: Text }

pub fn list_by_table(words: [Text], keys: Map<Text, Int>) -> ListMultimap<Int, Text> {
  claim fails == words.any(word => not keys.has(word))
  claim if fails Missing(missing) {
    words.first_where(word => not keys.has(word)) == missing.word
  }

  ListMultimap.group_by(words, word => keys.get(word) else fail Missing { word })
}

pub fn set_by_table(words: [Text], keys: Map<Text, Int>) -> SetMultimap<Int, Text> {
  claim fails == words.any(word => not keys.has(word))
  claim if fails Missing(missing) {
    words.first_where(word => not keys.has(word)) == missing.word
  }

  SetMultimap.group_by(words, word => keys.get(word) else fail Missing { word })
}

pub fn filter_list_by_table(
  words: ListMultimap<Int, Text>,
  wanted: Map<(Int, Text), Bool>,
) -> ListMultimap<Int, Text> {
  words.filter((key, word) => wanted.get((key, word)) else fail Missing { word })
}

pub fn filter_set_by_table(
  words: SetMultimap<Int, Text>,
  wanted: Map<(Int, Text), Bool>,
) -> SetMultimap<Int, Text> {
  words.filter((key, word) => wanted.get((key, word)) else fail Missing { word })
}

pub fn retain_list_by_table(edit words: ListMultimap<Int, Text>, wanted: Set<(Int, Text)>) {
  words.retain((key, word) => wanted.has((key, word)))
}

pub fn retain_set_by_table(edit words: SetMultimap<Int, Text>, wanted: Set<(Int, Text)>) {
  words.retain((key, word) => wanted.has((key, word)))
}

// This stands for any iterator that stops. It yields some words, and then either ends or fails.
pub type Feed { words: List<Text>, at: Size, breaks: Bool } where at <= words.size

pub data Broken {}

Feed is Iterator {
  fn next(edit self) -> Text? fails Broken {
    if @at == @words.size {
      if @breaks { fail Broken {} }
      return none
    }

    @at += 1
    @words[@at - 1]
  }
}

pub fn list_from_feed(
  words: [Text],
  breaks: Bool,
  keys: Map<Text, Int>,
) -> ListMultimap<Int, Text> {
  claim fails == (breaks or words.any(word => not keys.has(word)))
  claim if succeeds {
    every key: Int {
      identical(result.get(key), words.filter(word => keys.get(word) == key))
    }
  }

  feed = Feed { words: copy words, at: 0, breaks }
  ListMultimap.group_iterator_by(feed, word => keys.get(word) else fail Missing { word })
}

pub fn set_from_feed(words: [Text], breaks: Bool, keys: Map<Text, Int>) -> SetMultimap<Int, Text> {
  claim fails == (breaks or words.any(word => not keys.has(word)))
  claim if succeeds {
    every key: Int {
      every word: Text {
        result.has(key, word) == (words.has(word) and keys.get(word) == key)
      }
    }
  }

  feed = Feed { words: copy words, at: 0, breaks }
  SetMultimap.group_iterator_by(feed, word => keys.get(word) else fail Missing { word })
}

// A Feed yields Text that it owns. These two add the only proofs for values that are borrowed: that
// `add` keeps its claims for a Str, and that grouping them leaves no key without values.

pub fn count_words(text: Str) -> Size {
  ListMultimap.group_iterator_by(text.words(), word => word.size).size
}

pub fn count_distinct_words(text: Str) -> Size {
  SetMultimap.group_iterator_by(text.words(), word => word.size).size
}

// The laws below, and many tests, rely on `==` to notice a difference.

pub fn compare_sets(a: SetMultimap<Int, Text>, b: SetMultimap<Int, Text>) -> Bool {
  spec have_same_pairs = every key: Int {
    every value: Text { a.has(key, value) == b.has(key, value) }
  }

  claim result == have_same_pairs

  prove if have_same_pairs { a == b } by { multimap.same_pairs_are_equal(a, b) }
  a == b
}

pub fn compare_lists(a: ListMultimap<Int, Text>, b: ListMultimap<Int, Text>) -> Bool {
  claim if result {
    every key: Int { a.get(key) == b.get(key) }
  }

  a == b
}

// Inverting a set multimap twice gives back the original.
pub fn invert_twice(relation: SetMultimap<Int, Text>) -> Bool {
  claim result

  twice = relation.inverted().inverted()
  proof multimap.same_pairs_are_equal(twice, relation)
  twice == relation
}

// Closing a closure changes nothing.
pub fn close_twice(relation: SetMultimap<Text, Text>) -> Bool {
  claim result

  once = multimap.transitive_closure(relation)
  twice = multimap.transitive_closure(once)
  proof multimap.closure_is_closed(relation, once)
  proof multimap.same_pairs_are_equal(twice, once)
  twice == once
}

// Equal Ints can't be told apart, so it takes floats to show that the sort is stable: 0.0 and -0.0
// tie, but aren't identical.
pub fn sort_floats(edit readings: ListMultimap<Text, F64>) { readings.sort_values() }
