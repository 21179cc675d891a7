import multimap { ListMultimap }
import ./samples { Color, Few, Name, all_few }
import ./steps { Returned, Step }

test "a key keeps its repeats, in the order they were added" {
  var headers = ListMultimap<Text, Text>.new()
  headers.add("via", "proxy")
  headers.add("host", "example.org")
  headers.add_all("via", ["cache", "proxy"])
  expect headers.get("via") == ["proxy", "cache", "proxy"]
  expect headers.keys() == ["via", "host"]
  expect headers.size == 4 and headers.key_count() == 2
  expect headers.has("via", "cache") and not headers.has("host", "cache")
}

test "adding no values doesn't add the key" {
  var headers = ListMultimap<Text, Text>.new()
  headers.add_all("via", [])
  expect headers.is_empty() and not headers.has_key("via") and headers.get("via").is_empty()
}

test "equality looks at the order of values, but not of keys" {
  var a = ListMultimap<Int, Int>.new(), b = ListMultimap<Int, Int>.new()
  a.add(1, 10)
  a.add(2, 20)
  b.add(2, 20)
  b.add(1, 10)
  expect a == b
  a.add_all(3, [1, 2])
  b.add_all(3, [2, 1])
  expect a != b
}

test "a key goes with its last value" {
  var numbers = ListMultimap.of_pairs([('a', 1), ('a', 2), ('a', 1)])
  expect numbers.remove('a', 1) and numbers.get('a') == [2, 1]
  expect not numbers.remove('a', 3) and not numbers.remove('b', 1)
  expect numbers.remove('a', 2) and numbers.remove('a', 1)
  expect not numbers.has_key('a') and numbers == ListMultimap.new()
}

test "filtering and replacing keep the order of keys, and removing a key moves the last one" {
  var numbers = ListMultimap.of_pairs([(1, 0), (2, 5), (3, 5), (4, 5), (4, 0)])
  expect numbers.filter((_, value) => value > 0).keys() == [2, 3, 4]
  numbers.retain((_, value) => value > 0)
  expect numbers.replace(2, [7, 8]) == [5]
  expect numbers.pairs() == [(2, 7), (2, 8), (3, 5), (4, 5)]
  expect numbers.remove_key(2) == [7, 8] and numbers.keys() == [4, 3]
}

fn values_of(model: [(Few, Few)], key: Few) -> List<Few> {
  model.filter(pair => pair.0 == key).map(pair => pair.1)
}

fn apply_to_model(edit model: List<(Few, Few)>, step: Step<Few, Few>) -> Returned<Few> {
  match step {
    :add(key, value) => model.push((key, value))
    :add_all(key, more) => model.append(more.map(value => (key, value)))
    :remove(key, value) => {
      at = model.find((key, value)) else return Returned { has_changed: false }
      model.remove(at)
      return Returned { has_changed: true }
    }
    :remove_key(key) => return apply_to_model(edit model, :replace(key, []))
    :replace(key, others) => {
      values = values_of(model, key)
      model.retain(pair => pair.0 != key)
      model.append(others.map(value => (key, value)))
      return Returned { values }
    }
    :retain_except(unwanted) | :filter_except(unwanted) =>
      model.retain(pair => not unwanted.has(pair))
    :sort_keys => {}
    :sort_values => model.sort_by(pair => pair.1)
  }

  Returned {}
}

test "a list multimap behaves like a plain list of pairs" (steps: List<Step<Few, Few>>) {
  var lists = ListMultimap<Few, Few>.new(), model = List<(Few, Few)>()
  for step in steps {
    expect step.apply_to_lists(edit lists) == apply_to_model(edit model, step)
    expect_same(lists, model)
  }
}

fn expect_same(lists: ListMultimap<Few, Few>, model: [(Few, Few)]) {
  keys = Set.of(model.map(pair => pair.0))
  expect lists.size == model.size and lists.is_empty() == model.is_empty()
  expect lists.key_count() == keys.size and Set.of(lists.keys()) == keys
  for key in all_few {
    expect lists.get(key) == values_of(model, key)
    expect values_of(lists.pairs(), key) == values_of(model, key)
    expect lists.has_key(key) == keys.has(key)
    for value in all_few { expect lists.has(key, value) == model.has((key, value)) }
  }
}

unique type Ticket { number: Int }

test "values needn't be comparable or copyable" {
  var tickets = ListMultimap<Text, Ticket>.new()
  for number in 1..=3 { tickets.add("ann", Ticket { number }) }
  tickets.retain((_, ticket) => ticket.number != 2)
  expect tickets.remove_key("ann").map(ticket => ticket.number) == [1, 3]
}

test "retain asks about each pair once, in order" (pairs: List<(Name, Color)>) {
  var colors = ListMultimap.of_pairs(pairs), asked = List<(Name, Color)>()
  before = colors.pairs()
  colors.retain((name, color) => {
    asked.push((name, color))
    asked.size <= 2
  })

  expect asked == before and colors.pairs() == before.first_items(2)
}
