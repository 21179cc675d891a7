import multimap { ListMultimap }
import ./samples { Color, Name }

test "a key keeps its repeats, in the order they were added" {
  var headers = ListMultimap<Text, Text>.new()
  headers.add("via", "proxy")
  headers.add("host", "example.org")
  headers.add_all("via", ["cache", "proxy"])
  expect headers.get("via") == ["proxy", "cache", "proxy"]
  expect headers.keys() == ["via", "host"]
  expect headers.size == 4 and headers.key_count() == 2
  expect headers.has("via", "cache") and not headers.has("host", "cache")
}

test "adding no values doesn't add the key" {
  var headers = ListMultimap<Text, Text>.new()
  headers.add_all("via", [])
  expect headers.is_empty() and not headers.has_key("via") and headers.get("via").is_empty()
}

test "equality looks at the order of values, but not of keys" {
  var a = ListMultimap<Int, Int>.new(), b = ListMultimap<Int, Int>.new()
  a.add(1, 10)
  a.add(2, 20)
  b.add(2, 20)
  b.add(1, 10)
  expect a == b
  a.add_all(3, [1, 2])
  b.add_all(3, [2, 1])
  expect a != b
}

test "a key goes with its last value" {
  var numbers = ListMultimap.of_pairs([('a', 1), ('a', 2), ('a', 1)])
  expect numbers.remove('a', 1) and numbers.get('a') == [2, 1]
  expect not numbers.remove('a', 3) and not numbers.remove('b', 1)
  expect numbers.remove('a', 2) and numbers.remove('a', 1)
  expect not numbers.has_key('a') and numbers == ListMultimap.new()
}

test "filtering and replacing keep the order of keys, and removing a key moves the last one" {
  var numbers = ListMultimap.of_pairs([(1, 0), (2, 5), (3, 5), (4, 5), (4, 0)])
  expect numbers.filter((_, value) => value > 0).keys() == [2, 3, 4]
  numbers.retain((_, value) => value > 0)
  expect numbers.replace(2, [7, 8]) == [5]
  expect numbers.pairs() == [(2, 7), (2, 8), (3, 5), (4, 5)]
  expect numbers.remove_key(2) == [7, 8] and numbers.keys() == [4, 3]
}

type Step =
  | add(Name, Color)
  | add_all(Name, List<Color>)
  | remove(Name, Color)
  | remove_key(Name)
  | replace(Name, List<Color>)
  | retain_except(List<(Name, Color)>)
  | filter_except(List<(Name, Color)>)

fn colors_of(model: [(Name, Color)], name: Name) -> List<Color> {
  model.filter(pair => pair.0 == name).map(pair => pair.1)
}

test "it behaves like a plain list of pairs" (steps: List<Step>) {
  var colors = ListMultimap<Name, Color>.new(), model = List<(Name, Color)>()
  for step in steps {
    match step {
      :add(name, color) => {
        colors.add(name, color)
        model.push((name, color))
      }
      :add_all(name, more) => {
        colors.add_all(name, more)
        model.append(more.map(color => (name, color)))
      }
      :remove(name, color) => {
        expect colors.remove(name, color) == model.has((name, color))
        if model.find((name, color)) is some(at) { model.remove(at) }
      }
      :remove_key(name) => {
        expect colors.remove_key(name) == colors_of(model, name)
        model.retain(pair => pair.0 != name)
      }
      :replace(name, others) => {
        expect colors.replace(name, others) == colors_of(model, name)
        model.retain(pair => pair.0 != name)
        model.append(others.map(color => (name, color)))
      }
      :retain_except(unwanted) => {
        colors.retain((name, color) => not unwanted.has((name, color)))
        model.retain(pair => not unwanted.has(pair))
      }
      :filter_except(unwanted) => {
        colors = colors.filter((name, color) => not unwanted.has((name, color)))
        model.retain(pair => not unwanted.has(pair))
      }
    }

    expect_same(colors, model)
  }
}

fn expect_same(colors: ListMultimap<Name, Color>, model: [(Name, Color)]) {
  names = Set.of(model.map(pair => pair.0))
  expect colors.size == model.size and colors.is_empty() == model.is_empty()
  expect colors.key_count() == names.size and Set.of(colors.keys()) == names
  for name in Name.all {
    expect colors.get(name) == colors_of(model, name)
    expect colors_of(colors.pairs(), name) == colors_of(model, name)
    expect colors.has_key(name) == names.has(name)
    for color in Color.all { expect colors.has(name, color) == model.has((name, color)) }
  }
}

unique type Ticket { number: Int }

test "values needn't be comparable or copyable" {
  var tickets = ListMultimap<Text, Ticket>.new()
  for number in 1..=3 { tickets.add("ann", Ticket { number }) }
  tickets.retain((_, ticket) => ticket.number != 2)
  expect tickets.remove_key("ann").map(ticket => ticket.number) == [1, 3]
}

test "retain asks about each pair once, in order" (pairs: List<(Name, Color)>) {
  var colors = ListMultimap.of_pairs(pairs), asked = List<(Name, Color)>()
  before = colors.pairs()
  colors.retain((name, color) => {
    asked.push((name, color))
    asked.size <= 2
  })

  expect asked == before and colors.pairs() == before.first_items(2)
}
