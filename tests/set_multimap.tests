import multimap { SetMultimap }
import ./samples { Color, Name }

test "a pair is held once" {
  var tags = SetMultimap<Text, Text>.new()
  expect tags.add("otter", "cute") and not tags.add("otter", "cute")
  tags.add_all("otter", Set.of(["wet", "cute"]))
  expect tags.size == 2 and tags.key_count() == 1
  expect tags.has("otter", "wet") and not tags.has("heron", "wet")
}

test "adding no values doesn't add the key" {
  var tags = SetMultimap<Text, Text>.new()
  tags.add_all("otter", Set())
  expect tags.is_empty() and not tags.has_key("otter") and tags.get("otter").is_empty()
}

test "equality ignores the order of pairs" (pairs: List<(Bool, u8)>) {
  expect SetMultimap.of_pairs(pairs) == SetMultimap.of_pairs(pairs.reversed())
}

test "equality notices any other difference" (a: List<(Name, Bool)>, b: List<(Name, Bool)>) {
  expect (SetMultimap.of_pairs(a) == SetMultimap.of_pairs(b)) == (Set.of(a) == Set.of(b))
}

test "a key goes with its last value" {
  var numbers = SetMultimap.of_pairs([('a', 1), ('a', 2), ('b', 3)])
  expect numbers.remove('a', 1) and not numbers.remove('a', 1) and numbers.has_key('a')
  expect numbers.remove('a', 2) and numbers.keys() == ['b']
  numbers.retain((_, value) => value != 3)
  expect numbers == SetMultimap.new()
}

type Step =
  | add(Name, Color)
  | add_all(Name, Set<Color>)
  | remove(Name, Color)
  | remove_key(Name)
  | replace(Name, Set<Color>)
  | retain_except(List<(Name, Color)>)
  | filter_except(List<(Name, Color)>)

fn colors_of(model: Set<(Name, Color)>, name: Name) -> Set<Color> {
  Set.of(Color.all.filter(color => model.has((name, color))))
}

test "it behaves like a plain set of pairs" (steps: List<Step>) {
  var colors = SetMultimap<Name, Color>.new(), model = Set<(Name, Color)>()
  for step in steps {
    match step {
      :add(name, color) => expect colors.add(name, color) == model.add((name, color))
      :add_all(name, more) => {
        colors.add_all(name, more)
        model.extend(more.map(color => (name, color)))
      }
      :remove(name, color) => expect colors.remove(name, color) == model.swap_remove((name, color))
      :remove_key(name) => {
        expect colors.remove_key(name) == colors_of(model, name)
        model.retain(pair => pair.0 != name)
      }
      :replace(name, others) => {
        expect colors.replace(name, others) == colors_of(model, name)
        model.retain(pair => pair.0 != name)
        model.extend(others.map(color => (name, color)))
      }
      :retain_except(unwanted) => {
        colors.retain((name, color) => not unwanted.has((name, color)))
        model.retain(pair => not unwanted.has(pair))
      }
      :filter_except(unwanted) => {
        colors = colors.filter((name, color) => not unwanted.has((name, color)))
        model.retain(pair => not unwanted.has(pair))
      }
    }

    expect_same(colors, model)
  }
}

fn expect_same(colors: SetMultimap<Name, Color>, model: Set<(Name, Color)>) {
  names = Set.of(model.map(pair => pair.0))
  expect colors.size == model.size and colors.is_empty() == model.is_empty()
  expect colors.pairs().size == model.size and Set.of(colors.pairs()) == model
  expect colors.key_count() == names.size and Set.of(colors.keys()) == names
  for name in Name.all {
    expect colors.get(name) == colors_of(model, name)
    expect colors.has_key(name) == names.has(name)
    for color in Color.all { expect colors.has(name, color) == model.has((name, color)) }
  }
}

test "retain asks about each pair once, in order" (pairs: List<(Name, Color)>) {
  var colors = SetMultimap.of_pairs(pairs), asked = List<(Name, Color)>()
  before = colors.pairs()
  colors.retain((name, color) => {
    asked.push((name, color))
    asked.size <= 2
  })

  expect asked == before and colors.pairs() == before.first_items(2)
}
