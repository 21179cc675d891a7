import multimap { SetMultimap }
import ./samples { Color, Few, Name, all_few }
import ./steps { Returned, Step }

test "a pair is held once" {
  var tags = SetMultimap<Text, Text>.new()
  expect tags.add("otter", "cute") and not tags.add("otter", "cute")
  tags.add_all("otter", Set.of(["wet", "cute"]))
  expect tags.size == 2 and tags.key_count() == 1
  expect tags.has("otter", "wet") and not tags.has("heron", "wet")
}

test "adding no values doesn't add the key" {
  var tags = SetMultimap<Text, Text>.new()
  tags.add_all("otter", Set())
  expect tags.is_empty() and not tags.has_key("otter") and tags.get("otter").is_empty()
}

test "equality ignores the order of pairs" (pairs: List<(Bool, u8)>) {
  expect SetMultimap.of_pairs(pairs) == SetMultimap.of_pairs(pairs.reversed())
}

test "equality notices any other difference" (a: List<(Name, Bool)>, b: List<(Name, Bool)>) {
  expect (SetMultimap.of_pairs(a) == SetMultimap.of_pairs(b)) == (Set.of(a) == Set.of(b))
}

test "a key goes with its last value" {
  var numbers = SetMultimap.of_pairs([('a', 1), ('a', 2), ('b', 3)])
  expect numbers.remove('a', 1) and not numbers.remove('a', 1) and numbers.has_key('a')
  expect numbers.remove('a', 2) and numbers.keys() == ['b']
  numbers.retain((_, value) => value != 3)
  expect numbers == SetMultimap.new()
}

fn values_of(model: Set<(Few, Few)>, key: Few) -> Set<Few> {
  Set.of(all_few.filter(value => model.has((key, value))))
}

fn apply_to_model(edit model: Set<(Few, Few)>, step: Step<Few, Few>) -> Returned<Few> {
  match step {
    :add(key, value) => return Returned { has_changed: model.add((key, value)) }
    :add_all(key, more) => model.extend(more.map(value => (key, value)))
    :remove(key, value) => return Returned { has_changed: model.swap_remove((key, value)) }
    :remove_key(key) => return apply_to_model(edit model, :replace(key, []))
    :replace(key, others) => {
      values = values_of(model, key).keys()
      model.retain(pair => pair.0 != key)
      model.extend(others.map(value => (key, value)))
      return Returned { values }
    }
    :retain_except(unwanted) | :filter_except(unwanted) =>
      model.retain(pair => not unwanted.has(pair))
    :sort_keys | :sort_values => {}
  }

  Returned {}
}

test "a set multimap behaves like a plain set of pairs" (steps: List<Step<Few, Few>>) {
  var sets = SetMultimap<Few, Few>.new(), model = Set<(Few, Few)>()
  for step in steps {
    returned = step.apply_to_sets(edit sets)
    expected = apply_to_model(edit model, step)
    expect returned.has_changed == expected.has_changed
    expect Set.of(returned.values) == Set.of(expected.values)
    expect_same(sets, model)
  }
}

fn expect_same(sets: SetMultimap<Few, Few>, model: Set<(Few, Few)>) {
  keys = Set.of(model.map(pair => pair.0))
  expect sets.size == model.size and sets.is_empty() == model.is_empty()
  expect sets.pairs().size == model.size and Set.of(sets.pairs()) == model
  expect sets.key_count() == keys.size and Set.of(sets.keys()) == keys
  for key in all_few {
    expect sets.get(key) == values_of(model, key)
    expect sets.has_key(key) == keys.has(key)
    for value in all_few { expect sets.has(key, value) == model.has((key, value)) }
  }
}

test "retain asks about each pair once, in order" (pairs: List<(Name, Color)>) {
  var colors = SetMultimap.of_pairs(pairs), asked = List<(Name, Color)>()
  before = colors.pairs()
  colors.retain((name, color) => {
    asked.push((name, color))
    asked.size <= 2
  })

  expect asked == before and colors.pairs() == before.first_items(2)
}
