// The order of keys and of a set's values, which `==` and the other models ignore.

import multimap { ListMultimap, SetMultimap }
import ./compose_model { plain_compose }
import ./steps { Step }

test "a set's last value moves into the gap that a removal leaves" {
  var numbers = SetMultimap.of_pairs([('a', 1), ('a', 2), ('a', 3), ('a', 4)])
  expect numbers.remove('a', 1) and numbers.get('a').keys() == [4, 2, 3]
}

test "the last key moves into the gap, however a key is removed" {
  pairs: List<(Int, Char)> = [(1, 'x'), (2, 'x'), (3, 'x'), (4, 'x')]
  var lists = ListMultimap.of_pairs(pairs), sets = SetMultimap.of_pairs(pairs)
  match each("remove", "remove_key", "replace") {
    "remove" => expect lists.remove(1, 'x') and sets.remove(1, 'x')
    "remove_key" => expect lists.remove_key(1) == ['x'] and sets.remove_key(1).keys() == ['x']
    else => expect lists.replace(1, []) == ['x'] and sets.replace(1, Set()).keys() == ['x']
  }

  expect lists.keys() == [4, 2, 3] and sets.keys() == [4, 2, 3]
}

// It takes three to tell moving the last one from closing the gap, and these leave room to spare.
type Small = Int where 0 <= it < 5

// Either kind, as README.md describes it. It uses no Map or Set, so it can't share their order.
type Model { is_set: Bool, groups: List<(Small, List<Small>)> = [] }

fn Model.get(self, key: Small) -> List<Small> {
  group = @groups.first_where(group => group.0 == key) else return []
  group.1
}

fn Model.put(edit self, key: Small, values: [Small]) {
  var kept = List<Small>()
  for value in values {
    if not (@is_set and kept.has(value)) { kept.push(value) }
  }

  match @groups.find_where(group => group.0 == key) {
    some(at) => if kept.is_empty() { _ = @groups.swap_remove(at) } else { @groups[at].1 = kept }
    none => if not kept.is_empty() { @groups.push((key, kept)) }
  }
}

fn Model.apply(edit self, step: Step<Small, Small>) {
  match step {
    :add(key, value) => @put(key, @get(key) + [value])
    :add_all(key, more) => @put(key, @get(key) + more)
    :remove(key, value) => {
      var values = @get(key)
      at = values.find(value) else return
      _ = if @is_set { values.swap_remove(at) } else { values.remove(at) }
      @put(key, values)
    }
    :remove_key(key) => @put(key, [])
    :replace(key, others) => @put(key, others)
    :retain_except(unwanted) | :filter_except(unwanted) => {
      @groups = @groups
        .map(((key, values)) => (key, values.filter(value => not unwanted.has((key, value)))))
        .filter(group => not group.1.is_empty())
    }
    :sort_keys => @groups.sort_by(group => group.0)
    :sort_values => @groups = @groups.map(((key, values)) => (key, values.sorted()))
  }
}

fn Model.of_pairs(is_set: Bool, pairs: [(Small, Small)]) -> Model {
  var model = Model { is_set }
  for (key, value) in pairs { model.apply(:add(key, value)) }
  model
}

fn Model.keys(self) -> List<Small> { @groups.map(group => group.0) }

fn Model.pairs(self) -> List<(Small, Small)> {
  @groups.flat_map(((key, values)) => values.map(value => (key, value)))
}

test "a list multimap keeps the model's order" (
  pairs: List<(Small, Small)>,
  steps: List<Step<Small, Small>>,
) {
  var lists = ListMultimap.of_pairs(pairs), model = Model.of_pairs(false, pairs)
  expect lists.pairs() == model.pairs()
  for step in steps {
    returned = step.apply_to_lists(edit lists)
    if step is :remove_key(key) | :replace(key, _) { expect returned.values == model.get(key) }
    model.apply(step)
    expect lists.keys() == model.keys() and lists.pairs() == model.pairs()
  }
}

test "a set multimap keeps the model's order" (
  pairs: List<(Small, Small)>,
  steps: List<Step<Small, Small>>,
) {
  var sets = SetMultimap.of_pairs(pairs), model = Model.of_pairs(true, pairs)
  expect sets.pairs() == model.pairs()
  for step in steps {
    returned = step.apply_to_sets(edit sets)
    if step is :remove_key(key) | :replace(key, _) { expect returned.values == model.get(key) }
    model.apply(step)
    expect sets.keys() == model.keys() and sets.pairs() == model.pairs()
  }
}

test "inverting goes through the pairs in order" (pairs: List<(Small, Small)>) {
  lists = ListMultimap.of_pairs(pairs)
  sets = SetMultimap.of_pairs(pairs)
  expect lists.inverted().pairs() == Model.of_pairs(false, turned(lists.pairs())).pairs()
  expect sets.inverted().pairs() == Model.of_pairs(true, turned(sets.pairs())).pairs()
}

fn turned(pairs: [(Small, Small)]) -> List<(Small, Small)> { pairs.map(((a, b)) => (b, a)) }

test "composing goes through the pairs in order" (
  first: List<(Small, Small)>,
  second: List<(Small, Small)>,
) {
  lists = ListMultimap.of_pairs(first).compose(ListMultimap.of_pairs(second))
  sets = SetMultimap.of_pairs(first).compose(SetMultimap.of_pairs(second))
  for (is_set, composed) in [(false, lists.pairs()), (true, sets.pairs())] {
    routes =
      plain_compose(Model.of_pairs(is_set, first).pairs(), Model.of_pairs(is_set, second).pairs())
    expect composed == Model.of_pairs(is_set, routes).pairs()
  }
}
