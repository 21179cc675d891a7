// Why the parts and the cycles are right, given that the components of the numbered links are.

part of multimap

// Whether each node that has its links has one for each of its pairs, and no other.
spec fn are_linked<T: Key + Copy + Owned>(
  relation: SetMultimap<T, T>,
  values: Set<T>,
  links: [List<Size>],
) -> Bool {
  links.size <= values.size and every node, targets in links {
    are_positions(values, relation.get(values.key_at(node)), targets)
  }
}

spec fn Region.mirrors(self, relation: SetMultimap<T, T>) -> Bool {
  @links.size == @values.size and are_linked(relation, @values, @links)
}

spec fn Region.has_values_at(self, nodes: [Size], values: [T]) -> Bool {
  values.size == nodes.size
    and every at, node in nodes { node < @values.size and values[at] == @values.key_at(node) }
}

// Whether these are just the values whose nodes have this label.
spec fn Region.is_labeled(self, labels: [Size], label: Size, values: [T]) -> Bool {
  every value: T {
    values.has(value) == (@values.position(value) is some(node) and labels.get(node) == label)
  }
}

spec fn Region.has_cycle_at(self, nodes: [Size]) -> Bool {
  nodes.size > 1 or (nodes.size == 1 and nodes[0] < @links.size and @links[nodes[0]].has(nodes[0]))
}

proof fn leading_is_reaching<T: Key + Copy + Owned>(
  relation: SetMultimap<T, T>,
  region: Region<T>,
  start: Size,
  steps: Int,
) {
  require region.mirrors(relation), start < region.links.size
  claim every end in 0..region.links.size {
    if leads_in(region.links, start, end, steps) {
      start == end or reaches(relation, region.values.key_at(start), region.values.key_at(end))
    }
  }

  decreases steps

  if steps > 0 {
    leading_is_reaching(relation, region, start, steps - 1)
    first = region.values.key_at(start)
    prove every middle, targets in region.links {
      every end in targets {
        if leads_in(region.links, start, middle, steps - 1) {
          reaches(relation, first, region.values.key_at(end))
        }
      }
    } by {
      if middle == start {
        one_step_reaches(relation, first, region.values.key_at(end))
      } else {
        one_more_step(relation, first, region.values.key_at(middle), region.values.key_at(end))
      }
    }
  }
}

// Whether the value is in the region, with a label that's no higher than this node's.
spec fn Region.is_below(self, labels: [Size], node: Size, value: T) -> Bool {
  @values.position(value) is some(at)
    and at < labels.size
    and node < labels.size
    and labels[at] <= labels[node]
}

proof fn routes_go_down<T: Key + Copy + Owned>(
  relation: SetMultimap<T, T>,
  region: Region<T>,
  labels: [Size],
  start: Size,
  steps: Int,
) {
  require region.mirrors(relation), never_rise(region.links, labels), start < labels.size
  claim every end: T {
    if reaches_in(relation, region.values.key_at(start), end, steps) {
      region.is_below(labels, start, end)
    }
  }

  decreases steps

  if steps > 1 { routes_go_down(relation, region, labels, start, steps - 1) }
}

proof fn reaching_goes_down<T: Key + Copy + Owned>(
  relation: SetMultimap<T, T>,
  region: Region<T>,
  labels: [Size],
  start: Size,
) {
  require region.mirrors(relation), never_rise(region.links, labels), start < labels.size
  claim every end: T {
    if reaches(relation, region.values.key_at(start), end) { region.is_below(labels, start, end) }
  }

  prove every length: Length {
    every end: T {
      if reaches_in(relation, region.values.key_at(start), end, length.steps) {
        region.is_below(labels, start, end)
      }
    }
  } by {
    routes_go_down(relation, region, labels, start, length.steps)
  }
}

// Two nodes share a label exactly when their values reach each other.
proof fn labels_match_reaching<T: Key + Copy + Owned>(
  relation: SetMultimap<T, T>,
  region: Region<T>,
  components: Components,
  a: Size,
  b: Size,
) {
  require region.mirrors(relation), components.are_right(region.links)
  require a < region.links.size, b < region.links.size, a != b

  spec x = region.values.key_at(a)
  spec y = region.values.key_at(b)
  claim (components.labels[a] == components.labels[b])
    == (reaches(relation, x, y) and reaches(relation, y, x))

  reaching_goes_down(relation, region, components.labels, a)
  reaching_goes_down(relation, region, components.labels, b)
  prove every length: Length {
    if leads_in(region.links, a, b, length.steps) { reaches(relation, x, y) }
  } by {
    leading_is_reaching(relation, region, a, length.steps)
  }

  prove every length: Length {
    if leads_in(region.links, b, a, length.steps) { reaches(relation, y, x) }
  } by {
    leading_is_reaching(relation, region, b, length.steps)
  }
}

proof fn component_is_part<T: Key + Copy + Owned>(
  relation: SetMultimap<T, T>,
  region: Region<T>,
  components: Components,
  label: Size,
  values: [T],
) {
  require region.mirrors(relation),
    components.are_right(region.links),
    label < components.members.size
  require region.has_values_at(components.members[label], values), values.size > 0
  claim is_part(relation, values)

  prove region.is_labeled(components.labels, label, values)
  prove every a in components.members[label] {
    every value: T {
      if value != region.values.key_at(a) {
        values.has(value)
          == (reaches(relation, region.values.key_at(a), value)
            and reaches(relation, value, region.values.key_at(a)))
      }
    }
  } by {
    reaching_goes_down(relation, region, components.labels, a)
    if region.values.position(value) is some(b) {
      labels_match_reaching(relation, region, components, a, b)
    }
  }
}

// The last step of a way back to a value comes from the value itself, or from the rest of its part.
proof fn part_is_cycle<T: Key + Copy + Owned>(relation: SetMultimap<T, T>, values: [T]) {
  require is_part(relation, values)
  claim every value in values {
    reaches(relation, value, value) == (values.size > 1 or relation.has(values[0], values[0]))
  }

  first = values[0]
  if values.size > 1 {
    prove every value in values { reaches(relation, value, value) } by {
      other = if value == first { values[1] } else { first }
      reaching_is_transitive(relation, value, other)
    }
  } else if relation.has(first, first) {
    one_step_reaches(relation, first, first)
  }
}

// The values at these positions, for a component whose values the code never lists.
spec fn picked<T: Key + Copy + Owned>(values: Set<T>, nodes: [Size]) -> [T] {
  claim if nodes.all(node => node < values.size) {
    result.size == nodes.size and every at, node in nodes { result[at] == values.key_at(node) }
  }

  last = nodes.last() else return []
  if last >= values.size { return [] }
  picked(values, nodes[..nodes.size - 1]) + [values.key_at(last)]
}

proof fn cycle_is_noticed<T: Key + Copy + Owned>(
  relation: SetMultimap<T, T>,
  region: Region<T>,
  components: Components,
  node: Size,
) {
  require region.mirrors(relation), components.are_right(region.links), node < region.links.size

  spec nodes = components.members[components.labels[node]]
  spec value = region.values.key_at(node)
  claim region.has_cycle_at(nodes) == reaches(relation, value, value)

  values = picked(region.values, nodes)
  component_is_part(relation, region, components, components.labels[node], values)
  part_is_cycle(relation, values)
}

proof fn cycles_are_right<T: Key + Copy + Owned>(
  relation: SetMultimap<T, T>,
  region: Region<T>,
  components: Components,
  labels: [Size],
  found: [List<T>],
) {
  require region.mirrors(relation), components.are_right(region.links)
  require every key, _ in relation.groups { region.values.has(key) }
  require labels.all_distinct(label => label), found.size == labels.size
  require every at, label in labels {
    label < components.members.size
      and found[at].size > 0
      and region.has_values_at(components.members[label], found[at])
  }

  require every label in components.labels {
    labels.has(label) == region.has_cycle_at(components.members[label])
  }

  claim every value: T {
    (any values in found { values.has(value) }) == reaches(relation, value, value)
  }

  claim every values in found { is_part(relation, values) }
  claim every j in 0..found.size {
    every i in 0..j {
      every value in found[i] { not found[j].has(value) }
    }
  }

  only_keys_reach(relation)
  prove every at, values in found { is_part(relation, values) } by {
    component_is_part(relation, region, components, labels[at], values)
  }

  prove every at, values in found { region.is_labeled(components.labels, labels[at], values) }
  prove every node, label in components.labels {
    labels.has(label) == reaches(relation, region.values.key_at(node), region.values.key_at(node))
  } by {
    cycle_is_noticed(relation, region, components, node)
  }
}
