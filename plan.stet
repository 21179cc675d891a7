// Plans and cycles, for a relation in which a pair (a, b) means that a change to a affects b.

part of multimap

// Values that all reach each other, or else one value, which is only a cycle if it's paired with
// itself.
pub data Part<T> { values: List<T>, is_cycle: Bool }

// Returns the starts and all that they reach, as a list of stages. A part is in the stage just
// after the latest other part that reaches it, so the parts of one stage can be rebuilt side by
// side.
//
// Values, and the parts of a stage, are in the order they're found: first the starts, and then the
// values of each in turn. It only looks at the pairs on the way.
pub fn plan<T: Key + Copy + Owned>(
  relation: SetMultimap<T, T>,
  starts: [T],
) -> List<List<Part<T>>> {
  claim every value: T {
    is_planned(result, value) == (starts.has(value) or any_reaches(relation, starts, value))
  }

  claim has_no_value_twice(result)
  claim has_right_parts(relation, result)
  claim waits_for_causes(relation, result)
  claim waits_no_longer(relation, result)
  claim every stage in result { stage.size > 0 }
  claim terminates

  region = Region.of(relation, starts)
  components = Components.of(region.links)
  depths = components.depths(region.links)
  order = components.in_order()
  layout = by_depth(order, depths)
  stages = layout.map(labels => labels.map(label => region.part_at(components.members[label])))
  proof plan_is_right(relation, region, components, depths, order, layout, stages)
  stages
}

// Returns each group of values that all reach each other, and each value that only its own pair
// puts on a cycle. A cycle's values are in the order of the keys, and so are the cycles, by their
// first values.
pub fn cycles<T: Key + Copy + Owned>(relation: SetMultimap<T, T>) -> List<List<T>> {
  claim every value: T {
    (any values in result { values.has(value) }) == reaches(relation, value, value)
  }

  claim every values in result { is_part(relation, values) }

  // No value is in two cycles.
  claim every j in 0..result.size {
    every i in 0..j {
      every value in result[i] { not result[j].has(value) }
    }
  }

  claim terminates

  // Only a key can be on a cycle, and these are all found first.
  region = Region.of(relation, relation.keys())
  components = Components.of(region.links)
  labels = components.in_order().filter(label => region.is_cycle(components.members[label]))
  found = labels.map(label => region.values_at(components.members[label]))
  proof cycles_are_right(relation, region, components, labels, found)
  found
}

// Some starts and all that they reach. Each value is a node, numbered by when it was found.
type Region<T: Key + Copy + Owned> { values: Set<T>, links: List<List<Size>> }

fn Region.of(relation: SetMultimap<T, T>, starts: [T]) -> Region<T> {
  claim every value: T {
    result.values.has(value) == (starts.has(value) or any_reaches(relation, starts, value))
  }

  claim result.mirrors(relation)
  claim terminates

  var values = Set.of(starts), links = List<List<Size>>()
  while links.size < values.size {
    decreases Int.max_value() - links.size
    invariant are_linked(relation, values, links)
    invariant every x in starts { values.has(x) }
    invariant every x in values { starts.has(x) or any_reaches(relation, starts, x) }

    next = relation.get(values.key_at(links.size))
    proof search_stays_in_reach(relation, starts, values.key_at(links.size))
    links.push(number_all(edit values, next))
  }

  proof search_is_complete(relation, starts, values)
  Region { values, links }
}

fn Region.values_at(self, nodes: [Size]) -> List<T> {
  claim @has_values_at(nodes, result)

  nodes.map(node => @values.key_at(node))
}

fn Region.part_at(self, nodes: [Size]) -> Part<T> {
  Part { values: @values_at(nodes), is_cycle: @is_cycle(nodes) }
}

// Whether the component that has these nodes is a cycle.
fn Region.is_cycle(self, nodes: [Size]) -> Bool { nodes.size > 1 or @links[nodes[0]].has(nodes[0]) }

// The claims above are written in terms of these definitions.

// Whether these are, once each, a value and all those that it both reaches and is reached by.
pub spec fn is_part<T: Key + Copy + Owned>(relation: SetMultimap<T, T>, values: [T]) -> Bool {
  values.size > 0 and values.all_distinct(value => value) and every a in values {
    every b: T {
      values.has(b) == (a == b or (reaches(relation, a, b) and reaches(relation, b, a)))
    }
  }
}

pub spec fn is_planned<T: Key + Copy + Owned>(stages: [List<Part<T>>], value: T) -> Bool {
  any stage in stages {
    any part in stage { part.values.has(value) }
  }
}

// This is about different parts, since `is_part` covers the values of one.
pub spec fn has_no_value_twice<T: Key + Copy + Owned>(stages: [List<Part<T>>]) -> Bool {
  every stage, parts in stages {
    every place, part in parts {
      every value in part.values {
        every other_stage, others in stages {
          every other_place, other in others {
            if other.values.has(value) { other_stage == stage and other_place == place }
          }
        }
      }
    }
  }
}

pub spec fn has_right_parts<T: Key + Copy + Owned>(
  relation: SetMultimap<T, T>,
  stages: [List<Part<T>>],
) -> Bool {
  every stage in stages {
    every part in stage {
      is_part(relation, part.values)
        and every value in part.values { part.is_cycle == reaches(relation, value, value) }
    }
  }
}

// Whether a value of one part is paired with a value of the other.
pub spec fn affects<T: Key + Copy + Owned>(
  relation: SetMultimap<T, T>,
  cause: Part<T>,
  effect: Part<T>,
) -> Bool {
  any key in cause.values {
    any value in effect.values { relation.has(key, value) }
  }
}

// Whether each pair is either within one part, or leads to a later stage.
pub spec fn waits_for_causes<T: Key + Copy + Owned>(
  relation: SetMultimap<T, T>,
  stages: [List<Part<T>>],
) -> Bool {
  every stage, causes in stages {
    every place, cause in causes {
      every other_stage, effects in stages {
        every other_place, effect in effects {
          if affects(relation, cause, effect) {
            stage < other_stage or (stage == other_stage and place == other_place)
          }
        }
      }
    }
  }
}

// Whether each part after the first stage has a cause in the stage just before its own.
pub spec fn waits_no_longer<T: Key + Copy + Owned>(
  relation: SetMultimap<T, T>,
  stages: [List<Part<T>>],
) -> Bool {
  every stage in 1..stages.size {
    every effect in stages[stage] {
      any cause in stages[stage - 1] { affects(relation, cause, effect) }
    }
  }
}
