// Why a plan is right, given that the components, their depths and their layout are.

part of multimap

// Whether each place in the stages has the part for the label at that place in the layout.
spec fn Region.fills(
  self,
  components: Components,
  layout: [List<Size>],
  stages: [List<Part<T>>],
) -> Bool {
  stages.size == layout.size and every stage, labels in layout {
    stages[stage].size == labels.size and every place, label in labels {
      label < components.members.size
        and @has_values_at(components.members[label], stages[stage][place].values)
        and stages[stage][place].is_cycle == @has_cycle_at(components.members[label])
    }
  }
}

spec fn Region.follows(
  self,
  labels: [Size],
  layout: [List<Size>],
  stages: [List<Part<T>>],
) -> Bool {
  stages.size == layout.size and every stage, parts in stages {
    parts.size == layout[stage].size
      and every place, part in parts { @is_labeled(labels, layout[stage][place], part.values) }
  }
}

proof fn plan_is_right<T: Key + Copy + Owned>(
  relation: SetMultimap<T, T>,
  region: Region<T>,
  components: Components,
  depths: [Size],
  order: [Size],
  layout: [List<Size>],
  stages: [List<Part<T>>],
) {
  require region.mirrors(relation), components.are_right(region.links), components.is_order(order)
  require depths_are_right(region.links, components.labels, depths),
    is_layout(order, depths, layout)
  require region.fills(components, layout, stages)
  claim every value: T { is_planned(stages, value) == region.values.has(value) }
  claim has_no_value_twice(stages)
  claim has_right_parts(relation, stages)
  claim waits_for_causes(relation, stages)
  claim waits_no_longer(relation, stages)
  claim every stage in stages { stage.size > 0 }

  prove region.follows(components.labels, layout, stages)
  prove every stage, labels in layout {
    every place, label in labels { is_part(relation, stages[stage][place].values) }
  } by {
    component_is_part(relation, region, components, label, stages[stage][place].values)
  }

  prove every node, label in components.labels {
    region.has_cycle_at(components.members[label])
      == reaches(relation, region.values.key_at(node), region.values.key_at(node))
  } by {
    cycle_is_noticed(relation, region, components, node)
  }

  values_are_placed_once(region, components.labels, depths, order, layout, stages)
  causes_come_first(relation, region, components.labels, depths, order, layout, stages)
  a_cause_is_just_before(relation, region, components.labels, depths, order, layout, stages)

  no_stage_is_empty(relation, stages, 0)
}

proof fn values_are_placed_once<T: Key + Copy + Owned>(
  region: Region<T>,
  labels: [Size],
  depths: [Size],
  order: [Size],
  layout: [List<Size>],
  stages: [List<Part<T>>],
) {
  require is_layout(order, depths, layout), region.follows(labels, layout, stages)
  claim has_no_value_twice(stages)
}

spec fn has_link(links: [List<Size>], labels: [Size], source: Size, label: Size) -> Bool {
  any node, targets in links {
    labels.get(node) == source and any target in targets { labels.get(target) == label }
  }
}

proof fn affecting_is_linking<T: Key + Copy + Owned>(
  relation: SetMultimap<T, T>,
  region: Region<T>,
  labels: [Size],
  source: Size,
  cause: Part<T>,
  label: Size,
  effect: Part<T>,
) {
  require region.mirrors(relation)
  require region.is_labeled(labels, source, cause.values),
    region.is_labeled(labels, label, effect.values)
  claim affects(relation, cause, effect) == has_link(region.links, labels, source, label)

  prove every node, targets in region.links {
    every target in targets {
      if labels.get(node) == source and labels.get(target) == label {
        affects(relation, cause, effect)
      }
    }
  } by {
    prove cause.values.has(region.values.key_at(node))
      and effect.values.has(region.values.key_at(target))
  }
}

proof fn causes_come_first<T: Key + Copy + Owned>(
  relation: SetMultimap<T, T>,
  region: Region<T>,
  labels: [Size],
  depths: [Size],
  order: [Size],
  layout: [List<Size>],
  stages: [List<Part<T>>],
) {
  require is_layout(order, depths, layout), region.follows(labels, layout, stages)
  require region.mirrors(relation), depths_are_right(region.links, labels, depths)
  claim waits_for_causes(relation, stages)

  prove every stage, causes in stages {
    every place, cause in causes {
      every other_stage, effects in stages {
        every other_place, effect in effects {
          if affects(relation, cause, effect) {
            stage < other_stage or (stage == other_stage and place == other_place)
          }
        }
      }
    }
  } by {
    source = layout[stage][place]
    label = layout[other_stage][other_place]
    affecting_is_linking(relation, region, labels, source, cause, label, effect)
  }
}

proof fn a_cause_is_just_before<T: Key + Copy + Owned>(
  relation: SetMultimap<T, T>,
  region: Region<T>,
  labels: [Size],
  depths: [Size],
  order: [Size],
  layout: [List<Size>],
  stages: [List<Part<T>>],
) {
  require is_layout(order, depths, layout), region.follows(labels, layout, stages)
  require region.mirrors(relation), are_tight(region.links, labels, depths, 0)
  require every label in labels { order.has(label) }
  claim waits_no_longer(relation, stages)

  prove every stage in 1..stages.size {
    every place, effect in stages[stage] {
      any cause in stages[stage - 1] { affects(relation, cause, effect) }
    }
  } by {
    label = layout[stage][place]
    prove depths[label] == stage
    prove any source in layout[stage - 1] { has_link(region.links, labels, source, label) }
    prove every at, source in layout[stage - 1] {
      if has_link(region.links, labels, source, label) {
        affects(relation, stages[stage - 1][at], effect)
      }
    } by {
      affecting_is_linking(relation, region, labels, source, stages[stage - 1][at], label, effect)
    }
  }
}

proof fn no_stage_is_empty<T: Key + Copy + Owned>(
  relation: SetMultimap<T, T>,
  stages: [List<Part<T>>],
  first: Int,
) {
  require waits_no_longer(relation, stages), first >= 0
  require stages.size == 0 or stages[stages.size - 1].size > 0
  claim every stage in first..stages.size { stages[stage].size > 0 }
  decreases stages.size - first

  if first + 1 < stages.size { no_stage_is_empty(relation, stages, first + 1) }
}
