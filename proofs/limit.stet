// Why a plan is still right after its parts are cut into new stages.

part of multimap

spec fn is_affected<T: Key + Copy + Owned>(
  relation: SetMultimap<T, T>,
  stage: [Part<T>],
  value: T,
) -> Bool {
  any cause in stage {
    any key in cause.values { relation.has(key, value) }
  }
}

spec fn none_affects_a_later<T: Key + Copy + Owned>(
  relation: SetMultimap<T, T>,
  parts: [Part<T>],
) -> Bool {
  every j in 0..parts.size {
    every i in 0..j { not affects(relation, parts[i], parts[j]) }
  }
}

// Whether each stage can be built at once within the limit, and couldn't with the next part too.
spec fn is_cut<T: Key + Copy + Owned>(
  relation: SetMultimap<T, T>,
  stages: [List<Part<T>>],
  limit: Int,
) -> Bool {
  ends_no_stage_early(relation, stages, limit) and every stage in stages {
    1 <= stage.size <= limit and none_affects_a_later(relation, stage)
  }
}

// Whether the parts share no value, and the first doesn't have to wait for the second.
spec fn may_precede<T: Key + Copy + Owned>(
  relation: SetMultimap<T, T>,
  first: Part<T>,
  second: Part<T>,
) -> Bool {
  not affects(relation, second, first)
    and every value in first.values { not second.values.has(value) }
}

spec fn are_in_build_order<T: Key + Copy + Owned>(
  relation: SetMultimap<T, T>,
  parts: [Part<T>],
) -> Bool {
  every j in 0..parts.size {
    every i in 0..j { may_precede(relation, parts[i], parts[j]) }
  }
}

spec fn are_staged_in_build_order<T: Key + Copy + Owned>(
  relation: SetMultimap<T, T>,
  stages: [List<Part<T>>],
) -> Bool {
  every j, parts in stages {
    are_in_build_order(relation, parts) and every i in 0..j {
      every first in stages[i] {
        every second in parts { may_precede(relation, first, second) }
      }
    }
  }
}

proof fn cut_is_right<T: Key + Copy + Owned>(
  relation: SetMultimap<T, T>,
  unlimited: [List<Part<T>>],
  stages: [List<Part<T>>],
  limit: Int,
) {
  require has_no_value_twice(unlimited), has_right_parts(relation, unlimited)
  require waits_for_causes(relation, unlimited), waits_no_longer(relation, unlimited)
  require every stage in unlimited { stage.size > 0 }
  require identical(all_parts(stages), all_parts(unlimited)), is_cut(relation, stages, limit)
  claim every value: T { is_planned(stages, value) == is_planned(unlimited, value) }
  claim has_right_parts(relation, stages)
  claim has_no_value_twice(stages)
  claim waits_for_causes(relation, stages)
  claim if unlimited.all(stage => stage.size <= limit) { identical(stages, unlimited) }

  parts_are_kept(relation, unlimited, stages)

  // The old stages are in build order, so their parts are, and therefore so are the new stages.
  order_ignores_stages(relation, unlimited)
  order_ignores_stages(relation, stages)  // This is the way back, from the parts to the stages.
  ordered_cut_is_safe(relation, stages, limit)
  if unlimited.all(stage => stage.size <= limit) {
    plan_is_a_cut(relation, unlimited, limit)
    cut_is_unique(relation, stages, unlimited, limit)
  }
}

proof fn parts_are_kept<T: Key + Copy + Owned>(
  relation: SetMultimap<T, T>,
  a: [List<Part<T>>],
  b: [List<Part<T>>],
) {
  require identical(all_parts(a), all_parts(b)), has_right_parts(relation, a)
  claim every value: T { is_planned(a, value) == is_planned(b, value) }
  claim has_right_parts(relation, b)
}

proof fn order_ignores_stages<T: Key + Copy + Owned>(
  relation: SetMultimap<T, T>,
  stages: [List<Part<T>>],
) {
  claim are_staged_in_build_order(relation, stages)
    == are_in_build_order(relation, all_parts(stages))
  decreases stages.size

  if stages.size > 0 {
    earlier = stages[..stages.size - 1]
    order_ignores_stages(relation, earlier)
    prove identical(all_parts(stages), all_parts(earlier) + stages[stages.size - 1])
  }
}

proof fn ordered_cut_is_safe<T: Key + Copy + Owned>(
  relation: SetMultimap<T, T>,
  stages: [List<Part<T>>],
  limit: Int,
) {
  require are_staged_in_build_order(relation, stages), is_cut(relation, stages, limit)
  claim has_no_value_twice(stages)
  claim waits_for_causes(relation, stages)
}

proof fn plan_is_a_cut<T: Key + Copy + Owned>(
  relation: SetMultimap<T, T>,
  stages: [List<Part<T>>],
  limit: Int,
) {
  require waits_for_causes(relation, stages), waits_no_longer(relation, stages)
  require every stage in stages { 1 <= stage.size <= limit }
  claim is_cut(relation, stages, limit)
}

// There's just one way to cut a list of parts, which is why a limit that's met changes nothing.
proof fn cut_is_unique<T: Key + Copy + Owned>(
  relation: SetMultimap<T, T>,
  a: [List<Part<T>>],
  b: [List<Part<T>>],
  limit: Int,
) {
  require is_cut(relation, a, limit), is_cut(relation, b, limit)
  require identical(all_parts(a), all_parts(b))
  claim identical(a, b)
  decreases a.size

  if a.size > 0 and b.size > 0 {
    first_stage_is_longest(relation, a, b, limit)
    first_stage_is_longest(relation, b, a, limit)

    // Neither first stage is shorter, so they're the same, and leave the same parts.
    cut_is_unique(relation, a[1..], b[1..], limit)
  }
}

proof fn first_stage_is_longest<T: Key + Copy + Owned>(
  relation: SetMultimap<T, T>,
  a: [List<Part<T>>],
  b: [List<Part<T>>],
  limit: Int,
) {
  require is_cut(relation, a, limit), is_cut(relation, b, limit)
  require identical(all_parts(a), all_parts(b)), a.size > 0, b.size > 0
  claim a[0].size >= b[0].size

  prove identical(all_parts(a), a[0] + all_parts(a[1..]))
  prove identical(all_parts(b), b[0] + all_parts(b[1..]))

  // A shorter one wouldn't be full, so it would affect the next part, which b has in the same
  // stage.
  if a[0].size < b[0].size { prove a.size > 1 }
}
