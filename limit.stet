// Plans with a limit on the number of parts in a stage.

part of multimap

pub data LimitTooSmall { limit: Int }

LimitTooSmall is Shown {
  fn text(self) -> Text {
    "the limit on a stage's parts has to be 1 or more, and not {@limit}"
  }
}

// Returns the parts of `plan`, in the same order, with at most `limit` in a stage. A cycle counts
// as one part. Fails if the limit is below 1.
//
// The parts that don't fit in a stage move to the front of the next. They may affect parts there,
// so a stage also ends just before a part that has to wait for it.
pub fn plan_with_limit<T: Key + Copy + Owned>(
  relation: SetMultimap<T, T>,
  starts: [T],
  limit: Int,
) -> List<List<Part<T>>> fails LimitTooSmall {
  claim fails == (limit < 1)
  claim if succeeds {
    every stage in result { 1 <= stage.size <= limit }
  }

  claim if succeeds {
    identical(all_parts(result), all_parts(plan(relation, starts)))
  }

  claim if succeeds and plan(relation, starts).all(stage => stage.size <= limit) {
    identical(result, plan(relation, starts))
  }

  // A limit doesn't break the rules of a plan.
  claim if succeeds {
    every value: T {
      is_planned(result, value) == (starts.has(value) or any_reaches(relation, starts, value))
    }
  }

  claim if succeeds {
    has_no_value_twice(result) and has_right_parts(relation, result)
  }

  claim if succeeds { waits_for_causes(relation, result) }
  claim if succeeds { ends_no_stage_early(relation, result, limit) }
  claim terminates

  if limit < 1 { fail LimitTooSmall { limit } }

  // It's safe to forget where these stages end. Each one's first part waits for the stage before,
  // so no part can move to an earlier stage.
  unlimited = plan(relation, starts)
  stages = cut_into_stages(relation, unlimited.flatten(), limit)
  proof cut_is_right(relation, unlimited, stages, limit)
  stages
}

// Fills each stage in turn, until it's full or it affects the next part.
fn cut_into_stages<T: Key + Copy + Owned>(
  relation: SetMultimap<T, T>,
  take parts: List<Part<T>>,
  limit: Int,
) -> List<List<Part<T>>> {
  proved require limit >= 1
  claim identical(all_parts(result), old parts)
  claim is_cut(relation, result, limit)

  var stages = List<List<Part<T>>>(), stage = List<Part<T>>(), affected = Set<T>()
  for at, part in take parts {
    invariant identical(all_parts(stages) + stage, (old parts)[..at])
    invariant if at == 0 { stages.size == 0 } else { is_cut(relation, stages + [stage], limit) }
    invariant every value: T { affected.has(value) == is_affected(relation, stage, value) }

    if stage.size == limit or part.values.any(value => affected.has(value)) {
      stages.push(stage)
      stage = []
      affected = Set()
    }

    add_affected(edit affected, relation, part.values)
    stage.push(part)
  }

  if not stage.is_empty() { stages.push(stage) }
  stages
}

fn add_affected<T: Key + Copy + Owned>(
  edit affected: Set<T>,
  relation: SetMultimap<T, T>,
  keys: [T],
) {
  claim every value: T {
    affected.has(value)
      == ((old affected).has(value) or any key in keys { relation.has(key, value) })
  }

  for key in keys { affected.add_all(relation.get(key)) }
}

// The claims above are written in terms of these definitions, and those in plan.stet.

// A plan's parts, read from its first stage to its last.
pub spec fn all_parts<T: Key + Copy + Owned>(stages: [List<Part<T>>]) -> [Part<T>] {
  stages.flat_map(stage => stage)
}

// Whether each stage but the last is either full, or affects the first part of the next.
pub spec fn ends_no_stage_early<T: Key + Copy + Owned>(
  relation: SetMultimap<T, T>,
  stages: [List<Part<T>>],
  limit: Int,
) -> Bool {
  every stage in 1..stages.size {
    stages[stage - 1].size == limit
      or (stages[stage].size > 0
        and any cause in stages[stage - 1] { affects(relation, cause, stages[stage][0]) })
  }
}
