// Plans with a limit on the number of parts in a stage.

part of multimap

pub data LimitTooSmall { limit: Int }

LimitTooSmall is Shown {
  fn text(self) -> Text {
    "the limit on a stage's parts has to be 1 or more, and not {@limit}"
  }
}

// Returns the parts of `plan`, in the same order, with at most `limit` in a stage. A cycle counts
// as one part. Fails if the limit is below 1.
//
// The parts that don't fit in a stage move to the front of the next. They may affect parts there,
// so a stage also ends just before a part that has to wait for it.
pub fn plan_with_limit<T: Key + Copy + Owned>(
  relation: SetMultimap<T, T>,
  starts: [T],
  limit: Int,
) -> List<List<Part<T>>> fails LimitTooSmall {
  if limit < 1 { fail LimitTooSmall { limit } }

  // The old stages' ends needn't be kept. A stage's first part waits for the stage before, so no
  // part can move to an earlier one.
  cut_into_stages(relation, plan(relation, starts).flatten(), limit)
}

// Fills each stage in turn, until it's full or it affects the next part.
fn cut_into_stages<T: Key + Copy + Owned>(
  relation: SetMultimap<T, T>,
  take jobs: List<Part<T>>,
  limit: Int,
) -> List<List<Part<T>>> {
  var stages = List<List<Part<T>>>(), stage = List<Part<T>>(), affected = Set<T>()
  for job in take jobs {
    if stage.size == limit or job.values.any(value => affected.has(value)) {
      stages.push(stage)
      stage = []
      affected = Set()
    }

    for key in job.values { affected.add_all(relation.get(key)) }
    stage.push(job)
  }

  if not stage.is_empty() { stages.push(stage) }
  stages
}
