// A slow, plain way to find a plan and the cycles, which plan.tests and limit.tests compare with.
import multimap { Part, SetMultimap, transitive_closure }

// Groups the values that reach each other, keeping their order.
fn plain_parts(closure: SetMultimap<Int, Int>, values: [Int]) -> List<List<Int>> {
  var parts = List<List<Int>>()
  for a in values {
    parts.push_unique(values.filter(b => a == b or (closure.has(a, b) and closure.has(b, a))))
  }

  parts
}

fn found_order(relation: SetMultimap<Int, Int>, starts: [Int]) -> List<Int> {
  var found = List<Int>(), at = 0
  for start in starts { found.push_unique(start) }
  while at < found.size {
    for value in relation.get(found[at]) { found.push_unique(value) }
    at += 1
  }

  found
}

// Each stage takes the parts that none of the other remaining ones reach.
pub fn plain_plan(relation: SetMultimap<Int, Int>, starts: [Int]) -> List<List<Part<Int>>> {
  closure = transitive_closure(relation)
  var left = plain_parts(closure, found_order(relation, starts)), stages = List<List<Part<Int>>>()
  while not left.is_empty() {
    ready = left.filter(b => not left.any(a => a != b and closure.has(a[0], b[0])))
    stages.push(ready.map(values => Part { values, is_cycle: closure.has(values[0], values[0]) }))
    left.retain(values => not ready.has(values))
  }

  stages
}

pub fn plain_cycles(relation: SetMultimap<Int, Int>) -> List<List<Int>> {
  closure = transitive_closure(relation)
  plain_parts(closure, relation.keys()).filter(values => closure.has(values[0], values[0]))
}
