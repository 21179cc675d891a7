// Times the package on large inputs of several shapes, and checks the size of each result.
import multimap {
  ListMultimap, Part, SetMultimap, cycles, plan, plan_with_limit, reachable, shortest_route,
  transitive_closure,
}
import ./timing { check_size, time, time_closure }

const pair_count = 2_000_000
const node_count = 2_000

// Times a job that returns the size of what it made.
fn time_size<E>(name: Str, expected_size: Int, job: fn() -> Int fails E) {
  check_size(name, time(name, job), expected_size)
}

fn chain_of(links: Size) -> SetMultimap<Int, Int> {
  SetMultimap.of_pairs(List.filled_by(links, n => (n, n + 1)))
}

fn time_closures() {
  chain = chain_of(node_count)
  closed_chain = transitive_closure(chain)
  triangle = node_count * (node_count + 1) / 2
  time_closure("a chain", chain, triangle)
  time_closure("a closed chain", closed_chain, triangle)
  time_closure("a closed chain, inverted", closed_chain.inverted(), triangle)

  var ring = chain_of(node_count - 1)
  ring.add(node_count - 1, 0)
  time_closure("a ring", ring, node_count * node_count)
  time_closure("a closed ring", transitive_closure(ring), node_count * node_count)

  var members = SetMultimap<Int, Int>.new()
  for team in 0..node_count / 4 {
    for person in node_count / 4..node_count {
      members.add(team, person)
      members.add(person, team)
    }
  }

  time_closure("teams and people", members, node_count * node_count)

  separate = SetMultimap.of_pairs(List.filled_by(pair_count, n => (n, -1 - n)))
  time_closure("pairs that don't meet", separate, pair_count)
}

fn time_plans() {
  var chain = chain_of(1_000_000)
  time_size("plan a chain", 1_000_001, () => plan(chain, [0]).size)
  time_size(
    "route along a chain",
    1_000_001,
    () => shortest_route(chain, [0], 1_000_000)?.size else 0,
  )
  time_size("list a chain's cycles", 0, () => cycles(chain).size)

  last_three: List<List<Part<Int>>> =
    List.filled_by(3, n => [Part { values: [999_998 + n], is_cycle: false }])
  time_size("plan a chain's end 10,000 times", 10_000, () => {
    List.filled(10_000, 999_998).count(start => plan(chain, [start]) == last_three)
  })

  chain.add(1_000_000, 0)
  from_zero = List.filled_by(1_000_001, n => n)
  from_five = Part { values: from_zero[5..] + from_zero[..5], is_cycle: true }
  time_size("list a ring's cycles", 1, () => Int(cycles(chain) == [from_zero]))
  time_size("plan a ring", 1, () => Int(plan(chain, [5]) == [[from_five]]))
  time_size("route around a ring", 1_000_002, () => shortest_route(chain, [5], 5)?.size else 0)
}

fn time_limits() {
  var star = SetMultimap.of_pairs(List.filled_by(1_000_000, n => (0, n + 1)))
  last_eight = List.filled_by(8, n => Part { values: [999_993 + n], is_cycle: false })
  time_size("plan a star, 8 at a time", 1, () => {
    stages = plan_with_limit(star, [0], 8)
    Int(stages.size == 125_001 and stages.last() == last_eight)
  })

  time_size("plan a star, 1 at a time", 1_000_001, () => plan_with_limit(star, [0], 1).size)
  time_size(
    "plan a star with a huge limit",
    2,
    () => plan_with_limit(star, [0], 1_000_000_000).size,
  )

  // The one part that's moved holds back every stage of a long tail.
  for n in 1_000_000..2_000_000 { star.add(n, n + 1) }
  time_size("plan a star with a tail", 1_000_003, () => plan_with_limit(star, [0], 999_999).size)
}

fn main() {
  numbers = List.filled_by(pair_count, n => n)
  lists = ListMultimap.group_by(numbers, n => n % 1000)
  sets = SetMultimap.group_by(numbers, n => n % 1000)
  chain = chain_of(pair_count)
  list_chain = chain.to_list_multimap()
  time_size(
    "group into lists",
    pair_count,
    () => ListMultimap.group_by(numbers, n => n % 1000).size,
  )
  time_size("group into sets", pair_count, () => SetMultimap.group_by(numbers, n => n % 1000).size)
  time_size("invert lists", pair_count, () => lists.inverted().size)
  time_size("invert sets", pair_count, () => sets.inverted().size)
  time_size("compose lists", pair_count, () => lists.compose(list_chain).size)
  time_size("compose sets", pair_count, () => sets.compose(chain).size)
  time_size(
    "convert and convert back",
    pair_count,
    () => sets.to_list_multimap().to_set_multimap().size,
  )
  time_size("filter lists", pair_count / 2, () => lists.filter((_, n) => n % 2 == 0).size)
  time_size("sort keys and values", pair_count, () => {
    var inverse = sets.inverted()
    inverse.sort_keys()
    inverse.sort_values()
    inverse.size
  })

  time_size("search a chain", pair_count, () => reachable(chain, [0]).size)
  time_size("remove every pair from sets", 0, () => {
    var rest = copy chain
    for n in numbers { rest.remove(n, n + 1) }
    rest.size
  })

  time_closures()
  time_plans()
  time_limits()
}
