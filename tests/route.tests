import multimap { SetMultimap, reachable, shortest_route }
import ./samples {
  Node, chain_of, numbered, project, small_relations, sparse_case, sparse_size, tangle, two_ways,
}

fn route(relation: SetMultimap<Text, Text>, starts: [Text], goal: Text) -> Text {
  shortest_route(relation, starts, goal)?.join(" ") else "none"
}

test "a route is the shortest, and only goes forward" {
  expect route(project(), ["config"], "server") == "config main server"
  expect route(project(), ["config"], "config") == "none"
  expect route(project(), ["config"], "util") == "none"
  expect route(project(), [], "server") == "none"
}

test "a goal that's a start still needs a step" {
  starts: List<Text> = ["main", "readme", "net", "main"]
  expect route(project(), starts, "main") == "net main"
  expect route(project(), starts, "server") == "main server"
  expect route(project(), starts, "net") == "none"
  expect route(project(), starts, "readme") == "none"
}

test "a route can go around a cycle, until that's broken" {
  var links = tangle()
  expect route(links, ["b", "x"], "b") == "b c a b"
  expect route(links, ["b", "x"], "x") == "x x"
  expect route(links, ["b", "x"], "f") == "b d e f"
  expect route(links, ["e"], "a") == "none"
  links.remove("c", "a")
  expect route(links, ["b", "x"], "b") == "none"
}

test "a tie goes to the earlier start, and then to the earlier value" {
  var links = two_ways()
  expect route(links, ["a", "b"], "z") == "a q z"
  expect route(links, ["b", "a"], "z") == "b p z"
  links.sort_values()
  expect route(links, ["a", "b"], "z") == "a p z"
}

test "a long route doesn't run out of stack" {
  expect shortest_route(chain_of(100_000), [0], 100_000) == List.filled_by(100_001, n => n)
}

// Tries each way to add exactly this many steps to the route, in the order that settles ties.
fn extended(relation: SetMultimap<Int, Int>, route: [Int], steps: Int, goal: Int) -> List<Int>? {
  last = route[route.size - 1]
  if steps == 0 {
    return if last == goal { copy route } else { none }
  }

  for value in relation.get(last) {
    if extended(relation, route + [value], steps - 1, goal) is some(whole) { return whole }
  }

  none
}

fn plain_route(relation: SetMultimap<Int, Int>, starts: [Int], goal: Int) -> List<Int>? {
  if not reachable(relation, starts).has(goal) { return none }
  for steps in 1..=relation.key_count() {
    for start in starts {
      if extended(relation, [start], steps, goal) is some(whole) { return whole }
    }
  }

  panic("what's reached has a route")
}

fn expect_plain_routes(relation: SetMultimap<Int, Int>, starts: [Int]) {
  for goal in 0..sparse_size {
    expect shortest_route(relation, starts, goal) == plain_route(relation, starts, goal)
  }
}

test "routes match a plain search" (pairs: List<(Node, Node)>, starts: List<Node>) {
  expect_plain_routes(numbered(pairs), starts.map(start => Int(start)))
}

test "the routes in a sparse relation match a plain search" (seed: Int) {
  (relation, starts) = sparse_case(seed)
  expect_plain_routes(relation, starts)
}

test "the routes in every relation on three values match a plain search" {
  starts: List<Int> = each([0], [2, 0], [1, 2, 0])
  for relation in small_relations() { expect_plain_routes(relation, starts) }
}
