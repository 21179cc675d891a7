import multimap {
  LimitTooSmall, Part, SetMultimap, cycles, plan, plan_with_limit, reachable, shortest_route,
  transitive_closure,
}
import ./samples {
  Node, chain_of, numbered, project, relation_of, small_relations, sparse_case, sparse_size, tangle,
  two_ways,
}

// Puts | between stages, commas between parts, and brackets around a cycle.
fn show_stages(stages: [List<Part<Text>>]) -> Text {
  stages.map(stage => stage.map(show_part).join(", ")).join(" | ")
}

fn show_plan(relation: SetMultimap<Text, Text>, starts: [Text]) -> Text {
  show_stages(plan(relation, starts))
}

fn show_limited(relation: SetMultimap<Text, Text>, starts: [Text], limit: Int) -> Text {
  show_stages(plan_with_limit(relation, starts, limit))
}

fn show_part(part: Part<Text>) -> Text {
  if part.is_cycle { "({part.values.join(" ")})" } else { part.values.join(" ") }
}

fn show_cycles(relation: SetMultimap<Text, Text>) -> Text {
  cycles(relation).map(values => "({values.join(" ")})").join(", ")
}

test "a part waits for the latest one that reaches it, and for nothing outside the plan" {
  expect show_plan(project(), ["config"]) == "config | net, log | main, http | server"
}

test "a start counts once, needn't be in a pair, and can be in a later stage" {
  expect show_plan(project(), ["main", "readme", "net", "main"])
    == "readme, net | main, http | server"
}

test "every key gives a full build, and no starts give no stages" {
  expect show_plan(project(), project().keys()) == "config, util | net, log | main, http | server"
  expect plan(project(), []).is_empty()
}

test "an empty relation leads nowhere, and its plan has just the starts" {
  empty = SetMultimap<Text, Text>.new()
  starts: List<Text> = ["x", "y", "x"]
  expect transitive_closure(empty).is_empty() and empty.inverted().is_empty()
  expect cycles(empty).is_empty() and reachable(empty, starts).is_empty()
  expect shortest_route(empty, starts, "x") is none
  expect show_plan(empty, starts) == "x, y"
  expect show_limited(empty, starts, 1) == "x | y"
}

test "a cycle is one part, in the order that it's found" {
  var links = tangle()
  expect show_plan(links, ["b", "x"]) == "(b c a), (x) | (d e) | f"
  expect show_plan(links, ["e"]) == "(e d) | f"
  links.remove("c", "a")
  expect show_plan(links, ["b", "x"]) == "b, (x) | c, (d e) | f"
}

test "a stage follows the order of the starts and of their sets" {
  var links = two_ways()
  expect show_plan(links, ["a", "b"]) == "a, b | q, p | z"
  expect show_plan(links, ["b", "a"]) == "b, a | p, q | z"
  links.sort_values()
  expect show_plan(links, ["a", "b"]) == "a, b | p, q | z"
}

data Target { name: Text }

test "the values need no ordering" {
  (app, lib) = (Target { name: "app" }, Target { name: "lib" })
  links = SetMultimap.of_pairs([(lib, app), (app, lib)])
  expect plan(links, [app]) == [[Part { values: [app, lib], is_cycle: true }]]
  expect cycles(links) == [[lib, app]]
  expect shortest_route(links, [lib], app) == [lib, app]
}

test "cycles are in the order of the keys" {
  expect cycles(project()).is_empty()
  var links = tangle()
  expect show_cycles(links) == "(x), (c a b), (d e)"
  links.remove("c", "a")
  expect links.keys() == ["x", "e", "a", "b", "d"]
  expect show_cycles(links) == "(x), (e d)"
}

test "a long chain or cycle doesn't run out of stack" {
  var chain = chain_of(50_000)
  expect cycles(chain).is_empty()
  expect plan(chain, [0]).size == 50_001
  chain.add(50_000, 0)
  expect plan(chain, [5])
    == [[Part { values: List.filled_by(50_001, n => (n + 5) % 50_001), is_cycle: true }]]
  expect cycles(chain) == [List.filled_by(50_001, n => n)]
}

// Groups the values that reach each other, keeping their order.
fn plain_parts(closure: SetMultimap<Int, Int>, values: [Int]) -> List<List<Int>> {
  var parts = List<List<Int>>()
  for a in values {
    parts.push_unique(values.filter(b => a == b or (closure.has(a, b) and closure.has(b, a))))
  }

  parts
}

fn found_order(relation: SetMultimap<Int, Int>, starts: [Int]) -> List<Int> {
  var found = List<Int>(), at = 0
  for start in starts { found.push_unique(start) }
  while at < found.size {
    for value in relation.get(found[at]) { found.push_unique(value) }
    at += 1
  }

  found
}

// Each stage takes the parts that none of the other remaining ones reach.
fn plain_plan(relation: SetMultimap<Int, Int>, starts: [Int]) -> List<List<Part<Int>>> {
  closure = transitive_closure(relation)
  var left = plain_parts(closure, found_order(relation, starts)), stages = List<List<Part<Int>>>()
  while not left.is_empty() {
    ready = left.filter(b => not left.any(a => a != b and closure.has(a[0], b[0])))
    stages.push(ready.map(values => Part { values, is_cycle: closure.has(values[0], values[0]) }))
    left.retain(values => not ready.has(values))
  }

  stages
}

fn plain_cycles(relation: SetMultimap<Int, Int>) -> List<List<Int>> {
  closure = transitive_closure(relation)
  plain_parts(closure, relation.keys()).filter(values => closure.has(values[0], values[0]))
}

fn expect_plain_answers(relation: SetMultimap<Int, Int>, starts: [Int]) {
  expect plan(relation, starts) == plain_plan(relation, starts)
  expect plan(relation, relation.keys()) == plain_plan(relation, relation.keys())
  expect cycles(relation) == plain_cycles(relation)
}

test "plans and cycles match a plain model" (pairs: List<(Node, Node)>, starts: List<Node>) {
  expect_plain_answers(numbered(pairs), starts.map(start => Int(start)))
}

test "so do those of a sparse relation" (seed: Int) {
  (relation, starts) = sparse_case(seed)
  expect_plain_answers(relation, starts)
}

test "so do those of every relation on three values" {
  starts: List<Int> = each([0], [2, 0], [1, 2, 0])
  for relation in small_relations() { expect_plain_answers(relation, starts) }
}

fn five_users() -> SetMultimap<Text, Text> { relation_of("lib>a lib>b lib>c lib>d lib>e") }

test "a limit cuts the last stage into new ones" {
  expect show_limited(five_users(), ["lib"], 1) == "lib | a | b | c | d | e"
  expect show_limited(five_users(), ["lib"], 2) == "lib | a, b | c, d | e"
  expect show_limited(five_users(), ["lib"], 4) == "lib | a, b, c, d | e"
}

test "a limit that every stage meets changes nothing" {
  limit = each(5, 1_000_000_000, Int.max_value())
  expect show_limited(five_users(), ["lib"], limit) == "lib | a, b, c, d, e"
}

test "the parts over the limit move to the front of the next stage" {
  links = relation_of("core>net core>log core>docs net>server log>server")
  expect show_limited(links, ["core"], 3) == "core | net, log, docs | server"
  expect show_limited(links, ["core"], 2) == "core | net, log | docs, server"
}

test "moved parts can push others over the limit" {
  links = relation_of("a>p b>q p>z")
  expect show_limited(links, ["a", "b", "readme", "a"], 3) == "a, b, readme | p, q | z"
  expect show_limited(links, ["a", "b", "readme", "a"], 2) == "a, b | readme, p | q, z"
}

test "a cycle counts as one part toward the limit" {
  expect show_limited(tangle(), ["b", "x"], 2) == "(b c a), (x) | (d e) | f"
  expect show_limited(tangle(), ["b", "x"], 1) == "(b c a) | (x) | (d e) | f"
}

test "a limit below 1 is refused, even with no starts" {
  expect plan_with_limit(five_users(), [], 2).is_empty()
  starts: List<Text> = each([], ["lib"])
  expect plan_with_limit(five_users(), starts, 0) fails LimitTooSmall { limit: 0 }
  expect plan_with_limit(five_users(), starts, -1) fails LimitTooSmall { limit: -1 }
  expect "{LimitTooSmall { limit: 0 }}"
    == "the limit on a stage's parts has to be 1 or more, and not 0"
}

test "a moved part never shares a stage with one that it affects" {
  links = relation_of("core>net core>log core>docs docs>server")
  expect show_limited(links, ["core"], 2) == "core | net, log | docs | server"

  // The pair needn't be between the first values of two cycles.
  cyclic = relation_of("c>d d>c d>q p>q q>p")
  expect show_limited(cyclic, ["a", "b", "c", "p"], 2) == "a, b | (c d) | (p q)"

  // Here e and z are both left over after the last stage.
  expect show_limited(relation_of("e>z"), ["a", "b", "c", "d", "e"], 2) == "a, b | c, d | e | z"
}

test "a stage that ended early fills up once the pair that ended it is removed" {
  var links = relation_of("a>a a>b c>d e>b")
  starts: List<Text> = ["a", "c", "e"]
  expect show_plan(links, starts) == "(a), c, e | b, d"
  expect show_limited(links, starts, 2) == "(a), c | e | b, d"
  links.remove("e", "b")
  expect show_limited(links, starts, 2) == "(a), c | e, b | d"
}

test "the parts behind one that has to wait keep their order" {
  expect show_limited(relation_of("c>p a>q"), ["a", "b", "c", "p"], 2) == "a, b | c | p, q"
}

// Each stage keeps as many of its first parts as `fits` allows, and the rest move to the next.
fn plain_limit(
  unlimited: [List<Part<Int>>],
  fits: fn([Part<Int>]) -> Bool,
) -> List<List<Part<Int>>> {
  var stages = copy unlimited, at = 0
  while at < stages.size {
    while not fits(stages[at]) {
      moved = stages[at].remove(stages[at].size - 1)
      stages.grow_to(at + 2, [])
      stages[at + 1].insert(0, moved)
    }

    at += 1
  }

  stages
}

fn are_independent(relation: SetMultimap<Int, Int>, stage: [Part<Int>]) -> Bool {
  values = stage.flat_map(part => part.values)
  stage.all(part => part.values.all(key => {
    relation.get(key).all(value => part.values.has(value) or not values.has(value))
  }))
}

fn expect_plain_limits(relation: SetMultimap<Int, Int>, starts: [Int]) {
  unlimited = plain_plan(relation, starts)
  for limit in 1..=6 {
    limited = plan_with_limit(relation, starts, limit)
    expect limited
      == plain_limit(unlimited, stage => stage.size <= limit and are_independent(relation, stage))

    // Wherever it's safe to go by size alone, that's the answer.
    by_size = plain_limit(unlimited, stage => stage.size <= limit)
    if by_size.all(stage => are_independent(relation, stage)) { expect limited == by_size }
  }
}

test "plans with a limit match a plain model" (pairs: List<(Node, Node)>, starts: List<Node>) {
  expect_plain_limits(numbered(pairs), starts.map(start => Int(start)))
}

test "so do a sparse relation's plans with a limit" (seed: Int) {
  (relation, starts) = sparse_case(seed)
  expect_plain_limits(relation, starts)
  expect_plain_limits(relation, List.filled_by(sparse_size, n => n))
}
