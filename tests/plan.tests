import multimap { Part, SetMultimap, cycles, plan, reachable, shortest_route, transitive_closure }
import ./notation { show_limited, show_plan }
import ./plan_model { plain_cycles, plain_plan }
import ./samples {
  Node, chain_of, numbered, project, small_relations, sparse_case, tangle, two_ways,
}

fn show_cycles(relation: SetMultimap<Text, Text>) -> Text {
  cycles(relation).map(values => "({values.join(" ")})").join(", ")
}

test "a part waits for the latest one that reaches it, and for nothing outside the plan" {
  expect show_plan(project(), ["config"]) == "config | net, log | main, http | server"
}

test "a start counts once, needn't be in a pair, and can be in a later stage" {
  expect show_plan(project(), ["main", "readme", "net", "main"])
    == "readme, net | main, http | server"
}

test "every key gives a full build, and no starts give no stages" {
  expect show_plan(project(), project().keys()) == "config, util | net, log | main, http | server"
  expect plan(project(), []).is_empty()
}

test "an empty relation leads nowhere, and its plan has just the starts" {
  empty = SetMultimap<Text, Text>.new()
  starts: List<Text> = ["x", "y", "x"]
  expect transitive_closure(empty).is_empty() and empty.inverted().is_empty()
  expect cycles(empty).is_empty() and reachable(empty, starts).is_empty()
  expect shortest_route(empty, starts, "x") is none
  expect show_plan(empty, starts) == "x, y"
  expect show_limited(empty, starts, 1) == "x | y"
}

test "a cycle is one part, in the order that it's found" {
  var links = tangle()
  expect show_plan(links, ["b", "x"]) == "(b c a), (x) | (d e) | f"
  expect show_plan(links, ["e"]) == "(e d) | f"
  links.remove("c", "a")
  expect show_plan(links, ["b", "x"]) == "b, (x) | c, (d e) | f"
}

test "a stage follows the order of the starts and of their sets" {
  var links = two_ways()
  expect show_plan(links, ["a", "b"]) == "a, b | q, p | z"
  expect show_plan(links, ["b", "a"]) == "b, a | p, q | z"
  links.sort_values()
  expect show_plan(links, ["a", "b"]) == "a, b | p, q | z"
}

data Target { name: Text }

test "the values need no ordering" {
  (app, lib) = (Target { name: "app" }, Target { name: "lib" })
  links = SetMultimap.of_pairs([(lib, app), (app, lib)])
  expect plan(links, [app]) == [[Part { values: [app, lib], is_cycle: true }]]
  expect cycles(links) == [[lib, app]]
  expect shortest_route(links, [lib], app) == [lib, app]
}

test "cycles are in the order of the keys" {
  expect cycles(project()).is_empty()
  var links = tangle()
  expect show_cycles(links) == "(x), (c a b), (d e)"
  links.remove("c", "a")
  expect links.keys() == ["x", "e", "a", "b", "d"]
  expect show_cycles(links) == "(x), (e d)"
}

test "a long chain or cycle doesn't run out of stack" {
  var chain = chain_of(50_000)
  expect cycles(chain).is_empty()
  expect plan(chain, [0]).size == 50_001
  chain.add(50_000, 0)
  expect plan(chain, [5])
    == [[Part { values: List.filled_by(50_001, n => (n + 5) % 50_001), is_cycle: true }]]
  expect cycles(chain) == [List.filled_by(50_001, n => n)]
}

fn expect_plain_answers(relation: SetMultimap<Int, Int>, starts: [Int]) {
  expect plan(relation, starts) == plain_plan(relation, starts)
  expect plan(relation, relation.keys()) == plain_plan(relation, relation.keys())
  expect cycles(relation) == plain_cycles(relation)
}

test "plans and cycles match a plain model" (pairs: List<(Node, Node)>, starts: List<Node>) {
  expect_plain_answers(numbered(pairs), starts.map(start => Int(start)))
}

test "a sparse relation's plans and cycles match a plain model" (seed: Int) {
  (relation, starts) = sparse_case(seed)
  expect_plain_answers(relation, starts)
}

test "the plans and cycles of every relation on three values match a plain model" {
  starts: List<Int> = each([0], [2, 0], [1, 2, 0])
  for relation in small_relations() { expect_plain_answers(relation, starts) }
}
