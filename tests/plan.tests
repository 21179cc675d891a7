import multimap { SetMultimap, cycles, transitive_closure }
import ./samples { Node, chain_of, numbered, project, small_relations, sparse_case, tangle }

fn show_cycles(relation: SetMultimap<Text, Text>) -> Text {
  cycles(relation).map(values => "({values.join(" ")})").join(", ")
}

test "cycles are in the order of the keys" {
  expect cycles(project()).is_empty()
  var links = tangle()
  expect show_cycles(links) == "(x), (c a b), (d e)"
  links.remove("c", "a")
  expect links.keys() == ["x", "e", "a", "b", "d"]
  expect show_cycles(links) == "(x), (e d)"
}

test "a long chain or cycle doesn't run out of stack" {
  var chain = chain_of(50_000)
  expect cycles(chain).is_empty()
  chain.add(50_000, 0)
  expect cycles(chain) == [List.filled_by(50_001, n => n)]
}

// Groups the values that reach each other, keeping their order.
fn plain_parts(closure: SetMultimap<Int, Int>, values: [Int]) -> List<List<Int>> {
  var parts = List<List<Int>>()
  for a in values {
    parts.push_unique(values.filter(b => a == b or (closure.has(a, b) and closure.has(b, a))))
  }

  parts
}

fn expect_plain_answers(relation: SetMultimap<Int, Int>) {
  closure = transitive_closure(relation)
  parts = plain_parts(closure, relation.keys())
  expect cycles(relation) == parts.filter(values => closure.has(values[0], values[0]))
}

test "the answers match a plain model" (pairs: List<(Node, Node)>) {
  expect_plain_answers(numbered(pairs))
}

test "so do those for a sparse relation" (seed: Int) {
  (relation, _) = sparse_case(seed)
  expect_plain_answers(relation)
}

test "so do those for every relation on three values" {
  for relation in small_relations() { expect_plain_answers(relation) }
}
