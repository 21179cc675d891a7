import multimap { SetMultimap, cycles, reachable, transitive_closure }
import ./notation { relation_of }
import ./samples { Node, chain_of, small_relations, sparse_case }

test "a key is paired with itself only if it's on a cycle" {
  links = SetMultimap.of_pairs([('a', 'b'), ('b', 'c'), ('c', 'b'), ('c', 'd'), ('e', 'e')])
  closure = transitive_closure(links)
  expect closure.keys() == ['a', 'b', 'c', 'e']
  for key in ['a', 'b', 'c'] { expect closure.get(key) == Set.of(['b', 'c', 'd']) }
  expect closure.get('e') == Set.of(['e'])
}

test "the closure follows a removal that breaks a cycle and moves a key" {
  var links = relation_of("a>b b>c c>a d>a")
  links.remove("a", "b")
  closure = transitive_closure(links)
  expect closure.keys() == ["d", "b", "c"]
  expect closure == relation_of("d>a b>c b>a c>a")
  expect cycles(links).is_empty()
}

test "a start is only reached if a start leads to it" {
  links = SetMultimap.of_pairs([('a', 'b'), ('b', 'c')])
  expect reachable(links, ['a', 'z']) == Set.of(['b', 'c'])
  expect reachable(links, ['b', 'a', 'a']) == Set.of(['b', 'c'])
  expect reachable(links, []).is_empty()
}

test "a long chain doesn't run out of stack" {
  expect reachable(chain_of(100_000), [0]).size == 100_000
}

// Joins two pairs into a third, until that adds nothing.
fn plain_closure<T: Key + Copy + Owned>(pairs: [(T, T)]) -> Set<(T, T)> {
  var closure = Set.of(pairs)
  loop {
    before = closure.keys()
    for (a, b) in before {
      for (c, d) in before {
        if b == c { closure.add((a, d)) }
      }
    }

    if closure.size == before.size { return closure }
  }
}

fn expect_exact_closure<T: Key + Copy + Owned>(pairs: [(T, T)]) {
  relation = SetMultimap.of_pairs(copy pairs)
  closure = transitive_closure(relation)
  expect closure == SetMultimap.of_pairs(plain_closure(pairs).keys())
  expect closure.keys() == relation.keys()
  expect transitive_closure(closure) == closure
}

test "the closure matches a plain one, and is already closed" (pairs: List<(Node, Node)>) {
  expect_exact_closure(pairs)
}

test "the closure of every relation on three values matches a plain one" {
  for relation in small_relations() { expect_exact_closure(relation.pairs()) }
}

test "a search matches the plain closure" (pairs: List<(Node, Node)>, starts: List<Node>) {
  ends = plain_closure(pairs).filter(pair => starts.has(pair.0)).map(pair => pair.1)
  expect reachable(SetMultimap.of_pairs(copy pairs), starts) == Set.of(ends)
}

// These have long routes that meet, so a search often follows some pairs and then copies an answer.
test "the closure has what each key reaches, with cycles or without" (seed: Int) {
  (tangled, _) = sparse_case(seed)
  acyclic = SetMultimap.of_pairs(tangled.pairs().map(((a, b)) => (min(a, b), max(a, b) + 1)))
  for relation in [tangled, acyclic] {
    closure = transitive_closure(relation)
    expect closure.keys() == relation.keys()
    for key, ends in closure.groups { expect ends == reachable(relation, [key]) }
  }
}
