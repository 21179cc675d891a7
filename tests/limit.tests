import multimap { LimitTooSmall, Part, SetMultimap, plan_with_limit }
import ./notation { relation_of, show_limited, show_plan }
import ./plan_model { plain_plan }
import ./samples { Node, numbered, sparse_case, sparse_size, tangle }

fn five_users() -> SetMultimap<Text, Text> { relation_of("lib>a lib>b lib>c lib>d lib>e") }

test "a limit cuts the last stage into new ones" {
  expect show_limited(five_users(), ["lib"], 1) == "lib | a | b | c | d | e"
  expect show_limited(five_users(), ["lib"], 2) == "lib | a, b | c, d | e"
  expect show_limited(five_users(), ["lib"], 4) == "lib | a, b, c, d | e"
}

test "a limit that every stage meets changes nothing" {
  limit = each(5, 1_000_000_000, Int.max_value())
  expect show_limited(five_users(), ["lib"], limit) == "lib | a, b, c, d, e"
}

test "the parts over the limit move to the front of the next stage" {
  links = relation_of("core>net core>log core>docs net>server log>server")
  expect show_limited(links, ["core"], 3) == "core | net, log, docs | server"
  expect show_limited(links, ["core"], 2) == "core | net, log | docs, server"
}

test "moved parts can push others over the limit" {
  links = relation_of("a>p b>q p>z")
  expect show_limited(links, ["a", "b", "readme", "a"], 3) == "a, b, readme | p, q | z"
  expect show_limited(links, ["a", "b", "readme", "a"], 2) == "a, b | readme, p | q, z"
}

test "a cycle counts as one part toward the limit" {
  expect show_limited(tangle(), ["b", "x"], 2) == "(b c a), (x) | (d e) | f"
  expect show_limited(tangle(), ["b", "x"], 1) == "(b c a) | (x) | (d e) | f"
}

test "a limit below 1 is refused, even with no starts" {
  expect plan_with_limit(five_users(), [], 2).is_empty()
  starts: List<Text> = each([], ["lib"])
  expect plan_with_limit(five_users(), starts, 0) fails LimitTooSmall { limit: 0 }
  expect plan_with_limit(five_users(), starts, -1) fails LimitTooSmall { limit: -1 }
  expect "{LimitTooSmall { limit: 0 }}"
    == "the limit on a stage's parts has to be 1 or more, and not 0"
}

test "a moved part never shares a stage with one that it affects" {
  links = relation_of("core>net core>log core>docs docs>server")
  expect show_limited(links, ["core"], 2) == "core | net, log | docs | server"

  // The pair needn't be between the first values of two cycles.
  cyclic = relation_of("c>d d>c d>q p>q q>p")
  expect show_limited(cyclic, ["a", "b", "c", "p"], 2) == "a, b | (c d) | (p q)"

  // Here e and z are both left over after the last stage.
  expect show_limited(relation_of("e>z"), ["a", "b", "c", "d", "e"], 2) == "a, b | c, d | e | z"
}

test "a stage that ended early fills up once the pair that ended it is removed" {
  var links = relation_of("a>a a>b c>d e>b")
  starts: List<Text> = ["a", "c", "e"]
  expect show_plan(links, starts) == "(a), c, e | b, d"
  expect show_limited(links, starts, 2) == "(a), c | e | b, d"
  links.remove("e", "b")
  expect show_limited(links, starts, 2) == "(a), c | e, b | d"
}

test "the parts behind one that has to wait keep their order" {
  expect show_limited(relation_of("c>p a>q"), ["a", "b", "c", "p"], 2) == "a, b | c | p, q"
}

// Each stage keeps as many of its first parts as `fits` allows, and the rest move to the next.
fn plain_limit(
  unlimited: [List<Part<Int>>],
  fits: fn([Part<Int>]) -> Bool,
) -> List<List<Part<Int>>> {
  var stages = copy unlimited, at = 0
  while at < stages.size {
    while not fits(stages[at]) {
      moved = stages[at].remove(stages[at].size - 1)
      stages.grow_to(at + 2, [])
      stages[at + 1].insert(0, moved)
    }

    at += 1
  }

  stages
}

fn are_independent(relation: SetMultimap<Int, Int>, stage: [Part<Int>]) -> Bool {
  values = stage.flat_map(part => part.values)
  stage.all(part => part.values.all(key => {
    relation.get(key).all(value => part.values.has(value) or not values.has(value))
  }))
}

fn expect_plain_limits(relation: SetMultimap<Int, Int>, starts: [Int]) {
  unlimited = plain_plan(relation, starts)
  for limit in 1..=6 {
    limited = plan_with_limit(relation, starts, limit)
    expect limited
      == plain_limit(unlimited, stage => stage.size <= limit and are_independent(relation, stage))

    // Wherever it's safe to go by size alone, that's the answer.
    by_size = plain_limit(unlimited, stage => stage.size <= limit)
    if by_size.all(stage => are_independent(relation, stage)) { expect limited == by_size }
  }
}

test "plans with a limit match a plain model" (pairs: List<(Node, Node)>, starts: List<Node>) {
  expect_plain_limits(numbered(pairs), starts.map(start => Int(start)))
}

test "a sparse relation's plans with a limit match a plain model" (seed: Int) {
  (relation, starts) = sparse_case(seed)
  expect_plain_limits(relation, starts)
  expect_plain_limits(relation, List.filled_by(sparse_size, n => n))
}
