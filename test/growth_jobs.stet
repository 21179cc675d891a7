// Jobs whose work should be in proportion to n, which growth.sh checks. Each returns whether its
// result had the right size. One that takes a seed draws its shape from that, and is run with many.
import multimap {
  ListMultimap, SetMultimap, cycles, plan, plan_with_limit, reachable, shortest_route,
  transitive_closure,
}
import random
import ./shapes {
  common_header_pairs, drawn_relation, drawn_starts, links_among, relation_where, separate_pairs,
}

fn is_closed(relation: SetMultimap<Int, Int>) -> Bool {
  transitive_closure(relation).size == relation.size
}

// Each key arrives before its values, so a search has nothing to reuse unless the keys are taken in
// postorder. Its first value reaches the most, so that one has to be taken first too.
pub fn close_rising_chain(n: Size) -> Bool { is_closed(relation_where(n, (a, b) => a < b)) }

// This is the mirror image, so just reversing the keys or the values won't do.
pub fn close_falling_chain(n: Size) -> Bool { is_closed(relation_where(n, (a, b) => a > b)) }

pub fn close_complete_relation(n: Size) -> Bool { is_closed(relation_where(n, (_, _) => true)) }

// This has few pairs for its values. Each spoke is on a cycle with the hub, which leads to many
// feeders whose answers are large and all the same.
pub fn close_hub_with_feeders(n: Size) -> Bool {
  count = n.isqrt()
  var relation = SetMultimap<(Char, Int), (Char, Int)>.new()
  hub = ('h', 0)
  pool = ('p', 0)
  for at in 0..count {
    relation.add(pool, ('l', at))
    relation.add(('f', at), pool)
  }

  for at in 0..count {
    relation.add(hub, ('s', at))
    relation.add(('s', at), hub)
  }

  for at in 0..count { relation.add(hub, ('f', at)) }
  transitive_closure(relation).size == count + count * (count + 1) + (count + 1) * (3 * count + 2)
}

pub fn close_common_header(n: Size) -> Bool {
  count = n.isqrt()
  relation = SetMultimap.of_pairs(common_header_pairs(count, count))
  transitive_closure(relation).size == count + count * (count + 1) + count * (2 * count + 1)
}

// The sources are on no cycle, so each has its own search. It's far cheaper to go through the
// headers' pairs than to add up all their answers, which are large. The common header arrives
// first.
pub fn close_large_common_header(n: Size) -> Bool {
  count = n.isqrt() / 5
  system_count = 50 * count
  relation = SetMultimap.of_pairs(common_header_pairs(count, system_count).reversed())
  transitive_closure(relation).size
    == system_count + count * (system_count + 1) + count * (count + system_count + 1)
}

// Each of a few teams has every person, and each person leads back, so all reach each other.
pub fn close_teams_and_people(n: Size) -> Bool {
  count = n.isqrt()
  relation = relation_where(n, (a, b) => (a < count / 4) != (b < count / 4))
  transitive_closure(relation).size == count * count
}

// Each value is on a cycle with one other, and the even one leads to all the later cycles.
pub fn close_chain_of_cycles(n: Size) -> Bool {
  count = n.isqrt()
  relation = relation_where(4 * count * count, (a, b) => b == a ^ 1 or (a % 2 == 0 and a < b))
  transitive_closure(relation).size == 2 * count * (count + 1)
}

pub fn close_separate_pairs(n: Size) -> Bool { is_closed(SetMultimap.of_pairs(separate_pairs(n))) }

// Every key has every value, so all but the first of the sets that it leads to add nothing.
pub fn compose_complete_relation(n: Size) -> Bool {
  relation = relation_where(n, (_, _) => true)
  relation.compose(relation).size == relation.size
}

// A small multimap pays for what it leads to, and not for the rest of the one that it's composed
// with. Its keys lead to sets that overlap, so it also pays for whatever speeds those up.
pub fn compose_small_with_huge(n: Size) -> Bool {
  var huge = SetMultimap.of_pairs(separate_pairs(n))
  for key in 0..10 { huge.replace(key, Set.of(List.filled_by(50, at => at))) }
  small = relation_where(100, (_, _) => true)
  List.filled(n / 100, 500).all(expected => small.compose(huge).size == expected)
}

pub fn search_from_each_key(n: Size) -> Bool {
  relation = SetMultimap.of_pairs(separate_pairs(n))
  relation.keys().all(key => reachable(relation, [key]).size == 1)
}

// A log of changes names one header again and again, and many files include it.
pub fn search_from_repeated_start(n: Size) -> Bool {
  count = n.isqrt()
  relation = SetMultimap.of_pairs(List.filled_by(count, at => (-1, at)))
  reachable(relation, List.filled(n, -1)).size == count
}

pub fn plan_and_route_from_each_key(n: Size) -> Bool {
  relation = SetMultimap.of_pairs(separate_pairs(n))
  relation.keys().all(key => {
    plan(relation, [key]).size == 2
      and shortest_route(relation, [key], -1 - key)?.size == 2
      and shortest_route(relation, [key], key) is none
  })
}

// Each value leads to the next two, so there are very many routes. With the way back, the search
// has a long path to merge into one cycle.
pub fn plan_and_route_on_ladder(n: Size) -> Bool {
  var relation = SetMultimap<Int, Int>.new()
  for at in 0..n { relation.add_all(at, Set.of([at + 1, at + 2])) }
  if plan(relation, [0]).size != n + 1 or not cycles(relation).is_empty() { return false }
  relation.add(n, 0)
  cycles(relation).map(values => values.size) == [n + 1]
    and shortest_route(relation, [0], 0)?.size == n / 2 + 2
}

// Each value leads back to the first as well as onward, so one cycle grows a value at a time.
pub fn plan_growing_cycle(n: Size) -> Bool {
  var relation = SetMultimap<Int, Int>.new()
  for at in 0..n { relation.add_all(at, Set.of([0, at + 1, at / 2])) }
  plan(relation, [0]).map(stage => stage[0].values.size) == [n, 1]
}

// One wide stage is followed by many narrow ones, so a small limit moves many parts a long way.
pub fn limit_star_with_tail(n: Size) -> Bool {
  var relation = SetMultimap.of_pairs(List.filled_by(n, at => (0, at + 1)))
  for at in n..2 * n { relation.add(at, at + 1) }
  [1, 8, n - 1].all(
    limit => plan_with_limit(relation, [0], limit).size == 1 + n.ceil_div(limit) + n
  )
}

// A small plan pays for neither the rest of the relation nor a large limit.
pub fn limit_from_each_key(n: Size) -> Bool {
  relation = SetMultimap.of_pairs(separate_pairs(n))
  relation.keys().all(key => plan_with_limit(relation, [key], n).size == 2)
}

// Each part of a wide stage affects a value of its own.
pub fn limit_wide_stages(n: Size) -> Bool {
  relation = SetMultimap.of_pairs(separate_pairs(n))
  plan_with_limit(relation, relation.keys(), n - 1).size == 3
}

pub fn fill_and_empty_one_key(n: Size) -> Bool {
  var lists = ListMultimap<Int, Int>.new(), sets = SetMultimap<Int, Int>.new()
  for value in 0..n {
    lists.add_all(0, [value])
    lists.add(0, value)
    sets.add_all(0, Set.of([value]))
    if sets.add(0, value) or lists.get(0).size != 2 * sets.get(0).size { return false }
  }

  for value in 0..n {
    if sets.has(0, value) { sets.remove(0, value) }
  }

  sets.is_empty() and lists.remove_key(0).size == 2 * n
}

pub fn remove_each_key(n: Size) -> Bool {
  pairs = separate_pairs(n)
  var lists = ListMultimap.of_pairs(pairs), sets = SetMultimap.of_pairs(pairs)
  for (key, value) in pairs {
    if key % 2 == 0 {
      lists.remove(key, value)
      sets.remove(key, value)
    } else {
      lists.remove_key(key)
      sets.remove_key(key)
    }
  }

  lists.is_empty() and sets.is_empty()
}

// Whatever the relation is, and whether its starts are all one value, a few or all of them, a
// search only needs to look at each start and each pair once.
pub fn search_drawn_relation(n: Size, seed: Int) -> Bool {
  var rng = random.new(seed)
  width = n.isqrt()
  relation = drawn_relation(edit rng, width, links_among(3))
  (starts, variety) = drawn_starts(edit rng, n, width)
  reachable(relation, starts).size == reachable(relation, List.filled_by(variety, at => at)).size
}

// The same goes for a plan, a route and the cycles.
pub fn plan_drawn_relation(n: Size, seed: Int) -> Bool {
  var rng = random.new(seed)
  width = n.isqrt()
  relation = drawn_relation(edit rng, width, rng.sample(links_among(3), 5))
  (starts, _) = drawn_starts(edit rng, n, width)
  reached = reachable(relation, starts)
  planned = plan(relation, starts).sum(stage => stage.sum(part => part.values.size))
  planned == reached.union(Set.of(starts)).size
    and (shortest_route(relation, starts, 0) is not none) == reached.has(0)
    and cycles(relation).sum(values => values.size) <= relation.key_count()
}

// Values that all reach each other share one answer, so closing them should cost no more than
// reading the pairs and writing the result, however they're linked and whatever leads to them.
pub fn close_drawn_cycles(n: Size, seed: Int) -> Bool {
  var rng = random.new(seed)
  width = n.isqrt()

  // Each link among the first groups goes both ways, and the last group only leads to those.
  var relation = SetMultimap<Int, Int>.new()
  for (a, b) in drawn_relation(edit rng, width, rng.sample(links_among(4), 6)).pairs() {
    relation.add(a, b)
    relation.add(b, a)
  }

  for (a, b) in drawn_relation(edit rng, width, [(4, 0), (4, 1)]).pairs() { relation.add(a, b) }
  closure = transitive_closure(relation)
  [0, 1, 2, 3, 4].all(group => closure.get(group * width) == reachable(relation, [group * width]))
}

// Each header has some of a few common groups of files, and perhaps a few of its own. Composing
// should cost no more than reading the pairs and writing the result, whichever headers a source
// has, and whatever order each has its files in.
pub fn compose_drawn_overlaps(n: Size, seed: Int) -> Bool {
  var rng = random.new(seed)
  width = n.isqrt()
  group_count = 1 + rng.below(3)
  own_count = rng.below(3)
  is_shuffled = rng.below(2) == 0

  var sources = SetMultimap<Int, Int>.new(), headers = SetMultimap<Int, (Int, Int)>.new()
  for header in 0..2 * width {
    var files = List.filled_by(own_count, at => (-1 - header, at))
    for _ in 0..group_count {
      group = rng.below(group_count)
      for at in 0..width { files.push((group, at)) }
    }

    if is_shuffled { rng.shuffle(edit files) }
    headers.add_all(header, Set.of(files))
  }

  for source in 0..width {
    for _ in 0..2 * width { sources.add(source, rng.below(2 * width)) }
  }

  last_files = sources.get(width - 1).keys().flat_map(header => headers.get(header).keys())
  sources.compose(headers).get(width - 1).keys() == Set.of(last_files).keys()
}
