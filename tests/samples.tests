// Types and relations that several tests use.
import multimap { SetMultimap }
import random
import ./notation { relation_of }

// With so few values, random pairs often share a key or a value.
pub type Name = ann | bob | cy
pub type Color = red | green | blue
pub type Few = Int where 0 <= it < 3
pub type Node = Int where 0 <= it < 8

pub const all_few: List<Few> = [0, 1, 2]

pub fn project() -> SetMultimap<Text, Text> {
  relation_of(
    "config>net config>main config>log net>main net>http main>server http>server log>server util>log"
  )
}

pub fn tangle() -> SetMultimap<Text, Text> { relation_of("x>x c>a a>b b>c b>d d>e e>d e>f") }

pub fn two_ways() -> SetMultimap<Text, Text> { relation_of("a>q a>p b>p p>z q>z") }

// Each number below `links` leads to the next.
pub fn chain_of(links: Size) -> SetMultimap<Int, Int> {
  SetMultimap.of_pairs(List.filled_by(links, n => (n, n + 1)))
}

// Returns every relation on three values.
pub fn small_relations() -> List<SetMultimap<Int, Int>> {
  List.filled_by(1 << 9, bits => {
    var relation = SetMultimap<Int, Int>.new()
    for at in 0..9 {
      if (bits >> at) & 1 == 1 { relation.add(at / 3, at % 3) }
    }

    relation
  })
}

pub const sparse_size = 24

// Generated lists of pairs tend to link everything, so this draws a relation with few pairs, which
// has long routes and many parts. It also draws a few starts, which may repeat.
pub fn sparse_case(seed: Int) -> (SetMultimap<Int, Int>, List<Int>) {
  var rng = random.new(seed), relation = SetMultimap<Int, Int>.new()
  for _ in 0..sparse_size + rng.below(sparse_size) {
    relation.add(rng.below(sparse_size), rng.below(sparse_size))
  }

  (relation, List.filled_by(1 + rng.below(5), _ => rng.below(sparse_size)))
}

pub fn numbered(pairs: [(Node, Node)]) -> SetMultimap<Int, Int> {
  SetMultimap.of_pairs(pairs.map(((key, value)) => (Int(key), Int(value))))
}
