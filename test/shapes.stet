// The relations on which growth_jobs.stet and closure_cost_jobs.stet count work.
import multimap { SetMultimap }
import random

// A relation on about the square root of n values, so that its closure has about n pairs.
pub fn relation_where(n: Size, is_linked: fn(Int, Int) -> Bool) -> SetMultimap<Int, Int> {
  var relation = SetMultimap<Int, Int>.new()
  for a in 0..n.isqrt() {
    for b in 0..n.isqrt() {
      if is_linked(a, b) { relation.add(a, b) }
    }
  }

  relation
}

pub fn separate_pairs(n: Size) -> List<(Int, Int)> { List.filled_by(n, at => (at, -1 - at)) }

// Each of `count` sources includes each of `count` headers, and those all lead through one common
// header to the system's.
pub fn common_header_pairs(count: Size, system_count: Size) -> List<((Char, Int), (Char, Int))> {
  var pairs = List<((Char, Int), (Char, Int))>()
  common = ('c', 0)
  for header in 0..count {
    for source in 0..count { pairs.push((('s', source), ('h', header))) }
    pairs.push((('h', header), common))
  }

  for at in 0..system_count { pairs.push((common, ('y', at))) }
  pairs
}

// The shapes below are drawn. They link groups of consecutive numbers.
data Numbers { first: Int, count: Size }

// How the members of one group lead to those of another, or to each other.
type Wiring = unlinked | matching | next | from_first | to_first | rising | falling | complete

fn Wiring.links(self, a: Int, b: Int) -> Bool {
  match self {
    :unlinked => false
    :matching => a == b
    :next => a + 1 == b
    :from_first => a == 0
    :to_first => b == 0
    :rising => a < b
    :falling => a > b
    :complete => true
  }
}

fn drawn_wiring(edit rng: random.Rng) -> Wiring { Wiring.all[rng.below(Wiring.all.size)] }

fn wire(edit relation: SetMultimap<Int, Int>, wiring: Wiring, sources: Numbers, targets: Numbers) {
  for a in 0..sources.count {
    for b in 0..targets.count {
      if wiring.links(a, b) { relation.add(sources.first + a, targets.first + b) }
    }
  }
}

pub fn links_among(group_count: Size) -> List<(Int, Int)> {
  List.filled_by(group_count * group_count, at => (at / group_count, at % group_count))
}

// Wires up the groups in a drawn way and order. Group g is the `width` numbers from g * width.
pub fn drawn_relation(
  edit rng: random.Rng,
  width: Size,
  links: [(Int, Int)],
) -> SetMultimap<Int, Int> {
  var relation = SetMultimap<Int, Int>.new(), shuffled = copy links
  rng.shuffle(edit shuffled)
  for (source, target) in shuffled {
    sources = Numbers { first: source * width, count: width }
    targets = Numbers { first: target * width, count: width }
    wire(edit relation, drawn_wiring(edit rng), sources, targets)
  }

  relation
}

// Draws n starts for a relation of three groups, from one value, a few, a group or all three. They
// are all below the `variety` that's returned with them.
pub fn drawn_starts(edit rng: random.Rng, n: Size, width: Size) -> (List<Int>, Int) {
  variety = [1, 5, width, 3 * width][rng.below(4)]
  (List.filled_by(n, _ => rng.below(variety)), variety)
}

const layer_count = 5
const max_width = 150

// Layers of very different widths make funnels, where many values have nearly the same answer. Each
// layer leads to the next, and a few more links skip layers or make cycles.
pub fn drawn_layers(seed: Int) -> SetMultimap<Int, Int> {
  var rng = random.new(seed), relation = SetMultimap<Int, Int>.new()
  layers = List.filled_by(layer_count, at => Numbers {
    first: at * max_width,
    count: [1, 1 + rng.below(40), max_width][rng.below(3)],
  })

  var links = List.filled_by(layer_count - 1, at => (at, at + 1))
  for _ in 0..rng.below(3) { links.push((rng.below(layer_count), rng.below(layer_count))) }
  rng.shuffle(edit links)
  for (source, target) in links {
    wiring = if rng.below(3) == 0 { drawn_wiring(edit rng) } else { :complete }
    wire(edit relation, wiring, layers[source], layers[target])
  }

  relation
}
