// Two ways to close the same relations, whose work closure_cost.sh compares.
import multimap { SetMultimap, reachable, transitive_closure }
import random
import ./wiring { Wiring }

const layer_count = 5
const max_width = 150

// Layers of very different widths make funnels, where many values have nearly the same answer. Each
// layer leads to the next, and a few more links skip layers or make cycles.
fn drawn_layers(seed: Int) -> SetMultimap<Int, Int> {
  var rng = random.new(seed), relation = SetMultimap<Int, Int>.new()
  widths = List.filled_by(layer_count, _ => [1, 1 + rng.below(40), max_width][rng.below(3)])
  var links = List.filled_by(layer_count - 1, at => (at, at + 1))
  for _ in 0..rng.below(3) { links.push((rng.below(layer_count), rng.below(layer_count))) }
  rng.shuffle(edit links)
  for (source, target) in links {
    pattern = if rng.below(3) == 0 { Wiring.all[rng.below(Wiring.all.size)] } else { :complete }
    for a in 0..widths[source] {
      for b in 0..widths[target] {
        if pattern.links(a, b) { relation.add(source * max_width + a, target * max_width + b) }
      }
    }
  }

  relation
}

// This is the work that both ways share.
pub fn only_draw(seed: Int) -> Size { drawn_layers(seed).size }

pub fn close_at_once(seed: Int) -> Size { transitive_closure(drawn_layers(seed)).size }

pub fn ask_each_key(seed: Int) -> Size {
  relation = drawn_layers(seed)
  relation.keys().sum(key => reachable(relation, [key]).size)
}
