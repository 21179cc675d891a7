// Two ways to close the same relations, whose work closure_cost.sh compares.
import multimap { reachable, transitive_closure }
import ./shapes { drawn_layers }

// This is the work that both ways share.
pub fn only_draw(seed: Int) -> Size { drawn_layers(seed).size }

pub fn close_at_once(seed: Int) -> Size { transitive_closure(drawn_layers(seed)).size }

pub fn ask_each_key(seed: Int) -> Size {
  relation = drawn_layers(seed)
  relation.keys().sum(key => reachable(relation, [key]).size)
}
