// Edits that the tests generate, and make to a multimap and to a model of it.
import multimap { ListMultimap, SetMultimap }

pub type Step<K: Key + Copy + Owned + Ordered, V: Key + Copy + Ordered + Owned> =
  | add(K, V)
  | add_all(K, List<V>)
  | remove(K, V)
  | remove_key(K)
  | replace(K, List<V>)
  | retain_except(List<(K, V)>)
  | filter_except(List<(K, V)>)
  | sort_keys
  | sort_values

// What a step's call returned: whether it added or removed its pair, or the values that it took
// out.
pub data Returned<V> { has_changed: Bool? = none, values: List<V> = [] }

pub fn Step.apply_to_lists(self, edit lists: ListMultimap<K, V>) -> Returned<V> {
  match self {
    :add(key, value) => lists.add(key, value)
    :add_all(key, more) => lists.add_all(key, more)
    :remove(key, value) => return Returned { has_changed: lists.remove(key, value) }
    :remove_key(key) => return Returned { values: lists.remove_key(key) }
    :replace(key, others) => return Returned { values: lists.replace(key, others) }
    :retain_except(unwanted) => lists.retain((key, value) => not unwanted.has((key, value)))
    :filter_except(unwanted) => lists = lists.filter((key, value) => not unwanted.has((key, value)))
    :sort_keys => lists.sort_keys()
    :sort_values => lists.sort_values()
  }

  Returned {}
}

pub fn Step.apply_to_sets(self, edit sets: SetMultimap<K, V>) -> Returned<V> {
  match self {
    :add(key, value) => return Returned { has_changed: sets.add(key, value) }
    :add_all(key, more) => sets.add_all(key, Set.of(more))
    :remove(key, value) => return Returned { has_changed: sets.remove(key, value) }
    :remove_key(key) => return Returned { values: sets.remove_key(key).keys() }
    :replace(key, others) => return Returned { values: sets.replace(key, Set.of(others)).keys() }
    :retain_except(unwanted) => sets.retain((key, value) => not unwanted.has((key, value)))
    :filter_except(unwanted) => sets = sets.filter((key, value) => not unwanted.has((key, value)))
    :sort_keys => sets.sort_keys()
    :sort_values => sets.sort_values()
  }

  Returned {}
}
