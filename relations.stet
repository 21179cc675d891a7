// Inverting and composing multimaps of either kind.

part of multimap

// Turns every pair around, keeping repeats. A value's keys come in the order of this multimap's
// keys.
pub fn ListMultimap.inverted<K, V: Key + Copy + Owned>(self) -> ListMultimap<V, K> {
  claim every key: K {
    every value: V { result.get(value).count_of(key) == @get(key).count_of(value) }
  }

  var inverse = ListMultimap<V, K>.new()
  for key, values in @groups {
    invariant every k: K {
      every v: V {
        inverse.get(v).count_of(k) == if _rest.has(k) { 0 } else { @get(k).count_of(v) }
      }
    }

    spec before = inverse
    for at, value in values {
      invariant every k: K {
        every v: V {
          inverse.get(v).count_of(k)
            == before.get(v).count_of(k) + if k == key { values[..at].count_of(v) } else { 0 }
        }
      }

      inverse.add(value, key)
    }
  }

  inverse
}

// Turns every pair around.
pub fn SetMultimap.inverted<K, V: Owned>(self) -> SetMultimap<V, K> {
  claim every key: K {
    every value: V { result.has(value, key) == @has(key, value) }
  }

  var inverse = SetMultimap<V, K>.new()
  for key, values in @groups {
    invariant every k: K {
      every v: V { inverse.has(v, k) == (@has(k, v) and not _rest.has(k)) }
    }

    spec before = inverse
    for value in values {
      invariant every k: K {
        every v: V {
          inverse.has(v, k)
            == (before.has(v, k) or (k == key and values.has(v) and not _rest.has(v)))
        }
      }

      inverse.add(value, key)
    }
  }

  inverse
}

// Follows this multimap and then the next. Each value is replaced, where it stands, by all that
// `next` has for it, so something that's reached in two ways is listed twice.
pub fn ListMultimap.compose<K, V: Key + Copy + Owned, W: Copy>(
  self,
  next: ListMultimap<V, W>,
) -> ListMultimap<K, W> {
  claim every key: K {
    identical(result.get(key), @get(key).flat_map(value => next.get(value)))
  }

  var composed = ListMultimap<K, W>.new()
  for key, values in @groups {
    invariant every k: K {
      identical(
        composed.get(k),
        if _rest.has(k) { [] } else { @get(k).flat_map(value => next.get(value)) },
      )
    }

    composed.add_all(key, values.flat_map(value => next.get(value)))
  }

  composed
}

// Follows this multimap and then the next, pairing each key with all that `next` has for its
// values.
pub fn SetMultimap.compose<K, V: Owned, W: Key + Copy>(
  self,
  next: SetMultimap<V, W>,
) -> SetMultimap<K, W> {
  claim every key: K {
    every end: W {
      result.has(key, end) == any value: V { @has(key, value) and next.has(value, end) }
    }
  }

  var composed = SetMultimap<K, W>.new(), overlaps = Overlaps<V, W> {}
  for key, values in @groups {
    invariant overlaps.mirrors(next)
    invariant every k: K {
      every end: W {
        composed.has(k, end) == (not _rest.has(k) and any v: V { @has(k, v) and next.has(v, end) })
      }
    }

    var ends = Set<W>()
    overlaps.add_values_of(next, values, edit ends)
    composed.add_all(key, ends)
  }

  composed
}
