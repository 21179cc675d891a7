// Why sorting can take a multimap's keys one at a time.

part of multimap

// A key that's listed once isn't among those that are done or those to come, so it arrives last.
proof fn key_comes_up_once<K: Equal + Exact>(keys: [K], at: Int) {
  require 0 <= at < keys.size, keys.count_of(keys[at]) == 1
  claim not keys[..at].has(keys[at]) and not keys[at + 1..].has(keys[at])
  claim identical(with_arrival(keys[..at], keys[at]), keys[..at + 1])
}
