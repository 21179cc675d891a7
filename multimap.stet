// Maps from a key to many values. A ListMultimap keeps repeats and their order, and a SetMultimap
// holds each pair once, so it serves as a relation. In both, a key is present exactly when it has a
// value. Both can be built by grouping, inverted and composed, and a SetMultimap from a type to
// itself has a `transitive_closure`, a `plan` for a rebuild, `cycles` and a `shortest_route`.
//
// Keys are in the order they arrived, except that when one is removed, the last takes its place.

pub module

part list_multimap
part set_multimap
part order
part conversions
part sorting
part relations
part numbering
part overlaps
part reachable
part closure
part route
part components
part plan
part limit
part proofs/equality
part proofs/retain
part proofs/sorting
part proofs/reaching
part proofs/search
part proofs/overlaps
part proofs/route
part proofs/links
part proofs/walk
part proofs/plan
part proofs/stages
part proofs/limit
