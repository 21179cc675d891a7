# Notes

## Open questions about the spec
- **Does "insertion order" cover the keys too?** It's taken to mean the order of one key's values. Keys are in the order they arrived, until one is removed: the last key then takes its place, as in a Map, so that a removal doesn't have to visit every key.
- **Where are orderings needed?** Only to sort. Storage is by hashing, so a key type needs no `<`.
- **How fast must large, dense relations be?** The spec doesn't say. Composing sets, and closing dense layers, can be cubic (README.md has times). Numbering the values and using bit sets would be many times faster there, but would need new proofs, and a second way for sparse relations.

## Rules that must always hold
1. A key is there exactly when it has a value. Removing or filtering out its last value removes the key.
2. A list multimap gives back what I put under a key, with repeats and in that order, and a change to one key leaves the others alone.
3. A set multimap holds each pair once, and adding or removing one pair changes no other.
4. Grouping puts every item under its own key, and loses or invents none.
5. Inverting turns every pair around, so inverting a set multimap twice gives back the original.
6. Composing pairs a key with exactly what its values lead to in the second multimap.
7. The closure pairs a key with exactly what it reaches in one or more steps, even through cycles, and closing it again changes nothing.

## Other rules
- Grouping and `filter` ask about each item once, in order, and stop at the first failure. An iterator isn't read any further.
- A list's `sort_values` is stable, and puts a NaN last.
- The closure's keys are in the relation's order.
- `retain` asks about each pair once, in order, so its test may keep state. That test can't fail, since a failure would leave the job half done. `filter`'s can.
- The closure orders its work with the `graph` package, so it panics on a relation that's too large for that, which takes over a billion keys or pairs.
