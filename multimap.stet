// Maps from a key to many values. A key is present exactly when it has a value.

pub module

part list_multimap, set_multimap, conversions, sorting, relations, closure, proofs/lemmas
