// This file is only here for its proofs, and the package's users can't import it.
import ./multimap { ListMultimap }

// The claims of a function that takes a closure are only proved if something calls it.

pub fn list_by_size(words: [Text]) -> ListMultimap<Int, Text> {
  ListMultimap.group_by(words, word => word.size)
}
