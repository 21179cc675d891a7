import multimap { SetMultimap }

test "a pair is held once" {
  var tags = SetMultimap<Text, Text>.new()
  expect tags.add("otter", "cute") and not tags.add("otter", "cute")
  tags.add_all("otter", Set.of(["wet", "cute"]))
  expect tags.size == 2 and tags.key_count() == 1
  expect tags.has("otter", "wet") and not tags.has("heron", "wet")
}

test "adding no values doesn't add the key" {
  var tags = SetMultimap<Text, Text>.new()
  tags.add_all("otter", Set())
  expect tags.is_empty() and not tags.has_key("otter") and tags.get("otter").is_empty()
}

test "equality ignores the order of pairs" (pairs: List<(Bool, u8)>) {
  expect SetMultimap.of_pairs(pairs) == SetMultimap.of_pairs(pairs.reversed())
}
