import multimap { ListMultimap }

test "a key keeps its repeats, in the order they were added" {
  var headers = ListMultimap<Text, Text>.new()
  headers.add("via", "proxy")
  headers.add("host", "example.org")
  headers.add_all("via", ["cache", "proxy"])
  expect headers.get("via") == ["proxy", "cache", "proxy"]
  expect headers.keys() == ["via", "host"]
  expect headers.size == 4 and headers.key_count() == 2
  expect headers.has("via", "cache") and not headers.has("host", "cache")
}

test "adding no values doesn't add the key" {
  var headers = ListMultimap<Text, Text>.new()
  headers.add_all("via", [])
  expect headers.is_empty() and not headers.has_key("via") and headers.get("via").is_empty()
}

test "equality looks at the order of values, but not of keys" {
  var a = ListMultimap<Int, Int>.new(), b = ListMultimap<Int, Int>.new()
  a.add(1, 10)
  a.add(2, 20)
  b.add(2, 20)
  b.add(1, 10)
  expect a == b
  a.add_all(3, [1, 2])
  b.add_all(3, [2, 1])
  expect a != b
}
