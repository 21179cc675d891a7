// A program that uses the package, as a web server and a build tool would.
import multimap { ListMultimap, Part, SetMultimap }

fn show_headers() {
  var headers = ListMultimap<Text, Text>.new()
  headers.add("set-cookie", "theme=dark")
  headers.add("x-debug", "on")
  headers.add("vary", "accept")
  headers.add("set-cookie", "lang=en")
  headers.retain((name, _) => not name.starts_with("x-"))
  for name, values in headers.groups {
    for value in values { Console.print("{name}: {value}") }
  }
}

fn show_build() {
  // app.h and net.h include each other.
  includes = SetMultimap<Text, Text>.of_pairs([
    ("main.c", "app.h"),
    ("app.h", "net.h"),
    ("net.h", "app.h"),
    ("net.c", "net.h"),
    ("log.c", "log.h"),
  ])

  included_by = includes.inverted()
  affected = multimap.reachable(included_by, ["net.h"])
  Console.print("A change to net.h affects {affected.keys().sorted().join(", ")}")

  // The closure answers that for every file at once, and composing goes on to the programs.
  linked_into = SetMultimap<Text, Text>.of_pairs([
    ("main.c", "server"),
    ("net.c", "server"),
    ("log.c", "server"),
    ("log.c", "viewer"),
  ])

  var rebuilds = multimap.transitive_closure(included_by).compose(linked_into)
  rebuilds.sort_keys()
  rebuilds.sort_values()
  for file, programs in rebuilds.groups {
    Console.print("{file} rebuilds {programs.keys().join(" and ")}")
  }
}

fn show_plan() {
  affects = SetMultimap<Text, Text>.of_pairs([
    ("config", "net"),
    ("config", "log"),
    ("net", "http"),
    ("http", "net"),
    ("http", "server"),
    ("log", "server"),
    ("util", "log"),
  ])

  Console.print("After a change to config:")
  print_stages(multimap.plan(affects, ["config"]))
  if multimap.shortest_route(affects, ["config"], "server") is some(route) {
    Console.print("It affects server by {route.join(" > ")}")
  }

  Console.print("A full build:")
  print_stages(multimap.plan(affects, affects.keys()))
  for cycle in multimap.cycles(affects) { Console.print("Cycle: {cycle.join(", ")}") }

  Console.print("After a change to config, with one worker:")
  print_stages(multimap.plan_with_limit(affects, ["config"], 1))
}

fn print_stages(stages: [List<Part<Text>>]) {
  for at, stage in stages {
    parts =
      stage.map(part => part.values.join(" + ") + if part.is_cycle { " (a cycle)" } else { "" })
    Console.print("  {at + 1}. {parts.join(", ")}")
  }
}

fn main() {
  show_headers()
  show_build()
  show_plan()
}
