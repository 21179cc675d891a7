// Times a large project whose headers all include one common header, and checks each result.
import multimap { SetMultimap, transitive_closure }
import ./timing { check_size, time, time_closure }

type Includes = SetMultimap<Text, Text>

const source_count = 20_000
const header_count = 2_000

fn numbered(prefix: Str, count: Size) -> Set<Text> {
  Set.of(List.filled_by(count, at => "{prefix}{at}.h"))
}

fn common_files() -> Set<Text> {
  var files = numbered("sys", 1000)
  files.add("common.h")
  files
}

fn sources(headers_in_each: Size) -> Includes {
  var includes = Includes.new()
  for source in 0..source_count {
    for at in 0..headers_in_each {
      includes.add("s{source}.c", "h{(source + at) % header_count}.h")
    }
  }

  includes
}

fn headers() -> Includes {
  var includes = Includes.new()
  for header in numbered("h", header_count) { includes.add(header, "common.h") }
  includes.add_all("common.h", numbered("sys", 1000))
  includes
}

fn project(headers_in_each: Size) -> Includes {
  var includes = sources(headers_in_each)
  for (key, value) in headers().pairs() { includes.add(key, value) }
  includes
}

fn with_own_files(take includes: Includes) -> Includes {
  for at in 0..header_count { includes.add("h{at}.h", "own{at}.h") }
  includes
}

fn check(name: Str, is_right: Bool) {
  if not is_right { panic("{name} is wrong") }
}

fn close_project() {
  closure = time_closure("the project", project(300), 28_023_000)
  check("what s0.c reaches", closure.get("s0.c") == numbered("h", 300).union(common_files()))
}

fn close_with_own_files() {
  closure = time_closure("with a file for each header", with_own_files(project(300)), 34_025_000)
  expected = numbered("h", 300).union(numbered("own", 300)).union(common_files())
  check("what s0.c reaches", closure.get("s0.c") == expected)
}

fn close_with_cycle() {
  var includes = project(300)
  includes.add("sys0.h", "common.h")
  closure = time_closure("with a cycle", includes, 28_024_002)
  check("the cycle", closure.keys().filter(key => closure.has(key, key)) == ["common.h", "sys0.h"])
}

fn close_inverse() {
  closure = time_closure("the inverse", project(300).inverted(), 28_023_000)
  check("what sys0.h reaches", closure.get("sys0.h").size == 22_001)
}

fn compose_with_closed_headers() {
  direct = sources(300)
  composed =
    time("compose with the closed headers", () => direct.compose(transitive_closure(headers())))
  check_size("composing", composed.size, 20_020_000)
  expected = common_files()
  check("what each source has", composed.groups.all((_, files) => files == expected))
}

fn compose_with_own_files() {
  direct = sources(300)
  closed = transitive_closure(with_own_files(headers()))
  composed = time("compose with a file for each header", () => direct.compose(closed))
  check_size("composing", composed.size, 26_020_000)
  check("what s0.c has", composed.get("s0.c") == numbered("own", 300).union(common_files()))
}

fn main() {
  close_project()
  time_closure("with 30 headers in each source", project(30), 22_623_000)
  time_closure("with 500 headers in each source", project(500), 32_023_000)
  close_with_own_files()
  close_with_cycle()
  close_inverse()
  compose_with_closed_headers()
  compose_with_own_files()
}
