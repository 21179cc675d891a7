// Times a large project whose headers all include one common header, and checks each result.
import multimap { SetMultimap, transitive_closure }

type Includes = SetMultimap<Text, Text>

const source_count = 20_000
const header_count = 2_000

fn numbered(prefix: Str, count: Size) -> Set<Text> {
  Set.of(List.filled_by(count, at => "{prefix}{at}.h"))
}

fn common_files() -> Set<Text> {
  var files = numbered("sys", 1000)
  files.add("common.h")
  files
}

fn sources(headers_in_each: Size) -> Includes {
  var includes = Includes.new()
  for source in 0..source_count {
    for at in 0..headers_in_each {
      includes.add("s{source}.c", "h{(source + at) % header_count}.h")
    }
  }

  includes
}

fn project(headers_in_each: Size) -> Includes {
  var includes = sources(headers_in_each)
  for header in numbered("h", header_count) { includes.add(header, "common.h") }
  includes.add_all("common.h", numbered("sys", 1000))
  includes
}

fn check(name: Str, is_right: Bool) {
  if not is_right { panic("{name} is wrong") }
}

fn time(name: Str, expected_size: Size, job: fn() -> Includes) -> ignorable Includes {
  start = Clock.monotonic()
  answer = job()
  Console.print("{name.pad_end(44)}{(Clock.monotonic() - start).ms()} ms")
  check("its size of {answer.size}", answer.size == expected_size)
  answer
}

fn close(name: Str, includes: Includes, expected_size: Size) -> ignorable Includes {
  time("close {name}", expected_size, () => transitive_closure(includes))
}

fn close_project() {
  closure = close("the project", project(300), 28_023_000)
  check("what s0.c reaches", closure.get("s0.c") == numbered("h", 300).union(common_files()))
}

fn close_with_own_files() {
  var includes = project(300)
  for at in 0..header_count { includes.add("h{at}.h", "own{at}.h") }
  closure = close("with a file for each header", includes, 34_025_000)
  expected = numbered("h", 300).union(numbered("own", 300)).union(common_files())
  check("what s0.c reaches", closure.get("s0.c") == expected)
}

fn close_with_cycle() {
  var includes = project(300)
  includes.add("sys0.h", "common.h")
  closure = close("with a cycle", includes, 28_024_002)
  check("the cycle", closure.keys().filter(key => closure.has(key, key)) == ["common.h", "sys0.h"])
}

fn close_inverse() {
  closure = close("the inverse", project(300).inverted(), 28_023_000)
  check("what sys0.h reaches", closure.get("sys0.h").size == 22_001)
}

fn main() {
  close_project()
  close("with 30 headers in each source", project(30), 22_623_000)
  close("with 500 headers in each source", project(500), 32_023_000)
  close_with_own_files()
  close_with_cycle()
  close_inverse()
}
