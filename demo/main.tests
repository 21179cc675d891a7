import system { FakeLog, FakeStdout }

test "the demo prints the headers, what each change rebuilds, and in what order" {
  var stdout = FakeStdout.new()
  with Console = edit stdout, Log = FakeLog.new() { expect main() == 0 }
  expect stdout.out.utf8_lossy().lines() == [
    "set-cookie: theme=dark",
    "set-cookie: lang=en",
    "vary: accept",
    "A change to net.h affects app.h, main.c, net.c, net.h",
    "app.h rebuilds server",
    "log.h rebuilds server and viewer",
    "net.h rebuilds server",
    "After a change to config:",
    "  1. config",
    "  2. net + http (a cycle), log",
    "  3. server",
    "It affects server by config > log > server",
    "A full build:",
    "  1. config, util",
    "  2. net + http (a cycle), log",
    "  3. server",
    "Cycle: net, http",
    "After a change to config, with one worker:",
    "  1. config",
    "  2. net + http (a cycle)",
    "  3. log",
    "  4. server",
  ]
}
