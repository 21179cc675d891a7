import system { FakeLog, FakeStdout }

test "the demo prints the headers, and what each change rebuilds" {
  var stdout = FakeStdout.new()
  with Console = edit stdout, Log = FakeLog.new() { main() }
  expect stdout.out.utf8_lossy().lines() == [
    "set-cookie: theme=dark",
    "set-cookie: lang=en",
    "vary: accept",
    "A change to net.h affects app.h, main.c, net.c, net.h",
    "app.h rebuilds server",
    "log.h rebuilds server and viewer",
    "net.h rebuilds server",
  ]
}
