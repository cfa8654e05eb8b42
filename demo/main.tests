import system { FakeLog, FakeStdout }

test "the demo releases two pages, once each" {
  var stdout = FakeStdout.new()
  code = with Console = edit stdout, Log = FakeLog.new() { main() }
  expect code == 0

  printed = stdout.out.utf8_lossy()
  expect printed.lines().filter(line => line.contains("host:")).join("\n")
    == "  host: got page 1 back\n  host: got page 2 back"
  expect printed.contains("handler: the balancer didn't answer")
  expect printed.count("balancer: heard about page 2") == 1
  expect printed.ends_with("  pool: 1 free, 1 busy, 0 surplus\n")
}
