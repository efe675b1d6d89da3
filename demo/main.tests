import system { FakeLog, FakeStdout }

test "the demo draws 12 whole dashes and then a dotted line, with beads on all of them" {
  var stdout = FakeStdout.new()
  code = with Console = edit stdout, Log = FakeLog.new() { main() }
  expect code == 0
  out = stdout.out.utf8_lossy()
  expect out.count("#") == 12 * 10 + 9 * 3 and out.count(":") == out.count("#")
  expect out.contains("Painted 147 ft")
}
