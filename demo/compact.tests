import system { FakeLog, FakeStdout }

test "the example compacts its table, and repoints the links" {
  var stdout = FakeStdout.new()
  code = with Console = edit stdout, Log = FakeLog.new() { main() }
  expect code == 0
  expect stdout.out.utf8_lossy().lines()
    == [`variable("x")`, "number(1)", "sum([0, 1])", "minus(2, 2)"]
}
