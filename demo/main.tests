import system { FakeLog, FakeStdout }

test "the demo finds the orders and the terms that are the same" {
  var stdout = FakeStdout.new()
  code = with Console = edit stdout, Log = FakeLog.new() { main() }
  expect code == 0
  expect stdout.out.utf8_lossy().lines() == [
    "Orders with the same items:",
    "  Ann, Cy",
    "  Bo",
    "Terms with the same number need only be computed once:",
    "  t1 = ((x + 1) - x)",
    "  t0 = (x - (x + 1))",
    "  t1 = ((1 + x) - x)",
  ]
}
