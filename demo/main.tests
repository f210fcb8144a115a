import system { FakeLog, FakeStdout }

test "the demo prints the standings" {
  var stdout = FakeStdout.new()
  with Console = edit stdout, Log = FakeLog.new() { main() }
  expect stdout.out.utf8_lossy().lines() == [
    "After seven connections:",
    "  1 client at 3: ann",
    "  1 client at 2: bo",
    "  2 clients at 1: cy, di",
    "Ann hangs up once, so the busiest is bo.",
    "Everyone loses one connection, which leaves none for cy and di.",
    "In the end:",
    "  2 clients at 1: bo, ann",
  ]
}
