import system { FakeLog, FakeStdout }

test "the demo prints the order, its circle and each judge's distance" {
  var stdout = FakeStdout.new()
  code = with Console = edit stdout, Log = FakeLog.new() { main() }
  expect code == 0
  expect stdout.out.utf8_lossy().lines() == [
    "1. apple",
    "2. cherry",
    "3. pecan",
    "4. lemon",
    "5. plum",
    "6. mince",
    "Disagreement: 3 (optimal)",
    "Goes in circles: cherry, pecan, lemon",
    "Ada: 0 of 6 pairs reversed",
    "Ben: 0 of 6 pairs reversed",
    "Cy: 3 of 6 pairs reversed",
    "Dee: 0 of 9 pairs reversed",
  ]
}
