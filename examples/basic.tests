import system { FakeLog, FakeStdout }

test "the pack with metal is the one that's diverted" {
  var stdout = FakeStdout.new()
  expect (with Console = edit stdout, Log = FakeLog.new() { main() }) == 0
  expect stdout.out.ends_with("pack 54 passes\ndivert pack 55: metal\npack 56 passes\n")
}
