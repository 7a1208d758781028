import system { FakeLog, FakeStdout }

test "the demo reports the order with no tracking number, and converts the others" {
  var stdout = FakeStdout.new()
  expect (with Console = edit stdout, Log = FakeLog.new() { main() }) == 0

  printed = stdout.out.utf8_lossy()
  expect printed.starts_with("pub data Order")
  expect printed.lines().last_items(4) == [
    `record 2 breaks "tracking exactly when shipped"`,
    "record 0 is plain, and converts back unchanged: true",
    "record 1 is shipped, and converts back unchanged: true",
    "record 3 is cancelled, and converts back unchanged: true",
  ]
}
