import system { FakeLog, FakeStdout }

test "the kettle gets its shop listing once the wrong link is withdrawn" {
  var stdout = FakeStdout.new()
  code = with Console = edit stdout, Log = FakeLog.new() { main() }
  expect code == 0
  printed = stdout.out.utf8_lossy()
  expect printed.lines().has("refused shop:KETTLE = supplier:8841 (price list)")
  expect printed.lines().has("now accepted shop:KETTLE = supplier:8841 (price list)")
  expect printed.lines().has("KETTLE      8841        W-17")
}
