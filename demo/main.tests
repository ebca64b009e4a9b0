import system { FakeLog, FakeStdout }

test "the probe is sped up, and then told to open its valve" {
  var stdout = FakeStdout.new()
  _ = with Console = edit stdout, Log = FakeLog.new() { main() }
  expect stdout.out.utf8_lossy().lines()[14..] == [
    "hour 14: 26% at sf12",
    "hour 15: 25% at sf12",
    `  gateway 1 sends "use sf8" 1s later, for 1.155072s`,
    "hour 16: 24% at sf8",
    "hour 17: 23% at sf8",
    `  gateway 1 sends "open valve" 1s later, for 102.912ms`,
  ]
}
