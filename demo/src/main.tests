import system { FakeLog, FakeStdout }

test "the entry is proved both times, and the held tile isn't fetched again" {
  var stdout = FakeStdout.new()
  code = with Console = edit stdout, Log = FakeLog.new() { main() }
  expect code == 0
  expect stdout.out.utf8_lossy().lines() == [
    "fetch level 0, tile 3, width 256",
    "fetch level 1, tile 0, width 256",
    "fetch level 1, tile 1, width 17",
    "fetch level 0, tile 273, width 112",
    "entry 1000 is in the log, by a proof of 17 hashes",
    "have  level 1, tile 0, width 256",
    "fetch level 0, tile 3, width 256",
    "fetch level 1, tile 1, width 17",
    "fetch level 0, tile 273, width 112",
    "entry 1000 is in the log, by a proof of 17 hashes",
  ]
}
