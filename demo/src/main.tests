import system { FakeLog, FakeStdout }

test "one proof's tiles are verified and used for another, and a tampered tile is rejected" {
  var stdout = FakeStdout.new()
  code = with Console = edit stdout, Log = FakeLog.new() { main() }
  expect code == 0
  expect stdout.out.utf8_lossy().lines() == [
    "fetch level 2, tile 0, width 1",
    "fetch level 1, tile 0, width 256",
    "fetch level 1, tile 1, width 17",
    "fetch level 0, tile 3, width 256",
    "fetch level 0, tile 273, width 112",
    "entry 1000 is in the log, by a proof of 17 hashes",
    "have  level 1, tile 0, width 256",
    "have  level 1, tile 1, width 17",
    "have  level 0, tile 273, width 112",
    "fetch level 0, tile 7, width 256",
    "entry 2000 is in the log, by a proof of 17 hashes",
    "have  level 1, tile 0, width 256",
    "have  level 1, tile 1, width 17",
    "have  level 0, tile 273, width 112",
    "fetch level 0, tile 11, width 256",
    "entry 3000 can't be checked, since the server's tiles don't match its head",
  ]
}

test "no tile is kept if the root check or a parent check fails" with Console = FakeStdout.new() {
  var server = Server.new(size: 600), verified = Tiles()
  expect fetch_and_verify(server, server.head, [Tile { level: 0, index: 0 }], edit verified)
  if each(false, true) { verified.clear() }
  before = copy verified

  // With no verified tiles this changes the tile above too, so that only the root check can tell.
  server.tamper_with(entry: 300)
  expect not fetch_and_verify(server, server.head, [Tile { level: 0, index: 1 }], edit verified)
  expect verified == before
}
