import sim
import system { FakeLog, FakeStdout }

with Console = FakeStdout.new()

test "tiles are verified and used again, a tampered one is rejected, and an older head is served" {
  var stdout = FakeStdout.new()
  code = with Console = edit stdout, Log = FakeLog.new() { main() }
  expect code == 0
  expect stdout.out.utf8_lossy().lines() == [
    "fetch level 2, tile 0, width 1",
    "fetch level 1, tile 0, width 256",
    "fetch level 1, tile 1, width 17",
    "fetch level 0, tile 3, width 256",
    "fetch level 0, tile 273, width 112",
    "entry 1000 is in the log, by a proof of 17 hashes",
    "have  level 1, tile 0, width 256",
    "have  level 1, tile 1, width 17",
    "have  level 0, tile 273, width 112",
    "fetch level 0, tile 7, width 256",
    "entry 2000 is in the log, by a proof of 17 hashes",
    "have  level 1, tile 0, width 256",
    "have  level 1, tile 1, width 17",
    "have  level 0, tile 273, width 112",
    "fetch level 0, tile 11, width 256",
    "entry 3000 can't be checked, since the server's tiles don't match its head",
    "another log has 256 entries, and our head of it has 100",
    "fetch level 0, tile 0, width 100, from a download of width 256",
    "entry 0 is in the log, by a proof of 7 hashes",
  ]
}

test "no tile is kept if the root check or a parent check fails" {
  var server = Server.new(size: 600), verified = Tiles()
  expect fetch_and_verify(server, server.head, [Tile { level: 0, index: 0 }], edit verified)
  if each(false, true) { verified.clear() }
  before = copy verified

  // With no verified tiles this changes the tile above too, so that only the root check can tell.
  server.tamper_with(entry: 300)
  expect not fetch_and_verify(server, server.head, [Tile { level: 0, index: 1 }], edit verified)
  expect verified == before
}

const first_tile = Tile { level: 0, index: 0 }
const top_tile = Tile { level: 1, index: 0 }

fn leaves(count: Int) -> List<Hash> { List.filled_by(count, leaf_hash) }

// Returns the lines that were printed since the last call.
fn take_printed() -> List<Text> {
  lines: List<Text> = Console.out.utf8_lossy().lines().map(line => "{line}")
  Console.out.clear()
  lines
}

test "a download that's too narrow is rejected, even if it has the true tile's root" {
  var server = Server.new(size: 512), verified = Tiles()
  folded = leaves(254) + [node_hash(leaf_hash(254), leaf_hash(255))]
  expect root_of(folded) == root_of(leaves(256))

  server.send_instead(first_tile, each(folded, [root_of(leaves(256))], []))
  expect not fetch_and_verify(server, server.head, [first_tile], edit verified)
  expect take_printed() == ["fetch level 1, tile 0, width 2", "fetch level 0, tile 0, width 256"]
  expect verified.is_empty()

  server.send_instead(first_tile, leaves(256))
  expect fetch_and_verify(server, server.head, [first_tile], edit verified)
  expect verified
    == Map.of_pairs([(top_tile, leaves(512).chunks(256).map(root_of)), (first_tile, leaves(256))])
}

test "a partial tile that's one hash short is rejected" {
  var server = Server.new(size: 100), verified = Tiles()
  server.send_instead(first_tile, leaves(99))
  expect not fetch_and_verify(server, server.head, [first_tile], edit verified)
  expect verified.is_empty()
}

// Returns a log that has filled its first tile, and its head from when it had 100 entries.
fn log_ahead_of_head() -> (Server, Head) {
  var server = Server.new(size: 100)
  head = server.head
  server.grow_to(256)
  (server, head)
}

fn forged_tile(position: Int) -> List<Hash> {
  var hashes = leaves(256)
  hashes[position] = leaf_hash(-1)
  hashes
}

test "a client whose head is behind downloads the full tile, and keeps what its head covers" {
  (server, head) = log_ahead_of_head()
  var verified = Tiles()
  expect fetch_and_verify(server, head, [first_tile], edit verified)
  expect take_printed() == ["fetch level 0, tile 0, width 100, from a download of width 256"]
  expect verified == Map.of_pairs([(first_tile, leaves(100))])

  check_entry(server, head, 0, edit verified)
  expect take_printed()
    == ["have  level 0, tile 0, width 100", "entry 0 is in the log, by a proof of 7 hashes"]
}

test "a forged hash beyond the head isn't kept, and is rejected under a head that covers it" {
  var (server, head) = log_ahead_of_head()
  var verified = Tiles()
  server.send_instead(first_tile, forged_tile(200))
  expect fetch_and_verify(server, head, [first_tile], edit verified)
  expect verified == Map.of_pairs([(first_tile, leaves(100))])
  _ = take_printed()

  expect not fetch_and_verify(server, server.head, [first_tile], edit verified)
  expect take_printed() == ["fetch level 1, tile 0, width 1", "fetch level 0, tile 0, width 256"]
  expect verified == Map.of_pairs([(first_tile, leaves(100))])
}

test "a wider download is rejected if a hash that the head covers is forged" {
  var (server, head) = log_ahead_of_head()
  var verified = Tiles()
  server.send_instead(first_tile, forged_tile(99))
  expect not fetch_and_verify(server, head, [first_tile], edit verified)
  expect verified.is_empty()
}

// Returns a tile of level 0 or 1 as it is in the tree of this size.
fn true_tile(tile: Tile, size: Int) -> List<Hash> {
  row = if tile.level == 0 {
    leaves(size)
  } else {
    leaves(size - size % 256).chunks(256).map(root_of)
  }

  copy row[tile.index * 256..].first_items(256)
}

// Draws a reply of any width. Some have the true tile's root.
fn draw_reply(hashes: [Hash]) -> List<Hash> {
  var reply = match Sim.below(4) {
    0 => hashes.chunks(2).map(root_of)
    1 => copy hashes[..Sim.below(hashes.size)]
    else => hashes + List.filled(sim.one_of([0, 1, Sim.below(300)]), leaf_hash(-1))
  }

  if not reply.is_empty() and Sim.below(4) == 0 { reply[Sim.below(reply.size)] = leaf_hash(-2) }
  reply
}

type Growth = Int where 0 <= it <= 300

test "whatever a growing log sends, only the head's own hashes are kept" (
  first: Growth,
  second: Growth,
  third: Growth,
) {
  var server = Server.new(size: 1 + first), verified = Tiles()
  for growth in [second, third, 0] {
    head = server.head
    server.grow_to(head.size + growth)
    wanted = [Tile { level: 0, index: Sim.below(head.size.ceil_div(256)) }]
    needed = plan_verification(8, head.size, wanted, tile => held_in(verified, tile)).fetch
    if needed.is_empty() { continue }

    tile = sim.one_of(needed).tile
    reply = draw_reply(true_tile(tile, head.size))
    is_true = reply.starts_with(true_tile(tile, head.size))
    var expected = copy verified
    if is_true {
      for one in needed { expected[one.tile] = true_tile(one.tile, head.size) }
    }

    var sender = copy server
    sender.send_instead(tile, reply)
    expect fetch_and_verify(sender, head, wanted, edit verified) == is_true
    expect verified == expected
  }
}
