// A client that checks entries of a log. It plans each proof, fetches and verifies the tiles that
// it lacks, keeps them for later proofs, and reads the proof's hashes from verified tiles alone.

import logs/tile_planner { Check, Held, ProofHash, Tile, TileCopy, plan_verification }
import ./log { Hash, Head, Server, leaf_hash, node_hash, root_of, tile_height }

type Tiles = Map<Tile, List<Hash>>

fn main() {
  var server = Server.new(size: 70_000)
  head = server.head

  // These all belong to one head's tree. Before using them with another head, a client has to check
  // that the two are consistent.
  var verified = Tiles()
  check_entry(server, head, 1000, edit verified)
  check_entry(server, head, 2000, edit verified)

  server.tamper_with(entry: 3001)
  check_entry(server, head, 3000, edit verified)
}

fn check_entry(server: Server, head: Head, entry: Int, edit verified: Tiles) {
  plan =
    tile_planner.plan(tile_height, :inclusion(entry, head.size), tile => held_in(verified, tile))
  for held in plan.verified { Console.print("have  {describe(held)}") }
  if not fetch_and_verify(server, head, plan.fetch.map(one => one.tile), edit verified) {
    Console.print("entry {entry} can't be checked, since the server's tiles don't match its head")
    return
  }

  var root = leaf_hash(entry)
  for sibling in plan.proof {
    hash = read_hash(sibling, verified)
    root = if sibling.entries.start > entry { node_hash(root, hash) } else { node_hash(hash, root) }
  }

  verdict = if root == head.root { "is" } else { "is NOT" }
  Console.print("entry {entry} {verdict} in the log, by a proof of {plan.proof.size} hashes")
}

// Adds the wanted tiles to the verified ones, along with any that it takes to verify them. Returns
// false, and adds none, if a check fails.
fn fetch_and_verify(server: Server, head: Head, wanted: [Tile], edit verified: Tiles) -> Bool {
  plan = plan_verification(tile_height, head.size, wanted, tile => held_in(verified, tile))

  var tiles = Map.of(plan.verified, held => (held.tile, verified[held.tile]))
  for one in plan.fetch {
    Console.print("fetch {describe(one)}")
    hashes = server.fetch(one)

    // The checks only vouch for the listed width, and any more hashes would be kept unchecked.
    if hashes.size != one.width { return false }
    tiles[one.tile] = hashes
  }

  if not plan.checks.all(check => passes(check, tiles, head.root)) { return false }
  for one in plan.fetch { verified[one.tile] = tiles[one.tile] }
  true
}

fn passes(check: Check, tiles: Tiles, head_root: Hash) -> Bool {
  match check {
    :root(hash) => read_hash(hash, tiles) == head_root
    :parent(tile, parent, position) => root_of(tiles[tile]) == tiles[parent][position]
  }
}

fn held_in(verified: Tiles, tile: Tile) -> Held {
  Held { verified: verified.get(tile)?.size else 0 }
}

// Each part is the root of a run of a tile's hashes, and the parts are combined from the right.
fn read_hash(hash: ProofHash, tiles: Tiles) -> Hash {
  roots =
    hash.parts.map(part => root_of(tiles[part.tile][part.position..part.position + part.count]))
  var combined = roots[roots.size - 1]
  for root in reverse roots[..roots.size - 1] { combined = node_hash(root, combined) }
  combined
}

fn describe(one: TileCopy) -> Text {
  "level {one.tile.level}, tile {one.tile.index}, width {one.width}"
}
