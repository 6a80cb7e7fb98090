// A client that checks entries of a log. It plans each proof, fetches and verifies the tiles that
// it lacks, keeps them for later proofs, and reads the proof's hashes from verified tiles alone.

import logs/tile_planner { Check, Held, ProofHash, Tile, TileCopy, plan_verification }
import ./log { Hash, Head, Server, leaf_hash, node_hash, root_of, tile_height }

type Tiles = Map<Tile, List<Hash>>

fn main() {
  check_with_the_latest_head()
  check_with_an_older_head()
}

fn check_with_the_latest_head() {
  var server = Server.new(size: 70_000)
  head = server.head

  // These all belong to one head's tree. Before using them with another head, a client has to check
  // that the two are consistent.
  var verified = Tiles()
  check_entry(server, head, 1000, edit verified)
  check_entry(server, head, 2000, edit verified)

  server.tamper_with(entry: 3001)
  check_entry(server, head, 3000, edit verified)
}

// The log fills the tile that's partial under the client's head, and deletes its partial copies.
fn check_with_an_older_head() {
  var server = Server.new(size: 100)
  head = server.head
  server.grow_to(256)
  Console.print("another log has {server.head.size} entries, and our head of it has {head.size}")

  var verified = Tiles()
  check_entry(server, head, 0, edit verified)
}

fn check_entry(server: Server, head: Head, entry: Int, edit verified: Tiles) {
  plan =
    tile_planner.plan(tile_height, :inclusion(entry, head.size), tile => held_in(verified, tile))
  for held in plan.verified { Console.print("have  {describe(held)}") }
  if not fetch_and_verify(server, head, plan.fetch.map(one => one.tile), edit verified) {
    Console.print("entry {entry} can't be checked, since the server's tiles don't match its head")
    return
  }

  var root = leaf_hash(entry)
  for sibling in plan.proof {
    hash = read_hash(sibling, verified)
    root = if sibling.entries.start > entry { node_hash(root, hash) } else { node_hash(hash, root) }
  }

  verdict = if root == head.root { "is" } else { "is NOT" }
  Console.print("entry {entry} {verdict} in the log, by a proof of {plan.proof.size} hashes")
}

// Adds the wanted tiles to the verified ones, along with any that it takes to verify them. Returns
// false, and adds none, if a check fails.
fn fetch_and_verify(server: Server, head: Head, wanted: [Tile], edit verified: Tiles) -> Bool {
  // The log may have deleted partial tiles since it signed our head. Its latest size only changes
  // the widths to download.
  latest_size = server.head.size
  plan =
    plan_verification(tile_height, head.size, wanted, tile => held_in(verified, tile), latest_size)

  var tiles = Map.of(plan.verified, held => (held.tile, verified[held.tile]))
  for one in plan.fetch {
    width = plan.download_width(one)
    source = if width > one.width { ", from a download of width {width}" } else { "" }
    Console.print("fetch {describe(one)}{source}")
    download = server.fetch(TileCopy { tile: one.tile, width })
    tiles[one.tile] = cut_to_listed_width(download, one) else return false
  }

  if not plan.checks.all(check => passes(check, tiles, head.root)) { return false }
  for one in plan.fetch { verified[one.tile] = tiles[one.tile] }
  true
}

// Every copy that's to be checked has to go through this first, whether it's from the log or from a
// cache. The checks only vouch for the listed width: any more hashes would be kept unchecked, and
// fewer can have the true tile's root, so a narrower copy gives none and counts as a failed check.
fn cut_to_listed_width(hashes: [Hash], listed: TileCopy) -> List<Hash>? {
  if hashes.size < listed.width { return none }
  copy hashes[..listed.width]
}

fn passes(check: Check, tiles: Tiles, head_root: Hash) -> Bool {
  match check {
    :root(hash) => read_hash(hash, tiles) == head_root
    :parent(tile, parent, position) => root_of(tiles[tile]) == tiles[parent][position]
  }
}

fn held_in(verified: Tiles, tile: Tile) -> Held {
  Held { verified: verified.get(tile)?.size else 0 }
}

// Each part is the root of a run of a tile's hashes, and the parts are combined from the right.
fn read_hash(hash: ProofHash, tiles: Tiles) -> Hash {
  roots =
    hash.parts.map(part => root_of(tiles[part.tile][part.position..part.position + part.count]))
  var combined = roots[roots.size - 1]
  for root in reverse roots[..roots.size - 1] { combined = node_hash(root, combined) }
  combined
}

fn describe(one: TileCopy) -> Text {
  "level {one.tile.level}, tile {one.tile.index}, width {one.width}"
}
