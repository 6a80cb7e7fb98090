// A client that checks an entry of a log. It plans the proof, fetches the tiles that it lacks,
// reads the proof's hashes from them, and compares the result with the log's root.

import logs/tile_planner { Held, ProofHash, Tile, TileCopy }
import ./log { Hash, Server, leaf_hash, node_hash, root_of, tile_height }

type Tiles = Map<Tile, List<Hash>>

fn main() {
  server = Server.new(size: 70_000)
  check_entry(server, 1000, verified: Tiles())

  // Suppose that an earlier audit checked this tile against a signed tree head. Only such tiles may
  // be called verified: a good proof doesn't vouch for the rest of the tiles that it came from.
  audited = TileCopy { tile: Tile { level: 1, index: 0 }, width: 256 }
  check_entry(server, 1000, verified: Map.of_pairs([(audited.tile, server.fetch(audited))]))
}

fn check_entry(server: Server, entry: Int, verified: Tiles) {
  plan = tile_planner.plan(tile_height, :inclusion(entry, server.size), tile => {
    Held { verified: verified.get(tile)?.size else 0 }
  })

  var tiles = Tiles()
  for held in plan.verified {
    Console.print("have  {describe(held)}")
    tiles[held.tile] = verified[held.tile]
  }

  for wanted in plan.fetch {
    Console.print("fetch {describe(wanted)}")
    tiles[wanted.tile] = server.fetch(wanted)
  }

  var root = leaf_hash(entry)
  for sibling in plan.proof {
    hash = read_hash(sibling, tiles)
    root = if sibling.entries.start > entry { node_hash(root, hash) } else { node_hash(hash, root) }
  }

  verdict = if root == server.root { "is" } else { "is NOT" }
  Console.print("entry {entry} {verdict} in the log, by a proof of {plan.proof.size} hashes")
}

// Each part is the root of a run of a tile's hashes, and the parts are combined from the right.
fn read_hash(hash: ProofHash, tiles: Tiles) -> Hash {
  roots =
    hash.parts.map(part => root_of(tiles[part.tile][part.position..part.position + part.count]))
  var combined = roots[roots.size - 1]
  for root in reverse roots[..roots.size - 1] { combined = node_hash(root, combined) }
  combined
}

fn describe(one: TileCopy) -> Text {
  "level {one.tile.level}, tile {one.tile.index}, width {one.width}"
}
