// How both test clients hold tiles, and read hashes from them.

import tile_planner { Held, ProofHash, Tile, TileCopy }
import ./small_log { Tiles, join, root_of }

pub fn width_in(store: Tiles, tile: Tile) -> Int { store.get(tile)?.size else 0 }

pub fn held_in(verified: Tiles, cache: Tiles, tile: Tile) -> Held {
  Held { verified: width_in(verified, tile), unverified: width_in(cache, tile) }
}

// Adds the listed tiles, and expects each to be new and to have exactly the listed width.
pub fn load(edit tiles: Tiles, wanted: [TileCopy], source: Tiles) {
  for one in wanted {
    hashes = source.get(one.tile) else panic("there's no such tile")
    expect hashes.size == one.width and not tiles.has(one.tile)
    tiles[one.tile] = hashes
  }
}

pub fn read_hash(hash: ProofHash, tiles: Tiles) -> Text {
  var parts = List<Text>()
  for part in hash.parts {
    row = tiles.get(part.tile) else panic("a needed tile isn't in the plan")
    parts.push(root_of(row[part.position..part.position + part.count]))
  }

  var root = parts.pop() else panic("a hash has no parts")
  while parts.pop() is some(left) { root = join(left, root) }
  root
}
