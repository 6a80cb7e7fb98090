// Plays a client that makes the checks which verify tiles, on true tiles and on tampered ones.

import sim
import tile_planner { Check, Held, Tile, TileCopy, Verification, plan_verification_with_cache }
import ./client_tiles { held_in, load, read_hash }
import ./helpers { either_verification }
import ./small_log { SmallHeight, SmallSize, Tiles, download, join, leaves, publish, root_of }

fn passes(check: Check, tiles: Tiles, head: Str) -> Bool {
  match check {
    :root(hash) => read_hash(hash, tiles) == head
    :parent(tile, parent, position) => root_of(tiles[tile]) == tiles[parent][position]
  }
}

// Expects each check to compare with something that's known to be good by then, and each listed
// tile to be wanted or read.
fn expect_chain_of_trust(found: Verification, wanted: [Tile]) {
  var trusted = Set.of(found.verified.map(one => one.tile)), used = Set.of(wanted)
  for check in found.checks {
    match check {
      :root(hash) => for part in hash.parts {
        trusted.add(part.tile)
        used.add(part.tile)
      }
      :parent(tile, parent, _) => {
        expect trusted.has(parent)
        trusted.add(tile)
        used.extend([tile, parent])
      }
    }
  }

  expect used == trusted
  expect used == Set.of((found.fetch + found.verified + found.unverified).map(one => one.tile))
}

// Makes the plan's checks on true tiles, and then with each hash that's to be verified changed.
fn verify_tiles(
  height: Int,
  size: Int,
  wanted: [Tile],
  verified: Tiles = Map(),
  cache: Tiles = Map(),
  latest_size: Int? = none,
) {
  found = either_verification(
    height,
    size,
    wanted,
    tile => held_in(verified, cache, tile),
    latest_size,
    uses_cache: not cache.is_empty(),
  )

  log = publish(size, height)
  var tiles = Tiles()
  load(edit tiles, found.fetch, log)
  for one in found.fetch {
    width = found.download_width(one)
    expect download(one, width, height, size, latest_size else size) == tiles[one.tile]
  }

  load(edit tiles, found.verified, verified)
  cut = Map.of(found.unverified, one => (one.tile, copy cache[one.tile][..one.width]))
  load(edit tiles, found.unverified, cut)
  expect wanted.all(tile => tiles[tile].size >= log[tile].size)
  expect_chain_of_trust(found, wanted)

  head = root_of(leaves(size))
  expect found.checks.all(check => passes(check, tiles, head))
  for one in found.fetch + found.unverified {
    for position in 0..one.width {
      true_hash = replace(edit tiles[one.tile][position], "forged")
      expect not found.checks.all(check => passes(check, tiles, head))
      tiles[one.tile][position] = true_hash
    }
  }
}

test "every tile of a small tree can be verified, and no changed hash gets through" {
  height = each(1..=4)
  size = each(1..=35)
  all = publish(size, height).keys()
  for tile in all { verify_tiles(height, size, [tile]) }
  verify_tiles(height, size, all)
}

// Returns about half of the log's tiles, each as it was at a size of its own.
fn draw_store(height: Int) -> Tiles {
  var store = publish(120, height)
  store.retain((_, _) => Sim.below(2) == 0)
  for _, edit hashes in store { hashes.truncate(1 + Sim.below(2 * hashes.size)) }
  store
}

test "a client with tiles from other sizes verifies true tiles, and no changed hash gets through" (
  height: SmallHeight,
  last_entry: SmallSize,
) {
  size = last_entry + 1
  all = publish(size, height).keys()
  wanted = List.filled_by(1 + Sim.below(4), _ => sim.one_of(all))
  verified = draw_store(height)
  verify_tiles(height, size, wanted, verified)
  verify_tiles(height, size, wanted, verified, cache: draw_store(height))
}

test "a client whose head is behind the log can download every tile, and keeps no unchecked hash" (
  height: SmallHeight,
  last_entry: SmallSize,
  behind: SmallSize,
) {
  size = last_entry + 1
  wanted = [sim.one_of(publish(size, height).keys())]
  verify_tiles(height, size, wanted, latest_size: size + behind)
  verify_tiles(height, size, wanted, draw_store(height), draw_store(height), size + behind)
}

// Follows README.md's rule for the copies that the log and the cache gave. Returns the tiles to
// keep as verified, or none if a check fails.
fn tiles_to_keep(found: Verification, take tiles: Tiles, head: Str) -> Tiles? {
  to_check = found.fetch + found.unverified
  for one in to_check {
    if tiles[one.tile].size < one.width { return none }
    tiles[one.tile].truncate(one.width)
  }

  if not found.checks.all(check => passes(check, tiles, head)) { return none }
  Map.of(to_check, one => (one.tile, tiles[one.tile]))
}

test "a copy that's too narrow isn't kept, even if it has the true tile's root" {
  tile = Tile { level: 0, index: 0 }
  found = plan_verification_with_cache(8, 512, [tile], _ => Held { unverified: each(0, 256) })
  var tiles = publish(512, 8)
  tiles[tile] = leaves(254) + [join("254", "255")]
  expect tiles_to_keep(found, tiles, root_of(leaves(512))) is none
}

// Draws what a log or a cache may give for a tile, of any width. Some have the true tile's root.
fn draw_copy(one: TileCopy, height: Int, size: Int) -> List<Text> {
  hashes = publish(size, height)[one.tile]
  var given = match Sim.below(4) {
    0 => hashes.chunks(2).map(root_of)
    1 if one.tile.level > 0 => {
      entries_per_hash = 1 << (one.tile.level * height)
      start = (one.tile.index << height) * entries_per_hash
      entries = leaves(size)[start..start + one.width * entries_per_hash]
      entries.chunks(entries_per_hash / 2).map(root_of)
    }
    2 => copy hashes[..Sim.below(hashes.size)]
    else => hashes + List.filled(Sim.below(2 << height), Text("forged"))
  }

  if not given.is_empty() and Sim.below(4) == 0 { given[Sim.below(given.size)] = "forged" }
  given
}

test "whatever the log and the cache give, only the head's own hashes are kept" (
  height: SmallHeight,
  last_entry: SmallSize,
  behind: SmallSize,
) {
  size = last_entry + 1
  log = publish(size, height)
  verified = draw_store(height)
  cache = draw_store(height)
  wanted = [sim.one_of(log.keys()), sim.one_of(log.keys())]
  found = plan_verification_with_cache(
    height,
    size,
    wanted,
    tile => held_in(verified, cache, tile),
    size + behind,
  )
  to_check = found.fetch + found.unverified
  true_tiles = Map.of(to_check, one => (one.tile, log[one.tile]))

  for one in to_check {
    var tiles = copy true_tiles
    load(edit tiles, found.verified, verified)
    tiles[one.tile] = draw_copy(one, height, size)
    is_true = tiles[one.tile].starts_with(log[one.tile])
    expect tiles_to_keep(found, tiles, root_of(leaves(size)))
      == if is_true { some(true_tiles) } else { none }
  }
}
