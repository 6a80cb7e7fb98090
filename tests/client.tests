// Plays a client against a small log. It builds each proof from only the tiles in the plan, and
// checks it by the algorithms of RFC 9162, which share nothing with the planner. It also makes the
// checks that verify tiles, on true tiles and on tampered ones.
//
// A hash here is the text of its subtree, as in "((0 1) 2)", so that two can't collide.

import sim
import tile_planner {
  Check, Held, Plan, ProofHash, Request, Tile, TileCopy, Verification, plan, plan_trusting_cache,
  plan_verification, plan_verification_with_cache,
}

fn join(left: Str, right: Str) -> Text { "({left} {right})" }

fn root_of(hashes: [Text]) -> Text {
  if hashes.size == 1 { return hashes[0] }
  var half = 1
  while half * 2 < hashes.size { half *= 2 }
  join(root_of(hashes[..half]), root_of(hashes[half..]))
}

fn leaves(size: Int) -> List<Text> { List.filled_by(size, entry => "{entry}") }

// Returns the tiles that a log of this size serves.
fn publish(size: Int, height: Int) -> Map<Tile, List<Text>> {
  var tiles = Map<Tile, List<Text>>(), row = leaves(size), level = 0
  while not row.is_empty() {
    var above = List<Text>(), index = 0
    for hashes in row.chunks(1 << height) {
      tiles[Tile { level, index }] = copy hashes
      if hashes.size == 1 << height { above.push(root_of(hashes)) }
      index += 1
    }

    row = above
    level += 1
  }

  tiles
}

fn read_hash(hash: ProofHash, tiles: Map<Tile, List<Text>>) -> Text {
  var parts = List<Text>()
  for part in hash.parts {
    row = tiles.get(part.tile) else panic("a needed tile isn't in the plan")
    parts.push(root_of(row[part.position..part.position + part.count]))
  }

  var root = parts.pop() else panic("a hash has no parts")
  while parts.pop() is some(left) { root = join(left, root) }
  root
}

// Builds a proof from the plan's tiles, and expects each of them to be used.
fn build_proof(found: Plan, tiles: Map<Tile, List<Text>>) -> List<Text> {
  used = Set.of(found.proof.flat_map(hash => hash.parts).map(part => part.tile))
  expect used.size == tiles.size
  found.proof.map(hash => read_hash(hash, tiles))
}

// RFC 9162, section 2.1.3.2.
fn verify_inclusion(entry: Int, size: Int, proof: [Text]) -> Bool {
  var node = entry, last = size - 1, root = "{entry}"
  for hash in proof {
    if last == 0 { return false }
    if node % 2 == 1 or node == last {
      root = join(hash, root)
      while node % 2 == 0 and node != 0 {
        node /= 2
        last /= 2
      }
    } else {
      root = join(root, hash)
    }

    node /= 2
    last /= 2
  }

  last == 0 and root == root_of(leaves(size))
}

// RFC 9162, section 2.1.4.2.
fn verify_consistency(old_size: Int, new_size: Int, proof: [Text]) -> Bool {
  if old_size == 0 or old_size == new_size { return proof.is_empty() }

  var path = copy proof, node = old_size - 1, last = new_size - 1
  if old_size.is_power_of_two() { path.insert(0, root_of(leaves(old_size))) }
  while node % 2 == 1 {
    node /= 2
    last /= 2
  }

  var old_root = path[0], new_root = path[0]
  for hash in path[1..] {
    if last == 0 { return false }
    if node % 2 == 1 or node == last {
      old_root = join(hash, old_root)
      new_root = join(hash, new_root)
      while node % 2 == 0 and node != 0 {
        node /= 2
        last /= 2
      }
    } else {
      new_root = join(new_root, hash)
    }

    node /= 2
    last /= 2
  }

  last == 0 and old_root == root_of(leaves(old_size)) and new_root == root_of(leaves(new_size))
}

fn verify(request: Request, proof: [Text]) -> Bool {
  match request {
    :inclusion(entry, size) => verify_inclusion(entry, size, proof)
    :consistency(old_size, new_size) => verify_consistency(old_size, new_size, proof)
  }
}

// Adds the listed tiles, and expects each to be new and to have exactly the listed width.
fn load(edit tiles: Map<Tile, List<Text>>, wanted: [TileCopy], source: Map<Tile, List<Text>>) {
  for one in wanted {
    hashes = source.get(one.tile) else panic("there's no such tile")
    expect hashes.size == one.width and not tiles.has(one.tile)
    tiles[one.tile] = hashes
  }
}

// Downloads a tile from a log that has signed heads at two sizes, and deletes a tile's partial
// copies once it's full. Keeps only the listed width.
fn download(one: TileCopy, width: Int, height: Int, size: Int, latest_size: Int) -> List<Text> {
  latest = publish(latest_size, height)[one.tile]
  is_deleted = width < latest.size and latest.size == 1 << height
  is_published = width == latest.size or width == publish(size, height)[one.tile].size
  expect is_published and not is_deleted
  copy latest[..width][..one.width]
}

fn width_in(store: Map<Tile, List<Text>>, tile: Tile) -> Int { store.get(tile)?.size else 0 }

test "every proof in a small tree verifies" {
  height = each(1..=4)
  size = each(1..=35)
  log = publish(size, height)
  for n in 0..size {
    for request in [Request.inclusion(n, size), Request.consistency(n + 1, size)] {
      found = plan(height, request)
      var tiles = Map<Tile, List<Text>>()
      load(edit tiles, found.fetch, log)
      expect verify(request, build_proof(found, tiles))
    }
  }
}

type SmallHeight = Int where 1 <= it <= 5
type SmallSize = Int where 0 <= it <= 100

test "a client with tiles from other sizes builds a good proof, and fetches only what it lacks" (
  height: SmallHeight,
  a: SmallSize,
  b: SmallSize,
  verified_size: SmallSize,
  cached_size: SmallSize,
) {
  trusts_cache = each(false, true)
  size = max(a, b) + 1
  request = each(Request.inclusion(min(a, b), size), Request.consistency(min(a, b), size))
  verified = publish(verified_size, height)
  cache = publish(cached_size, height)
  found = if trusts_cache {
    plan_trusting_cache(height, request, tile => held_in(verified, cache, tile))
  } else {
    plan(height, request, tile => held_in(verified, cache, tile))
  }

  var tiles = Map<Tile, List<Text>>()
  load(edit tiles, found.fetch, publish(size, height))
  load(edit tiles, found.verified, verified)
  if trusts_cache { load(edit tiles, found.unverified, cache) }
  expect verify(request, build_proof(found, tiles))

  parts = found.proof.flat_map(hash => hash.parts)
  for one in found.fetch {
    width =
      max(width_in(verified, one.tile), if trusts_cache { width_in(cache, one.tile) } else { 0 })
    expect parts.any(part => part.tile == one.tile and part.position + part.count > width)
  }
}

test "a client whose head is behind the log can download every tile, and builds a good proof" (
  height: SmallHeight,
  a: SmallSize,
  b: SmallSize,
  behind: SmallSize,
) {
  size = max(a, b) + 1
  latest_size = size + behind
  request = each(Request.inclusion(min(a, b), size), Request.consistency(min(a, b), size))
  found = plan(height, request, latest_size: latest_size)
  expect Plan { ..found, filled: [] } == plan(height, request)

  var tiles = Map<Tile, List<Text>>()
  for one in found.fetch {
    tiles[one.tile] = download(one, found.download_width(one), height, size, latest_size)
  }

  expect verify(request, build_proof(found, tiles))
}

fn held_in(verified: Map<Tile, List<Text>>, cache: Map<Tile, List<Text>>, tile: Tile) -> Held {
  Held { verified: width_in(verified, tile), unverified: width_in(cache, tile) }
}

fn passes(check: Check, tiles: Map<Tile, List<Text>>, head: Str) -> Bool {
  match check {
    :root(hash) => read_hash(hash, tiles) == head
    :parent(tile, parent, position) => root_of(tiles[tile]) == tiles[parent][position]
  }
}

// Expects each check to compare with something that's known to be good by then, and each listed
// tile to be wanted or read.
fn expect_chain_of_trust(found: Verification, wanted: [Tile]) {
  var trusted = Set.of(found.verified.map(one => one.tile)), used = Set.of(wanted)
  for check in found.checks {
    match check {
      :root(hash) => for part in hash.parts {
        trusted.add(part.tile)
        used.add(part.tile)
      }
      :parent(tile, parent, _) => {
        expect trusted.has(parent)
        trusted.add(tile)
        used.extend([tile, parent])
      }
    }
  }

  expect used == trusted
  expect used == Set.of((found.fetch + found.verified + found.unverified).map(one => one.tile))
}

// Makes the plan's checks on true tiles, and then with each hash that's to be verified changed.
fn verify_tiles(
  height: Int,
  size: Int,
  wanted: [Tile],
  verified: Map<Tile, List<Text>> = Map(),
  cache: Map<Tile, List<Text>> = Map(),
  latest_size: Int? = none,
) {
  found = if not cache.is_empty() {
    plan_verification_with_cache(
      height,
      size,
      wanted,
      tile => held_in(verified, cache, tile),
      latest_size,
    )
  } else {
    plan_verification(height, size, wanted, tile => held_in(verified, cache, tile), latest_size)
  }

  log = publish(size, height)
  var tiles = Map<Tile, List<Text>>()
  load(edit tiles, found.fetch, log)
  for one in found.fetch {
    width = found.download_width(one)
    expect download(one, width, height, size, latest_size else size) == tiles[one.tile]
  }

  load(edit tiles, found.verified, verified)
  cut = Map.of(found.unverified, one => (one.tile, copy cache[one.tile][..one.width]))
  load(edit tiles, found.unverified, cut)
  expect wanted.all(tile => tiles[tile].size >= log[tile].size)
  expect_chain_of_trust(found, wanted)

  head = root_of(leaves(size))
  expect found.checks.all(check => passes(check, tiles, head))
  for one in found.fetch + found.unverified {
    for position in 0..one.width {
      true_hash = replace(edit tiles[one.tile][position], "forged")
      expect not found.checks.all(check => passes(check, tiles, head))
      tiles[one.tile][position] = true_hash
    }
  }
}

test "every tile of a small tree can be verified, and no changed hash gets through" {
  height = each(1..=4)
  size = each(1..=35)
  all = publish(size, height).keys()
  for tile in all { verify_tiles(height, size, [tile]) }
  verify_tiles(height, size, all)
}

// Returns about half of the log's tiles, each as it was at a size of its own.
fn draw_store(height: Int) -> Map<Tile, List<Text>> {
  var store = publish(120, height)
  store.retain((_, _) => Sim.below(2) == 0)
  for _, edit hashes in store { hashes.truncate(1 + Sim.below(2 * hashes.size)) }
  store
}

test "a client with tiles from other sizes verifies true tiles, and no changed hash gets through" (
  height: SmallHeight,
  last_entry: SmallSize,
) {
  size = last_entry + 1
  all = publish(size, height).keys()
  wanted = List.filled_by(1 + Sim.below(4), _ => sim.one_of(all))
  verified = draw_store(height)
  verify_tiles(height, size, wanted, verified)
  verify_tiles(height, size, wanted, verified, cache: draw_store(height))
}

test "a client whose head is behind the log can download every tile, and keeps no unchecked hash" (
  height: SmallHeight,
  last_entry: SmallSize,
  behind: SmallSize,
) {
  size = last_entry + 1
  wanted = [sim.one_of(publish(size, height).keys())]
  verify_tiles(height, size, wanted, latest_size: size + behind)
  verify_tiles(height, size, wanted, draw_store(height), draw_store(height), size + behind)
}

// Follows README.md's rule for the copies that the log and the cache gave. Returns the tiles to
// keep as verified, or none if a check fails.
fn tiles_to_keep(
  found: Verification,
  take tiles: Map<Tile, List<Text>>,
  head: Str,
) -> Map<Tile, List<Text>>? {
  to_check = found.fetch + found.unverified
  for one in to_check {
    if tiles[one.tile].size < one.width { return none }
    tiles[one.tile].truncate(one.width)
  }

  if not found.checks.all(check => passes(check, tiles, head)) { return none }
  Map.of(to_check, one => (one.tile, tiles[one.tile]))
}

test "a copy that's too narrow isn't kept, even if it has the true tile's root" {
  tile = Tile { level: 0, index: 0 }
  found = plan_verification_with_cache(8, 512, [tile], _ => Held { unverified: each(0, 256) })
  var tiles = publish(512, 8)
  tiles[tile] = leaves(254) + [join("254", "255")]
  expect tiles_to_keep(found, tiles, root_of(leaves(512))) is none
}

// Draws what a log or a cache may give for a tile, of any width. Some have the true tile's root.
fn draw_copy(one: TileCopy, height: Int, size: Int) -> List<Text> {
  hashes = publish(size, height)[one.tile]
  var given = match Sim.below(4) {
    0 => hashes.chunks(2).map(root_of)
    1 if one.tile.level > 0 => {
      entries_per_hash = 1 << (one.tile.level * height)
      start = (one.tile.index << height) * entries_per_hash
      entries = leaves(size)[start..start + one.width * entries_per_hash]
      entries.chunks(entries_per_hash / 2).map(root_of)
    }
    2 => copy hashes[..Sim.below(hashes.size)]
    else => hashes + List.filled(Sim.below(2 << height), Text("forged"))
  }

  if not given.is_empty() and Sim.below(4) == 0 { given[Sim.below(given.size)] = "forged" }
  given
}

test "whatever the log and the cache give, only the head's own hashes are kept" (
  height: SmallHeight,
  last_entry: SmallSize,
  behind: SmallSize,
) {
  size = last_entry + 1
  log = publish(size, height)
  verified = draw_store(height)
  cache = draw_store(height)
  wanted = [sim.one_of(log.keys()), sim.one_of(log.keys())]
  found = plan_verification_with_cache(
    height,
    size,
    wanted,
    tile => held_in(verified, cache, tile),
    size + behind,
  )
  to_check = found.fetch + found.unverified
  true_tiles = Map.of(to_check, one => (one.tile, log[one.tile]))

  for one in to_check {
    var tiles = copy true_tiles
    load(edit tiles, found.verified, verified)
    tiles[one.tile] = draw_copy(one, height, size)
    is_true = tiles[one.tile].starts_with(log[one.tile])
    expect tiles_to_keep(found, tiles, root_of(leaves(size)))
      == if is_true { some(true_tiles) } else { none }
  }
}
