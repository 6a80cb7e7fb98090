// Plays a client that builds each proof from only the tiles in its plan, and then checks it.

import tile_planner { Plan, Request, plan }
import ./client_tiles { held_in, load, read_hash, width_in }
import ./helpers { either_plan }
import ./rfc9162 { verify }
import ./small_log { SmallHeight, SmallSize, Tiles, download, publish }

// Builds a proof from the plan's tiles, and expects each of them to be used.
fn build_proof(found: Plan, tiles: Tiles) -> List<Text> {
  used = Set.of(found.proof.flat_map(hash => hash.parts).map(part => part.tile))
  expect used.size == tiles.size
  found.proof.map(hash => read_hash(hash, tiles))
}

test "every proof in a small tree verifies" {
  height = each(1..=4)
  size = each(1..=35)
  log = publish(size, height)
  for n in 0..size {
    for request in [Request.inclusion(n, size), Request.consistency(n + 1, size)] {
      found = plan(height, request)
      var tiles = Tiles()
      load(edit tiles, found.fetch, log)
      expect verify(request, build_proof(found, tiles))
    }
  }
}

test "a client with tiles from other sizes builds a good proof, and fetches only what it lacks" (
  height: SmallHeight,
  a: SmallSize,
  b: SmallSize,
  verified_size: SmallSize,
  cached_size: SmallSize,
) {
  trusts_cache = each(false, true)
  size = max(a, b) + 1
  request = each(Request.inclusion(min(a, b), size), Request.consistency(min(a, b), size))
  verified = publish(verified_size, height)
  cache = publish(cached_size, height)
  found = either_plan(height, request, tile => held_in(verified, cache, tile), none, trusts_cache)

  var tiles = Tiles()
  load(edit tiles, found.fetch, publish(size, height))
  load(edit tiles, found.verified, verified)
  if trusts_cache { load(edit tiles, found.unverified, cache) }
  expect verify(request, build_proof(found, tiles))

  parts = found.proof.flat_map(hash => hash.parts)
  for one in found.fetch {
    width =
      max(width_in(verified, one.tile), if trusts_cache { width_in(cache, one.tile) } else { 0 })
    expect parts.any(part => part.tile == one.tile and part.position + part.count > width)
  }
}

test "a client whose head is behind the log can download every tile, and builds a good proof" (
  height: SmallHeight,
  a: SmallSize,
  b: SmallSize,
  behind: SmallSize,
) {
  size = max(a, b) + 1
  latest_size = size + behind
  request = each(Request.inclusion(min(a, b), size), Request.consistency(min(a, b), size))
  found = plan(height, request, latest_size: latest_size)
  expect Plan { ..found, filled: [] } == plan(height, request)

  var tiles = Tiles()
  for one in found.fetch {
    tiles[one.tile] = download(one, found.download_width(one), height, size, latest_size)
  }

  expect verify(request, build_proof(found, tiles))
}
