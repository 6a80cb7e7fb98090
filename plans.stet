// Decides where each tile that a proof needs comes from.

import ./errors { PlanError }
import ./requests { ProofHash, Request, parts_of }
import ./tiles { Height, Tile }
import ./tree { Count }

// The widths of the client's copies of a tile, in hashes, or 0 where it has no such copy. A copy is
// verified if the client has checked it against a signed tree head.
pub data Held { verified: Count = 0, unverified: Count = 0 }

// A tile with its first width hashes. The last tile of a level gets wider as the log grows.
pub data TileCopy { tile: Tile, width: Count }

// Each tile that the proof needs is in just one of the lists. A tile to fetch has its width at the
// requested size, and a held one has the width that the lookup gave.
pub data Plan {
  proof: List<ProofHash>,
  fetch: List<TileCopy> = [],
  verified: List<TileCopy> = [],
  unverified: List<TileCopy> = [],
  // The partial tiles in fetch that the log has filled, at full width.
  filled: List<TileCopy> = [],
}

// Returns the width at which to ask the log for one of the tiles in fetch.
pub fn Plan.download_width(self, one: TileCopy) -> Count { width_to_download(one, @filled) }

// Counts every copy that the lookup reports as held, whether or not it's verified.
pub fn make_plan<E>(
  height: Int,
  request: Request,
  held: readonly fn(Tile) -> Held fails E,
  latest_size: Int?,
) -> Plan fails PlanError | E {
  claim if succeeds { result.answers(request, height) }
  claim if succeeds { result.has_right_downloads(request, latest_size, height) }
  claim if succeeds { result.downloads_are_served(request, latest_size, height) }
  claim if succeeds { result.uses_best_copies(held) }
  claim if succeeds {
    every one in result.copies() {
      held(one.tile) returns answer and answer.widest() <= 1 << height
    }
  }

  claim if succeeds and request.has_equal_sizes() { result.copies().is_empty() }
  claim if can_plan(height, request, latest_size) and every tile: Tile {
    if request.needs(tile, height) { held(tile) returns answer and answer.widest() <= 1 << height }
  } {
    succeeds
  }

  tile_height = Height.of(height) else fail PlanError.bad_height(height)
  size = request.size()
  proof = requests.locate_proof(request, tile_height)
  latest = checked_latest_size(size, latest_size)
  needs = tiles.needed_widths(proof.flat_map(hash => hash.parts))
  prove every part in parts_of(proof) {
    part.tile.has_hashes(1, size, tile_height)
      and part.tile.has_hashes(part.end(), size, tile_height)
  } by {
    tiles.location_exists(part, size, tile_height)
  }

  var plan = choose_copies(proof, needs, size, tile_height, held)
  plan.filled = filled_tiles(plan.fetch, latest, tile_height)
  proof downloads_hold(plan.fetch, plan.filled, size, latest, tile_height)
  plan
}

fn choose_copies<E>(
  take proof: List<ProofHash>,
  needs: Map<Tile, Int>,
  size: Int,
  height: Height,
  held: readonly fn(Tile) -> Held fails E,
) -> Plan fails PlanError | E {
  proved require every tile, needed in needs {
    tile.has_hashes(1, size, height) and tile.has_hashes(needed, size, height)
  }

  // These don't call the lookup, so they also hold of one that reads files.
  claim if succeeds { result.proof == old proof and result.lists_no_tile_twice() }
  claim if succeeds {
    every tile, needed in needs { result.has_copy(tile, needed) }
  }

  claim if succeeds {
    every one in result.copies() { needs.has(one.tile) }
  }

  claim if succeeds {
    every one in result.fetch { one.tile.has_width(one.width, size, height) }
  }

  // As a `proved require`, this condition would limit the proofs to this project's own code.
  claim if succeeds and tiles.is_in_order_of_need(needs.keys(), parts_of(old proof)) {
    result.lists_tiles_in_order()
  }

  // The rest only cover a lookup that computes its answer.
  claim if succeeds {
    every one in result.verified { one.width == held(one.tile).verified }
  }

  claim if succeeds {
    every one in result.unverified {
      needs.get(one.tile) is some(needed)
        and held(one.tile).verified < needed <= one.width
        and one.width == held(one.tile).unverified
    }
  }

  claim if succeeds {
    every one in result.fetch {
      needs.get(one.tile) is some(needed) and needed > held(one.tile).widest()
    }
  }

  claim if succeeds {
    every tile, _ in needs { held(tile) returns answer and answer.widest() <= 1 << height }
  }

  claim if every tile, _ in needs { held(tile) returns answer and answer.widest() <= 1 << height } {
    succeeds
  }

  var plan = Plan { proof }
  for tile, needed in needs {
    invariant every other, width in needs { _rest.has(other) or plan.has_copy(other, width) }
    invariant every other: Tile {
      plan.times_listed(other) <= if _rest.has(other) { 0 } else { 1 }
    }

    spec parts = parts_of(old proof)
    spec is_ordered = tiles.is_in_order_of_need(needs.keys(), parts)

    invariant if is_ordered { tiles.is_in_order_of_need(_rest.keys(), parts) }
    invariant if is_ordered {
      every one in plan.copies() {
        every other, _ in _rest {
          tiles.first_need(one.tile, parts) < tiles.first_need(other, parts)
        }
      }
    }

    invariant if is_ordered { tiles.is_in_order_of_need(tiles_of(plan.fetch), parts) }
    invariant if is_ordered { tiles.is_in_order_of_need(tiles_of(plan.verified), parts) }
    invariant if is_ordered { tiles.is_in_order_of_need(tiles_of(plan.unverified), parts) }

    Held { verified, unverified } = look_up(tile, height, held)
    if verified >= needed {
      plan.verified.push(TileCopy { tile, width: verified })
    } else if unverified >= needed {
      plan.unverified.push(TileCopy { tile, width: unverified })
    } else {
      plan.fetch.push(TileCopy { tile, width: tile.width_at(size, height) })
    }
  }

  plan
}

// Asks the lookup about a tile, and refuses an answer that no copy of it could have.
pub fn look_up<E>(tile: Tile, height: Height, held: readonly fn(Tile) -> Held fails E) -> Held
    fails PlanError | E {
  answer = held(tile)
  widest = max(answer.verified, answer.unverified)
  if widest > tiles.full_width(height) { fail PlanError.bad_held_width(tile, widest) }
  answer
}

// Returns the latest size that the log is known to have reached, which is the requested size if the
// caller gave no other.
pub fn checked_latest_size(size: Int, latest_size: Int?) -> Int fails PlanError {
  latest = latest_size else size
  if latest < size { fail :latest_size_too_small(size, latest) }
  latest
}

// Returns the full tiles to download in place of partial ones that the log may have deleted.
// There's at most one for each level.
pub fn filled_tiles(fetch: [TileCopy], latest: Int, height: Height) -> List<TileCopy> {
  claim are_filled_tiles(result, fetch, latest, height)

  width = tiles.full_width(height)
  fetch
    .filter(one => one.width < width and one.tile.is_full(latest, height))
    .map(one => TileCopy { tile: one.tile, width })
}

pub fn width_to_download(one: TileCopy, filled: [TileCopy]) -> Count {
  filled.first_where(full => full.tile == one.tile)?.width else one.width
}

pub spec fn can_plan(height: Int, request: Request, latest_size: Int?) -> Bool {
  1 <= height <= 62 and request.is_valid() and has_reached(request.size(), latest_size)
}

// There's no latest size, or it's at least this one.
pub spec fn has_reached(size: Int, latest_size: Int?) -> Bool { (latest_size else size) >= size }

pub spec fn Held.widest(self) -> Int { max(@verified, @unverified) }

// What's true of a plan, whichever tiles count as held.
pub spec fn Plan.answers(self, request: Request, height: Int) -> Bool {
  opaque

  1 <= height <= 62
    and requests.is_proof_for(@proof, request, height)
    and (every part in parts_of(@proof) { @has_copy(part.tile, part.end()) })
    and (every one in @copies() {
      any part in parts_of(@proof) { part.tile == one.tile }
    })
    and (every one in @fetch { one.tile.has_width(one.width, request.size(), height) })
    and @lists_no_tile_twice()
    and @lists_tiles_in_order()
}

// The latest size is a possible one, and a tile is downloaded at full width if it's full by then.
// Otherwise it's downloaded at its listed width.
pub spec fn Plan.has_right_downloads(
  self,
  request: Request,
  latest_size: Int?,
  height: Int,
) -> Bool {
  size = request.size()
  latest = latest_size else size
  1 <= height <= 62
    and latest >= size
    and (latest > size or @filled.is_empty())
    and every one in @fetch {
      @download_width(one)
        == if one.tile.has_hashes(1 << height, latest, height) { 1 << height } else { one.width }
    }
}

// The log still has each download, and none is narrower than its tile is listed.
pub spec fn Plan.downloads_are_served(
  self,
  request: Request,
  latest_size: Int?,
  height: Int,
) -> Bool {
  size = request.size()
  1 <= height <= 62 and every one in @fetch {
    @download_width(one) >= one.width
      and one.tile.is_served(@download_width(one), size, latest_size else size, height)
  }
}

// A verified copy comes first, then an unverified one, and a tile is fetched if neither is enough.
pub spec fn Plan.uses_best_copies<E>(self, held: fn(Tile) -> Held fails E) -> Bool {
  (every one in @verified {
    held(one.tile) returns answer and one.width == answer.verified
  })
    and (every one in @unverified {
      held(one.tile) returns answer
        and one.width == answer.unverified
        and @needs_more(one.tile, answer.verified)
    })
    and every one in @fetch {
      held(one.tile) returns answer and @needs_more(one.tile, answer.widest())
    }
}

pub spec fn Plan.copies(self) -> [TileCopy] { @fetch + @verified + @unverified }

pub spec fn Plan.has_copy(self, tile: Tile, width: Int) -> Bool {
  any one in @copies() { one.tile == tile and one.width >= width }
}

pub spec fn Plan.needs_more(self, tile: Tile, width: Int) -> Bool {
  any part in parts_of(@proof) { part.tile == tile and part.end() > width }
}

pub spec fn Plan.lists_no_tile_twice(self) -> Bool {
  every tile: Tile { @times_listed(tile) <= 1 }
}

// Each list has its tiles in the order in which the proof first needs them.
pub spec fn Plan.lists_tiles_in_order(self) -> Bool {
  tiles.is_in_order_of_need(tiles_of(@fetch), parts_of(@proof))
    and tiles.is_in_order_of_need(tiles_of(@verified), parts_of(@proof))
    and tiles.is_in_order_of_need(tiles_of(@unverified), parts_of(@proof))
}

pub spec fn tiles_of(copies: [TileCopy]) -> [Tile] { copies.map(one => one.tile) }

pub spec fn Plan.times_listed(self, tile: Tile) -> Int {
  @fetch.count(one => one.tile == tile)
    + @verified.count(one => one.tile == tile)
    + @unverified.count(one => one.tile == tile)
}

// These are the partial tiles in fetch that are full at the latest size, at their full width.
pub spec fn are_filled_tiles(
  filled: [TileCopy],
  fetch: [TileCopy],
  latest: Int,
  height: Height,
) -> Bool {
  opaque

  (every full in filled {
    full.width == 1 << height
      and full.tile.has_hashes(1 << height, latest, height)
      and any one in fetch { one.tile == full.tile and one.width < 1 << height }
  })
    and every one in fetch {
      if one.width < 1 << height and one.tile.has_hashes(1 << height, latest, height) {
        any full in filled { full.tile == one.tile }
      }
    }
}

// This keeps the tiles' arithmetic out of the long proofs that use it, which are unsteady
// otherwise.
pub proof fn downloads_hold(
  fetch: List<TileCopy>,
  filled: List<TileCopy>,
  size: Int,
  latest: Int,
  height: Height,
) {
  require size <= latest, are_filled_tiles(filled, fetch, latest, height)
  require every one in fetch { one.tile.has_width(one.width, size, height) }
  claim latest > size or filled.is_empty()
  claim every one in fetch {
    width_to_download(one, filled)
      == if one.tile.has_hashes(1 << height, latest, height) { 1 << height } else { one.width }
  }

  claim every one in fetch {
    width_to_download(one, filled) >= one.width
      and one.tile.is_served(width_to_download(one, filled), size, latest, height)
  }
}
