// Works out which tiles of an append-only log's hash tree a client has to fetch to build a proof.

pub module

must be proved

import ./errors
import ./requests { parts_of }
import ./tiles
import ./tree

pub type Count = tree.Count
pub type Height = tiles.Height
pub type Level = tree.Level
pub type Location = tiles.Location
pub type Node = tree.Node
pub type PlanError = errors.PlanError
pub type ProofHash = requests.ProofHash
pub type Request = requests.Request
pub type Span = tree.Span
pub type Tile = tiles.Tile

// How many of a tile's hashes the client holds, counted from the tile's start. They're verified if
// the client has checked them against a signed tree head.
pub data Held { verified: Count = 0 }

// A tile with its first width hashes. The last tile of a level gets wider as the log grows.
pub data TileCopy { tile: Tile, width: Count }

// Each tile that the proof needs is in just one of the lists. A tile to fetch has its width at the
// requested size, and a held one has the width that the lookup gave.
pub data Plan { proof: List<ProofHash>, fetch: List<TileCopy> = [], verified: List<TileCopy> = [] }

// Plans a proof. The lookup is called once for each tile that the proof needs.
pub fn plan<E>(
  height: Int,
  request: Request,
  held: readonly fn(Tile) -> Held fails E = nothing_held,
) -> Plan fails PlanError | E {
  claim if succeeds { result.answers(request, height) }

  // A tile counts as held only as far as it's verified, and is fetched only if that isn't enough.
  claim if succeeds {
    every one in result.verified { one.width == held(one.tile).verified }
  }

  claim if succeeds {
    every one in result.fetch { result.needs_more(one.tile, held(one.tile).verified) }
  }

  claim if request is :consistency(old_size, new_size) and old_size == new_size and succeeds {
    result.proof.is_empty() and result.copies().is_empty()
  }

  claim if 1 <= height <= 62
      and request.is_valid()
      and every tile: Tile { held(tile) returns answer and answer.verified <= 1 << height } {
    succeeds
  }

  tile_height = Height.of(height) else fail PlanError.bad_height(height)
  size = request.size()
  proof = requests.locate_proof(request, tile_height)
  needs = tiles.needed_widths(parts_of(proof))
  prove every part in parts_of(proof) {
    part.tile.has_hashes(1, size, tile_height)
      and part.tile.has_hashes(part.end(), size, tile_height)
  } by {
    tiles.location_exists(part, size, tile_height)
  }

  choose_copies(proof, needs, size, tile_height, held)
}

fn choose_copies<E>(
  take proof: List<ProofHash>,
  needs: Map<Tile, Int>,
  size: Count,
  height: Height,
  held: readonly fn(Tile) -> Held fails E,
) -> Plan fails PlanError | E {
  proved require every tile, needed in needs {
    tile.has_hashes(1, size, height) and tile.has_hashes(needed, size, height)
  }

  claim if succeeds { result.proof == old proof and result.lists_no_tile_twice() }
  claim if succeeds {
    every tile, needed in needs { result.has_copy(tile, needed) }
  }

  claim if succeeds {
    every one in result.verified { needs.has(one.tile) and one.width == held(one.tile).verified }
  }

  claim if succeeds {
    every one in result.fetch {
      needs.get(one.tile) is some(needed)
        and needed > held(one.tile).verified
        and one.tile.has_width(one.width, size, height)
    }
  }

  claim if every tile: Tile { held(tile) returns answer and answer.verified <= 1 << height } {
    succeeds
  }

  var plan = Plan { proof }
  for tile, needed in needs {
    invariant every other: Tile {
      plan.times_listed(other) <= if _rest.has(other) { 0 } else { 1 }
    }

    width = held(tile).verified
    if width > tiles.full_width(height) { fail PlanError.bad_held_width(tile, width) }
    if width >= needed {
      plan.verified.push(TileCopy { tile, width })
    } else {
      plan.fetch.push(TileCopy { tile, width: tile.width_at(size, height) })
    }
  }

  plan
}

// The lookup of a client that has no tiles.
pub fn nothing_held(_tile: Tile) -> Held { Held {} }

// What's true of a plan, whichever tiles count as held.
pub spec fn Plan.answers(self, request: Request, height: Int) -> Bool {
  1 <= height <= 62
    and requests.is_proof_for(@proof, request, height)
    and (every part in parts_of(@proof) { @has_copy(part.tile, part.end()) })
    and (every one in @copies() {
      any part in parts_of(@proof) { part.tile == one.tile }
    })
    and (every one in @fetch { one.tile.has_width(one.width, request.size(), height) })
    and @lists_no_tile_twice()
}

pub spec fn Plan.copies(self) -> [TileCopy] { @fetch + @verified }

pub spec fn Plan.has_copy(self, tile: Tile, width: Int) -> Bool {
  any one in @copies() { one.tile == tile and one.width >= width }
}

pub spec fn Plan.needs_more(self, tile: Tile, width: Int) -> Bool {
  any part in parts_of(@proof) { part.tile == tile and part.end() > width }
}

pub spec fn Plan.lists_no_tile_twice(self) -> Bool {
  every tile: Tile { @times_listed(tile) <= 1 }
}

pub spec fn Plan.times_listed(self, tile: Tile) -> Int {
  @fetch.count(one => one.tile == tile) + @verified.count(one => one.tile == tile)
}
