// What a proof's plan promises. Only claims use these.

part of plans

pub spec fn can_plan(height: Int, request: Request, latest_size: Int?) -> Bool {
  is_height(height) and request.is_valid() and has_reached(request.size(), latest_size)
}

// The arguments are good, and the lookup has a possible answer for every needed tile.
pub spec fn must_plan<E>(
  height: Int,
  request: Request,
  held: fn(Tile) -> Held fails E,
  counted: Counted,
  latest_size: Int?,
) -> Bool {
  can_plan(height, request, latest_size) and every tile: Tile {
    if request.needs(tile, height) { has_possible_answer(tile, held, counted, height) }
  }
}

// A refusal's kind tells a latest size that's too small from a request that's impossible.
pub spec fn is_refusal_to_plan(error: PlanError, request: Request, latest_size: Int?) -> Bool {
  if request.is_valid() {
    downloads.is_refusal_of_latest_size(error, request.size(), latest_size)
  } else {
    error is :no_such_entry(_, _) | :bad_sizes(_, _)
  }
}

// All that's true of a plan, whichever tiles count as held.
pub spec fn Plan.is_right(self, height: Int, request: Request, latest_size: Int?) -> Bool {
  @answers(request, height)
    and downloads.are_right(@listing(), request.size(), latest_size, height)
    and @downloads_are_served(request, latest_size, height)
    and if request.has_equal_sizes() { @listing().copies().is_empty() }
}

// The proof's hashes are right and in the right places, and just their tiles are listed, once each
// and in order. README.md offers this to users.
pub spec fn Plan.answers(self, request: Request, height: Int) -> Bool {
  opaque

  is_height(height)
    and requests.is_proof_for(@proof, request, height)
    and (every part in parts_of(@proof) { @listing().has_copy(part.tile, part.end()) })
    and (every one in @listing().copies() {
      any part in parts_of(@proof) { part.tile == one.tile }
    })
    and (every one in @fetch { one.tile.has_width(one.width, request.size(), height) })
    and @listing().has_no_tile_twice()
    and @lists_tiles_in_order()
}

// README.md offers this to users, who can't ask a request for its size.
pub spec fn Plan.downloads_are_served(
  self,
  request: Request,
  latest_size: Int?,
  height: Int,
) -> Bool {
  downloads.are_served(@listing(), request.size(), latest_size, height)
}

// A verified copy comes first, then an unverified one, and a tile is fetched if neither is enough.
pub spec fn Plan.uses_best_copies<E>(
  self,
  held: fn(Tile) -> Held fails E,
  counted: Counted,
) -> Bool {
  (every one in @verified {
    held(one.tile) returns answer and one.width == answer.verified
  })
    and (every one in @unverified {
      held(one.tile) returns answer
        and one.width == answer.cached(counted)
        and @reads_past(one.tile, answer.verified)
    })
    and every one in @fetch {
      held(one.tile) returns answer and @reads_past(one.tile, answer.widest(counted))
    }
}

pub spec fn Plan.listing(self) -> Listing {
  Listing { fetch: @fetch, verified: @verified, unverified: @unverified, filled: @filled }
}

pub spec fn Plan.reads_past(self, tile: Tile, width: Int) -> Bool {
  any part in parts_of(@proof) { part.tile == tile and part.end() > width }
}

// Each list has its tiles in the order in which the proof first needs them.
pub spec fn Plan.lists_tiles_in_order(self) -> Bool {
  tiles.is_in_order_of_need(tiles_of(@fetch), parts_of(@proof))
    and tiles.is_in_order_of_need(tiles_of(@verified), parts_of(@proof))
    and tiles.is_in_order_of_need(tiles_of(@unverified), parts_of(@proof))
}

pub spec fn tiles_of(copies: [TileCopy]) -> [Tile] { copies.map(one => one.tile) }
