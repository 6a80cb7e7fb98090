// What a proof's plan promises. Only claims use these.

part of plans

pub spec fn can_plan(height: Int, request: Request, latest_size: Int?) -> Bool {
  1 <= height <= 62 and request.is_valid() and has_reached(request.size(), latest_size)
}

// What's true of a plan, whichever tiles count as held.
pub spec fn Plan.answers(self, request: Request, height: Int) -> Bool {
  opaque

  1 <= height <= 62
    and requests.is_proof_for(@proof, request, height)
    and (every part in parts_of(@proof) { @listing().has_copy(part.tile, part.end()) })
    and (every one in @listing().copies() {
      any part in parts_of(@proof) { part.tile == one.tile }
    })
    and (every one in @fetch { one.tile.has_width(one.width, request.size(), height) })
    and @listing().has_no_tile_twice()
    and @lists_tiles_in_order()
}

// README.md offers this to users, who can't ask a request for its size.
pub spec fn Plan.downloads_are_served(
  self,
  request: Request,
  latest_size: Int?,
  height: Int,
) -> Bool {
  downloads.are_served(@listing(), request.size(), latest_size, height)
}

// A verified copy comes first, then an unverified one, and a tile is fetched if neither is enough.
pub spec fn Plan.uses_best_copies<E>(self, held: fn(Tile) -> Held fails E) -> Bool {
  (every one in @verified {
    held(one.tile) returns answer and one.width == answer.verified
  })
    and (every one in @unverified {
      held(one.tile) returns answer
        and one.width == answer.unverified
        and @needs_more(one.tile, answer.verified)
    })
    and every one in @fetch {
      held(one.tile) returns answer and @needs_more(one.tile, answer.widest())
    }
}

pub spec fn Plan.listing(self) -> Listing {
  Listing { fetch: @fetch, verified: @verified, unverified: @unverified, filled: @filled }
}

pub spec fn Plan.needs_more(self, tile: Tile, width: Int) -> Bool {
  any part in parts_of(@proof) { part.tile == tile and part.end() > width }
}

// Each list has its tiles in the order in which the proof first needs them.
pub spec fn Plan.lists_tiles_in_order(self) -> Bool {
  tiles.is_in_order_of_need(tiles_of(@fetch), parts_of(@proof))
    and tiles.is_in_order_of_need(tiles_of(@verified), parts_of(@proof))
    and tiles.is_in_order_of_need(tiles_of(@unverified), parts_of(@proof))
}

pub spec fn tiles_of(copies: [TileCopy]) -> [Tile] { copies.map(one => one.tile) }
