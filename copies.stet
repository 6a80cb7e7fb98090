// The copies of tiles that both kinds of plan list.

import ./tiles { Tile }
import ./tree { Count }

// A tile with its first width hashes. The last tile of a level gets wider as the log grows.
pub data TileCopy { tile: Tile, width: Count }

// The lists that a Plan and a Verification both have, so that a rule about them is written once.
// Only claims use this.
internal spec data Listing {
  fetch: [TileCopy],
  verified: [TileCopy],
  unverified: [TileCopy],
  filled: [TileCopy],
}

pub spec fn Listing.copies(self) -> [TileCopy] { @fetch + @verified + @unverified }

// Each kind of plan claims that its own download_width gives this, so rules about it cover both.
pub spec fn Listing.download_width(self, one: TileCopy) -> Int {
  @filled.first_where(full => full.tile == one.tile)?.width else one.width
}

pub spec fn Listing.has_copy(self, tile: Tile, width: Int) -> Bool {
  any one in @copies() { one.tile == tile and one.width >= width }
}

pub spec fn Listing.has_no_tile_twice(self) -> Bool {
  every tile: Tile { @times_listed(tile) <= 1 }
}

pub spec fn Listing.times_listed(self, tile: Tile) -> Int {
  @fetch.count(one => one.tile == tile)
    + @verified.count(one => one.tile == tile)
    + @unverified.count(one => one.tile == tile)
}
