// The width at which to download a tile, given the latest size that the log is known to have
// reached. A log may delete a partial tile once that tile is full.

part download_rules, proofs/downloads

import ./copies { Listing, TileCopy }
import ./errors { PlanError }
import ./tiles { Height, is_height }
import ./tree { Count }

// Returns the latest size that the log is known to have reached, which is the requested size if the
// caller gave no other.
pub fn checked_latest_size(size: Int, latest_size: Int?) -> Int fails PlanError {
  latest = latest_size else size
  if latest < size { fail :latest_size_too_small(size, latest) }
  latest
}

// Returns the full tiles to download in place of partial ones that the log may have deleted.
// There's at most one for each level.
pub fn filled_tiles(fetch: [TileCopy], latest: Int, height: Height) -> List<TileCopy> {
  claim are_filled_tiles(result, fetch, latest, height)

  width = tiles.full_width(height)
  fetch
    .filter(one => one.width < width and one.tile.is_full(latest, height))
    .map(one => TileCopy { tile: one.tile, width })
}

pub fn width_to_download(one: TileCopy, filled: [TileCopy]) -> Count {
  filled.first_where(full => full.tile == one.tile)?.width else one.width
}
