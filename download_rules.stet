// What both kinds of plan promise about their downloads. Only claims use these.

part of downloads

// There's no latest size, or it's at least this one.
pub spec fn has_reached(size: Int, latest_size: Int?) -> Bool { (latest_size else size) >= size }

// These are the partial tiles in fetch that are full at the latest size, at their full width.
pub spec fn are_filled_tiles(
  filled: [TileCopy],
  fetch: [TileCopy],
  latest: Int,
  height: Height,
) -> Bool {
  opaque

  (every full in filled {
    full.width == 1 << height
      and full.tile.has_hashes(1 << height, latest, height)
      and any one in fetch { one.tile == full.tile and one.width < 1 << height }
  })
    and every one in fetch {
      if one.width < 1 << height and one.tile.has_hashes(1 << height, latest, height) {
        any full in filled { full.tile == one.tile }
      }
    }
}
