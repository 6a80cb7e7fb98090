// What both kinds of plan promise about their downloads. Only claims use these.

part of downloads

// There's no latest size, or it's at least this one.
pub spec fn has_reached(size: Int, latest_size: Int?) -> Bool { (latest_size else size) >= size }

pub spec fn is_refusal_of_latest_size(error: PlanError, size: Int, latest_size: Int?) -> Bool {
  error is :latest_size_too_small(asked, latest) and asked == size and latest_size == latest
}

// The latest size is a possible one, and a tile is downloaded at full width if it's full by then.
// Otherwise it's downloaded at its listed width.
pub spec fn are_right(listing: Listing, size: Int, latest_size: Int?, height: Int) -> Bool {
  latest = latest_size else size
  is_height(height)
    and latest >= size
    and (latest > size or listing.filled.is_empty())
    and every one in listing.fetch {
      listing.download_width(one)
        == if one.tile.has_hashes(1 << height, latest, height) { 1 << height } else { one.width }
    }
}

// The log still has each download, and none is narrower than its tile is listed.
pub spec fn are_served(listing: Listing, size: Int, latest_size: Int?, height: Int) -> Bool {
  is_height(height) and every one in listing.fetch {
    listing.download_width(one) >= one.width
      and one.tile.is_served(listing.download_width(one), size, latest_size else size, height)
  }
}

// These are the partial tiles in fetch that are full at the latest size, at their full width.
pub spec fn are_filled_tiles(
  filled: [TileCopy],
  fetch: [TileCopy],
  latest: Int,
  height: Height,
) -> Bool {
  opaque

  (every full in filled {
    full.width == 1 << height
      and full.tile.has_hashes(1 << height, latest, height)
      and any one in fetch { one.tile == full.tile and one.width < 1 << height }
  })
    and every one in fetch {
      if one.width < 1 << height and one.tile.has_hashes(1 << height, latest, height) {
        any full in filled { full.tile == one.tile }
      }
    }
}
