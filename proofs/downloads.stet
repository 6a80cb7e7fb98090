// Why the widths that downloads.stet gives keep their promises.

part of downloads

// This keeps the tiles' arithmetic out of the long proofs that use it, which are unsteady
// otherwise.
pub proof fn downloads_hold(listing: Listing, size: Int, latest_size: Int?, height: Height) {
  require has_reached(size, latest_size)
  require are_filled_tiles(listing.filled, listing.fetch, latest_size else size, height)
  require every one in listing.fetch { one.tile.has_width(one.width, size, height) }
  claim are_right(listing, size, latest_size, height)
  claim are_served(listing, size, latest_size, height)
}
