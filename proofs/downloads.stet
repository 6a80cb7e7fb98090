// Why the widths that downloads.stet gives keep their promises.

part of downloads

// This keeps the tiles' arithmetic out of the long proofs that use it, which are unsteady
// otherwise.
pub proof fn downloads_hold(
  fetch: List<TileCopy>,
  filled: List<TileCopy>,
  size: Int,
  latest: Int,
  height: Height,
) {
  require size <= latest, are_filled_tiles(filled, fetch, latest, height)
  require every one in fetch { one.tile.has_width(one.width, size, height) }
  claim latest > size or filled.is_empty()
  claim every one in fetch {
    width_to_download(one, filled)
      == if one.tile.has_hashes(1 << height, latest, height) { 1 << height } else { one.width }
  }

  claim every one in fetch {
    width_to_download(one, filled) >= one.width
      and one.tile.is_served(width_to_download(one, filled), size, latest, height)
  }
}
