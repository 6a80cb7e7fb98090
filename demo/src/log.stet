// A log in memory, which stands in for a server, and the hashing of RFC 6962.

import sha256 { sha256 }
import logs/tile_planner { Tile, TileCopy }

pub const tile_height = 8
pub const tile_width = 1 << tile_height

pub type Hash = [u8; 32]

pub fn leaf_hash(entry: Int) -> Hash { sha256(concat([[0], "entry {entry}"])) }

pub fn node_hash(left: Hash, right: Hash) -> Hash { sha256(concat([[1], left, right])) }

// Returns the root of the tree over these hashes.
pub fn root_of(hashes: [Hash]) -> Hash {
  require not hashes.is_empty()
  claim terminates
  decreases hashes.size

  if hashes.size == 1 { return hashes[0] }
  half = 1 << ((hashes.size - 1).bit_width() - 1)
  node_hash(root_of(hashes[..half]), root_of(hashes[half..]))
}

// A real client takes these from a tree head whose signature it has checked.
pub data Head { size: Int, root: Hash }

pub type Server {
  pub readonly head: Head,
  leaves: List<Hash>,
  wrong_replies: Map<Tile, List<Hash>> = Map(),
}

pub data NotFound { wanted: TileCopy }

pub fn Server.new(size: Int) -> Server {
  leaves = List.filled_by(size, leaf_hash)
  Server { head: Head { size, root: root_of(leaves) }, leaves }
}

pub fn Server.grow_to(edit self, size: Int) {
  for entry in @leaves.size..size { @leaves.push(leaf_hash(entry)) }
  @head = Head { size: @leaves.size, root: root_of(@leaves) }
}

// Fails for a width that the tile hasn't reached, and for a partial copy of a full tile, since the
// log deletes those.
pub fn Server.fetch(self, wanted: TileCopy) -> List<Hash> {
  entries_per_hash = tile_width.pow(wanted.tile.level)
  width_now = min(@leaves.size / entries_per_hash - wanted.tile.index * tile_width, tile_width)
  is_deleted = width_now == tile_width and wanted.width < tile_width
  if wanted.width > width_now or is_deleted { fail NotFound { wanted } }
  if @wrong_replies.get(wanted.tile) is some(hashes) { return hashes }

  List.filled_by(wanted.width, position => {
    start = (wanted.tile.index * tile_width + position) * entries_per_hash
    root_of(@leaves[start..start + entries_per_hash])
  })
}

// From now on the server's tiles have another hash for this entry, but its head stays the same.
pub fn Server.tamper_with(edit self, entry: Int) { @leaves[entry] = sha256("forged") }

// From now on the server sends these hashes for the tile, whichever width it's asked for.
pub fn Server.send_instead(edit self, tile: Tile, take hashes: List<Hash>) {
  @wrong_replies[tile] = hashes
}
