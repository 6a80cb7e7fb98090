// Shows that the parts of a tree's root take in every hash of every partial tile, so that one check
// of the root verifies them all. Only proofs use this.

import ../requests { ProofHash }
import ../tiles { Height, Location, Tile }
import ../tree { Count, Node }

pub proof fn root_covers(root: ProofHash, tile: Tile, width: Int, size: Count, height: Height) {
  require root.is_root(size, height), tile.has_width(width, size, height), width < 1 << height
  claim every position in 0..width { root.takes_in(tile, position) } by {
    root_covers_hash(root, tile, width, position, size, height)
  }
}

proof fn root_covers_hash(
  root: ProofHash,
  tile: Tile,
  width: Int,
  position: Int,
  size: Count,
  height: Height,
) {
  require root.is_root(size, height), tile.has_width(width, size, height)
  require 0 <= position < width < 1 << height
  claim root.takes_in(tile, position)

  entry = tile.entry_at(position, height)
  at = part_over(root, entry, 0, height)
  little_is_left(root, at, height)
  part_has_hash(root.parts[at], tile, width, position, size, height)
}

// Returns the index of the part that's over an entry.
spec fn part_over(hash: ProofHash, entry: Int, from: Int, height: Height) -> Int {
  require hash.is_right(height), 0 <= from < hash.parts.size
  require hash.parts[from].node.start() <= entry < hash.entries.end
  claim 0 <= result < hash.parts.size
  claim hash.parts[result].node.start() <= entry < hash.parts[result].node.end()
  decreases hash.parts.size - from

  if entry < hash.parts[from].node.end() { from } else { part_over(hash, entry, from + 1, height) }
}

// The parts after one have fewer entries than it does.
proof fn little_is_left(hash: ProofHash, at: Int, height: Height) {
  require hash.is_right(height), 0 <= at < hash.parts.size
  claim 0 <= hash.entries.end - hash.parts[at].node.end() < 1 << hash.parts[at].node.level
  decreases hash.parts.size - at

  if at + 1 < hash.parts.size { little_is_left(hash, at + 1, height) }
}

// The part that's over a partial tile's hash is read from that tile, since it can be neither lower
// than the tile nor higher.
proof fn part_has_hash(
  part: Location,
  tile: Tile,
  width: Int,
  position: Int,
  size: Count,
  height: Height,
) {
  require part.is_right(height), 0 <= size - part.node.end() < 1 << part.node.level
  require tile.has_width(width, size, height), 0 <= position < width < 1 << height
  require part.node.start() <= tile.entry_at(position, height) < part.node.end()
  claim part.tile == tile and part.position <= position < part.end()

  row = tile.level * height
  column = (tile.index << height) + position
  shift_twice(tile.index + 1, height, row)
  if part.node.level >= row + height { spans_block(part.node, tile.index, row + height) }
  prove part.tile.level == tile.level

  first = part.tile.index << height
  prove (first + part.position) << row <= column << row < (first + part.end()) << row
  unshift(column, first + part.position, row)
  unshift(column, first + part.end(), row)
}

// A node that reaches into a block of its own size or smaller reaches to that block's end.
proof fn spans_block(node: Node, index: Int, level: Int) {
  require 0 <= level <= node.level, index << level < node.end()
  claim (index + 1) << level <= node.end()

  shift_twice(node.index + 1, node.level - level, level)
}

proof fn shift_twice(n: Int, first: Int, second: Int) {
  require first >= 0, second >= 0
  claim (n << first) << second == n << (first + second)
}

proof fn unshift(a: Int, b: Int, count: Int) {
  require count >= 0
  claim (a << count < b << count) == (a < b)
}
