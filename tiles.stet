// How a tree is cut into tiles, and where in them each node's hash sits.
//
// A tile of height h covers h levels of the tree, and stores only the lowest of them, as a row of
// up to 2^h hashes. The levels above that row are worked out from it.

import ./tree { Count, Level, Node }

// A taller tile's width wouldn't fit in an Int.
pub type Height = Int where 1 <= it <= 62

// Tiles at level 0 store the leaves' hashes, and each level's tiles are numbered from 0.
pub data Tile { level: Level, index: Count }

// A node's hash is the root of the count hashes that begin at position in the tile. The count is a
// power of two, and if it's 1 then the tile stores the node's hash itself.
pub data Location { node: Node, tile: Tile, position: Count, count: Count }
  where position < 1 << 62 and count <= 1 << 62  // So their sum fits in an Int.

// Returns how many hashes a full tile stores.
pub fn full_width(height: Height) -> Count { 1 << height }

pub fn locate(node: Node, height: Height) -> Location {
  claim result.node == node and result.is_right(height)

  levels_above_row = node.level % height
  nodes_per_tile = 1 << (height - levels_above_row)
  first_in_row = i128(node.index) << levels_above_row
  Location {
    node,
    tile: Tile { level: node.level / height, index: node.index / nodes_per_tile },
    position: Int(first_in_row % full_width(height)),
    count: 1 << levels_above_row,
  }
}

// Returns the tiles that the locations are in, and how many hashes a copy of each has to have.
pub fn needed_widths(locations: [Location]) -> Map<Tile, Int> {
  claim every location in locations {
    result.get(location.tile) is some(width) and location.end() <= width
  }

  claim every tile, width in result {
    any location in locations { location.tile == tile and location.end() == width }
  }

  claim is_in_order_of_need(result.keys(), locations)

  var widths = Map<Tile, Int>()
  for at, location in locations {
    invariant every tile, _ in widths { first_need(tile, locations) < at }
    invariant every i in 0..at { widths.has(locations[i].tile) }
    invariant is_in_order_of_need(widths.keys(), locations)

    edit width = widths.get_or_insert(location.tile, 0)
    width = max(width, location.position + location.count)
  }

  widths
}

// Returns how many hashes a tile has in a tree of this size, or 0 if there's no such tile yet. Only
// the last tile of a level can be partly full, and a log publishes it under that width.
internal fn Tile.width_at(self, size: Int, height: Height) -> Count {
  claim if @has_hashes(1, size, height) { @has_width(result, size, height) }
  claim every n: Int { @has_hashes(n, size, height) == (1 <= n <= result) }

  if @level * height > 62 { return 0 }  // No tree is that tall.
  hashes_in_level = size >> (@level * height)
  full_tiles = hashes_in_level >> height
  if @index < full_tiles { return full_width(height) }
  if @index == full_tiles { hashes_in_level.floor_mod(full_width(height)) } else { 0 }
}

internal fn Tile.is_full(self, size: Int, height: Height) -> Bool {
  claim if result { @level < 62 }
  claim result == @has_hashes(1 << height, size, height)

  @width_at(size, height) == full_width(height)
}

// Returns the tile above a full one, and the position there of the full tile's root.
internal fn Tile.place_in_parent(self, height: Height) -> (Tile, Count) {
  require @level < 62
  claim @hangs_from(result.0, result.1, height)

  (Tile { level: @level + 1, index: @index / full_width(height) }, @index % full_width(height))
}

// The claims have the limits in their own words, so that a slip in Height can't change them too.
pub spec fn is_height(height: Int) -> Bool { 1 <= height <= 62 }

// The index of the first location that's in the tile, or their number if none is.
pub spec fn first_need(tile: Tile, locations: [Location]) -> Int {
  opaque

  locations.find_where(location => location.tile == tile) else locations.size
}

pub spec fn is_in_order_of_need(tiles: [Tile], locations: [Location]) -> Bool {
  opaque

  every j in 0..tiles.size {
    every i in 0..j {
      first_need(tiles[i], locations) < first_need(tiles[j], locations)
    }
  }
}

// In a tree of this size the tile has at least n hashes: it has room for them, and the entries
// below them have all been added.
pub spec fn Tile.has_hashes(self, n: Int, size: Int, height: Height) -> Bool {
  opaque

  1 <= n <= 1 << height and @entry_at(n, height) <= size
}

// In a tree of this size the tile exists, and has exactly this many hashes.
pub spec fn Tile.has_width(self, width: Int, size: Int, height: Height) -> Bool {
  @has_hashes(width, size, height) and not @has_hashes(width + 1, size, height)
}

// A log with heads of these two sizes has published the tile at this width, and can't have deleted
// it yet, since it only deletes the partial copies of a full tile.
pub spec fn Tile.is_served(self, width: Int, size: Int, latest: Int, height: Height) -> Bool {
  opaque

  (@has_width(width, size, height) or @has_width(width, latest, height))
    and not (width < 1 << height and @has_width(1 << height, latest, height))
}

// The first entry below the hash at a position in a tile.
pub spec fn Tile.entry_at(self, position: Int, height: Height) -> Int {
  ((@index << height) + position) << (@level * height)
}

// Dividing the tile's index by the full width gives its parent's index, and the position there.
pub spec fn Tile.hangs_from(self, parent: Tile, position: Int, height: Height) -> Bool {
  parent.level == @level + 1
    and parent.index == @index / (1 << height)
    and position == @index % (1 << height)
}

// The tile, when it's full, is over just the entries that are below one hash of the other.
pub spec fn Tile.has_same_entries(self, other: Tile, position: Int, height: Height) -> Bool {
  opaque

  @entry_at(0, height) == other.entry_at(position, height)
    and @entry_at(1 << height, height) == other.entry_at(position + 1, height)
}

// How many hashes a copy of the tile has to have to include this location.
pub spec fn Location.end(self) -> Int { @position + @count }

// The location is inside the tile that the spec's division gives, and has just the hashes that are
// over its node's entries.
pub spec fn Location.is_right(self, height: Height) -> Bool {
  opaque

  @tile.level == @node.level / height
    and @tile.index == (@node.index << (@node.level % height)) / (1 << height)
    and @count >= 1
    and @end() <= 1 << height
    and @tile.entry_at(@position, height) == @node.start()
    and @tile.entry_at(@end(), height) == @node.end()
}

pub proof fn location_exists(location: Location, size: Int, height: Height) {
  require location.is_right(height), location.node.end() <= size
  claim location.tile.has_hashes(1, size, height)
  claim location.tile.has_hashes(location.end(), size, height)
}

pub proof fn parent_is_above(tile: Tile, parent: Tile, position: Int, size: Int, height: Height) {
  require tile.has_hashes(1 << height, size, height), tile.hangs_from(parent, position, height)
  claim tile.has_same_entries(parent, position, height)
  claim parent.has_hashes(position + 1, size, height)
}
