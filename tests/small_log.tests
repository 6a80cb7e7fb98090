// A small log for the test clients to download from. It shares no code with the planner.
//
// A hash here is the text of its subtree, as in "((0 1) 2)", so that two can't collide.

import tile_planner { Tile, TileCopy }

// Each tile's hashes.
pub type Tiles = Map<Tile, List<Text>>

pub type SmallHeight = Int where 1 <= it <= 5
pub type SmallSize = Int where 0 <= it <= 100

pub fn join(left: Str, right: Str) -> Text { "({left} {right})" }

pub fn root_of(hashes: [Text]) -> Text {
  if hashes.size == 1 { return hashes[0] }
  var half = 1
  while half * 2 < hashes.size { half *= 2 }
  join(root_of(hashes[..half]), root_of(hashes[half..]))
}

pub fn leaves(size: Int) -> List<Text> { List.filled_by(size, entry => "{entry}") }

// Returns the tiles that a log of this size serves.
pub fn publish(size: Int, height: Int) -> Tiles {
  var tiles = Tiles(), row = leaves(size), level = 0
  while not row.is_empty() {
    var above = List<Text>(), index = 0
    for hashes in row.chunks(1 << height) {
      tiles[Tile { level, index }] = copy hashes
      if hashes.size == 1 << height { above.push(root_of(hashes)) }
      index += 1
    }

    row = above
    level += 1
  }

  tiles
}

// Downloads a tile from a log that has signed heads at two sizes, and deletes a tile's partial
// copies once it's full. Keeps only the listed width.
pub fn download(one: TileCopy, width: Int, height: Int, size: Int, latest_size: Int) -> List<Text> {
  latest = publish(latest_size, height)[one.tile]
  is_deleted = width < latest.size and latest.size == 1 << height
  is_published = width == latest.size or width == publish(size, height)[one.tile].size
  expect is_published and not is_deleted
  copy latest[..width][..one.width]
}
