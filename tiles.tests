// Returns the tile's level and index, the position and the count.
fn place(level: Level, index: Count, height: Height) -> (Int, Int, Int, Int) {
  found = locate(Node { level, index }, height)
  (found.tile.level, found.tile.index, found.position, found.count)
}

test "a node in a tile's stored row is one hash" {
  expect place(level: 0, index: 255, height: 8) == (0, 0, 255, 1)
  expect place(level: 0, index: 256, height: 8) == (0, 1, 0, 1)
  expect place(level: 8, index: 700, height: 8) == (1, 2, 188, 1)
}

test "a node above the stored row is a run of hashes" {
  expect place(level: 3, index: 33, height: 8) == (0, 1, 8, 8)
  expect place(level: 15, index: 5, height: 8) == (1, 2, 128, 128)
}

test "a tile of height 1 stores two siblings" {
  expect place(level: 5, index: 7, height: 1) == (5, 3, 1, 1)
}

test "the tallest tiles reach the ends of the largest tree" {
  expect place(level: 62, index: 0, height: 62) == (1, 0, 0, 1)
  expect place(level: 61, index: 2, height: 62) == (0, 1, 0, 1 << 61)
  expect place(level: 0, index: Int.max_value() - 1, height: 62) == (0, 1, (1 << 62) - 2, 1)
}

// This is the example in C2SP's tlog-tiles.
test "the tiles of a tree of 70,000 entries" {
  expect Tile { level: 0, index: 272 }.width_at(70_000, 8) == 256
  expect Tile { level: 0, index: 273 }.width_at(70_000, 8) == 112
  expect Tile { level: 1, index: 0 }.width_at(70_000, 8) == 256
  expect Tile { level: 1, index: 1 }.width_at(70_000, 8) == 17
  expect Tile { level: 2, index: 0 }.width_at(70_000, 8) == 1
}

test "a tile that the tree doesn't have yet has no hashes" {
  expect Tile { level: 0, index: 274 }.width_at(70_000, 8) == 0
  expect Tile { level: 0, index: 1 }.width_at(256, 8) == 0
  expect Tile { level: 3, index: 0 }.width_at(70_000, 8) == 0
  expect Tile { level: 62, index: Int.max_value() }.width_at(Int.max_value(), 62) == 0
}
