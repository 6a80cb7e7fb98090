// The reasons that there may be no plan.

import ./tiles { Tile }

pub type PlanError =
  | bad_height(height: Int)
  | no_such_entry(entry: Int, size: Int)
  | bad_sizes(old_size: Int, new_size: Int)
  | bad_held_width(tile: Tile, width: Int)
  | negative_size(size: Int)
  | no_such_tile(tile: Tile, size: Int)
  | latest_size_too_small(size: Int, latest_size: Int)

PlanError is Shown {
  fn text(self) -> Text {
    match self {
      :bad_height(height) => "a tile's height has to be from 1 to 62, and not {height}"
      :no_such_entry(entry, size) => "a tree of size {size} has no entry {entry}"
      :bad_sizes(old_size, new_size) => "a tree can't grow from size {old_size} to {new_size}"
      :bad_held_width(tile, width) =>
        "tile {tile.index} of level {tile.level} can't hold {width} hashes"
      :negative_size(size) => "a tree can't have size {size}"
      :no_such_tile(tile, size) =>
        "a tree of size {size} has no tile {tile.index} of level {tile.level}"
      :latest_size_too_small(size, latest_size) =>
        "the latest size has to be at least {size}, and not {latest_size}"
    }
  }
}
