// The copies of tiles that both kinds of plan list.

import ./tiles { Tile }
import ./tree { Count }

// A tile with its first width hashes. The last tile of a level gets wider as the log grows.
pub data TileCopy { tile: Tile, width: Count }
