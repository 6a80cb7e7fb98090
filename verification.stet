// Works out which tiles and checks a client needs to verify some tiles against a tree head.

import ./errors { PlanError }
import ./plans { Held, TileCopy, look_up }
import ./requests { ProofHash }
import ./tiles { Height, Tile }
import ./tree { Count, Span }

pub type Check =
  // This hash, which is put together as a proof's is, has to equal the head's root.
  | root(hash: ProofHash)
  // The root of all the tile's hashes has to equal the hash at this position in its parent.
  | parent(tile: Tile, parent: Tile, position: Count)

// Each tile that's needed is in just one of the lists. A verified one has the width that the lookup
// gave. The others have their widths at the head's size, and are verified once every check passes.
pub data Verification {
  checks: List<Check> = [],
  fetch: List<TileCopy> = [],
  verified: List<TileCopy> = [],
  unverified: List<TileCopy> = [],
}

// How many of a tile's hashes are needed so far, and what the lookup said about it.
type Need { width: Count, held: Held }

type Needs = Map<Tile, Need>

fn Need.calls_for_check(self) -> Bool { @width > @held.verified }

pub fn make_verification<E>(
  height: Int,
  size: Int,
  wanted: [Tile],
  held: readonly fn(Tile) -> Held fails E,
) -> Verification fails PlanError | E {
  tile_height = Height.of(height) else fail PlanError.bad_height(height)
  if size < 0 { fail PlanError.negative_size(size) }
  if wanted.first_where(tile => tile.width_at(size, tile_height) == 0) is some(missing) {
    fail PlanError.no_such_tile(missing, size)
  }

  var needs = Needs()
  for tile in wanted {
    add_need(edit needs, tile, tile.width_at(size, tile_height), size, tile_height, held)
  }

  // The root's parts take up every partial tile, and nothing else.
  var root: ProofHash? = none
  if needs.any((tile, need) => need.calls_for_check() and not tile.is_full(size, tile_height)) {
    hash = requests.locate_hash(Span { start: 0, end: size }, tile_height)
    for part in hash.parts {
      add_need(edit needs, part.tile, part.position + part.count, size, tile_height, held)
    }

    root = hash
  }

  list_needs(needs, root, size, tile_height)
}

// Adds a need for a tile's first hashes. If that leaves a full tile to be checked, a hash of its
// parent is needed too, and so on up the tree.
fn add_need<E>(
  edit needs: Needs,
  first_tile: Tile,
  first_width: Count,
  size: Count,
  height: Height,
  held: readonly fn(Tile) -> Held fails E,
) fails PlanError | E {
  var tile = first_tile, width = first_width
  loop {
    decreases 62 - tile.level

    before = needs.get(tile) else Need { width: 0, held: look_up(tile, height, held) }
    after = Need { width: max(before.width, width), held: before.held }
    is_new_check = after.calls_for_check() and not before.calls_for_check()
    needs[tile] = after
    if not (is_new_check and tile.is_full(size, height)) { return }

    (parent, position) = tile.place_in_parent(height)
    tile = parent
    width = position + 1
  }
}

// Goes from the top of the tree down, so that a tile is checked before any is compared with it.
fn list_needs(needs: Needs, take root: ProofHash?, size: Count, height: Height) -> Verification {
  var plan = Verification {}
  if root is some(hash) { plan.checks.push(:root(hash)) }

  var entries = needs.entry_list()
  entries.sort_by(entry => (-entry.key.level, entry.key.index))
  for entry in entries {
    tile = entry.key
    need = entry.value
    if not need.calls_for_check() {
      plan.verified.push(TileCopy { tile, width: need.held.verified })
      continue
    }

    // The head can't vouch for a wider copy's other hashes, so they aren't listed.
    whole = TileCopy { tile, width: tile.width_at(size, height) }
    if need.held.unverified >= whole.width {
      plan.unverified.push(whole)
    } else {
      plan.fetch.push(whole)
    }

    if tile.is_full(size, height) {
      (parent, position) = tile.place_in_parent(height)
      plan.checks.push(:parent(tile, parent, position))
    }
  }

  plan
}
