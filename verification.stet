// Works out which tiles and checks a client needs to verify some tiles against a tree head.

part verification_rules, proofs/verification

import ./copies { Listing, TileCopy }
import ./downloads { checked_latest_size, filled_tiles, has_reached, width_to_download }
import ./errors { PlanError }
import ./lookup { Counted, Held, has_possible_answer, has_possible_answers, look_up }
import ./proofs/root_cover
import ./requests { ProofHash }
import ./tiles { Height, Location, Tile, is_height }
import ./tree { Count, Span }

pub type Check =
  // This hash, which is put together as a proof's is, has to equal the head's root.
  | root(hash: ProofHash)
  // The root of all the tile's hashes has to equal the hash at this position in its parent.
  | parent(tile: Tile, parent: Tile, position: Count)

// Each tile that's needed is in just one of the lists. A verified one has the width that the lookup
// gave. The others have their widths at the head's size, and are verified once every check passes.
// A copy of one of those that's narrower than it's listed counts as a failed check, and a wider one
// has to be cut to its listed width before the checks.
pub data Verification {
  checks: List<Check> = [],
  fetch: List<TileCopy> = [],
  verified: List<TileCopy> = [],
  unverified: List<TileCopy> = [],
  // The partial tiles in fetch that the log has filled, at full width.
  filled: List<TileCopy> = [],
}

// Returns the width at which to ask the log for one of the tiles in fetch. The checks only cover
// its listed width, so before making them, reject a narrower download and cut a wider one down.
pub fn Verification.download_width(self, one: TileCopy) -> Count {
  claim result == @listing().download_width(one)

  width_to_download(one, @filled)
}

// How many of a tile's hashes are needed so far, and what the lookup said about it.
type Need { width: Count, held: Held }

type Needs = Map<Tile, Need>

fn Need.calls_for_check(self) -> Bool { @width > @held.verified }

pub fn make_verification<E>(
  height: Int,
  size: Int,
  wanted: [Tile],
  held: readonly fn(Tile) -> Held fails E,
  latest_size: Int?,
) -> Verification fails PlanError | E {
  claim if succeeds { result.is_right(height, size, wanted, latest_size) }
  claim if succeeds { result.checks_only_what_it_must(wanted, size, height, held) }
  claim if succeeds { result.uses_best_copies(held, :with_cache) }
  claim if succeeds {
    has_possible_answers(result.listing(), held, :with_cache, height)
  }

  claim if must_verify(height, size, wanted, held, :with_cache, latest_size) { succeeds }

  tile_height = Height.of(height) else fail PlanError.bad_height(height)
  head_size = checked_head_size(size, wanted, tile_height)
  latest = checked_latest_size(size, latest_size)

  var needs = needs_of_wanted(wanted, head_size, tile_height, held)
  spec before_root = needs
  var root: ProofHash? = none
  if calls_for_root_check(needs, head_size, tile_height) {
    root = add_root_check(edit needs, wanted, head_size, tile_height, held)
  }

  var plan = list_needs(needs, root, head_size, tile_height)
  plan.filled = filled_tiles(plan.fetch, latest, tile_height)

  // This keeps the promise `answers`.
  proof answers_hold(plan, needs, root, wanted, head_size, tile_height)

  // This keeps `checks_only_what_it_must`, since each need has the lookup's answer.
  proof checks_are_needed(plan, before_root, needs, root, wanted, head_size, tile_height)

  // This keeps `are_right` and `are_served`, of the downloads.
  proof downloads.downloads_hold(plan.listing(), size, latest_size, tile_height)
  plan
}

// Refuses a negative size, and then the first wanted tile that a tree of that size doesn't have.
fn checked_head_size(size: Int, wanted: [Tile], height: Height) -> Count fails PlanError {
  if size < 0 { fail :negative_size(size) }
  if wanted.first_where(tile => tile.width_at(size, height) == 0) is some(missing) {
    fail :no_such_tile(missing, size)
  }

  size
}

// Each wanted tile is needed whole.
fn needs_of_wanted<E>(
  wanted: [Tile],
  size: Count,
  height: Height,
  held: readonly fn(Tile) -> Held fails E,
) -> Needs fails PlanError | E {
  proved require every tile in wanted { tile.has_hashes(1, size, height) }
  claim if succeeds { are_needs_for(result, wanted, [], size, height) }

  // These only cover a lookup that computes its answer.
  claim if succeeds { has_answers(result, height, held) }
  claim if has_answers_for_tree(held, :with_cache, size, height) { succeeds }

  var needs = Needs()
  for at, tile in wanted {
    invariant is_complete(needs, size, height)
    invariant every i in 0..at { has_need(needs, wanted[i], wanted[i].width_at(size, height)) }
    invariant has_reasons(needs, wanted, [], size, height)

    add_need(edit needs, tile, tile.width_at(size, height), size, height, held)
  }

  needs
}

// A partial tile has no hash in the tile above, so only the head's root can vouch for it.
fn calls_for_root_check(needs: Needs, size: Count, height: Height) -> Bool {
  needs.any((tile, need) => need.calls_for_check() and not tile.is_full(size, height))
}

// Adds the needs of the root check, and returns the root. Its parts take up every partial tile, and
// nothing else. The wanted tiles are only here for the claims.
fn add_root_check<E>(
  edit needs: Needs,
  wanted: [Tile],
  size: Count,
  height: Height,
  held: readonly fn(Tile) -> Held fails E,
) -> ProofHash fails PlanError | E {
  proved require size > 0, are_needs_for(needs, wanted, [], size, height)
  claim if succeeds { result.is_root(size, height) and has_grown(old needs, needs) }
  claim if succeeds { are_needs_for(needs, wanted, result.parts, size, height) }

  // These only cover a lookup that computes its answer.
  claim if succeeds and has_answers(old needs, height, held) { has_answers(needs, height, held) }
  claim if has_answers_for_tree(held, :with_cache, size, height) { succeeds }

  root = requests.locate_hash(Span { start: 0, end: size }, height)
  prove every part in root.parts { part.tile.has_hashes(part.end(), size, height) }

  for at, part in root.parts {
    // The root's parts only add to the needs, and each brings those that it leads to.
    invariant is_complete(needs, size, height) and has_grown(old needs, needs)
    invariant every i in 0..at { has_need(needs, root.parts[i].tile, root.parts[i].end()) }

    // From here on, the root check is a reason to need a tile too.
    invariant has_reasons(needs, wanted, root.parts, size, height)

    spec before = needs
    add_need(edit needs, part.tile, part.position + part.count, size, height, held)
    proof keeps_reasons(before, needs, wanted, root.parts, at, size, height)
  }

  root
}

// Adds a need for a tile's first hashes. If that leaves a full tile to be checked, a hash of its
// parent is needed too, and so on up the tree.
fn add_need<E>(
  edit needs: Needs,
  first_tile: Tile,
  first_width: Count,
  size: Count,
  height: Height,
  held: readonly fn(Tile) -> Held fails E,
) fails PlanError | E {
  spec starts_well =
    is_complete(old needs, size, height) and first_tile.has_hashes(first_width, size, height)

  claim if succeeds and starts_well {
    is_complete(needs, size, height)
      and has_need(needs, first_tile, first_width)
      and has_grown(old needs, needs)
      and grew_only_for(first_tile, first_width, old needs, needs, size, height)
  }

  // These only cover a lookup that computes its answer.
  claim if succeeds and has_answers(old needs, height, held) { has_answers(needs, height, held) }
  claim if starts_well and has_answers_for_tree(held, :with_cache, size, height) { succeeds }

  var tile = first_tile, width = first_width
  loop {
    invariant if has_answers(old needs, height, held) { has_answers(needs, height, held) }
    invariant if starts_well {
      is_complete_but_for(tile, width, needs, size, height)
        and has_grown(old needs, needs)
        and grew_only_for(first_tile, first_width, old needs, needs, size, height)
    }

    invariant (tile == first_tile and width == first_width)
      or (has_need(needs, first_tile, first_width)
        and is_for_child(needs, tile, width, size, height))
    decreases 62 - tile.level

    before = needs.get(tile) else Need { width: 0, held: look_up(tile, height, held) }
    after = Need { width: max(before.width, width), held: before.held }
    is_new_check = after.calls_for_check() and not before.calls_for_check()
    needs[tile] = after
    if not (is_new_check and tile.is_full(size, height)) { return }

    (parent, position) = tile.place_in_parent(height)
    proof tiles.parent_is_above(tile, parent, position, size, height)
    tile = parent
    width = position + 1
  }
}

// Goes from the top of the tree down, so that a tile is checked before any is compared with it.
fn list_needs(needs: Needs, root: ProofHash?, size: Count, height: Height) -> Verification {
  claim result.follows(needs, root, size, height)
  claim result.is_in_order() and result.listing().has_no_tile_twice()

  var plan = Verification {}
  if root is some(hash) { plan.checks.push(:root(hash)) }

  var entries = needs.entry_list()
  entries.sort_by(entry => (-entry.key.level, entry.key.index))

  for at, entry in entries {
    // The plan has nothing but needs, and has each of those so far.
    invariant plan.comes_from(needs, root, size, height)
    invariant every i in 0..at { plan.meets(entries[i].key, entries[i].value, size, height) }
    invariant plan.is_in_order() and plan.listing().has_no_tile_twice()
    invariant every j in at..entries.size { plan.ends_before(entries[j].key) }

    tile = entry.key
    need = entry.value
    prove plan.listing().times_listed(tile) == 0
    if not need.calls_for_check() {
      plan.verified.push(TileCopy { tile, width: need.held.verified })
      continue
    }

    // The head can't vouch for a wider copy's other hashes, so they aren't listed.
    whole = TileCopy { tile, width: tile.width_at(size, height) }
    if need.held.unverified >= whole.width {
      plan.unverified.push(whole)
    } else {
      plan.fetch.push(whole)
    }

    if tile.is_full(size, height) {
      (parent, position) = tile.place_in_parent(height)
      plan.checks.push(:parent(tile, parent, position))
    }
  }

  plan
}
