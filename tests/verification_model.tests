// Compares both calls that verify tiles with a slow model, which applies the rules until nothing
// changes, and shares no code with the planner.

import sim
import tile_planner {
  Count, Height, Held, PlanError, Tile, TileCopy, Verification, plan_verification,
}
import ./helpers { ChangingDisk, Disk, Unreadable, either_verification }

// Returns how many hashes each level of tiles has, from the leaves up.
fn level_sizes(height: Int, size: Int) -> List<Int> {
  var sizes = List<Int>(), hashes = size
  while hashes > 0 {
    sizes.push(hashes)
    hashes /= 1 << height
  }

  sizes
}

fn width_of(tile: Tile, height: Int, size: Int) -> Int {
  min(level_sizes(height, size)[tile.level] - tile.index * (1 << height), 1 << height)
}

// From the highest level down.
fn partial_tiles(height: Int, size: Int) -> List<Tile> {
  var partial = List<Tile>()
  for level, hashes in reverse level_sizes(height, size) {
    if hashes % (1 << height) > 0 { partial.push(Tile { level, index: hashes / (1 << height) }) }
  }

  partial
}

fn above(tile: Tile, height: Int) -> Tile {
  Tile { level: tile.level + 1, index: tile.index / (1 << height) }
}

fn needed_widths(height: Int, size: Int, wanted: [Tile], held: fn(Tile) -> Held) -> Map<Tile, Int> {
  var needs = Map.of(wanted, tile => (tile, width_of(tile, height, size)))
  loop {
    var more = copy needs
    for tile, needed in needs {
      if held(tile).verified >= needed { continue }
      if width_of(tile, height, size) == 1 << height {
        parent = above(tile, height)
        more[parent] = max(more.get(parent) else 0, tile.index % (1 << height) + 1)
      } else {
        for other in partial_tiles(height, size) { more[other] = width_of(other, height, size) }
      }
    }

    if more == needs { return needs }
    needs = more
  }
}

// A plan, with each of the root's parts as just its tile, position and count.
data Outline {
  root_parts: List<(Tile, Int, Int)> = [],
  parent_checks: List<(Tile, Tile, Int)> = [],
  fetch: List<TileCopy> = [],
  verified: List<TileCopy> = [],
  unverified: List<TileCopy> = [],
  download_widths: List<Int> = [],
}

fn outline(found: Verification) -> Outline {
  var seen = Outline { fetch: found.fetch, verified: found.verified, unverified: found.unverified }
  seen.download_widths = found.fetch.map(one => found.download_width(one))
  for at, check in found.checks {
    match check {
      :root(hash) => {
        expect at == 0 and not hash.parts.is_empty()
        seen.root_parts = hash.parts.map(part => (part.tile, part.position, part.count))
      }
      :parent(tile, parent, position) => seen.parent_checks.push((tile, parent, position))
    }
  }

  seen
}

// Each partial tile is cut into runs by the binary digits of its width.
fn root_parts(height: Int, size: Int) -> List<(Tile, Int, Int)> {
  var parts = List<(Tile, Int, Int)>()
  for tile in partial_tiles(height, size) {
    width = width_of(tile, height, size)
    var position = 0
    for bit in reverse 0..height {
      if position + (1 << bit) > width { continue }
      parts.push((tile, position, 1 << bit))
      position += 1 << bit
    }
  }

  parts
}

fn model(
  height: Int,
  size: Int,
  wanted: [Tile],
  uses_cache: Bool,
  held: fn(Tile) -> Held,
  latest_size: Int? = none,
) -> Outline {
  needs = needed_widths(height, size, wanted, held)
  var expected = Outline {}
  for level in reverse 0..63 {
    for index in needs.keys().filter(tile => tile.level == level).map(tile => tile.index).sorted() {
      tile = Tile { level, index }
      width = width_of(tile, height, size)
      if held(tile).verified >= needs[tile] {
        expected.verified.push(TileCopy { tile, width: held(tile).verified })
        continue
      }

      if uses_cache and held(tile).unverified >= width {
        expected.unverified.push(TileCopy { tile, width })
      } else {
        expected.fetch.push(TileCopy { tile, width })
        is_filled = latest_size is some(latest) and width_of(tile, height, latest) == 1 << height
        expected.download_widths.push(if is_filled { 1 << height } else { width })
      }

      if width == 1 << height {
        expected.parent_checks.push((tile, above(tile, height), index % (1 << height)))
      } else {
        expected.root_parts = root_parts(height, size)
      }
    }
  }

  expected
}

// Draws some of a tree's tiles, most of them near an end of a level, so that they share parents.
fn draw_tiles(height: Int, size: Int) -> List<Tile> {
  sizes = level_sizes(height, size)
  List.filled_by(1 + Sim.below(6), _ => {
    level = sim.one_of([0, Sim.below(sizes.size)])
    last = (sizes[level] - 1) / (1 << height)
    near = min(Sim.below(6), last)
    Tile { level, index: sim.one_of([near, last - near, Sim.below(last + 1)]) }
  })
}

// Returns possible widths to draw from. Most are none, or within one of the tile's own.
fn likely_widths(tile: Tile, height: Int, size: Int) -> List<Count> {
  whole = width_of(tile, height, size)
  var widths = List<Count>()
  for small in 0..7 {
    for width in [0, 0, small, whole - 1, whole, whole + 1] { widths.push(min(width, 1 << height)) }
  }

  widths
}

// Draws a latest size, which is often just enough to fill a partial tile, or one short of that.
fn draw_latest_size(height: Int, size: Int) -> Int {
  tile = sim.one_of(partial_tiles(height, size))
  filled_at = (i128(tile.index) + 1) << ((tile.level + 1) * height)
  if filled_at > Int.max_value() { return Int.max_value() }
  sim.one_of([size, Int(filled_at) - 1, Int(filled_at), size + Sim.below(Int(filled_at) - size)])
}

with Disk = ChangingDisk {}

fn compare_with_model(height: Int, size: Int) {
  uses_cache = each(false, true)
  wanted = draw_tiles(height, size)
  latest: Int? = if each(false, true) { draw_latest_size(height, size) } else { none }
  found = either_verification(
    height,
    size,
    wanted,
    tile => Disk.widths(tile, likely_widths(tile, height, size)),
    latest,
    uses_cache,
  )
  answers =
    Map.of(Disk.widths.calls, one => (one.args.tile, one.result else panic("there was no answer")))
  expect outline(found) == model(height, size, wanted, uses_cache, tile => answers[tile], latest)

  // The lookup was asked once about each needed tile, and about no other.
  expect Disk.widths.calls.size == needed_widths(height, size, wanted, tile => answers[tile]).size

  // The order and repeats of the wanted tiles make no difference.
  reordered = wanted.reversed() + wanted
  expect either_verification(height, size, reordered, tile => answers[tile], latest, uses_cache)
    == found

  // The latest size changes nothing but the widths to download.
  expect either_verification(height, size, wanted, tile => answers[tile], none, uses_cache)
    == Verification { ..found, filled: [] }
}

type Entries = Int where it >= 1

test "a plan follows the rules in a tree of any size" (height: Height, size: Entries) {
  compare_with_model(height, size)
}

type LowHeight = Int where 1 <= it <= 3
type FewEntries = Int where 1 <= it <= 600

test "a plan follows the rules in a small tree of many levels" (
  height: LowHeight,
  size: FewEntries,
) {
  compare_with_model(height, size)
}

test "a plan follows the rules for every store of a tiny tree" {
  // At height 1, a tree of 7 entries has these tiles. The last of each level is partial.
  all = [(0, 0), (0, 1), (0, 2), (0, 3), (1, 0), (1, 1), (2, 0)].map(((level, index)) => Tile {
    level,
    index,
  })

  wanted = [all[each(0..7)], all[each(0, 2, 3)]]
  for store in 0..Int(3).pow(7) {
    // The store's digits in base 3 are the tiles' verified widths.
    var held = Map<Tile, Held>()
    for at, tile in all { held[tile] = Held { verified: store / Int(3).pow(at) % 3 } }
    expect outline(plan_verification(1, 7, wanted, tile => held[tile]))
      == model(1, 7, wanted, false, tile => held[tile])
  }
}

test "whichever tile of a plan to verify goes wrong, the caller is told which and why" (
  height: Height,
  size: Entries,
  too_wide: Count,
) {
  wanted = draw_tiles(height, size)
  bad = sim.one_of(needed_widths(height, size, wanted, _ => Held {}).keys())

  if each(false, true) {
    expect either_verification(height, size, wanted, tile => {
      if tile == bad { fail Unreadable { tile } }
      Held {}
    }) fails Unreadable(failure) and failure.tile == bad
  } else {
    width = max(too_wide, (1 << height) + 1)
    expect either_verification(height, size, wanted, tile => Held {
      verified: if tile == bad { width } else { 0 },
    }) fails PlanError(error) and error == :bad_held_width(bad, width)
  }
}
