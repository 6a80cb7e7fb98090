// What the tests in this folder share. They write a copy of a tile as "1/0:256", which is the tile
// of level 1 and index 0, with a width of 256.

import sim
import tile_planner {
  Count, Held, Level, Plan, Request, Tile, TileCopy, Verification, nothing_held, plan,
  plan_trusting_cache, plan_verification, plan_verification_with_cache,
}

pub fn tile(level: Level, index: Count) -> Tile { Tile { level, index } }

pub fn name(of: Tile) -> Text { "{of.level}/{of.index}" }

pub fn list_text(copies: [TileCopy]) -> Text {
  copies.map(one => "{name(one.tile)}:{one.width}").join(" ")
}

// Lists a plan's tiles to fetch at the widths to download.
pub fn downloads(fetch: [TileCopy], download_width: fn(TileCopy) -> Count) -> Text {
  list_text(fetch.map(one => TileCopy { ..one, width: download_width(one) }))
}

// Answers for a client whose copies are listed as in "1/0:4 2/0:1".
pub fn holding(of: Tile, verified: Str, unverified: Str = "") -> Held {
  Held { verified: listed_width(verified, of), unverified: listed_width(unverified, of) }
}

fn listed_width(copies: Str, of: Tile) -> Count {
  for word in copies.words() {
    if word.strip_prefix("{name(of)}:") is some(width) {
      return width.to_int() else panic("a width has to be a number")
    }
  }

  0
}

pub fn never_asked(_tile: Tile) -> Held { panic("the lookup was asked") }

// What a lookup fails with.
pub data Unreadable { tile: Tile }

// The claims about a lookup only cover one that computes its answer. A lookup that calls this uses
// a port, as one that reads files does, and may give another answer each time that it's asked.
pub port Disk {
  widths(tile: Tile, choices: List<Count>) readonly -> Held
}

pub data ChangingDisk {}

pub ChangingDisk is Disk {
  fn widths(self, _tile: Tile, choices: List<Count>) -> Held {
    Held { verified: sim.one_of(choices), unverified: sim.one_of(choices) }
  }
}

// Makes either of the two calls that plan a proof. A test that doesn't choose runs once for each.
pub fn either_plan<E>(
  height: Int,
  request: Request,
  held: readonly fn(Tile) -> Held fails E = nothing_held,
  latest_size: Int? = none,
  uses_cache: Bool? = none,
) -> Plan {
  if uses_cache else each(false, true) {
    plan_trusting_cache(height, request, held, latest_size)
  } else {
    plan(height, request, held, latest_size)
  }
}

// Does the same for the two calls that plan to verify tiles.
pub fn either_verification<E>(
  height: Int,
  size: Int,
  wanted: [Tile],
  held: readonly fn(Tile) -> Held fails E = nothing_held,
  latest_size: Int? = none,
  uses_cache: Bool? = none,
) -> Verification {
  if uses_cache else each(false, true) {
    plan_verification_with_cache(height, size, wanted, held, latest_size)
  } else {
    plan_verification(height, size, wanted, held, latest_size)
  }
}
