// Works out which tiles of an append-only log's hash tree a client has to fetch to build a proof,
// and how to verify tiles against a tree head.

pub module

must be proved
must not panic
must terminate

import ./copies
import ./downloads { has_reached }
import ./errors
import ./lookup
import ./plans { can_plan, make_plan }
import ./requests
import ./tiles
import ./tree
import ./verification { can_verify, make_verification }

pub type Check = verification.Check
pub type Count = tree.Count
pub type Height = tiles.Height
pub type Held = lookup.Held
pub type Level = tree.Level
pub type Location = tiles.Location
pub type Node = tree.Node
pub type Plan = plans.Plan
pub type PlanError = errors.PlanError
pub type ProofHash = requests.ProofHash
pub type Request = requests.Request
pub type Span = tree.Span
pub type Tile = tiles.Tile
pub type TileCopy = copies.TileCopy
pub type Verification = verification.Verification

// Plans a proof, and counts only verified tiles as held. The lookup is called once for each tile
// that the proof needs. The latest size that the log is known to have reached only changes the
// widths to download.
pub fn plan<E>(
  height: Int,
  request: Request,
  held: readonly fn(Tile) -> Held fails E = nothing_held,
  latest_size: Int? = none,
) -> Plan fails PlanError | E {
  claim if succeeds { result.answers(request, height) }
  claim if succeeds {
    downloads.are_right(result.listing(), request.size(), latest_size, height)
  }

  claim if succeeds { result.downloads_are_served(request, latest_size, height) }

  // A tile counts as held only as far as it's verified, and is fetched only if that isn't enough.
  claim if succeeds { result.unverified.is_empty() }
  claim if succeeds {
    every one in result.verified { one.width == held(one.tile).verified }
  }

  claim if succeeds {
    every one in result.fetch { result.needs_more(one.tile, held(one.tile).verified) }
  }

  // There's no plan if the lookup fails for a needed tile, or gives it an impossible verified
  // width.
  claim if succeeds {
    every one in result.listing().copies() {
      held(one.tile) returns answer and answer.verified <= 1 << height
    }
  }

  claim if succeeds and request.has_equal_sizes() { result.listing().copies().is_empty() }
  claim if can_plan(height, request, latest_size) and every tile: Tile {
    if request.needs(tile, height) { held(tile) returns answer and answer.verified <= 1 << height }
  } {
    succeeds
  }

  // A refusal's kind tells a latest size that's too small from a request that's impossible.
  claim if can_plan(height, request, none)
      and latest_size is some(latest)
      and latest < request.size() {
    fails PlanError(:latest_size_too_small(request.size(), latest))
  }

  claim if 1 <= height <= 62 and not request.is_valid() {
    fails PlanError(:no_such_entry(_, _) | :bad_sizes(_, _))
  }

  make_plan(height, request, tile => Held { verified: held(tile).verified }, latest_size)
}

// Plans a proof as plan does, but uses an unverified copy of a tile if no verified one is enough.
pub restricted fn plan_trusting_cache<E>(
  height: Int,
  request: Request,
  held: readonly fn(Tile) -> Held fails E,
  latest_size: Int? = none,
) -> Plan fails PlanError | E {
  weakens "Whoever can write to the cache chooses the hashes that a proof is built from."

  claim if succeeds { result.answers(request, height) }
  claim if succeeds {
    downloads.are_right(result.listing(), request.size(), latest_size, height)
  }

  claim if succeeds { result.downloads_are_served(request, latest_size, height) }
  claim if succeeds { result.uses_best_copies(held) }

  // There's no plan if the lookup fails for a needed tile, or gives it an impossible width, even
  // that of a copy which wouldn't be used.
  claim if succeeds {
    every one in result.listing().copies() {
      held(one.tile) returns answer and answer.widest() <= 1 << height
    }
  }

  claim if succeeds and request.has_equal_sizes() { result.listing().copies().is_empty() }
  claim if can_plan(height, request, latest_size) and every tile: Tile {
    if request.needs(tile, height) { held(tile) returns answer and answer.widest() <= 1 << height }
  } {
    succeeds
  }

  // A refusal's kind tells a latest size that's too small from a request that's impossible.
  claim if can_plan(height, request, none)
      and latest_size is some(latest)
      and latest < request.size() {
    fails PlanError(:latest_size_too_small(request.size(), latest))
  }

  claim if 1 <= height <= 62 and not request.is_valid() {
    fails PlanError(:no_such_entry(_, _) | :bad_sizes(_, _))
  }

  make_plan(height, request, held, latest_size)
}

// Plans how to verify the wanted tiles against the head of a tree of this size. The lookup is
// called once for each tile that's needed, and the tiles that it calls verified are taken to belong
// to that tree. The latest size only changes the widths to download, and not what's checked.
pub fn plan_verification<E>(
  height: Int,
  size: Int,
  wanted: [Tile],
  held: readonly fn(Tile) -> Held fails E = nothing_held,
  latest_size: Int? = none,
) -> Verification fails PlanError | E {
  claim if succeeds { result.answers(wanted, size, height) }
  claim if succeeds {
    downloads.are_right(result.listing(), size, latest_size, height)
  }

  claim if succeeds { result.downloads_are_served(size, latest_size, height) }
  claim if succeeds { result.checks_only_what_it_must(wanted, size, height, held) }
  claim if succeeds {
    every one in result.verified { one.width == held(one.tile).verified }
  }

  claim if succeeds { result.unverified.is_empty() }

  // There's no plan if the lookup fails for a needed tile, or gives it an impossible verified
  // width.
  claim if succeeds {
    every one in result.listing().copies() {
      held(one.tile) returns answer and answer.verified <= 1 << height
    }
  }

  claim if can_verify(wanted, size, height)
      and has_reached(size, latest_size)
      and every tile: Tile {
        if tile.has_hashes(1, size, height) {
          held(tile) returns answer and answer.verified <= 1 << height
        }
      } {
    succeeds
  }

  // A refusal's kind tells a latest size that's too small from a request that's impossible.
  claim if can_verify(wanted, size, height) and latest_size is some(latest) and latest < size {
    fails PlanError(:latest_size_too_small(size, latest))
  }

  claim if 1 <= height <= 62 and not can_verify(wanted, size, height) {
    fails PlanError(:negative_size(_) | :no_such_tile(_, _))
  }

  make_verification(
    height,
    size,
    wanted,
    tile => Held { verified: held(tile).verified },
    latest_size,
  )
}

// Plans as plan_verification does, but lists an unverified copy in place of a tile to fetch, if
// it's wide enough. The copy is checked just as a fetched one would be, so this trusts nothing.
pub fn plan_verification_with_cache<E>(
  height: Int,
  size: Int,
  wanted: [Tile],
  held: readonly fn(Tile) -> Held fails E,
  latest_size: Int? = none,
) -> Verification fails PlanError | E {
  claim if succeeds { result.answers(wanted, size, height) }
  claim if succeeds {
    downloads.are_right(result.listing(), size, latest_size, height)
  }

  claim if succeeds { result.downloads_are_served(size, latest_size, height) }
  claim if succeeds { result.checks_only_what_it_must(wanted, size, height, held) }
  claim if succeeds {
    every one in result.verified { one.width == held(one.tile).verified }
  }

  claim if succeeds {
    every one in result.unverified { one.width <= held(one.tile).unverified }
  }

  claim if succeeds {
    every one in result.fetch { one.width > held(one.tile).unverified }
  }

  // There's no plan if the lookup fails for a needed tile, or gives it an impossible width, even
  // that of a copy which wouldn't be used.
  claim if succeeds {
    every one in result.listing().copies() {
      held(one.tile) returns answer and answer.widest() <= 1 << height
    }
  }

  claim if can_verify(wanted, size, height)
      and has_reached(size, latest_size)
      and every tile: Tile {
        if tile.has_hashes(1, size, height) {
          held(tile) returns answer and answer.widest() <= 1 << height
        }
      } {
    succeeds
  }

  // A refusal's kind tells a latest size that's too small from a request that's impossible.
  claim if can_verify(wanted, size, height) and latest_size is some(latest) and latest < size {
    fails PlanError(:latest_size_too_small(size, latest))
  }

  claim if 1 <= height <= 62 and not can_verify(wanted, size, height) {
    fails PlanError(:negative_size(_) | :no_such_tile(_, _))
  }

  make_verification(height, size, wanted, held, latest_size)
}

// The lookup of a client that has no tiles.
pub fn nothing_held(_tile: Tile) -> Held { Held {} }
