// Works out which tiles of an append-only log's hash tree a client has to fetch to build a proof,
// and how to verify tiles against a tree head. The rules that the calls claim are in the files
// whose names end in _rules.stet.

pub module

must be proved
must not panic
must terminate

import ./copies
import ./errors
import ./lookup { has_possible_answers }
import ./plans { can_plan, is_refusal_to_plan, make_plan, must_plan }
import ./requests
import ./tiles { is_height }
import ./tree
import ./verification { can_verify, is_refusal_to_verify, make_verification, must_verify }

pub type Check = verification.Check
pub type Count = tree.Count
pub type Height = tiles.Height
pub type Held = lookup.Held
pub type Level = tree.Level
pub type Location = tiles.Location
pub type Node = tree.Node
pub type Plan = plans.Plan
pub type PlanError = errors.PlanError
pub type ProofHash = requests.ProofHash
pub type Request = requests.Request
pub type Span = tree.Span
pub type Tile = tiles.Tile
pub type TileCopy = copies.TileCopy
pub type Verification = verification.Verification

// Plans a proof, and counts only verified tiles as held. The lookup is called once for each tile
// that the proof needs. The latest size that the log is known to have reached only changes the
// widths to download.
pub fn plan<E>(
  height: Int,
  request: Request,
  held: readonly fn(Tile) -> Held fails E = nothing_held,
  latest_size: Int? = none,
) -> Plan fails PlanError | E {
  claim if succeeds { result.is_right(height, request, latest_size) }
  claim if succeeds { result.unverified.is_empty() }
  claim if succeeds { result.uses_best_copies(held, :verified_only) }
  claim if succeeds {
    has_possible_answers(result.listing(), held, :verified_only, height)
  }

  claim if must_plan(height, request, held, :verified_only, latest_size) { succeeds }
  claim if is_height(height) and not can_plan(height, request, latest_size) {
    fails PlanError(error) and is_refusal_to_plan(error, request, latest_size)
  }

  make_plan(height, request, tile => held(tile).without_cache(), latest_size)
}

// Plans a proof as plan does, but uses an unverified copy of a tile if no verified one is enough.
pub restricted fn plan_trusting_cache<E>(
  height: Int,
  request: Request,
  held: readonly fn(Tile) -> Held fails E,
  latest_size: Int? = none,
) -> Plan fails PlanError | E {
  weakens "Whoever can write to the cache chooses the hashes that a proof is built from."

  claim if succeeds { result.is_right(height, request, latest_size) }
  claim if succeeds { result.uses_best_copies(held, :with_cache) }
  claim if succeeds {
    has_possible_answers(result.listing(), held, :with_cache, height)
  }

  claim if must_plan(height, request, held, :with_cache, latest_size) { succeeds }
  claim if is_height(height) and not can_plan(height, request, latest_size) {
    fails PlanError(error) and is_refusal_to_plan(error, request, latest_size)
  }

  make_plan(height, request, held, latest_size)
}

// Plans how to verify the wanted tiles against the head of a tree of this size. The lookup is
// called once for each tile that's needed, and the tiles that it calls verified are taken to belong
// to that tree. The latest size only changes the widths to download, and not what's checked.
pub fn plan_verification<E>(
  height: Int,
  size: Int,
  wanted: [Tile],
  held: readonly fn(Tile) -> Held fails E = nothing_held,
  latest_size: Int? = none,
) -> Verification fails PlanError | E {
  claim if succeeds { result.is_right(height, size, wanted, latest_size) }
  claim if succeeds { result.unverified.is_empty() }
  claim if succeeds { result.checks_only_what_it_must(wanted, size, height, held) }
  claim if succeeds { result.uses_best_copies(held, :verified_only) }
  claim if succeeds {
    has_possible_answers(result.listing(), held, :verified_only, height)
  }

  claim if must_verify(height, size, wanted, held, :verified_only, latest_size) { succeeds }
  claim if is_height(height) and not can_verify(height, size, wanted, latest_size) {
    fails PlanError(error) and is_refusal_to_verify(error, height, size, wanted, latest_size)
  }

  make_verification(height, size, wanted, tile => held(tile).without_cache(), latest_size)
}

// Plans as plan_verification does, but lists an unverified copy in place of a tile to fetch, if
// it's wide enough. The copy is checked just as a fetched one would be, so this trusts nothing.
pub fn plan_verification_with_cache<E>(
  height: Int,
  size: Int,
  wanted: [Tile],
  held: readonly fn(Tile) -> Held fails E,
  latest_size: Int? = none,
) -> Verification fails PlanError | E {
  claim if succeeds { result.is_right(height, size, wanted, latest_size) }
  claim if succeeds { result.checks_only_what_it_must(wanted, size, height, held) }
  claim if succeeds { result.uses_best_copies(held, :with_cache) }
  claim if succeeds {
    has_possible_answers(result.listing(), held, :with_cache, height)
  }

  claim if must_verify(height, size, wanted, held, :with_cache, latest_size) { succeeds }
  claim if is_height(height) and not can_verify(height, size, wanted, latest_size) {
    fails PlanError(error) and is_refusal_to_verify(error, height, size, wanted, latest_size)
  }

  make_verification(height, size, wanted, held, latest_size)
}

// The lookup of a client that has no tiles.
pub fn nothing_held(_tile: Tile) -> Held { Held {} }
