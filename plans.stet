// Decides where each tile that a proof needs comes from.

part plan_rules

import ./copies { Listing, TileCopy }
import ./downloads { checked_latest_size, filled_tiles, has_reached, width_to_download }
import ./errors { PlanError }
import ./lookup { Counted, Held, has_possible_answer, has_possible_answers, look_up }
import ./requests { ProofHash, Request, parts_of }
import ./tiles { Height, Tile, is_height }
import ./tree { Count }

// Each tile that the proof needs is in just one of the lists. A tile to fetch has its width at the
// requested size, and a held one has the width that the lookup gave.
pub data Plan {
  proof: List<ProofHash>,
  fetch: List<TileCopy> = [],
  verified: List<TileCopy> = [],
  unverified: List<TileCopy> = [],
  // The partial tiles in fetch that the log has filled, at full width.
  filled: List<TileCopy> = [],
}

// Returns the width at which to ask the log for one of the tiles in fetch.
pub fn Plan.download_width(self, one: TileCopy) -> Count {
  claim result == @listing().download_width(one)

  width_to_download(one, @filled)
}

// Counts every copy that the lookup reports as held, whether or not it's verified.
pub fn make_plan<E>(
  height: Int,
  request: Request,
  held: readonly fn(Tile) -> Held fails E,
  latest_size: Int?,
) -> Plan fails PlanError | E {
  // The next claim includes this one, but takes three times as long to prove without it.
  claim if succeeds { result.answers(request, height) }

  claim if succeeds { result.is_right(height, request, latest_size) }
  claim if succeeds { result.uses_best_copies(held, :with_cache) }
  claim if succeeds {
    has_possible_answers(result.listing(), held, :with_cache, height)
  }

  claim if must_plan(height, request, held, :with_cache, latest_size) { succeeds }

  tile_height = Height.of(height) else fail PlanError.bad_height(height)
  size = request.size()
  proof = requests.locate_proof(request, tile_height)
  latest = checked_latest_size(size, latest_size)
  needs = tiles.needed_widths(proof.flat_map(hash => hash.parts))
  prove every part in parts_of(proof) {
    part.tile.has_hashes(1, size, tile_height)
      and part.tile.has_hashes(part.end(), size, tile_height)
  } by {
    tiles.location_exists(part, size, tile_height)
  }

  var plan = choose_copies(proof, needs, size, tile_height, held)
  plan.filled = filled_tiles(plan.fetch, latest, tile_height)
  proof downloads.downloads_hold(plan.listing(), size, latest_size, tile_height)
  plan
}

fn choose_copies<E>(
  take proof: List<ProofHash>,
  needs: Map<Tile, Int>,
  size: Int,
  height: Height,
  held: readonly fn(Tile) -> Held fails E,
) -> Plan fails PlanError | E {
  proved require every tile, needed in needs {
    tile.has_hashes(1, size, height) and tile.has_hashes(needed, size, height)
  }

  // These don't call the lookup, so they also hold of one that reads files.
  claim if succeeds {
    result.proof == old proof and result.listing().has_no_tile_twice()
  }

  claim if succeeds {
    every tile, needed in needs { result.listing().has_copy(tile, needed) }
  }

  claim if succeeds {
    every one in result.listing().copies() { needs.has(one.tile) }
  }

  claim if succeeds {
    every one in result.fetch { one.tile.has_width(one.width, size, height) }
  }

  // As a `proved require`, this condition would limit the proofs to this project's own code.
  claim if succeeds and tiles.is_in_order_of_need(needs.keys(), parts_of(old proof)) {
    result.lists_tiles_in_order()
  }

  // The rest only cover a lookup that computes its answer.
  claim if succeeds {
    every one in result.verified { one.width == held(one.tile).verified }
  }

  claim if succeeds {
    every one in result.unverified {
      needs.get(one.tile) is some(needed)
        and held(one.tile).verified < needed <= one.width
        and one.width == held(one.tile).unverified
    }
  }

  claim if succeeds {
    every one in result.fetch {
      needs.get(one.tile) is some(needed) and needed > held(one.tile).widest(:with_cache)
    }
  }

  claim if succeeds {
    every tile, _ in needs { has_possible_answer(tile, held, :with_cache, height) }
  }

  claim if every tile, _ in needs { has_possible_answer(tile, held, :with_cache, height) } {
    succeeds
  }

  var plan = Plan { proof }
  for tile, needed in needs {
    invariant every other, width in needs {
      _rest.has(other) or plan.listing().has_copy(other, width)
    }

    invariant every other: Tile {
      plan.listing().times_listed(other) <= if _rest.has(other) { 0 } else { 1 }
    }

    spec parts = parts_of(old proof)
    spec is_ordered = tiles.is_in_order_of_need(needs.keys(), parts)

    invariant if is_ordered { tiles.is_in_order_of_need(_rest.keys(), parts) }
    invariant if is_ordered {
      every one in plan.listing().copies() {
        every other, _ in _rest {
          tiles.first_need(one.tile, parts) < tiles.first_need(other, parts)
        }
      }
    }

    invariant if is_ordered { tiles.is_in_order_of_need(tiles_of(plan.fetch), parts) }
    invariant if is_ordered { tiles.is_in_order_of_need(tiles_of(plan.verified), parts) }
    invariant if is_ordered { tiles.is_in_order_of_need(tiles_of(plan.unverified), parts) }

    Held { verified, unverified } = look_up(tile, height, held)
    if verified >= needed {
      plan.verified.push(TileCopy { tile, width: verified })
    } else if unverified >= needed {
      plan.unverified.push(TileCopy { tile, width: unverified })
    } else {
      plan.fetch.push(TileCopy { tile, width: tile.width_at(size, height) })
    }
  }

  plan
}
