// How the planner asks the client which tiles it holds.

part lookup_rules

import ./copies { Listing }
import ./errors { PlanError }
import ./tiles { Height, Tile }
import ./tree { Count }

// The widths of the client's copies of a tile, in hashes, or 0 where it has no such copy. A copy is
// verified if the client has checked it against a signed tree head.
pub data Held { verified: Count = 0, unverified: Count = 0 }

// Forgets the unverified copy. The planning code counts every copy that it's told of, so this is
// all that keeps the cache out of a call that didn't ask for it.
internal fn Held.without_cache(self) -> Held { Held { verified: @verified } }

// Asks the lookup about a tile, and refuses an answer that no copy of it could have.
pub fn look_up<E>(tile: Tile, height: Height, held: readonly fn(Tile) -> Held fails E) -> Held
    fails PlanError | E {
  answer = held(tile)
  widest = max(answer.verified, answer.unverified)
  if widest > tiles.full_width(height) { fail PlanError.bad_held_width(tile, widest) }
  answer
}
