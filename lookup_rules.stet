// What both kinds of plan ask of a lookup. Only claims use these. A claim that calls the lookup
// doesn't cover one that uses a port, so keep it apart from the claims that don't.

part of lookup

// Which of the client's copies a call counts. The rules go by this, and not by Held.without_cache,
// so that they'd notice a slip there.
internal spec type Counted = verified_only | with_cache

pub spec fn Held.cached(self, counted: Counted) -> Int {
  match counted {
    :verified_only => 0
    :with_cache => @unverified
  }
}

pub spec fn Held.widest(self, counted: Counted) -> Int { max(@verified, @cached(counted)) }

// The lookup doesn't fail for the tile, and no copy that counts is wider than a full tile, whether
// or not a plan would use it.
pub spec fn has_possible_answer<E>(
  tile: Tile,
  held: fn(Tile) -> Held fails E,
  counted: Counted,
  height: Height,
) -> Bool {
  held(tile) returns answer and answer.widest(counted) <= 1 << height
}

// So there's no plan if the lookup fails for a needed tile, or gives it an impossible width.
pub spec fn has_possible_answers<E>(
  listing: Listing,
  held: fn(Tile) -> Held fails E,
  counted: Counted,
  height: Height,
) -> Bool {
  every one in listing.copies() { has_possible_answer(one.tile, held, counted, height) }
}
