// What a plan to verify tiles promises. Only claims use these.

part of verification

pub spec fn can_verify(height: Int, size: Int, wanted: [Tile], latest_size: Int?) -> Bool {
  is_height(height)
    and size >= 0
    and (every tile in wanted { tile.has_hashes(1, size, height) })
    and has_reached(size, latest_size)
}

// The arguments are good, and the lookup has a possible answer for every tile of the tree.
pub spec fn must_verify<E>(
  height: Int,
  size: Int,
  wanted: [Tile],
  held: fn(Tile) -> Held fails E,
  counted: Counted,
  latest_size: Int?,
) -> Bool {
  can_verify(height, size, wanted, latest_size)
    and has_answers_for_tree(held, counted, size, height)
}

pub spec fn has_answers_for_tree<E>(
  held: fn(Tile) -> Held fails E,
  counted: Counted,
  size: Int,
  height: Height,
) -> Bool {
  every tile: Tile {
    if tile.has_hashes(1, size, height) { has_possible_answer(tile, held, counted, height) }
  }
}

// A refusal's kind tells a latest size that's too small from a request that's impossible.
pub spec fn is_refusal_to_verify(
  error: PlanError,
  height: Int,
  size: Int,
  wanted: [Tile],
  latest_size: Int?,
) -> Bool {
  if can_verify(height, size, wanted, none) {
    downloads.is_refusal_of_latest_size(error, size, latest_size)
  } else {
    error is :negative_size(_) | :no_such_tile(_, _)
  }
}

// All that's true of a plan, whatever the lookup says.
pub spec fn Verification.is_right(
  self,
  height: Int,
  size: Int,
  wanted: [Tile],
  latest_size: Int?,
) -> Bool {
  @answers(wanted, size, height)
    and downloads.are_right(@listing(), size, latest_size, height)
    and @downloads_are_served(size, latest_size, height)
}

// The checks are sound and cover every new hash, and just the needed tiles are listed, once each
// and in order. README.md offers this to users.
pub spec fn Verification.answers(self, wanted: [Tile], size: Int, height: Int) -> Bool {
  opaque

  can_verify(height, size, wanted, none)
    and @lists_whole(wanted, size, height)
    and @has_sound_checks(size, height)
    and @leaves_nothing_unchecked(size, height)
    and (every one in @listing().copies() {
      needs_more(one.tile, 0, wanted, @checks, size, height)
    })
    and @listing().has_no_tile_twice()
    and @is_in_order()
}

// A tile is only checked if its verified copy isn't enough. The root is only checked if that's so
// of a partial tile even without the root check.
pub spec fn Verification.checks_only_what_it_must<E>(
  self,
  wanted: [Tile],
  size: Int,
  height: Int,
  held: fn(Tile) -> Held fails E,
) -> Bool {
  is_height(height)
    and (every one in @newly_verified() {
      held(one.tile) returns answer
        and needs_more(one.tile, answer.verified, wanted, @checks, size, height)
    })
    and if @checks.first() is some(:root(_)) {
      any one in @newly_verified() {
        one.width < 1 << height
          and held(one.tile) returns answer
          and needs_more(one.tile, answer.verified, wanted, @checks[1..], size, height)
      }
    }
}

// A verified copy has the lookup's width. A tile to check is read from the cache exactly if that
// copy counts and is wide enough.
pub spec fn Verification.uses_best_copies<E>(
  self,
  held: fn(Tile) -> Held fails E,
  counted: Counted,
) -> Bool {
  (every one in @verified {
    held(one.tile) returns answer and one.width == answer.verified
  })
    and (every one in @unverified {
      held(one.tile) returns answer and one.width <= answer.cached(counted)
    })
    and every one in @fetch {
      held(one.tile) returns answer and one.width > answer.cached(counted)
    }
}

// README.md offers this to users.
pub spec fn Verification.downloads_are_served(
  self,
  size: Int,
  latest_size: Int?,
  height: Int,
) -> Bool {
  downloads.are_served(@listing(), size, latest_size, height)
}

pub spec fn Verification.listing(self) -> Listing {
  Listing { fetch: @fetch, verified: @verified, unverified: @unverified, filled: @filled }
}

// The copies that count as verified once the checks pass.
pub spec fn Verification.newly_verified(self) -> [TileCopy] { @fetch + @unverified }

// Each wanted tile is listed, with all the hashes that it has at this size.
pub spec fn Verification.lists_whole(self, wanted: [Tile], size: Int, height: Height) -> Bool {
  opaque

  every tile in wanted {
    any one in @listing().copies() {
      one.tile == tile and one.width >= 1 and not tile.has_hashes(one.width + 1, size, height)
    }
  }
}

// Each check compares two hashes that are over the same entries, and reads them from listed copies.
// One is the head's root, or is in a copy that was verified before or by an earlier check.
pub spec fn Verification.has_sound_checks(self, size: Int, height: Height) -> Bool {
  opaque

  every at in 0..@checks.size { @is_sound_at(at, size, height) }
}

pub spec fn Verification.is_sound_at(self, at: Int, size: Int, height: Height) -> Bool {
  require 0 <= at < @checks.size

  match @checks[at] {
    :root(hash) => hash.is_root(size, height)
      and every part in hash.parts { @listing().has_copy(part.tile, part.end()) }
    :parent(tile, parent, position) => tile.hangs_from(parent, position, height)
      and tile.has_same_entries(parent, position, height)
      and (any one in @newly_verified() { one.tile == tile and one.width == 1 << height })
      and ((any one in @verified { one.tile == parent and position < one.width })
        or any one in @newly_verified() {
          one.tile == parent
            and position < one.width
            and any i in 0..at { @checks[i].covers(one, height) }
        })
  }
}

// Each copy that isn't verified yet has its width at this size, and a check covers all of it.
pub spec fn Verification.leaves_nothing_unchecked(self, size: Int, height: Height) -> Bool {
  opaque

  every one in @newly_verified() {
    one.tile.has_width(one.width, size, height)
      and any check in @checks { check.covers(one, height) }
  }
}

// Every hash of the copy goes into the root that the check works out.
pub spec fn Check.covers(self, one: TileCopy, height: Height) -> Bool {
  match self {
    :root(hash) => every position in 0..one.width { hash.takes_in(one.tile, position) }
    :parent(tile, _, _) => tile == one.tile and one.width == 1 << height
  }
}

// The first width hashes of the tile aren't enough, since it's wanted and has more, or one of the
// checks reads past them. The tile's own parent check doesn't count.
pub spec fn needs_more(
  tile: Tile,
  width: Int,
  wanted: [Tile],
  checks: [Check],
  size: Int,
  height: Height,
) -> Bool {
  (wanted.has(tile) and tile.has_hashes(width + 1, size, height))
    or any check in checks { check.reads_past(tile, width) }
}

pub spec fn Check.reads_past(self, tile: Tile, width: Int) -> Bool {
  match self {
    :root(hash) => any part in hash.parts { part.tile == tile and part.end() > width }
    :parent(_, parent, position) => parent == tile and position >= width
  }
}

// Only the first check can be of the root. The rest, and each list, go from the top down.
pub spec fn Verification.is_in_order(self) -> Bool {
  goes_down(@fetch)
    and goes_down(@verified)
    and goes_down(@unverified)
    and every j in 0..@checks.size {
      every i in 0..j {
        @checks[j] is :parent(tile, _, _) and @checks[i].comes_before(tile)
      }
    }
}

pub spec fn goes_down(copies: [TileCopy]) -> Bool {
  every j in 0..copies.size {
    every i in 0..j { comes_before(copies[i].tile, copies[j].tile) }
  }
}

pub spec fn Check.comes_before(self, other: Tile) -> Bool {
  if self is :parent(tile, _, _) { comes_before(tile, other) } else { true }
}

pub spec fn comes_before(a: Tile, b: Tile) -> Bool {
  a.level > b.level or a.level == b.level and a.index < b.index
}
