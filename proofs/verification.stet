// Why a plan that's listed from the needs in verification.stet keeps its promises.

part of verification

spec fn has_need(needs: Needs, tile: Tile, width: Int) -> Bool {
  needs.get(tile) is some(need) and need.width >= width
}

spec fn has_grown(before: Needs, after: Needs) -> Bool {
  every tile, need in before {
    after.get(tile) is some(later) and later.width >= need.width and later.held == need.held
  }
}

spec fn all_exist(needs: Needs, size: Int, height: Height) -> Bool {
  every tile, need in needs { tile.has_hashes(need.width, size, height) }
}

spec fn has_parent_need(needs: Needs, child: Tile, height: Height) -> Bool {
  if child.level == 62 { return false }
  (parent, position) = child.place_in_parent(height)
  has_need(needs, parent, position + 1)
}

// The needs can be met at this size, and include the hash above each full tile that's to be
// checked.
spec fn is_complete(needs: Needs, size: Count, height: Height) -> Bool {
  all_exist(needs, size, height) and every child, need in needs {
    if need.calls_for_check() and child.is_full(size, height) {
      has_parent_need(needs, child, height)
    }
  }
}

// The needs will be complete as far up as this one, once it's added.
spec fn is_complete_but_for(
  tile: Tile,
  width: Int,
  needs: Needs,
  size: Count,
  height: Height,
) -> Bool {
  all_exist(needs, size, height)
    and tile.has_hashes(width, size, height)
    and every child, need in needs {
      if need.calls_for_check() and child.is_full(size, height) {
        has_parent_need(needs, child, height) or child.hangs_from(tile, width - 1, height)
      }
    }
}

// Each need that's new is this one, or is there for a parent check.
spec fn grew_only_for(
  tile: Tile,
  width: Int,
  before: Needs,
  after: Needs,
  size: Count,
  height: Height,
) -> Bool {
  every other, need in after {
    before.get(other) == need
      or (other == tile and need.width == width)
      or is_for_child(after, other, need.width, size, height)
  }
}

spec fn is_for_child(needs: Needs, tile: Tile, width: Int, size: Count, height: Height) -> Bool {
  any child, need in needs {
    need.calls_for_check()
      and child.is_full(size, height)
      and child.hangs_from(tile, width - 1, height)
  }
}

// Each need is for a wanted tile, a parent check or one of these parts of the root.
spec fn has_reasons(
  needs: Needs,
  wanted: [Tile],
  parts: [Location],
  size: Count,
  height: Height,
) -> Bool {
  every tile, need in needs {
    (wanted.has(tile) and need.width == tile.width_at(size, height))
      or is_for_child(needs, tile, need.width, size, height)
      or any part in parts { part.tile == tile and part.end() == need.width }
  }
}

// The needs are all that the wanted tiles and these parts of the root lead to, and no more.
spec fn are_needs_for(
  needs: Needs,
  wanted: [Tile],
  parts: [Location],
  size: Count,
  height: Height,
) -> Bool {
  is_complete(needs, size, height)
    and (every tile in wanted { has_need(needs, tile, tile.width_at(size, height)) })
    and (every part in parts { has_need(needs, part.tile, part.end()) })
    and has_reasons(needs, wanted, parts, size, height)
}

// Each need has what the lookup says about its tile, and that's a possible answer.
spec fn has_answers<E>(needs: Needs, height: Height, held: fn(Tile) -> Held fails E) -> Bool {
  every tile, need in needs {
    has_possible_answer(tile, held, :with_cache, height)
      and held(tile) returns answer
      and answer == need.held
  }
}

// The plan has an entry for each need, and nothing else.
spec fn Verification.follows(
  self,
  needs: Needs,
  root: ProofHash?,
  size: Count,
  height: Height,
) -> Bool {
  @comes_from(needs, root, size, height)
    and every tile, need in needs { @meets(tile, need, size, height) }
}

spec fn Verification.meets(self, tile: Tile, need: Need, size: Count, height: Height) -> Bool {
  if not need.calls_for_check() {
    return any one in @verified { one.tile == tile }
  }

  (any one in @newly_verified() { one.tile == tile })
    and if tile.is_full(size, height) {
      any check in @checks { check is :parent(child, _, _) and child == tile }
    }
}

spec fn Verification.comes_from(
  self,
  needs: Needs,
  root: ProofHash?,
  size: Count,
  height: Height,
) -> Bool {
  (root is none or @checks.first() is some(:root(hash)) and root == hash)
    and (every one in @verified {
      needs.get(one.tile) is some(need)
        and not need.calls_for_check()
        and one.width == need.held.verified
    })
    and (every one in @fetch {
      needs.get(one.tile) is some(need)
        and need.calls_for_check()
        and need.held.unverified < one.width
        and one.width == one.tile.width_at(size, height)
    })
    and (every one in @unverified {
      needs.get(one.tile) is some(need)
        and need.calls_for_check()
        and need.held.unverified >= one.width
        and one.width == one.tile.width_at(size, height)
    })
    and every check in @checks {
      match check {
        :root(hash) => root == hash
        :parent(tile, parent, position) => needs.get(tile) is some(need)
          and need.calls_for_check()
          and tile.is_full(size, height)
          and tile.hangs_from(parent, position, height)
      }
    }
}

spec fn Verification.ends_before(self, tile: Tile) -> Bool {
  (every one in @fetch { comes_before(one.tile, tile) })
    and (every one in @verified { comes_before(one.tile, tile) })
    and (every one in @unverified { comes_before(one.tile, tile) })
    and every check in @checks { check.comes_before(tile) }
}

spec fn has_root_needs(needs: Needs, root: ProofHash?, size: Count, height: Height) -> Bool {
  if root is some(hash) {
    hash.is_root(size, height)
      and every part in hash.parts { has_need(needs, part.tile, part.end()) }
  } else {
    every tile, need in needs {
      if need.calls_for_check() { tile.is_full(size, height) }
    }
  }
}

proof fn keeps_reasons(
  before: Needs,
  after: Needs,
  wanted: [Tile],
  parts: [Location],
  at: Int,
  size: Count,
  height: Height,
) {
  require 0 <= at < parts.size,
    has_reasons(before, wanted, parts, size, height),
    has_grown(before, after)
  require grew_only_for(parts[at].tile, parts[at].end(), before, after, size, height)
  claim has_reasons(after, wanted, parts, size, height)
}

spec fn parts_of_root(root: ProofHash?) -> [Location] {
  if root is some(hash) { hash.parts } else { [] }
}

proof fn answers_hold(
  plan: Verification,
  needs: Needs,
  root: ProofHash?,
  wanted: [Tile],
  size: Count,
  height: Height,
) {
  require can_verify(height, size, wanted, none), plan.follows(needs, root, size, height)
  require plan.is_in_order(), plan.listing().has_no_tile_twice()
  require are_needs_for(needs, wanted, parts_of_root(root), size, height)
  require has_root_needs(needs, root, size, height)
  claim plan.answers(wanted, size, height)

  lists_wanted(plan, needs, root, wanted, size, height)
  checks_hold(plan, needs, root, size, height)
  lists_only_needed(plan, needs, root, wanted, size, height)
}

proof fn lists_wanted(
  plan: Verification,
  needs: Needs,
  root: ProofHash?,
  wanted: [Tile],
  size: Count,
  height: Height,
) {
  require plan.follows(needs, root, size, height), all_exist(needs, size, height)
  require every tile in wanted { has_need(needs, tile, tile.width_at(size, height)) }
  claim plan.lists_whole(wanted, size, height)
}

proof fn checks_hold(
  plan: Verification,
  needs: Needs,
  root: ProofHash?,
  size: Count,
  height: Height,
) {
  require plan.follows(needs, root, size, height), plan.is_in_order()
  require is_complete(needs, size, height), has_root_needs(needs, root, size, height)
  claim plan.leaves_nothing_unchecked(size, height)
  claim plan.has_sound_checks(size, height)

  prove every one in plan.newly_verified() {
    if not one.tile.is_full(size, height) {
      plan.checks.size > 0 and plan.checks[0] is :root(_) and plan.checks[0].covers(one, height)
    }
  } by {
    if root is some(hash) {
      root_cover.root_covers(hash, one.tile, one.width, size, height)
    }
  }

  prove every at in 0..plan.checks.size { plan.is_sound_at(at, size, height) } by {
    if plan.checks[at] is :parent(tile, parent, position) {
      tiles.parent_is_above(tile, parent, position, size, height)
      prove has_need(needs, parent, position + 1)
      prove every one in plan.newly_verified() {
        if one.tile == parent {
          any i in 0..at { plan.checks[i].covers(one, height) }
        }
      }
    }
  }
}

proof fn lists_only_needed(
  plan: Verification,
  needs: Needs,
  root: ProofHash?,
  wanted: [Tile],
  size: Count,
  height: Height,
) {
  require plan.follows(needs, root, size, height), all_exist(needs, size, height)
  require has_reasons(needs, wanted, parts_of_root(root), size, height)
  claim every one in plan.listing().copies() {
    needs_more(one.tile, 0, wanted, plan.checks, size, height)
  }
}

// Each check is of a tile whose verified copy isn't enough, and the root check has a reason that
// was there before it.
proof fn checks_are_needed(
  plan: Verification,
  before: Needs,
  needs: Needs,
  root: ProofHash?,
  wanted: [Tile],
  size: Count,
  height: Height,
) {
  require plan.follows(needs, root, size, height), all_exist(needs, size, height)
  require has_reasons(needs, wanted, parts_of_root(root), size, height)
  require all_exist(before, size, height)
  require has_grown(before, needs), has_reasons(before, wanted, [], size, height)
  require root is none
    or any tile, need in before { need.calls_for_check() and not tile.is_full(size, height) }
  claim every one in plan.newly_verified() {
    needs.get(one.tile) is some(need)
      and needs_more(one.tile, need.held.verified, wanted, plan.checks, size, height)
  }

  claim if plan.checks.first() is some(:root(_)) {
    any one in plan.newly_verified() {
      one.width < 1 << height
        and needs.get(one.tile) is some(need)
        and needs_more(one.tile, need.held.verified, wanted, plan.checks[1..], size, height)
    }
  }
}
