// When there's no plan, and what the caller is told.

import tile_planner {
  Count, Height, Held, PlanError, Request, Tile, plan, plan_trusting_cache, plan_verification,
  plan_verification_with_cache,
}
import ./helpers { Unreadable, either_plan, either_verification, holding, name, never_asked, tile }

fn refusal<T>(call: fn() -> T fails PlanError) -> PlanError {
  _ = call() catch e { return e }
  panic("there was no refusal")
}

// These two are for bad arguments, which both calls refuse before the lookup is asked.
fn refusal_to_plan(height: Int, request: Request, latest_size: Int? = none) -> PlanError {
  refusal(() => either_plan(height, request, never_asked, latest_size))
}

fn refusal_to_verify(
  height: Int,
  size: Int,
  wanted: [Tile],
  latest_size: Int? = none,
) -> PlanError {
  refusal(() => either_verification(height, size, wanted, never_asked, latest_size))
}

test "each refusal says what was wrong" {
  expect "{PlanError.bad_height(0)}" == "a tile's height has to be from 1 to 62, and not 0"
  expect "{PlanError.no_such_entry(9, 7)}" == "a tree of size 7 has no entry 9"
  expect "{PlanError.bad_sizes(9, 7)}" == "a tree can't grow from size 9 to 7"
  expect "{PlanError.bad_held_width(tile(1, 3), 300)}" == "tile 3 of level 1 can't hold 300 hashes"
  expect "{PlanError.negative_size(-1)}" == "a tree can't have size -1"
  expect "{PlanError.no_such_tile(tile(0, 7), 27)}" == "a tree of size 27 has no tile 7 of level 0"
}

// A bad height, request, size or wanted tile.

test "a proof at a height that no tile can have is refused" {
  height = each(Int.min_value(), -1, 0, 63, Int.max_value())
  expect refusal_to_plan(height, :consistency(5, 5)) == :bad_height(height)
}

test "a bad request is refused, and the refusal has its numbers" {
  expect refusal_to_plan(8, :inclusion(entry: 9, size: 7)) == :no_such_entry(entry: 9, size: 7)
  expect refusal_to_plan(8, :consistency(9, 7)) == :bad_sizes(old_size: 9, new_size: 7)
}

test "a bad height is refused first, and then a negative size, even with nothing wanted" {
  height = each(Int.min_value(), 0, 63)
  expect refusal_to_verify(height, -1, [tile(0, 7)]) == :bad_height(height)
  expect refusal_to_verify(height, -1, []) == :bad_height(height)
  expect refusal_to_verify(2, -1, [tile(0, 7)]) == :negative_size(-1)
  expect refusal_to_verify(2, -1, []) == :negative_size(-1)
}

test "the first wanted tile that doesn't exist is refused" {
  expect refusal_to_verify(2, 27, [tile(0, 1), tile(0, 7), tile(3, 0)])
    == :no_such_tile(tile(0, 7), 27)
  expect refusal_to_verify(2, 27, [tile(3, 0), tile(0, 7)]) == :no_such_tile(tile(3, 0), 27)
  expect refusal_to_verify(2, 0, [tile(0, 0)]) == :no_such_tile(tile(0, 0), 0)
}

test "a tile that only exists at the latest size can't be wanted" {
  expect refusal_to_verify(2, 27, [tile(0, 7)], latest_size: 64) == :no_such_tile(tile(0, 7), 27)
}

// A latest size that's too small.

test "a latest size below the requested one is refused, even if no tile is needed" {
  request = each(Request.inclusion(0, 27), Request.consistency(5, 27), Request.consistency(27, 27))
  latest_size = each(26, 0, Int.min_value())
  expect refusal_to_plan(2, request, latest_size) == :latest_size_too_small(27, latest_size)
  expect refusal_to_plan(2, :consistency(0, 0), latest_size: -1) == :latest_size_too_small(0, -1)
}

test "a latest size below the head's is refused, even with nothing wanted" {
  latest_size = each(26, 0, Int.min_value())
  wanted: List<Tile> = each([tile(0, 4)], [])
  expect refusal_to_verify(2, 27, wanted, latest_size) == :latest_size_too_small(27, latest_size)
}

test "a bad height or request is refused before a bad latest size" {
  expect refusal_to_plan(0, :inclusion(0, 27), latest_size: 26) == :bad_height(0)
  expect refusal_to_plan(2, :inclusion(27, 27), latest_size: 26) == :no_such_entry(27, 27)
  expect refusal_to_plan(2, :consistency(28, 27), latest_size: 26) == :bad_sizes(28, 27)
}

test "a bad height, size or wanted tile is refused before a bad latest size" {
  expect refusal_to_verify(0, 27, [], latest_size: 26) == :bad_height(0)
  expect refusal_to_verify(2, -1, [], latest_size: -2) == :negative_size(-1)
  expect refusal_to_verify(2, 27, [tile(0, 7)], latest_size: 26) == :no_such_tile(tile(0, 7), 27)
}

test "a latest size that's too small for a proof isn't reported as a log that shrank" {
  request = each(Request.inclusion(0, 27), Request.consistency(5, 27), Request.consistency(27, 27))
  expect "{refusal_to_plan(2, request, latest_size: 26)}"
    == "the latest size has to be at least 27, and not 26"
  expect "{refusal_to_plan(2, :consistency(0, 0), latest_size: -1)}"
    == "the latest size has to be at least 0, and not -1"
}

test "a latest size that's too small for a head isn't reported as a log that shrank" {
  wanted: List<Tile> = each([tile(0, 4)], [])
  expect "{refusal_to_verify(2, 27, wanted, latest_size: 26)}"
    == "the latest size has to be at least 27, and not 26"
}

test "a log that shrank is reported as one, whatever the latest size" {
  latest_size: Int? = each(none, 25, 64)
  expect "{refusal_to_plan(2, :consistency(27, 26), latest_size)}"
    == "a tree can't grow from size 27 to 26"
}

// A lookup that fails, or gives an impossible width. verification_model.tests tries that at each
// tile of a plan to verify tiles, since it takes the model to say which those are.

fn unreadable(of: Tile) -> Held { fail Unreadable { tile: of } }

test "a lookup's failure reaches the caller" {
  expect either_plan(8, :inclusion(entry: 0, size: 2), unreadable) fails Unreadable { .. }
}

test "a lookup that claims more hashes than a tile has room for is refused, whichever tile it is" {
  bad = each(tile(0, 3), tile(1, 0), tile(1, 1), tile(0, 273))
  width = each(257, Int.max_value())
  request = Request.inclusion(entry: 1000, size: 70_000)
  expect refusal(() => either_plan(8, request, of => holding(of, "{name(bad)}:{width}")))
    == :bad_held_width(bad, width)
}

test "whichever tile of a proof goes wrong, the caller is told which and why" (
  height: Height,
  a: Count,
  b: Count,
  which: Count,
  too_wide: Count,
) {
  size = max(max(a, b), 1)
  request = each(Request.inclusion(min(a, b) % size, size), Request.consistency(min(a, b), size))
  needed = plan(height, request).fetch
  if needed.is_empty() { return }
  bad = needed[which % needed.size].tile

  if each(false, true) {
    expect either_plan(height, request, of => {
      if of == bad { unreadable(of) } else { Held {} }
    }) fails Unreadable(failure) and failure.tile == bad
  } else {
    width = max(too_wide, (1 << height) + 1)
    expect refusal(() => either_plan(height, request, of => holding(of, "{name(bad)}:{width}")))
      == :bad_held_width(bad, width)
  }
}

test "an impossible verified width is refused even if the unverified copy is enough" {
  held = Held { verified: 257, unverified: 7 }
  expect refusal(() => either_plan(8, :inclusion(entry: 0, size: 7), _ => held))
    == :bad_held_width(tile(0, 0), 257)
}

test "a trusted cache's impossible width is refused, even if the verified copy is enough" {
  held = Held { verified: each(0, 7), unverified: 257 }
  expect refusal(() => plan_trusting_cache(8, :inclusion(entry: 0, size: 7), _ => held))
    == :bad_held_width(tile(0, 0), 257)
}

test "verifying with the cache refuses an impossible unverified width, even an unused one" {
  verified = each("", "1/0:4")
  expect refusal(() => {
    plan_verification_with_cache(2, 27, [tile(0, 1)], of => holding(of, verified, "1/0:5"))
  }) == :bad_held_width(tile(1, 0), 5)
}

test "of a tile's two impossible widths, a refusal has the widest that its call looks at" {
  held = Held { verified: 5, unverified: 7 }
  request = Request.inclusion(entry: 0, size: 27)
  expect "{refusal(() => plan(2, request, _ => held))}" == "tile 0 of level 0 can't hold 5 hashes"
  expect "{refusal(() => plan_verification(2, 27, [tile(0, 0)], _ => held))}"
    == "tile 0 of level 0 can't hold 5 hashes"
  expect "{refusal(() => plan_trusting_cache(2, request, _ => held))}"
    == "tile 0 of level 0 can't hold 7 hashes"
  expect "{refusal(() => plan_verification_with_cache(2, 27, [tile(0, 0)], _ => held))}"
    == "tile 0 of level 0 can't hold 7 hashes"
}

test "of two wanted tiles with impossible widths, a refusal names the first" {
  (first, second) = each((4, 1), (1, 4))
  wanted = [tile(0, first), tile(0, second)]
  expect "{refusal(() => either_verification(2, 27, wanted, of => holding(of, "0/1:5 0/4:5")))}"
    == "tile {first} of level 0 can't hold 5 hashes"
}
