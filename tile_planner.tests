fn tile(level: Level, index: Count) -> Tile { Tile { level, index } }

fn copy_of(level: Level, index: Count, width: Count) -> TileCopy {
  TileCopy { tile: tile(level, index), width }
}

fn held_in(store: Map<Tile, Held>, wanted: Tile) -> Held { store.get(wanted) else Held {} }

// Makes either of the two calls, so that a test which uses this runs once for each.
fn either_plan<E>(
  height: Int,
  request: Request,
  held: readonly fn(Tile) -> Held fails E,
  latest_size: Int? = none,
) -> Plan {
  if each(false, true) {
    plan_trusting_cache(height, request, held, latest_size)
  } else {
    plan(height, request, held, latest_size)
  }
}

fn refusal(
  height: Int,
  request: Request,
  held: readonly fn(Tile) -> Held,
  latest_size: Int? = none,
) -> PlanError? {
  _ = either_plan(height, request, held, latest_size) catch e { return e }
  none
}

test "a client that holds nothing fetches each needed tile once, at its published width" {
  found = plan(8, :inclusion(entry: 1000, size: 70_000))
  expect found.fetch
    == [copy_of(0, 3, 256), copy_of(1, 0, 256), copy_of(1, 1, 17), copy_of(0, 273, 112)]
  expect found.verified.is_empty()
}

test "a tile on the entry's path isn't fetched if it has no needed hash" {
  // Entry 256 is alone in its tile, and the client can hash the entry itself.
  expect plan(8, :inclusion(entry: 256, size: 257)).fetch == [copy_of(1, 0, 1)]
}

test "equal sizes need no tiles, and the lookup isn't asked" (size: Count, height: Height) {
  found = plan(height, :consistency(size, size), _ => panic("the lookup was asked"))
  expect found == Plan { proof: [] }
}

test "a verified tile isn't fetched" {
  store = Map.of_pairs([(tile(1, 0), Held { verified: 256 })])
  found = plan(8, :inclusion(entry: 1000, size: 70_000), wanted => held_in(store, wanted))
  expect found.fetch == [copy_of(0, 3, 256), copy_of(1, 1, 17), copy_of(0, 273, 112)]
  expect found.verified == [copy_of(1, 0, 256)]
}

test "a copy from another tree size counts exactly if it has the needed hashes" {
  // This proof needs the first 6 of the tile's 7 hashes.
  width = each(0..=256)
  found = plan(8, :inclusion(entry: 6, size: 7), _ => Held { verified: width })
  expect found.fetch == if width < 6 { [copy_of(0, 0, 7)] } else { [] }
}

test "a height that no tile can have is refused" {
  height = each(Int.min_value(), -1, 0, 63, Int.max_value())
  expect refusal(height, :consistency(5, 5), nothing_held) == :bad_height(height)
}

test "a bad request is refused, and the refusal has its numbers" {
  expect refusal(8, :inclusion(entry: 9, size: 7), nothing_held)
    == :no_such_entry(entry: 9, size: 7)
  expect refusal(8, :consistency(9, 7), nothing_held) == :bad_sizes(old_size: 9, new_size: 7)
}

test "a lookup that claims more hashes than a tile has room for is refused, whichever tile it is" {
  bad = each(tile(0, 3), tile(1, 0), tile(1, 1), tile(0, 273))
  width = each(257, Int.max_value())
  store = Map.of_pairs([(bad, Held { verified: width })])
  expect refusal(8, :inclusion(entry: 1000, size: 70_000), wanted => held_in(store, wanted))
    == :bad_held_width(bad, width)
}

data DiskError {}

fn broken_lookup(_tile: Tile) -> Held { fail DiskError {} }

test "a lookup's failure reaches the caller" {
  expect either_plan(8, :inclusion(entry: 0, size: 2), broken_lookup) fails DiskError {}
}

data Unreadable { tile: Tile }

test "whichever needed tile goes wrong, the caller is told which and why" (
  height: Height,
  a: Count,
  b: Count,
  which: Count,
  too_wide: Count,
) {
  size = max(max(a, b), 1)
  request = each(Request.inclusion(min(a, b) % size, size), Request.consistency(min(a, b), size))
  needed = plan(height, request).fetch
  if needed.is_empty() { return }
  bad = needed[which % needed.size].tile

  if each(false, true) {
    expect either_plan(height, request, wanted => {
      if wanted == bad { fail Unreadable { tile: wanted } }
      Held {}
    }) fails Unreadable(failure) and failure.tile == bad
  } else {
    width = max(too_wide, (1 << height) + 1)
    expect refusal(height, request, wanted => Held {
      verified: if wanted == bad { width } else { 0 },
    }) == :bad_held_width(bad, width)
  }
}

test "an unverified tile is fetched again by default" {
  found = plan(8, :inclusion(entry: 0, size: 7), _ => Held { unverified: 7 })
  expect found.fetch == [copy_of(0, 0, 7)]
  expect found.verified.is_empty() and found.unverified.is_empty()
}

test "an impossible unverified width can't stop a default plan" {
  found = plan(8, :inclusion(entry: 0, size: 7), _ => Held { unverified: 9999 })
  expect found.fetch == [copy_of(0, 0, 7)]
}

test "a client that trusts its cache doesn't fetch an unverified tile" {
  found =
    plan_trusting_cache(8, :inclusion(entry: 0, size: 7), _ => Held { verified: 3, unverified: 7 })
  expect found.unverified == [copy_of(0, 0, 7)]
  expect found.fetch.is_empty() and found.verified.is_empty()
}

test "a verified copy is preferred to a wider unverified one" {
  found = plan_trusting_cache(8, :inclusion(entry: 0, size: 7), _ => Held {
    verified: 7,
    unverified: 256,
  })

  expect found.verified == [copy_of(0, 0, 7)]
  expect found.fetch.is_empty() and found.unverified.is_empty()
}

test "held tiles are listed in the order in which the proof first needs them" {
  request = Request.inclusion(entry: 1000, size: 70_000)
  in_order = [copy_of(0, 3, 256), copy_of(1, 0, 256), copy_of(1, 1, 256), copy_of(0, 273, 256)]
  expect either_plan(8, request, _ => Held { verified: 256 }).verified == in_order
  expect plan_trusting_cache(8, request, _ => Held { unverified: 256 }).unverified == in_order
}

test "a tile that's needed again later keeps its first place" {
  // The last three hashes are over entries 40..48, 48..49 and 0..32. Only the middle one isn't in
  // the tile of level 1.
  expect plan(3, :inclusion(entry: 32, size: 49)).fetch
    == [copy_of(0, 4, 8), copy_of(1, 0, 6), copy_of(0, 6, 1)]
}

test "a trusted cache's copy still has to be wide enough, and possible" {
  request = Request.inclusion(entry: 0, size: 7)
  expect plan_trusting_cache(8, request, _ => Held { unverified: 6 }).fetch == [copy_of(0, 0, 7)]
  expect plan_trusting_cache(8, request, _ => Held { unverified: 257 }) fails :bad_held_width(
    _,
    257,
  )
}

test "an impossible unverified width is refused even if the verified copy is enough" {
  request = Request.inclusion(entry: 0, size: 7)
  expect plan_trusting_cache(8, request, _ => Held {
    verified: 7,
    unverified: 257,
  }) fails :bad_held_width(Tile { level: 0, index: 0 }, 257)
}

test "an impossible verified width is refused even if the unverified copy is enough" {
  request = Request.inclusion(entry: 0, size: 7)
  expect refusal(8, request, _ => Held { verified: 257, unverified: 7 })
    == :bad_held_width(tile(0, 0), 257)
}

port Store {
  width_of(tile: Tile) readonly -> Count
}

type EmptyStore {}

EmptyStore is Store {
  fn width_of(self, _tile: Tile) -> Count { 0 }
}

test "the lookup is asked once about each needed tile" with Store = EmptyStore {} {
  found = plan(8, :inclusion(entry: 1000, size: 70_000), wanted => Held {
    verified: Store.width_of(wanted),
  })

  expect Store.width_of.calls.map(call => call.args.tile) == found.fetch.map(one => one.tile)
}

test "the largest tree can be planned at every height" {
  height = each(1..=62)
  size = Int.max_value()
  n = each(0, 1, (1 << 62) - 1, 1 << 62, size - 1)
  found = plan(height, each(Request.inclusion(n, size), Request.consistency(n + 1, size)))

  // A proof only reads beside one path and along the right edge, so two tiles of each level.
  for level in 0..=62 {
    limit = if level <= 62 / height { 2 } else { 0 }
    expect found.fetch.count(one => one.tile.level == level) <= limit
  }
}

test "a refusal says what was wrong" {
  expect "{PlanError.bad_height(0)}" == "a tile's height has to be from 1 to 62, and not 0"
  expect "{PlanError.no_such_entry(9, 7)}" == "a tree of size 7 has no entry 9"
  expect "{PlanError.bad_sizes(9, 7)}" == "a tree can't grow from size 9 to 7"
  expect "{PlanError.bad_held_width(tile(1, 3), 300)}" == "tile 3 of level 1 can't hold 300 hashes"
}

// Returns what to download, as in "1/0:256" for the tile of level 1 and index 0 at width 256.
fn downloads(found: Plan) -> Text {
  found.fetch.map(one => "{one.tile.level}/{one.tile.index}:{found.download_width(one)}").join(" ")
}

// Does that for a client that holds nothing, and expects the latest size to change nothing else.
fn downloads_for(height: Int, request: Request, latest_size: Int?) -> Text {
  found = either_plan(height, request, nothing_held, latest_size)
  expect Plan { ..found, filled: [] } == plan(height, request)
  downloads(found)
}

fn never_asked(_tile: Tile) -> Held { panic("the lookup was asked") }

test "a tile that's still partial at the latest size is downloaded as it is without one" {
  request = Request.inclusion(entry: 1000, size: 70_000)
  expect downloads_for(8, request, none) == "0/3:256 1/0:256 1/1:17 0/273:112"
  expect either_plan(8, request, nothing_held, each(70_000, 70_143)) == plan(8, request)
}

test "an inclusion proof's tiles are downloaded whole once the log has filled them" {
  request = Request.inclusion(entry: 1000, size: 70_000)
  expect downloads_for(8, request, each(70_144, 131_071)) == "0/3:256 1/0:256 1/1:17 0/273:256"
  expect downloads_for(8, request, 131_072) == "0/3:256 1/0:256 1/1:256 0/273:256"
}

test "a consistency proof's tiles are downloaded whole once the log has filled them" {
  expect downloads_for(2, :consistency(5, 27), 28) == "0/1:4 1/0:4 1/1:2 0/6:4"
  expect downloads_for(2, :consistency(5, 27), 32) == "0/1:4 1/0:4 1/1:4 0/6:4"
}

test "a verified partial copy that's enough still counts once the log has filled its tile" {
  store = Map.of_pairs([(tile(0, 6), Held { verified: 3 }), (tile(1, 1), Held { verified: 1 })])
  found = either_plan(2, :consistency(5, 27), wanted => held_in(store, wanted), latest_size: 32)
  expect downloads(found) == "0/1:4 1/0:4 1/1:4"
  expect found.verified == [copy_of(0, 6, 3)] and found.unverified.is_empty()
  expect found.proof == plan(2, :consistency(5, 27)).proof
}

test "so does an unverified one, but only if the cache is trusted" {
  request = Request.consistency(5, 27)
  store = Map.of_pairs([(tile(0, 6), Held { unverified: 3 }), (tile(1, 1), Held { unverified: 1 })])
  found = plan_trusting_cache(2, request, wanted => held_in(store, wanted), latest_size: 32)
  expect downloads(found) == "0/1:4 1/0:4 1/1:4"
  expect found.unverified == [copy_of(0, 6, 3)] and found.verified.is_empty()
  expect found.proof == plan(2, request).proof

  expect plan(2, request, wanted => held_in(store, wanted), latest_size: 32)
    == plan(2, request, latest_size: 32)
}

test "the tallest tile is only downloaded whole once it has 2^62 hashes" {
  request = Request.inclusion(entry: 0, size: 3)
  expect downloads_for(62, request, (1 << 62) - 1) == "0/0:3"
  expect downloads_for(62, request, each(1 << 62, Int.max_value())) == "0/0:{1 << 62}"
}

test "equal sizes need no tiles, however far the log has grown" {
  expect either_plan(2, :consistency(27, 27), never_asked, latest_size: 64) == Plan { proof: [] }
  expect either_plan(2, :consistency(0, 0), never_asked, latest_size: 0) == Plan { proof: [] }
}

test "a latest size below the requested one is refused, even if no tile is needed" {
  request = each(Request.inclusion(0, 27), Request.consistency(5, 27), Request.consistency(27, 27))
  latest_size = each(26, 0, Int.min_value())
  expect refusal(2, request, never_asked, latest_size) == :latest_size_too_small(27, latest_size)
  expect refusal(2, :consistency(0, 0), never_asked, latest_size: -1)
    == :latest_size_too_small(0, -1)
}

test "a bad height or request is refused before a bad latest size" {
  expect refusal(0, :inclusion(0, 27), never_asked, latest_size: 26) == :bad_height(0)
  expect refusal(2, :inclusion(27, 27), never_asked, latest_size: 26) == :no_such_entry(27, 27)
  expect refusal(2, :consistency(28, 27), never_asked, latest_size: 26) == :bad_sizes(28, 27)
}

fn message(height: Int, request: Request, latest_size: Int?) -> Text {
  "{refusal(height, request, never_asked, latest_size) else panic("there was no refusal")}"
}

test "a latest size that's too small isn't reported as a log that shrank" {
  request = each(Request.inclusion(0, 27), Request.consistency(5, 27), Request.consistency(27, 27))
  expect message(2, request, 26) == "the latest size has to be at least 27, and not 26"
  expect message(2, :consistency(0, 0), -1) == "the latest size has to be at least 0, and not -1"
}

test "a log that shrank is reported as one, whatever the latest size" {
  latest_size: Int? = each(none, 25, 64)
  expect message(2, :consistency(27, 26), latest_size) == "a tree can't grow from size 27 to 26"
}

test "a proof with no hashes needs no tiles, and the lookup isn't asked" {
  request = each(Request.consistency(0, 27), Request.inclusion(entry: 0, size: 1))
  expect either_plan(2, request, never_asked) == Plan { proof: [] }
}

test "held tiles don't stand in for their hashes in the tile above" {
  store = Map.of_pairs([(tile(0, 0), Held { verified: 256 }), (tile(0, 1), Held { verified: 256 })])
  found = either_plan(8, :inclusion(entry: 0, size: 512), wanted => held_in(store, wanted))
  expect found.proof.size == 9
  expect found.fetch == [copy_of(1, 0, 2)] and found.verified == [copy_of(0, 0, 256)]
}

test "of two impossible widths, a proof's refusal has the widest that its call looks at" {
  store = Map.of_pairs([(tile(0, 0), Held { verified: 5, unverified: 7 })])
  request = Request.inclusion(entry: 0, size: 27)
  expect plan(2, request, wanted => held_in(store, wanted)) fails PlanError(error)
    and "{error}" == "tile 0 of level 0 can't hold 5 hashes"
  expect plan_trusting_cache(2, request, wanted => held_in(store, wanted)) fails PlanError(error)
    and "{error}" == "tile 0 of level 0 can't hold 7 hashes"
}

test "a proof's filled tiles are in the order of those to fetch" {
  found = either_plan(2, :consistency(5, 27), nothing_held, latest_size: 64)
  expect found.fetch == [copy_of(0, 1, 4), copy_of(1, 0, 4), copy_of(1, 1, 2), copy_of(0, 6, 3)]
  expect found.filled == [copy_of(1, 1, 4), copy_of(0, 6, 4)]
}
