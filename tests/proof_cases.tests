// Worked examples of proofs' plans.

import tile_planner { Count, Height, Held, Plan, Request, plan, plan_trusting_cache }
import ./helpers { downloads, either_plan, holding, list_text, never_asked }

// A client that holds nothing.

test "a client that holds nothing fetches each needed tile once, at its published width" {
  found = plan(8, :inclusion(entry: 1000, size: 70_000))
  expect list_text(found.fetch) == "0/3:256 1/0:256 1/1:17 0/273:112"
  expect found.verified.is_empty()
}

test "a tile on the entry's path isn't fetched if it has no needed hash" {
  // Entry 256 is alone in its tile, and the client can hash the entry itself.
  expect list_text(plan(8, :inclusion(entry: 256, size: 257)).fetch) == "1/0:1"
}

test "a tile that's needed again later keeps its first place" {
  // The last three hashes are over entries 40..48, 48..49 and 0..32. Only the middle one isn't in
  // the tile of level 1.
  expect list_text(plan(3, :inclusion(entry: 32, size: 49)).fetch) == "0/4:8 1/0:6 0/6:1"
}

test "equal sizes need no tiles, and the lookup isn't asked" (size: Count, height: Height) {
  expect plan(height, :consistency(size, size), never_asked) == Plan { proof: [] }
}

test "a proof with no hashes needs no tiles, and the lookup isn't asked" {
  request = each(Request.consistency(0, 27), Request.inclusion(entry: 0, size: 1))
  expect either_plan(2, request, never_asked) == Plan { proof: [] }
}

test "the largest tree can be planned at every height" {
  height = each(1..=62)
  size = Int.max_value()
  n = each(0, 1, (1 << 62) - 1, 1 << 62, size - 1)
  found = plan(height, each(Request.inclusion(n, size), Request.consistency(n + 1, size)))

  // A proof only reads beside one path and along the right edge, so two tiles of each level.
  for level in 0..=62 {
    limit = if level <= 62 / height { 2 } else { 0 }
    expect found.fetch.count(one => one.tile.level == level) <= limit
  }
}

// A client with verified tiles.

test "a verified tile isn't fetched" {
  found = plan(8, :inclusion(entry: 1000, size: 70_000), of => holding(of, "1/0:256"))
  expect list_text(found.fetch) == "0/3:256 1/1:17 0/273:112"
  expect list_text(found.verified) == "1/0:256"
}

test "a copy from another tree size counts exactly if it has the needed hashes" {
  // This proof needs the first 6 of the tile's 7 hashes.
  width = each(0..=256)
  found = plan(8, :inclusion(entry: 6, size: 7), _ => Held { verified: width })
  expect list_text(found.fetch) == if width < 6 { "0/0:7" } else { "" }
}

test "held tiles don't stand in for their hashes in the tile above" {
  found = either_plan(8, :inclusion(entry: 0, size: 512), of => holding(of, "0/0:256 0/1:256"))
  expect found.proof.size == 9
  expect list_text(found.fetch) == "1/0:2" and list_text(found.verified) == "0/0:256"
}

test "held tiles are listed in the order in which the proof first needs them" {
  request = Request.inclusion(entry: 1000, size: 70_000)
  in_order = "0/3:256 1/0:256 1/1:256 0/273:256"
  expect list_text(either_plan(8, request, _ => Held { verified: 256 }).verified) == in_order
  expect list_text(plan_trusting_cache(8, request, _ => Held { unverified: 256 }).unverified)
    == in_order
}

// A client with a cache.

const first_of_seven = Request.inclusion(entry: 0, size: 7)

test "an unverified tile is fetched again by default" {
  found = plan(8, first_of_seven, _ => Held { unverified: 7 })
  expect list_text(found.fetch) == "0/0:7"
  expect found.verified.is_empty() and found.unverified.is_empty()
}

test "an impossible unverified width can't stop a default plan" {
  expect list_text(plan(8, first_of_seven, _ => Held { unverified: 9999 }).fetch) == "0/0:7"
}

test "a client that trusts its cache doesn't fetch an unverified tile" {
  found = plan_trusting_cache(8, first_of_seven, _ => Held { verified: 3, unverified: 7 })
  expect list_text(found.unverified) == "0/0:7"
  expect found.fetch.is_empty() and found.verified.is_empty()
}

test "a verified copy is preferred to a wider unverified one" {
  found = plan_trusting_cache(8, first_of_seven, _ => Held { verified: 7, unverified: 256 })
  expect list_text(found.verified) == "0/0:7"
  expect found.fetch.is_empty() and found.unverified.is_empty()
}

test "a trusted cache's copy still has to be wide enough" {
  found = plan_trusting_cache(8, first_of_seven, _ => Held { unverified: 6 })
  expect list_text(found.fetch) == "0/0:7"
}

// A log that's ahead of the client's head.

// Lists the downloads of a client that holds nothing, and expects the latest size to change nothing
// else.
fn downloads_for(height: Int, request: Request, latest_size: Int?) -> Text {
  found = either_plan(height, request, latest_size: latest_size)
  expect Plan { ..found, filled: [] } == plan(height, request)
  downloads(found.fetch, one => found.download_width(one))
}

test "a proof's tile that's still partial at the latest size is downloaded at its listed width" {
  request = Request.inclusion(entry: 1000, size: 70_000)
  expect downloads_for(8, request, none) == "0/3:256 1/0:256 1/1:17 0/273:112"
  expect either_plan(8, request, latest_size: each(70_000, 70_143)) == plan(8, request)
}

test "an inclusion proof's tiles are downloaded whole once the log has filled them" {
  request = Request.inclusion(entry: 1000, size: 70_000)
  expect downloads_for(8, request, each(70_144, 131_071)) == "0/3:256 1/0:256 1/1:17 0/273:256"
  expect downloads_for(8, request, 131_072) == "0/3:256 1/0:256 1/1:256 0/273:256"
}

test "a consistency proof's tiles are downloaded whole once the log has filled them" {
  expect downloads_for(2, :consistency(5, 27), 28) == "0/1:4 1/0:4 1/1:2 0/6:4"
  expect downloads_for(2, :consistency(5, 27), 32) == "0/1:4 1/0:4 1/1:4 0/6:4"
}

test "a proof's filled tiles are in the order of those to fetch" {
  found = either_plan(2, :consistency(5, 27), latest_size: 64)
  expect list_text(found.fetch) == "0/1:4 1/0:4 1/1:2 0/6:3"
  expect list_text(found.filled) == "1/1:4 0/6:4"
}

test "a verified partial copy that's enough for a proof counts once the log has filled its tile" {
  found = either_plan(2, :consistency(5, 27), of => holding(of, "0/6:3 1/1:1"), latest_size: 32)
  expect downloads(found.fetch, one => found.download_width(one)) == "0/1:4 1/0:4 1/1:4"
  expect list_text(found.verified) == "0/6:3" and found.unverified.is_empty()
  expect found.proof == plan(2, :consistency(5, 27)).proof
}

test "an unverified partial copy of a tile that the log has filled only counts if it's trusted" {
  request = Request.consistency(5, 27)
  found = plan_trusting_cache(2, request, of => holding(of, "", "0/6:3 1/1:1"), latest_size: 32)
  expect downloads(found.fetch, one => found.download_width(one)) == "0/1:4 1/0:4 1/1:4"
  expect list_text(found.unverified) == "0/6:3" and found.verified.is_empty()
  expect found.proof == plan(2, request).proof

  expect plan(2, request, of => holding(of, "", "0/6:3 1/1:1"), latest_size: 32)
    == plan(2, request, latest_size: 32)
}

test "the tallest tile is only downloaded whole once it has 2^62 hashes" {
  request = Request.inclusion(entry: 0, size: 3)
  expect downloads_for(62, request, (1 << 62) - 1) == "0/0:3"
  expect downloads_for(62, request, each(1 << 62, Int.max_value())) == "0/0:{1 << 62}"
}

test "equal sizes need no tiles, however far the log has grown" {
  expect either_plan(2, :consistency(27, 27), never_asked, latest_size: 64) == Plan { proof: [] }
  expect either_plan(2, :consistency(0, 0), never_asked, latest_size: 0) == Plan { proof: [] }
}
