// Worked examples of plans to verify tiles.

import tile_planner {
  Check, Held, Verification, plan, plan_verification, plan_verification_with_cache,
}
import ./helpers { downloads, either_verification, holding, list_text, name, never_asked, tile }

fn check_text(check: Check) -> Text {
  match check {
    :root(hash) => {
      parts = hash.parts.map(part => "({name(part.tile)}, {part.position}, {part.count})")
      "root {parts.join(" ")}"
    }
    :parent(child, parent, position) => "{name(child)} against {position} of {name(parent)}"
  }
}

// Returns a line for each list that isn't empty, and then one for each check.
fn lines(found: Verification) -> List<Text> {
  var text = List<Text>()
  if not found.fetch.is_empty() { text.push("fetch {list_text(found.fetch)}") }
  if not found.verified.is_empty() { text.push("verified {list_text(found.verified)}") }
  if not found.unverified.is_empty() { text.push("unverified {list_text(found.unverified)}") }
  text + found.checks.map(check_text)
}

const root_of_27 = "root (2/0, 0, 1) (1/1, 0, 2) (0/6, 0, 2) (0/6, 2, 1)"

// A client that holds nothing.

test "verifying a proof's tiles takes a tile that the proof doesn't" {
  wanted = plan(8, :inclusion(entry: 1000, size: 70_000)).fetch.map(one => one.tile)
  expect wanted == [tile(0, 3), tile(1, 0), tile(1, 1), tile(0, 273)]
  expect lines(plan_verification(8, 70_000, wanted)) == [
    "fetch 2/0:1 1/0:256 1/1:17 0/3:256 0/273:112",
    "root (2/0, 0, 1) (1/1, 0, 16) (1/1, 16, 1) (0/273, 0, 64) (0/273, 64, 32) (0/273, 96, 16)",
    "1/0 against 0 of 2/0",
    "0/3 against 3 of 1/0",
  ]
}

test "a complete tree's root is the one hash of its top tile" {
  expect lines(plan_verification(2, 16, [tile(0, 2)])) == [
    "fetch 2/0:1 1/0:4 0/2:4",
    "root (2/0, 0, 1)",
    "1/0 against 0 of 2/0",
    "0/2 against 2 of 1/0",
  ]
}

test "the tile of a tree of one entry is checked against the root alone" {
  expect lines(either_verification(2, 1, [tile(0, 0)])) == ["fetch 0/0:1", "root (0/0, 0, 1)"]
}

test "the tallest tiles of the largest tree can be verified" {
  found = plan_verification(62, Int.max_value(), [tile(0, 0)])
  expect list_text(found.fetch) == "1/0:1 0/0:{1 << 62} 0/1:{(1 << 62) - 1}"
  expect found.verified.is_empty() and found.unverified.is_empty()
  expect found.checks is [:root(hash), last]
    and hash.parts.size == 63
    and check_text(last) == "0/0 against 0 of 1/0"
}

test "wanting nothing gives an empty plan, and the lookup isn't asked" {
  expect either_verification(2, each(27, 0), [], never_asked) == Verification {}
}

// A client with verified tiles.

test "a tile that's verified already needs no checks, and no other is looked up" {
  found = plan_verification(2, 27, [tile(0, 6)], of => {
    if of == tile(0, 6) { Held { verified: 3 } } else { never_asked(of) }
  })

  expect lines(found) == ["verified 0/6:3"]
}

test "a verified parent is enough if it reaches the tile's hash" {
  expect lines(plan_verification(8, 70_000, [tile(0, 3)], of => holding(of, "1/0:4")))
    == ["fetch 0/3:256", "verified 1/0:4", "0/3 against 3 of 1/0"]
}

test "a parent that's one hash short is fetched, and checked in its turn" {
  expect lines(plan_verification(8, 70_000, [tile(0, 3)], of => holding(of, "1/0:3 2/0:1")))
    == ["fetch 1/0:256 0/3:256", "verified 2/0:1", "1/0 against 0 of 2/0", "0/3 against 3 of 1/0"]
}

test "a partial parent needs no root check if its verified copy is enough" {
  expect lines(plan_verification(2, 27, [tile(0, 4)], of => holding(of, "1/1:1 2/0:1")))
    == ["fetch 0/4:4", "verified 1/1:1", "0/4 against 0 of 1/1"]
}

test "a root check needs the whole of a partial tile that was enough as a parent" {
  wanted = [tile(0, 4), tile(0, 6), tile(0, 4)]
  expect lines(plan_verification(2, 27, wanted, of => holding(of, "1/1:1 2/0:1")))
    == ["fetch 1/1:2 0/4:4 0/6:3", "verified 2/0:1", root_of_27, "0/4 against 0 of 1/1"]
}

test "a tile that was verified under an older head needs no checks under a newer one" {
  expect lines(either_verification(8, 1100, [tile(0, 2)], of => holding(of, "0/2:256 1/0:3")))
    == ["verified 0/2:256"]
}

test "a parent from an older head is replaced if it doesn't reach the tile's hash" {
  expect lines(either_verification(8, 1100, [tile(0, 3)], of => holding(of, "0/2:256 1/0:3"))) == [
    "fetch 1/0:4 0/3:256 0/4:76",
    "root (1/0, 0, 4) (0/4, 0, 64) (0/4, 64, 8) (0/4, 72, 4)",
    "0/3 against 3 of 1/0",
  ]
}

// A client with a cache.

test "unverified copies are fetched again, and a verified one keeps its own width" {
  found = plan_verification(2, 27, [tile(0, 1)], of => holding(of, "1/1:4", "0/1:4 1/0:3 0/6:4"))
  expect lines(found) == [
    "fetch 2/0:1 1/0:4 0/1:4 0/6:3",
    "verified 1/1:4",
    root_of_27,
    "1/0 against 0 of 2/0",
    "0/1 against 1 of 1/0",
  ]
}

test "an impossible unverified width can't stop a default plan to verify tiles" {
  expect plan_verification(2, 27, [tile(0, 1)], of => holding(of, "", "1/0:5"))
    == plan_verification(2, 27, [tile(0, 1)])
}

test "a cached copy is listed at the tile's width, and checked as a fetched one is" {
  found = plan_verification_with_cache(2, 27, [tile(0, 1)], of => {
    holding(of, "1/1:4", "0/1:4 1/0:3 0/6:4")
  })

  expect lines(found) == [
    "fetch 2/0:1 1/0:4",
    "verified 1/1:4",
    "unverified 0/1:4 0/6:3",
    root_of_27,
    "1/0 against 0 of 2/0",
    "0/1 against 1 of 1/0",
  ]
}

test "a verified copy that's enough is preferred to a whole cached one" {
  found = plan_verification_with_cache(2, 27, [tile(0, 1)], of => holding(of, "1/0:2", "1/0:4"))
  expect lines(found) == ["fetch 0/1:4", "verified 1/0:2", "0/1 against 1 of 1/0"]
}

// A log that's ahead of the client's head.

test "a tile to verify that's still partial at the latest size is downloaded at its listed width" {
  found = either_verification(8, 70_000, [tile(0, 3)], latest_size: each(70_000, 70_100))
  expect downloads(found.fetch, one => found.download_width(one))
    == "2/0:1 1/0:256 1/1:17 0/3:256 0/273:112"
  expect found == plan_verification(8, 70_000, [tile(0, 3)])
}

test "a tile that the log has filled is downloaded whole, but listed and checked as it was" {
  found = either_verification(2, 27, [tile(0, 4)], latest_size: 32)
  expect downloads(found.fetch, one => found.download_width(one)) == "2/0:1 1/1:4 0/4:4 0/6:4"
  expect lines(found) == ["fetch 2/0:1 1/1:2 0/4:4 0/6:3", root_of_27, "0/4 against 0 of 1/1"]
}

test "the filled tiles of a plan to verify go from the highest level down" {
  (latest_size, filled) = each((63, "1/1:4 0/6:4"), (64, "2/0:4 1/1:4 0/6:4"))
  found = either_verification(2, 27, [tile(0, 4)], latest_size: latest_size)
  expect list_text(found.fetch) == "2/0:1 1/1:2 0/4:4 0/6:3"
  expect list_text(found.filled) == filled
}

test "a verified partial copy that's enough for a check counts once the log has filled its tile" {
  found = either_verification(2, 27, [tile(0, 4)], of => holding(of, "1/1:1"), latest_size: 64)
  expect downloads(found.fetch, one => found.download_width(one)) == "0/4:4"
  expect lines(found) == ["fetch 0/4:4", "verified 1/1:1", "0/4 against 0 of 1/1"]
}

test "a cached copy with its tile's width at the head's size counts once the log has filled it" {
  found =
    plan_verification_with_cache(2, 27, [tile(0, 6)], of => holding(of, "", "0/6:3 1/1:1"), 64)
  expect downloads(found.fetch, one => found.download_width(one)) == "2/0:4 1/1:4"
  expect lines(found) == ["fetch 2/0:1 1/1:2", "unverified 0/6:3", root_of_27]
}
