# tile_planner
This package is for a client that audits an append-only log. Such a client wants proof that an entry is in the log, or that the log has only grown, and builds that proof from blocks of hashes that the log publishes, called tiles. The package works out which tiles to fetch, how to verify them, and where in them each of the proof's hashes sits. It does no hashing and no I/O, so downloading the tiles and making the checks is up to you.

The tree and its proofs are those of RFC 6962, and the tiles are those of Go's checksum database and C2SP's tlog-tiles.

## The words that it uses
- The log's **entries** are numbered from 0, and its **size** is how many there are. Their hashes are the leaves of a binary tree, whose top hash is its **root**.
- A **head** is a size and the root at that size, signed by the log. You check the signature yourself.
- An **inclusion proof** shows that an entry is in a tree. A **consistency proof** shows that an older tree is the start of a newer one.
- A **tile** is a row of up to 2^height hashes, where the **height** is a number that the log chose. At height 8, that's 256 hashes.
- A tile's **width** is how many hashes it has. It's **full** at 2^height, and **partial** until then. Only the last tile of a level can be partial, and it gets wider as the log grows.
- Tiles of **level** 0 hold the entries' hashes. Each hash in a tile of level 1 is the root of a full tile of level 0, and so on upward. The tile that holds a full tile's root is its **parent**.
- A tile's **index** is its place in its level, from 0. Below, "1/0" is the tile of level 1 and index 0, and "1/0:256" is a copy of it with width 256.
- Your copy of a tile is **verified** once you've checked its hashes against a head. Any other copy, such as one in a **cache**, is **unverified**.
- The planner learns which copies you **hold** from your **lookup**, which is a function that takes a tile and returns their widths.

## The main job
Add this folder to your project with `stet add FOLDER logs/tile_planner`. It needs no grants. Then each proof takes four steps:

1. [Plan the proof](#1-plan-the-proof) with `plan`, which says which tiles you lack.
2. [Plan how to verify those tiles](#2-plan-how-to-verify-its-tiles) with `plan_verification`, which says what to download and what to check.
3. [Download and check them](#3-download-and-check-the-tiles), and keep them as verified if every check passes.
4. [Read the proof](#4-read-the-proof) out of your verified tiles, and check it.

This program takes those steps for two entries of a small log. Save it as src/main.stet, and say `stet run`.

```stet main_job
import sha256 { sha256 }
import logs/tile_planner { Count, Held, ProofHash, Tile, plan, plan_verification }

const height = 2
const full_width = 1 << height

type Hash = [u8; 32]
type Tiles = Map<Tile, List<Hash>>
data Head { size: Int, root: Hash }
data CheckFailed {}

fn main() {
  // A real client gets its head from the log, and checks the signature.
  head = Head { size: 7, root: root_of(leaves()) }
  var verified = Tiles()

  for entry in [2, 5] {
    // 1. Plan the proof.
    found = plan(height, :inclusion(entry, head.size), tile => held_in(verified, tile))
    verify_tiles(found.fetch.map(one => one.tile), head, edit verified, download_from_log)

    // 4. Read the proof from verified tiles, and check it.
    var root = leaf_hash(entry)
    for sibling in found.proof {
      hash = read_hash(sibling, verified)
      root = if sibling.entries.start > entry { join(root, hash) } else { join(hash, root) }
    }

    if root != head.root { fail CheckFailed {} }
    Console.print("entry {entry} is in the log, by a proof of {found.proof.size} hashes")
  }
}

// Adds the wanted tiles to the verified ones. If a check fails, it adds none.
fn verify_tiles(
  wanted: [Tile],
  head: Head,
  edit verified: Tiles,
  download: fn(Tile, Count) -> List<Hash>,
) {
  // 2. Plan how to verify the tiles.
  found = plan_verification(height, head.size, wanted, tile => held_in(verified, tile))

  // 3. Download and check them. A narrower copy fails, and a wider one is cut before the checks.
  var tiles = Tiles()
  for one in found.verified {
    tiles[one.tile] = hashes_in(verified, one.tile, 0, one.width)
  }

  for one in found.fetch {
    hashes = download(one.tile, found.download_width(one))
    if hashes.size < one.width { fail CheckFailed {} }
    tiles[one.tile] = copy hashes[..one.width]
  }

  for check in found.checks {
    passes = match check {
      :root(hash) => read_hash(hash, tiles) == head.root
      :parent(tile, parent, position) =>
        [root_of(hashes_in(tiles, tile, 0, full_width))] == hashes_in(tiles, parent, position, 1)
    }

    if not passes { fail CheckFailed {} }
  }

  for tile, hashes in tiles { verified[tile] = hashes }
}

fn held_in(verified: Tiles, tile: Tile) -> Held {
  Held { verified: verified.get(tile)?.size else 0 }
}

// Each part is the root of a run of a tile's hashes, and the parts are combined from the right.
fn read_hash(hash: ProofHash, tiles: Tiles) -> Hash {
  var roots =
    hash.parts.map(part => root_of(hashes_in(tiles, part.tile, part.position, part.count)))
  var combined = roots.pop() else fail CheckFailed {}
  for root in reverse roots { combined = join(root, combined) }
  combined
}

fn hashes_in(tiles: Tiles, tile: Tile, position: Count, count: Count) -> List<Hash> {
  hashes = tiles.get(tile) else fail CheckFailed {}
  if count > hashes.size - position { fail CheckFailed {} }
  copy hashes[position..position + count]
}

// This is the hashing of RFC 6962.
fn leaf_hash(entry: Int) -> Hash { sha256(concat([[0], "entry {entry}"])) }

fn join(left: Hash, right: Hash) -> Hash { sha256(concat([[1], left, right])) }

fn root_of(hashes: [Hash]) -> Hash {
  decreases hashes.size

  if hashes.size <= 1 { return hashes.first() else sha256("") }
  var half = 1
  while half * 2 < hashes.size { half *= 2 }
  join(root_of(hashes[..half]), root_of(hashes[half..]))
}

// The rest stands in for a log of 7 entries.
fn leaves() -> List<Hash> { List.filled_by(7, leaf_hash) }

fn download_from_log(tile: Tile, width: Count) -> List<Hash> {
  Console.print("download {tile.level}/{tile.index} at width {width}")
  var row = leaves()
  for _ in 0..tile.level {
    row = row[..row.size - row.size % full_width].chunks(full_width).map(root_of)
  }

  hashes = row.chunks(full_width).get(tile.index) else return []
  copy hashes.first_items(width)
}
```

The second proof needs no downloads, since the first left its tiles verified:

```text main_job
download 1/0 at width 1
download 0/0 at width 4
download 0/1 at width 3
entry 2 is in the log, by a proof of 3 hashes
entry 5 is in the log, by a proof of 3 hashes
```

The program in demo/ does the same for a log of 70,000 entries. It also rejects a tampered tile, and shows a client whose head is behind a log that deletes the partial copies of full tiles. It's a project of its own, so run `stet add .. logs/tile_planner` there, and then `stet run`.

## 1. Plan the proof
Give the height, the proof that you want, and your lookup:

```stet proof
import logs/tile_planner { Count, Held, Tile, plan }

fn main() {
  // How many hashes the client has of each tile that it checked against a signed tree head.
  verified: Map<Tile, Count> = Map.of_pairs([(Tile { level: 1, index: 0 }, 256)])

  found = plan(8, :inclusion(entry: 1000, size: 70_000), tile => {
    Held { verified: verified.get(tile) else 0 }
  })

  for wanted in found.fetch {
    Console.print("level {wanted.tile.level}, tile {wanted.tile.index}, width {wanted.width}")
  }
}
```

That prints:

```text proof
level 0, tile 3, width 256
level 1, tile 1, width 17
level 0, tile 273, width 112
```

| Call | What counts as held |
|-|-|
| `plan(height, request)` | Nothing |
| `plan(height, request, held)` | Only verified tiles |
| `plan_trusting_cache(height, request, held)` | Verified tiles, and then unverified ones. Whoever can write to the cache then chooses your proof's hashes, so the call is `restricted`, and is listed among your program's opt-outs |

- `height` is from 1 to 62. A full tile is 2^height hashes wide.
- `request` is `:inclusion(entry, size)` or `:consistency(old_size, new_size)`.
- `held` takes a `Tile` and returns `Held { verified, unverified }`, the widths in hashes of your copies of it, which are 0 by default. It may read files, log and fail, but can't change anything. The planner takes its word for what's verified.
- A tile's level and index, and a held width, have limits, so test [numbers from outside](#numbers-from-outside) before you use them.
- Each call also takes an optional `latest_size`, for [when the log is ahead of your head](#when-the-log-is-ahead-of-your-head).

A call fails with a `PlanError` if the height or the request is impossible, or if a needed tile's held width is more than 2^height. `plan` only looks at the verified width, and `plan_trusting_cache` at both. Otherwise it returns a `Plan`:

| Field | What it has |
|-|-|
| `fetch` | The tiles to ask for, each with its width at the requested size. If you gave a latest size, ask for each at `download_width(one)` |
| `verified`, `unverified` | The held tiles to read, each with the width that your lookup gave |
| `proof` | The proof's hashes in order, and where [to read them](#4-read-the-proof) |

## 2. Plan how to verify its tiles
Give the size of a head whose signature you've checked, and the tiles that you want. For a proof, those are the ones in its plan's `fetch`. It may take other tiles to verify them.

```stet verifying
import logs/tile_planner { Tile, plan_verification }

fn name(tile: Tile) -> Text { "{tile.level}/{tile.index}" }

fn main() {
  found = plan_verification(8, 70_000, [Tile { level: 0, index: 3 }])

  for one in found.fetch { Console.print("fetch {name(one.tile)}, width {one.width}") }
  for check in found.checks {
    Console.print(match check {
      :root(hash) => "check the root, in {hash.parts.size} parts, against the head"
      :parent(tile, parent, position) => "check {name(tile)} against hash {position} of {name(parent)}"
    })
  }
}
```

It prints:

```text verifying
fetch 2/0, width 1
fetch 1/0, width 256
fetch 1/1, width 17
fetch 0/3, width 256
fetch 0/273, width 112
check the root, in 6 parts, against the head
check 1/0 against hash 0 of 2/0
check 0/3 against hash 3 of 1/0
```

**Verified tiles are taken to belong to this head's tree, so you must still check that your heads are consistent.** A tile that's checked against one that you verified under another head may never be compared with this head at all.

| Call | Where a tile comes from if no verified copy is enough |
|-|-|
| `plan_verification(height, size, wanted)` | It's fetched, and nothing is held |
| `plan_verification(height, size, wanted, held)` | It's fetched |
| `plan_verification_with_cache(height, size, wanted, held)` | The unverified copy, if that's at least the tile's width at this size, or else it's fetched. The copy is checked like a fetched one, so this call isn't `restricted` |

Both calls fail with a `PlanError` for a bad height, then for a negative size, and then for the first wanted tile that doesn't exist at that size. The lookup can stop them as it stops a proof's plan, and only the call that uses the cache looks at the unverified width. Otherwise they return a `Verification`, whose lists go from the highest level down, and by rising index within a level:

| Field | What it has |
|-|-|
| `fetch`, `unverified` | The tiles to fetch or to read from the cache, and then check, each with its width at the head's size. If you gave a latest size, ask for each one in `fetch` at `download_width(one)` |
| `verified` | The verified tiles that are wanted or that the checks read, each with the width that your lookup gave |
| `checks` | First `:root(hash)`, if a partial tile has to be checked: the hash, which is [read as a proof's is](#4-read-the-proof), must equal the head's root. Then `:parent(tile, parent, position)` for each full tile to check: the root of its hashes must equal that hash of its parent |

100,000 wanted tiles take about 0.2 seconds at height 8. At height 1, where they can need 4.7 million tiles, they take about 2 seconds and 830 MB.

## 3. Download and check the tiles
Download each tile in the `fetch` of the plan to verify tiles, and make all of its `checks`. Read each tile only from the copy that's listed. The log or your cache may give you any number of hashes, so **follow this rule for every copy that's to be checked,** which is each `one` in `fetch` and in `unverified`:

1. **If it's narrower than `one.width`, that counts as a failed check.** Fewer hashes can have the same root as the true ones.
2. **If it's wider, cut it to its first `one.width` hashes before the checks.** They vouch for no others.
3. If every check then passes, keep as verified just the hashes that you checked, and not the download or the cache's file that they came from. If one fails, keep none of these tiles.

`verify_tiles` in the program above does this for fetched tiles, as does `fetch_and_verify` in demo/src/main.stet. A cached copy needs the same steps.

## 4. Read the proof
Each hash in a plan's `proof` has the `entries` that are below it, and one or more `parts`. A part is the root of the `count` hashes that begin at `position` in its `tile`. A hash at the tree's right edge may have several parts, which are combined from the right, as in `hash(a, hash(b, c))`.

The proof leaves out the hashes that you already have: the entry's own in an inclusion proof, and the old root in a consistency proof.

Checking the proof is up to you. One that checks out doesn't make its tiles verified, since it may not use all their hashes. And an empty proof doesn't mean that there's nothing to check: two trees of equal size are only consistent if their roots are equal.

## When the log is ahead of your head
A log may delete a partial tile once that tile is full. So give `latest_size` whenever you know that the log has grown past the size that you're asking about, as from a newer head. It's the last argument of all four calls. If a partial tile turns out to be gone, get the log's newest size and plan again. Ask the log for each tile in `fetch` at the plan's `download_width`:

```stet latest_size
import logs/tile_planner { plan }

fn main() {
  found = plan(8, :inclusion(entry: 1000, size: 70_000), latest_size: 70_144)

  for one in found.fetch {
    width = found.download_width(one)
    Console.print("download {one.tile.level}/{one.tile.index} at width {width}, and keep {one.width}")
  }
}
```

The log has filled the last tile, so this prints:

```text latest_size
download 0/3 at width 256, and keep 256
download 1/0 at width 256, and keep 256
download 1/1 at width 17, and keep 17
download 0/273 at width 256, and keep 112
```

`download_width(one)` is 2^height if the tile is full at the latest size, and otherwise it's `one.width`. A `Plan` and a `Verification` both have it, and both list in `filled` the tiles for which it's more than `one.width`, at their full width. The rest of the plan is the same as without a latest size, including the widths in `fetch`.

**The [rule for a copy that's to be checked](#3-download-and-check-the-tiles) goes by `one.width`, and not by the width that you asked for.** Reject a download that's narrower than that, and cut a wider one down to it before the checks. Its other hashes are newer than your head, and the log could have sent anything there.

A latest size below the size that you asked about (the newer one, for consistency) is refused as `:latest_size_too_small(size, latest_size)`, even if no tile is needed. That comes after the other refusals of arguments, and before the lookup is called. A consistency request whose own sizes are impossible, as for a log that shrank, is refused as `:bad_sizes(old_size, new_size)`, whatever the latest size.

## Numbers from outside
| Number | Its type | Its limits |
|-|-|-|
| A `Tile`'s `level` | `Level` | From 0 to 62 |
| A `Tile`'s `index` | `Count` | From 0 to 2^63 - 1, the largest Int |
| A `Held`'s `verified` and `unverified` widths | `Count` | The same. The planner refuses one that's more than 2^height, if your call looks at it |

**Building a `Tile` or a `Held` with a number outside those limits panics, before the planner can refuse it.** Heights, sizes and entries can be any Int, and a bad one is refused. So test a held width from outside with `Count.of`, which gives none for a negative one, and a tile's numbers with `Level.of` and `Count.of`:

```stet outside_numbers
import logs/tile_planner { Count, Level, Tile, plan_verification }

fn tile_of(level: Int, index: Int) -> Tile? {
  Tile { level: try Level.of(level), index: try Count.of(index) }
}

fn answer(level: Int, index: Int) -> Text {
  tile = tile_of(level, index) else return "no tile has those numbers"
  found = plan_verification(8, 1000, [tile]) catch e { return "{e}" }
  "fetch " + found.fetch.map(one => "{one.tile.level}/{one.tile.index}:{one.width}").join(" ")
}

fn main() {
  for (level, index) in [(63, 0), (-1, 0), (0, -1), (62, 0), (0, 1)] {
    Console.print("{level}/{index}: {answer(level, index)}")
  }
}
```

It turns down the first three itself, and prints:

```text outside_numbers
63/0: no tile has those numbers
-1/0: no tile has those numbers
0/-1: no tile has those numbers
62/0: a tree of size 1000 has no tile 0 of level 62
0/1: fetch 1/0:3 0/1:256 0/3:232
```

## What's proved
The points below are proved for all arguments, as long as your lookup doesn't read files, log or use any other port. For one that does, see [where the proofs stop](#where-the-proofs-stop). A held width is *impossible* only if it's more than 2^height. Any other is believed, even if the log hasn't grown that far.

**A proof's plan has the right hashes, in the right places.**
- It has exactly the hashes that RFC 6962 defines for the proof, in that order.
- A hash's parts together cover exactly its entries. Each is in the tile that integer division gives, at the position where its hashes are stored.
- Every part lies in a tile that's fetched or held, within that copy's width.

**A plan to verify tiles leaves no new hash unchecked.**
- Every wanted tile is listed whole.
- Every listed hash of a fetched or unverified tile goes into the root that some check works out.
- The two sides of a check are over exactly the same entries. It compares with the head, a verified copy, or a tile that an earlier check covered, and reads only listed tiles, within their widths.

**No plan lists a tile that it doesn't need, or lists one twice.**
- Each tile of a proof's plan has a needed hash, and is only fetched if no copy that counts as held has all that's needed from it. Consistency between equal sizes needs no tiles.
- Each tile of a plan to verify tiles is wanted or read by a check. It's only checked if its verified copy lacks a hash that's wanted, or that the root check or another tile's check reads.
- There's a root check only if some partial tile's verified copy lacks a hash that's wanted, or that a parent check reads.

**The cache is only used if you ask.**
- `plan` and `plan_verification` never count or list an unverified tile.
- `plan_trusting_cache` uses one only if the verified copy isn't enough.
- `plan_verification_with_cache` reads a tile that it checks from the cache exactly if that copy is wide enough.

**The widths are right.**
- A verified tile has the width that your lookup gave. A tile to fetch or to check has exactly its width at the size that you asked about.
- A tile to fetch is downloaded at full width if it's full at the latest size, and otherwise at its listed width. With no latest size, or an equal one, `filled` is empty.
- No download is one that the log may have deleted. None is of a partial tile that's full at the latest size, or is narrower than it's listed, and each has the width that its tile has at the size that you asked about or at the latest one.

**The order is fixed.**
- In a proof's plan, `fetch`, `verified` and `unverified` each list their tiles in the order in which the proof first needs them.
- In a plan to verify tiles, the root check comes first. The parent checks and those three lists go from the highest level down, and by rising index within a level.

**Good arguments get a plan, and bad ones don't.**
- The planner's own code can't panic or loop forever.
- Good arguments always get a plan, if the lookup gives a possible answer for every tile that the proof needs, or, to verify tiles, for every tile of the tree.
- There's no plan for a bad height or request, a negative size, a wanted tile that doesn't exist, or a latest size below the size that you asked about.
- There's no plan if the lookup fails for a needed tile, or gives it an impossible width. Only the two calls that use the cache look at the unverified width, and they do so even for a copy that they wouldn't use.
- If the other arguments are good, a latest size that's too small is refused as `:latest_size_too_small`, with both sizes. At a good height, an impossible request, size or wanted tile always gets another kind of refusal, whatever the latest size.

## Where the proofs stop
- They don't cover a lookup that reads files or logs, nor a panic or an endless loop in your lookup.
- The prover lets one sample type stand for whatever your lookup fails with. The planner only passes that failure on.
- RFC 6962 here means rfc6962.stet, which is a transcription of its definitions. The proofs say nothing of hashing, or of whether what you call verified really is.
- Adding the package doesn't prove its claims again for your program.

To prove a rule for your own program, put a claim on your function that calls the planner, as in `claim if succeeds { result.answers(request, height) }`. These can be proved even if your lookup reads files:

| Claim | What it covers |
|-|-|
| `result.answers(request, height)` | A proof's hashes are right and in the right places, and just their tiles are listed, once each and in order |
| `result.answers(wanted, size, height)` | No new hash is left unchecked, as above. Just the tiles that are wanted or read by a check are listed, once each and in order, and each one to check has its width at that size |
| `result.downloads_are_served(request, latest_size, height)` | No download is one that the log may have deleted, as above. For a plan to verify tiles, give the size in place of the request |

**None of these says that a tile which is listed as held is one that your lookup reported, or has that width.** A plan that called every wanted tile verified, and checked nothing, would meet them. So if your lookup reads files, it's only tested that the plan follows its answers.

## What's only tested
- The RFC's own examples come out right, and proofs that are built from a plan's tiles pass the verification algorithms of RFC 9162, in trees of up to about 100 entries.
- True tiles pass every check, and changing any listed hash of a fetched or unverified tile fails one, in trees of up to about 100 entries.
- A client that follows the rule for a copy that's to be checked keeps just the head's own hashes, however many the log or the cache gives it, in trees of up to about 100 entries. So does the demo, with real hashes and a growing log of up to about 900, and so does the first example above, for its log of 7.
- Plans to verify tiles match a slow model of the rules, in trees of any size, whatever the order and repeats of the wanted tiles.
- A latest size changes nothing in a plan but `filled` and the widths to download. A client can download every tile from a log that deletes partial ones, and still build its proof or make its checks, in trees of up to about 100 entries.
- The lookup is called once for each needed tile, and for no other. A plan follows the answers of a lookup that uses a port, even if those change from call to call.
- Each refusal has the right case, numbers and message, the refusals come in the right order, and a lookup's own failure is the one that reaches the caller.

test/users.py adds the package to a new project, and tests these there:
- It adds with no warning of an unproved guard and needs no grants, the examples above print what's shown, and the demo passes its tests.
- The examples have no guard that a number could fail, and a tile's numbers and a held width have the limits given above.
- `plan_trusting_cache` is listed as an opt-out, a program can ban it, and a restricted folder needs a grant to call it. The function behind it can't be called directly. A program that bans it can still call `plan_verification_with_cache`.
- A lookup that reads a file works, and one that writes a file or changes a variable doesn't compile.

test/speed.sh plans 100,000 tiles at heights 1 and 8 in a built program, and at height 1 with a latest size, under a time limit. test/no_panic.sh proves that a program that says `must not panic` and `must terminate` can make all four calls.

`stet prove --thorough` and `stet test --thorough --scripts` check all of this. The scripts need Python 3.11 or later. They don't run slow/file_lookup.sh, which proves the claims above in a program whose lookup reads files.

## Finding your way in the code
tile_planner.stet has the four calls. The rules that they claim are in the files whose names end in _rules.stet, and the longer proofs of those are in proofs/.

| Files | What they do |
|-|-|
| plans.stet | Decides where each tile of a proof comes from |
| verification.stet | Works out the tiles and checks that verify some tiles |
| lookup.stet, copies.stet, downloads.stet, errors.stet | Hold what both kinds of plan share: the lookup, the lists of copies, the widths to download and the refusals |
| requests.stet, tiles.stet, tree.stet | Find a proof's hashes in the tree, and then in its tiles |
| tests/ | Tests the four calls, by examples, a slow model and two clients |
| test/, slow/ | Hold the scripts that use the package from another project |
