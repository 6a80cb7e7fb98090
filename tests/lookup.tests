// Checks how a proof's plan uses a lookup that has a port.

import tile_planner { Count, Held, Plan, Request, TileCopy, plan }
import ./helpers { ChangingDisk, Disk, either_plan }

with Disk = ChangingDisk {}

test "the lookup is asked once about each needed tile" {
  found = plan(8, :inclusion(entry: 1000, size: 70_000), tile => Disk.widths(tile, [0]))
  expect Disk.widths.calls.map(call => call.args.tile) == found.fetch.map(one => one.tile)
}

const height = 2
const possible_widths: List<Count> = [0, 1, 2, 3, 4]

test "the lookup is asked once about each needed tile, and the plan follows its answers" (
  a: Count,
  b: Count,
) {
  size = max(max(a, b), 1)
  request = each(Request.inclusion(min(a, b) % size, size), Request.consistency(min(a, b), size))
  trusts_cache = each(false, true)
  found =
    either_plan(height, request, tile => Disk.widths(tile, possible_widths), none, trusts_cache)

  // A client that holds nothing fetches every needed tile.
  from_nothing = plan(height, request)
  expect Disk.widths.calls.map(call => call.args.tile) == from_nothing.fetch.map(one => one.tile)

  parts = from_nothing.proof.flat_map(hash => hash.parts)
  var expected = Plan { proof: from_nothing.proof }
  for at, published in from_nothing.fetch {
    tile = published.tile
    Held { verified, unverified } =
      Disk.widths.calls[at].result else panic("the call had no answer")
    ends = parts.filter(part => part.tile == tile).map(part => part.position + part.count)
    if ends.all(end => end <= verified) {
      expected.verified.push(TileCopy { tile, width: verified })
    } else if trusts_cache and ends.all(end => end <= unverified) {
      expected.unverified.push(TileCopy { tile, width: unverified })
    } else {
      expected.fetch.push(published)
    }
  }

  expect found == expected
}
