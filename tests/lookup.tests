// The claims about a lookup only cover one that computes its answer. This one uses a port, as a
// lookup that reads files does, and may give another answer each time that it's asked.

import sim
import tile_planner { Count, Held, Plan, Request, Tile, TileCopy, plan, plan_trusting_cache }

const height = 2

port Disk {
  widths(tile: Tile) readonly -> (Count, Count)
}

type ChangingDisk {}

ChangingDisk is Disk {
  fn widths(self, _tile: Tile) -> (Count, Count) {
    (Sim.below((1 << height) + 1), Sim.below((1 << height) + 1))
  }
}

with Disk = ChangingDisk {}

fn read_widths(tile: Tile) -> Held {
  (verified, unverified) = Disk.widths(tile)
  Held { verified, unverified }
}

test "the lookup is asked once about each needed tile, and the plan follows its answers" (
  a: Count,
  b: Count,
) {
  size = max(max(a, b), 1)
  request = each(Request.inclusion(min(a, b) % size, size), Request.consistency(min(a, b), size))
  trusts_cache = each(false, true)
  found = if trusts_cache {
    plan_trusting_cache(height, request, read_widths)
  } else {
    plan(height, request, read_widths)
  }

  // A client that holds nothing fetches every needed tile.
  from_nothing = plan(height, request)
  expect Disk.widths.calls.map(call => call.args.tile) == from_nothing.fetch.map(one => one.tile)

  parts = from_nothing.proof.flat_map(hash => hash.parts)
  var expected = Plan { proof: from_nothing.proof }
  for at, published in from_nothing.fetch {
    tile = published.tile
    (verified, unverified) = Disk.widths.calls[at].result else panic("the call had no answer")
    ends = parts.filter(part => part.tile == tile).map(part => part.position + part.count)
    if ends.all(end => end <= verified) {
      expected.verified.push(TileCopy { tile, width: verified })
    } else if trusts_cache and ends.all(end => end <= unverified) {
      expected.unverified.push(TileCopy { tile, width: unverified })
    } else {
      expected.fetch.push(published)
    }
  }

  expect found == expected
}
