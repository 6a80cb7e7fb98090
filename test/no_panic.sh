#!/bin/sh
# Checks that a program that must not panic or hang can make every call. A user's `must not panic`
# covers the package too, but can't use its `proved require` lines.
#
# It can take a minute, but the owner wants every change to pass it, so don't move it to slow/.

set -eu
. test/support/scratch_project.sh

cat > src/main.stet <<'END'
must not panic
must terminate

import logs/tile_planner { Held, Request, Tile, plan, plan_trusting_cache }

data Unreadable { tile: Tile }

fn lookup(tile: Tile) -> Held {
  if tile.index == 9 { fail Unreadable { tile } }
  Held { verified: 3, unverified: 200 }
}

fn main() {
  request = Request.inclusion(entry: 0, size: 7)
  _ = plan(8, request, lookup)
  _ = plan_trusting_cache(8, request, lookup)

  wanted = [Tile { level: 0, index: 3 }]
  _ = tile_planner.plan_verification(8, 70_000, wanted, lookup)
  _ = tile_planner.plan_verification_with_cache(8, 70_000, wanted, lookup)

  found = plan(8, request, lookup, latest_size: 256)
  for one in found.fetch { _ = found.download_width(one) }
  checked = tile_planner.plan_verification(8, 70_000, wanted, lookup, 70_144)
  for one in checked.fetch { _ = checked.download_width(one) }
}
END

stet prove --thorough
