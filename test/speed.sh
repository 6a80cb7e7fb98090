#!/bin/sh
# Checks the planner's speed. A built program plans to verify 100,000 tiles, and this fails if that
# takes more than seconds. The tiles are out of order and spread over the largest tree, so at height
# 1 they need 4.7 million. It does the same for a head that's so far behind that the log has filled
# every partial tile.

set -eu
. test/support/scratch_project.sh

cat > src/main.stet <<'END_OF_PROGRAM'
import logs/tile_planner { Held, Tile, plan_verification, plan_verification_with_cache }

const count = 100_000

fn main() {
  size = Int.max_value()
  for height in [1, 8] {
    step = (size >> height) / count
    wanted = List.filled_by(count, at => Tile { level: 0, index: at * 7919 % count * step })
    fetched = plan_verification(height, size, wanted).fetch
    cached =
      plan_verification_with_cache(height, size, wanted, _ => Held { unverified: 1 << height })
    if cached.unverified != fetched { panic("the two calls check different tiles") }
    Console.print("{fetched.size} tiles, {cached.checks.size} checks")
  }

  head_size = size / 2
  step = (head_size >> 1) / count
  wanted = List.filled_by(count, at => Tile { level: 0, index: at * 7919 % count * step })
  behind = plan_verification(1, head_size, wanted, latest_size: size)
  wider = behind.fetch.count(one => behind.download_width(one) > one.width)
  Console.print("{wider} tiles are downloaded wider")
}
END_OF_PROGRAM

stet build
timeout 30 tmp/main > printed
diff - printed <<'END_OF_OUTPUT'
4731117 tiles, 4731055 checks
532902 tiles, 532895 checks
62 tiles are downloaded wider
END_OF_OUTPUT
