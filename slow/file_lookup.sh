#!/bin/sh
# Checks that a program whose lookup reads files can prove that its plans are right. A claim that
# calls the lookup doesn't cover such a program, so these mustn't rest on any that does.
#
# Run it in the package's folder. It takes about a minute.

set -eu
. test/support/scratch_project.sh

cat > src/main.stet <<'END'
import io
import logs/tile_planner { Held, Plan, Request, Tile, Verification, plan, plan_verification }

fn plan_from_disk(height: Int, request: Request, latest: Int?) -> Plan {
  claim if succeeds { result.answers(request, height) }
  claim if succeeds { result.unverified.is_empty() }
  claim if succeeds { result.downloads_are_served(request, latest, height) }

  plan(height, request, _ => Held { verified: io.read("tile").size / 32 }, latest)
}

fn verification_from_disk(height: Int, size: Int, wanted: [Tile], latest: Int?) -> Verification {
  claim if succeeds { result.answers(wanted, size, height) }
  claim if succeeds { result.downloads_are_served(size, latest, height) }

  plan_verification(height, size, wanted, _ => Held { verified: io.read("tile").size / 32 }, latest)
}

fn main() {
  _ = plan_from_disk(8, :inclusion(entry: 0, size: 7), 256)
  _ = verification_from_disk(8, 7, [Tile { level: 0, index: 0 }], 256)
}
END

stet needs --fix
stet prove --thorough
