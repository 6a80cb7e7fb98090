#!/bin/sh
# Checks that a program whose lookup reads files can prove that its plans are right. A claim that
# calls the lookup doesn't cover such a program, so these two mustn't rest on any that does.
#
# Run it in the package's folder. It takes about a minute.

set -eu
package=$PWD
project=$(mktemp -d)
trap 'rm -rf "$project"' EXIT
cd "$project"

stet new . tool empty
stet add "$package" logs/tile_planner
cat > src/main.stet <<'END'
import io
import logs/tile_planner { Held, Plan, Request, plan }

fn plan_from_disk(height: Int, request: Request) -> Plan {
  claim if succeeds { result.answers(request, height) }
  claim if succeeds { result.unverified.is_empty() }

  plan(height, request, _ => Held { verified: io.read("tile").size / 32 })
}

fn main() { _ = plan_from_disk(8, :inclusion(entry: 0, size: 7)) }
END

stet needs --fix
stet prove --thorough
