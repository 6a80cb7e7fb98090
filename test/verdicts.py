#!/usr/bin/env python3
"""Checks that the public claims are proved for any caller, as README.md says.

`stet prove` still passes if it narrows a claim to "the closures and arguments that this program
passes" or to "this program's own code". It does the first if this project has a program that calls
the planner, which is why the demo is a project of its own.
"""

import json
import subprocess

CALLS = {"plan", "plan_trusting_cache"}

# The sample instance stands for the type that the lookup fails with.
ALLOWED = {"that the call returns", "a sample instance"}

done = subprocess.run(["stet", "prove", "--thorough", "--json"], capture_output=True, text=True)
assert done.returncode == 0, done.stdout + done.stderr

claims = [one for one in json.loads(done.stdout)["all_claims"] if one["function"] in CALLS]
assert {one["function"] for one in claims} == CALLS
for one in claims:
    assert one["outcome"] == "proved" and set(one["given"]) <= ALLOWED, one
