#!/usr/bin/env python3
"""Checks the prover's verdicts, since it still passes with some that a user wouldn't want."""

import json
import subprocess
import unittest

CALLS = {"plan", "plan_trusting_cache", "plan_verification", "plan_verification_with_cache"}

# The sample instance stands for the type that the lookup fails with.
ALLOWED = {"that the call returns", "a sample instance"}


class Verdicts(unittest.TestCase):
    def report(self, *args):
        done = subprocess.run(["stet", *args, "--json"], capture_output=True, text=True)
        self.assertEqual(done.returncode, 0, done.stdout + done.stderr)
        return json.loads(done.stdout)

    # The prover may narrow a claim to "the closures and arguments that this program passes" or to
    # "this program's own code". It does the first if this project has a program that calls the
    # planner, which is why the demo is a project of its own.
    def test_the_public_claims_are_proved_for_any_caller(self):
        report = self.report("prove", "--thorough")
        claims = [one for one in report["all_claims"] if one["function"] in CALLS]
        self.assertEqual({one["function"] for one in claims}, CALLS)
        for one in claims:
            self.assertEqual(one["outcome"], "proved", one)
            self.assertLessEqual(set(one["given"]), ALLOWED, one)

    # `must not panic` gets a long search that can use any claim. A user's `stet add` only gets the
    # brief one, and warns of what that leaves.
    def test_a_brief_search_proves_every_guard(self):
        guards = self.report("check", "-v")["guards"]
        self.assertTrue(guards)
        left = ["{file}:{line}".format(**one["at"]) for one in guards if not one["proved"]]
        self.assertEqual(left, [])


unittest.main()
