#!/usr/bin/env python3
"""Adds the package to a new project, and checks what only its users can see.

`stet test --scripts` runs this in the package's folder.
"""

import json
import re
import shutil
import subprocess
import tempfile
import textwrap
import unittest
from pathlib import Path

PACKAGE = Path.cwd()


def stet(folder, *args):
    return subprocess.run(["stet", *args], cwd=folder, capture_output=True, text=True)


def fenced_blocks(language):
    """Returns README.md's blocks that open with ``` and then the language and a name, by name."""
    return dict(re.findall(rf"(?ms)^```{language} (\w+)\n(.*?)^```$", README))


# An example is a `stet` block, and what it prints is the `text` block with the same name.
README = (PACKAGE / "README.md").read_text()
EXAMPLES = fenced_blocks("stet")
OUTPUTS = fenced_blocks("text")

# What each call is asked to plan, which takes just the one tile of a tree of 7 entries.
PROOF = "8, :inclusion(entry: 0, size: 7)"
VERIFICATION = "8, 7, [tile_planner.Tile { level: 0, index: 0 }]"
CALLS = {
    "plan": PROOF,
    "plan_trusting_cache": PROOF,
    "plan_verification": VERIFICATION,
    "plan_verification_with_cache": VERIFICATION,
}


def program(call, lookup="Held { unverified: 7 }", imports="", setup=""):
    """Returns a program that makes one plan, and prints how many tiles it has to fetch."""
    return f"""
        {imports}
        import logs/tile_planner {{ Held, {call} }}

        fn main() {{
          {setup}
          found = {call}({CALLS[call]}, _ => {{ {lookup} }})
          Console.print("{{found.fetch.size}}")
        }}
    """


class UserProject(unittest.TestCase):
    """Each test gets its own copy of an empty program that has added the package."""

    @classmethod
    def setUpClass(cls):
        cls.template = Path(cls.enterClassContext(tempfile.TemporaryDirectory()))
        stet(cls.template, "new", ".", "tool", "empty").check_returncode()
        cls.added = stet(cls.template, "add", PACKAGE, "logs/tile_planner")

    def setUp(self):
        self.project = Path(self.enterContext(tempfile.TemporaryDirectory()))
        shutil.copytree(self.template, self.project, dirs_exist_ok=True)

    def write(self, name, source):
        path = self.project / name
        path.parent.mkdir(exist_ok=True)
        path.write_text(textwrap.dedent(source).lstrip())

    def configure(self, lines):
        """Replaces the limits in package.stet, and keeps the package's entry."""
        original = (self.template / "package.stet").read_text()
        self.write("package.stet", re.sub(r"(?m)^limits .*\n(  .*\n)*", lines + "\n", original))

    def passes(self, *args):
        done = stet(self.project, *args)
        self.assertEqual(done.returncode, 0, done.stdout + done.stderr)
        return done.stdout

    def is_refused(self, code):
        """Expects the program not to compile, for this reason and no other."""
        done = stet(self.project, "check")
        output = done.stdout + done.stderr
        self.assertEqual(done.returncode, 1, output)
        self.assertEqual(set(re.findall(r": error: ([\w-]+):", output)), {code}, output)

    # Adding checks the package's guards with fewer of its claims than `stet prove` does here.
    def test_the_package_adds_cleanly(self):
        output = self.added.stdout + self.added.stderr
        self.assertEqual(self.added.returncode, 0, output)
        self.assertNotIn("unproved guard", output)

    def test_the_readme_has_these_examples_and_no_other_program(self):
        names = {"main_job", "proof", "verifying", "latest_size", "outside_numbers"}
        self.assertEqual(set(EXAMPLES), names)
        self.assertEqual(set(OUTPUTS), names)
        self.assertEqual(README.count("fn main"), len(names))

    def test_each_readme_example_prints_what_the_readme_says(self):
        for name, source in EXAMPLES.items():
            with self.subTest(example=name):
                self.write("src/main.stet", source)
                self.assertEqual(self.passes("run"), OUTPUTS[name])

    def test_the_readme_example_of_the_main_job_keeps_only_checked_hashes(self):
        self.write("src/main.stet", EXAMPLES["main_job"])
        self.write("src/main.tests", """
            import system { FakeStdout }

            with Console = FakeStdout.new()

            const all = [
              Tile { level: 1, index: 0 }, Tile { level: 0, index: 0 }, Tile { level: 0, index: 1 },
            ]

            fn true_copy(tile: Tile) -> List<Hash> { download_from_log(tile, 4) }

            // The log sends these hashes for one tile, and is honest about the others.
            fn verify_with(sent: [Hash], bad: Tile, edit verified: Tiles) {
              head = Head { size: 7, root: root_of(leaves()) }
              verify_tiles(all, head, edit verified, (tile, _) => {
                if tile == bad { copy sent } else { true_copy(tile) }
              })
            }

            test "a wider copy is cut" {
              tile = each(all)
              var verified = Tiles()
              verify_with(true_copy(tile) + [leaf_hash(-1)], tile, edit verified)
              expect verified == Map.of(all, one => (one, true_copy(one)))
            }

            test "a narrower copy is rejected, even if it has the true tile's root" {
              tile = each(all[1], all[2])
              var verified = Tiles()
              folded = true_copy(tile).chunks(2).map(root_of)
              expect verify_with(folded, tile, edit verified) fails CheckFailed {}
              expect verified.is_empty()
            }

            test "no tile is kept if a hash is forged" {
              tile = each(all)
              var sent = true_copy(tile), verified = Tiles()
              sent[each(0..sent.size)] = leaf_hash(-1)
              expect verify_with(sent, tile, edit verified) fails CheckFailed {}
              expect verified.is_empty()
            }
        """)
        self.passes("test", "--thorough")

    def test_the_readme_example_turns_down_a_tile_that_cannot_be_named(self):
        self.assertEqual(OUTPUTS["outside_numbers"].splitlines(), [
            "63/0: no tile has those numbers",
            "-1/0: no tile has those numbers",
            "0/-1: no tile has those numbers",
            "62/0: a tree of size 1000 has no tile 0 of level 62",
            "0/1: fetch 1/0:3 0/1:256 0/3:232",
        ])

    # Users copy the examples, and then give them numbers from outside.
    def test_no_readme_example_has_a_guard_that_could_stop_it(self):
        for name, source in EXAMPLES.items():
            with self.subTest(example=name):
                self.write("src/main.stet", source)
                guards = json.loads(self.passes("check", "-v", "--json"))["guards"]
                self.assertEqual([one for one in guards if not one["proved"]], [])

    def test_the_limits_are_those_that_the_readme_gives(self):
        self.write("src/main.stet", EXAMPLES["outside_numbers"])
        self.write("src/main.tests", """
            import logs/tile_planner { Held }

            test "a tile is turned down exactly if it's out of range" (level: Int, index: Int) {
              for one in [level, level % 65, 62, 63] {
                tile = tile_of(one, index)
                expect (tile is not none) == (0 <= one <= 62 and index >= 0)
                if tile is some(named) { expect (named.level, named.index) == (one, index) }
              }
            }

            test "a width can be held unless it's negative" (width: Int) {
              held = Count.of(width).map(count => Held { verified: count, unverified: count })
              expect (held is none) == (width < 0)
            }
        """)
        self.passes("test", "--thorough")

    def test_the_package_needs_no_grants(self):
        self.write("src/main.stet", EXAMPLES["proof"])
        self.assertIn("`logs/tile_planner` only computes.", self.passes("needs"))

    def test_the_demo_passes_its_proofs_and_tests(self):
        shutil.copytree(PACKAGE / "demo/src", self.project / "src", dirs_exist_ok=True)
        self.passes("prove", "--thorough")
        tested = stet(self.project, "test", "--thorough")
        self.assertEqual(tested.returncode, 0, tested.stderr)
        self.assertRegex(tested.stderr, r"Tested +[1-9]\d* tests? passed")

    def test_trusting_the_cache_is_an_opt_out_that_a_program_can_ban(self):
        self.write("src/main.stet", program("plan_trusting_cache"))
        self.assertEqual(self.passes("run"), "0\n")
        self.assertRegex(self.passes("needs"), r"Uses these opt-outs.*\.plan_trusting_cache")

        self.configure("limits\n  nobody may use other opt-outs")
        self.is_refused("over-limits")

        self.write("src/main.stet", program("plan"))
        self.assertEqual(self.passes("run"), "1\n")

    def test_a_program_that_bans_trusting_the_cache_may_verify_it(self):
        self.configure("limits\n  nobody may use other opt-outs")
        self.write("src/main.stet", program("plan_verification_with_cache"))
        self.assertEqual(self.passes("run"), "0\n")

    def test_a_restricted_folder_needs_a_grant_to_trust_the_cache(self):
        self.write("src/main.stet", """
            import audit

            fn main() { Console.print("{audit.tiles_to_fetch()}") }
        """)
        audit = """
            pub module

            import logs/tile_planner { Held, CALL }

            pub fn tiles_to_fetch() -> Int fails tile_planner.PlanError USES {
              CALL(8, :inclusion(entry: 0, size: 7), _ => Held { unverified: 7 }).fetch.size
            }
        """
        self.configure("folder audit restricted")
        self.write("audit/audit.stet", audit.replace("CALL", "plan").replace("USES ", ""))
        self.assertEqual(self.passes("run"), "1\n")

        trusting = audit.replace("USES", "uses CALL").replace("CALL", "plan_trusting_cache")
        self.write("audit/audit.stet", trusting)
        self.is_refused("package-not-granted")

        self.configure("folder audit restricted\n  may use tile_planner.plan_trusting_cache")
        self.assertEqual(self.passes("run"), "0\n")

    # This function counts unverified tiles too, and isn't restricted.
    def test_make_plan_is_out_of_reach(self):
        self.write("src/main.stet", """
            import logs/tile_planner { Held }
            import logs/tile_planner/plans

            fn main() {
              _ = plans.make_plan(8, :consistency(3, 7), _ => Held { unverified: 7 }, none)
            }
        """)
        self.is_refused("not-listed")

    def test_a_lookup_may_read_a_file(self):
        self.configure("limits\n  may read tile")
        for call in CALLS:
            lookup = 'Held { verified: io.read("tile").size / 32 }'
            self.write("src/main.stet", program(call, lookup, imports="import io"))
            for hashes, to_fetch in [(6, "1\n"), (7, "0\n")]:
                with self.subTest(call=call, hashes=hashes):
                    (self.project / "tile").write_bytes(bytes(32 * hashes))
                    self.assertEqual(self.passes("run"), to_fetch)

    def test_a_lookup_cannot_write_a_file(self):
        self.configure("limits\n  may edit tile")
        for call in CALLS:
            with self.subTest(call=call):
                lookup = 'io.save("tile", "x"); Held {}'
                self.write("src/main.stet", program(call, lookup, imports="import io"))
                self.is_refused("effect-not-allowed")

    def test_a_lookup_cannot_change_a_variable(self):
        for call in CALLS:
            with self.subTest(call=call):
                lookup = "width += 1; Held { verified: width }"
                self.write("src/main.stet", program(call, lookup, setup="var width = 0"))
                self.is_refused("capture-edited")


unittest.main()
