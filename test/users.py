#!/usr/bin/env python3
"""Adds the package to a new project, and checks what only its users can see.

`stet test --scripts` runs this in the package's folder.
"""

import re
import shutil
import subprocess
import tempfile
import textwrap
import unittest
from pathlib import Path

PACKAGE = Path.cwd()


def stet(folder, *args):
    return subprocess.run(["stet", *args], cwd=folder, capture_output=True, text=True)


def readme_block(after):
    """Returns the indented block that follows the README's line with these words."""
    readme = (PACKAGE / "README.md").read_text()
    block = re.search(re.escape(after) + r".*\n\n((?:    .*\n|\n)+)", readme)[1]
    return textwrap.dedent(block).rstrip() + "\n"


EXAMPLE = readme_block(after="`stet add FOLDER logs/tile_planner`")


class UserProject(unittest.TestCase):
    """Each test gets its own copy of an empty program that has added the package."""

    @classmethod
    def setUpClass(cls):
        cls.template = Path(cls.enterClassContext(tempfile.TemporaryDirectory()))
        stet(cls.template, "new", ".", "tool", "empty").check_returncode()
        cls.added = stet(cls.template, "add", PACKAGE, "logs/tile_planner")

    def setUp(self):
        self.project = Path(self.enterContext(tempfile.TemporaryDirectory()))
        shutil.copytree(self.template, self.project, dirs_exist_ok=True)

    def write(self, name, source):
        path = self.project / name
        path.parent.mkdir(exist_ok=True)
        path.write_text(textwrap.dedent(source).lstrip())

    def passes(self, *args):
        done = stet(self.project, *args)
        self.assertEqual(done.returncode, 0, done.stdout + done.stderr)
        return done.stdout

    # Adding checks the package's guards with fewer of its claims than `stet prove` does here.
    def test_the_package_adds_cleanly(self):
        self.assertEqual(self.added.returncode, 0, self.added.stdout + self.added.stderr)

    def test_the_readme_example_prints_what_the_readme_says(self):
        self.write("src/main.stet", EXAMPLE)
        self.assertEqual(self.passes("run"), readme_block(after="That prints:"))

    def test_the_package_needs_no_grants(self):
        self.write("src/main.stet", EXAMPLE)
        self.assertIn("`logs/tile_planner` only computes.", self.passes("needs"))


unittest.main()
