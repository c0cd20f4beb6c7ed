#!/usr/bin/env python3
"""Runs each command in README.md, and expects the output that's shown below it."""
import os
import re
import subprocess
import textwrap
from pathlib import Path

PROJECT = Path(__file__).resolve().parent.parent

# An indented "$ command", whose lines may end in a backslash, and then the rest of its block.
EXAMPLE = re.compile(r"^    \$ ((?:.*\\\n)*.*)\n((?:    .*\n|\n)*)", re.MULTILINE)

Path("tmp").mkdir()
Path("tmp/main").symlink_to(os.environ["PROGRAM"])
Path("examples").symlink_to(PROJECT / "examples")

examples = EXAMPLE.findall((PROJECT / "README.md").read_text(encoding="utf-8"))
assert examples
for command, shown in examples:
    run = subprocess.run(command, shell=True, capture_output=True, text=True, timeout=120)
    assert (run.stdout.strip(), run.stderr) == (textwrap.dedent(shown).strip(), ""), run
