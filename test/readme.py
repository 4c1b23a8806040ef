#!/usr/bin/env python3
"""Runs README.md's commands in order, and checks the files and the output that it shows."""
import os
import re
import subprocess
import textwrap
from pathlib import Path

PROJECT = Path(__file__).resolve().parent.parent
BUILD = "stet build -o tmp/letter-cubes\n"

# The commands are run just as they're written, by a shell, so they need these two paths.
os.mkdir("tmp")
os.symlink(os.environ["PROGRAM"], "tmp/letter-cubes")
os.symlink(PROJECT / "examples", "examples")

examples = [path.read_text("utf-8") for path in Path("examples").iterdir()]
printed = ""
for indented in re.findall(r"(?:^    .*\n)+", (PROJECT / "README.md").read_text("utf-8"), re.M):
    shown = textwrap.dedent(indented).removeprefix(BUILD)
    if shown.startswith("tmp/letter-cubes "):
        printed = subprocess.check_output(shown, shell=True, encoding="utf-8")
    else:
        assert any(shown in text for text in [printed, *examples]), shown
