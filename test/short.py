#!/usr/bin/env python3
"""Checks that the built program's short report is the full one cut down, at real sizes."""
import os
import re
import subprocess

from course import course

# Each of these runs to the next empty line.
DROPPED = r"^(LETTER CUBES|Fill the gap|Mix-up|Change one).*\n(.+\n)+\n"

for word_count, cube_count, trials in [(400, 6, 20_000_000), (20_000, 8, 100_000), (20_000, 64, 1000)]:
    command = [os.environ["PROGRAM"], "-", "--cubes", str(cube_count), "--trials", str(trials)]
    words = course(word_count)
    full, short = (
        subprocess.run(command + more, input=words, capture_output=True, encoding="utf-8")
        for more in [[], ["--short"]]
    )
    assert full.returncode in (0, 1), full.stderr
    assert (short.returncode, short.stderr) == (full.returncode, full.stderr)

    expected = re.sub(DROPPED, "", full.stdout, flags=re.M).partition("\nWORDS LEFT OUT")[0]
    assert short.stdout == expected, (word_count, cube_count)
