#!/usr/bin/env python3
"""Checks that the built program's short report is the full one cut down, at real sizes."""
import re

from course import course
from program import run

# Each of these runs to the next empty line.
DROPPED = r"^(LETTER CUBES|Fill the gap|Mix-up|Change one).*\n(.+\n)+\n"

for word_count, cube_count, trials in [(400, 6, 20_000_000), (20_000, 8, 100_000), (20_000, 64, 1000)]:
    arguments = ["-", "--cubes", cube_count, "--trials", trials]
    words = course(word_count)
    full = run(*arguments, stdin=words)
    short = run(*arguments, "--short", stdin=words)
    assert (short.exit_code, short.messages) == (full.exit_code, full.messages)

    expected = re.sub(DROPPED, "", full.report, flags=re.M).partition("\nWORDS LEFT OUT")[0]
    assert short.report == expected, (word_count, cube_count)
