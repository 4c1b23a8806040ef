#!/usr/bin/env python3
"""Checks that whole courses still get the very same reports, whatever is tuned."""
import hashlib

from course import course
from program import run

# The number of words, the number of cubes, and the start of the report's SHA-256.
REPORTS = [
    (1000, 6, "6b12a98f318b23b3"),
    (1000, 8, "d70c06f917431038"),
    (1000, 10, "467723c5b4b0bf56"),
    (2000, 6, "c62f02d61d58dcc5"),
    (2000, 8, "14ffb23aa394dd17"),
    (2000, 10, "aac37039364cce5b"),
    (3000, 6, "25219d9afd9bd2cf"),
    (3000, 8, "8629ccfa3dc855e5"),
    (3000, 10, "8a8cf26bb84526b8"),
]

for word_count, cube_count, digest in REPORTS:
    report = run("-", "--cubes", cube_count, stdin=course(word_count)).report
    assert hashlib.sha256(report.encode()).hexdigest().startswith(digest), (word_count, cube_count)
