#!/usr/bin/env python3
"""Checks that whole courses still get the very reports that they got before any tuning."""
import hashlib
import os
import subprocess

from course import course

# The number of words, the number of cubes, and the start of the report's SHA-256.
REPORTS = [
    (1000, 6, "fe2229de8a53ab30"),
    (1000, 8, "b98b805c7d2b5c7f"),
    (1000, 10, "196417f4859367f8"),
    (2000, 6, "d2ad5ca90c520096"),
    (2000, 8, "be8bb79f4afe9c3a"),
    (2000, 10, "aac37039364cce5b"),
    (3000, 6, "f28e7f78dc670981"),
    (3000, 8, "09fa1fc982105ca6"),
    (3000, 10, "381a3bfaa00fff52"),
]

for word_count, cube_count, digest in REPORTS:
    command = [os.environ["PROGRAM"], "-", "--cubes", str(cube_count)]
    ran = subprocess.run(command, input=course(word_count).encode(), capture_output=True)
    assert hashlib.sha256(ran.stdout).hexdigest().startswith(digest), (word_count, cube_count)
