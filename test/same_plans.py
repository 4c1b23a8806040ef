#!/usr/bin/env python3
"""Checks that the two trackers find the same plan in the built program, with its real vector code.

A last word that's too long for the cubes changes nothing in the search. But its letters take the
alphabet past 62 units, so that the general tracker is used in place of the fast one.
"""
import random

from program import cubes_in, run

LETTERS = [chr(0x100 + at) for at in range(63)]


def plan(lines, cube_count):
    ran = run("-", "--cubes", cube_count, "--trials", 300_000, stdin="\n".join(lines))
    cubes = cubes_in(ran.report)
    assert len(cubes) == cube_count, ran.messages
    return cubes


rng = random.Random(1)
for cube_count, longest in [(3, 3), (8, 8), (9, 9), (16, 11)]:
    for unit_count in [30, 62]:
        units = LETTERS[:unit_count]
        weights = [1 / (unit_count - rank) for rank in range(unit_count)]
        lines = list(units)
        for _ in range(600):
            word = "".join(rng.choices(units, weights, k=rng.randint(2, longest)))
            importance = rng.randint(1, rng.choice([9, 1000, 1_000_000]))
            lines.append(f"{word} {importance} {'required' if rng.random() < 0.03 else ''}")

        general = plan(lines + ["".join(LETTERS)], cube_count)
        assert plan(lines, cube_count) == general, (cube_count, unit_count)
