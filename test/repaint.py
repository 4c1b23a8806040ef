#!/usr/bin/env python3
"""Repaints cubes with the built program at real sizes, and follows its report as a painter would."""
import random
import re

from course import course
from program import cubes_in, run

LETTERS = [chr(0x100 + at) for at in range(160)]


def report_for(words, *options, painted=None):
    with open("words", "w", encoding="utf-8") as file:
        file.write(words)
    if painted:
        return run("words", *options, "--painted", "-", stdin=painted).report
    return run("words", *options).report


def score(report):
    words, required, importance = re.findall(r"  (\d+) of \d+$", report, re.M)
    return int(required), int(importance), int(words)


def left_out(report, detail=""):
    return set(re.findall(r"^(\S+) +\d+ " + detail, report.partition("WORDS LEFT OUT")[2], re.M))


def named(label, report):
    return {word for line in re.findall(f"^{label}: (.*)", report, re.M) for word in line.split(", ")}


def repaint(words, painted, most_changes, *options):
    """Checks the three rules for repainting, and returns the report and its number of changes."""
    before = report_for(words, painted=painted)
    after = report_for(words, "--repaint", most_changes, *options, painted=painted)

    cubes, plan = cubes_in(before), cubes_in(after)
    changes = re.findall(r"^On cube (\d+), paint (\S+) (?:over (\S+)|on a blank face)\.$", after, re.M)
    differences = [
        (str(number), new, "" if old == "(blank)" else old)
        for number, faces in enumerate(zip(cubes, plan), 1)
        for old, new in zip(*faces)
        if old != new
    ]
    assert changes == differences and len(changes) <= most_changes

    assert score(after) >= score(before)
    assert left_out(after, "REQUIRED") <= left_out(before, "REQUIRED")
    assert named("Words gained", after) == left_out(before) - left_out(after)
    assert named("Words lost", after) == left_out(after) - left_out(before)

    again = report_for(words, painted=after)
    assert again.partition("PAINTING PLAN")[2] == after.partition("PAINTING PLAN")[2]
    return after, len(changes)


def written(cubes):
    return "".join(f"Cube {number}: {' '.join(faces)}\n" for number, faces in enumerate(cubes, 1))


# Cubes that were painted for a course's first lessons get better with each larger allowance.
words = course(1000)
painted = report_for(words.partition("Lesson 4:")[0], "--cubes", 7)
scores = [score(repaint(words, painted, most)[0]) for most in [0, 1, 3, 10]]
assert scores == sorted(set(scores)), scores
assert score(repaint(words, painted, 3, "--cubes", 8)[0]) > scores[2]

# Here the search's best run paints three cubes each as what another nearly is, in 20 changes.
words = course(400)
painted = report_for("\n".join(words.splitlines()[:294]), "--cubes", 7)
report, count = repaint(words, painted, 20)
assert (*score(report), -count) >= (9, 890, 294, -12), (score(report), count)

# All but one of these words are read off the cubes, less a face of some. The other needs a new letter
# on each of those faces, so no change helps until they're all made.
rng = random.Random(1)
for cube_count, unit_count, lacking in [(8, 30, 5), (64, 150, 6)]:
    cubes = [rng.sample(LETTERS[:unit_count], 6) for _ in range(cube_count)]
    used = [faces[:5] for faces in cubes[:lacking]] + cubes[lacking:]
    lines = ["".join(LETTERS[-lacking:])] + [
        "".join(rng.choice(faces) for faces in rng.sample(used, rng.randint(2, 8))) + " required"
        for _ in range(200)
    ]
    for most in [lacking, 384]:
        report, count = repaint("\n".join(lines), written(cubes), most, "--trials", 2_000_000)
        assert not left_out(report) and count == lacking, (cube_count, most, count)

# A whole dictionary, on the most cubes that there can be, with one change and with the most.
words = course(20_000)
painted = written([rng.sample("abcdefgijklmnopqrstx", rng.randint(0, 6)) for _ in range(64)])
assert repaint(words, painted, 1)[1] == 1
repaint(words, painted, 384, "--trials", 20_000)
