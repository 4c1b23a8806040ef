#!/usr/bin/env python3
"""Runs the built program on large lists, and checks its printed report as a teacher would."""
import random
import re

from program import cubes_in, run

# No group can be made by putting two of these side by side, so each word's units are known.
GROUPS = ["ny", "ng'", "ch"]
UNITS = list("aeioubdfgjklmprstvwzŋ") + ["ɔ\u0301", "e\u0300", "á"] + GROUPS


def can_spell(word, cubes):
    holder = {}

    def place(position, seen):
        for cube, faces in enumerate(cubes):
            if word[position] in faces and cube not in seen:
                seen.add(cube)
                if cube not in holder or place(holder[cube], seen):
                    holder[cube] = position
                    return True
        return False

    return all(place(position, set()) for position in range(len(word)))


def rows(pattern, report):
    tables = re.findall(pattern + r"((?:.+\n)+)", report)
    return [re.split(r"  +", line.strip()) for table in tables for line in table.splitlines()]


def check(words, required_count, cube_count, *options):
    """Checks all that the report says about each word, and returns it with the words left out."""
    units = {"".join(word): word for word in words}
    required = set(list(units)[:required_count])
    lines = ["Groups: " + " ".join(GROUPS)]
    for at, text in enumerate(units):
        if at % 20 == 0:
            lines.append(f"Lesson {at // 20 + 1}:")
        lines.append(f"{text} {1 + at % 5} {'required' if text in required else ''}")

    exit_code, report, messages = run("-", "--cubes", cube_count, *options, stdin="\n".join(lines))

    cubes = cubes_in(report)
    assert len(cubes) == cube_count, messages
    assert all(len(faces) == 6 and set(faces) <= set(UNITS) for faces in cubes)

    lost = {text for text, word in units.items() if not can_spell(word, cubes)}
    assert {row[0] for row in rows(r"Importance +Why\n", report)} == lost

    built = rows(r"Build it\..*\n.*\n", report)
    assert {row[0] for row in built} == set(units) - lost
    for text, faces, numbers in built:
        chosen = [int(number) - 1 for number in numbers.split()]
        assert faces.split() == units[text] and len(set(chosen)) == len(units[text])
        assert all(unit in cubes[cube] for unit, cube in zip(units[text], chosen))

    missing = lost & required
    assert {row[0] for row in rows(r"\A!+\nWARNING.*\n\n", report)} == missing
    assert set(messages.partition("spell: ")[2].replace(",", "").split()) == missing
    assert exit_code == (1 if missing else 0)
    return report, lost


def random_words(rng, count, longest):
    weights = [1 / (rank + 2) for rank in range(len(UNITS))]
    return [rng.choices(UNITS, weights, k=rng.randint(2, longest)) for _ in range(count)]


rng = random.Random(1)

# These words are read off a hidden plan, so a good search spells them all.
for cube_count in [4, 6, 8]:
    hidden = [rng.sample(UNITS, 6) for _ in range(cube_count)]
    words = [
        [rng.choice(faces) for faces in rng.sample(hidden, rng.randint(2, cube_count))]
        for _ in range(300)
    ]
    _, lost = check(words, 30, cube_count)
    assert not lost, f"{len(lost)} words were left out with {cube_count} cubes"

# A year's words give the same report on every run.
words = random_words(rng, 500, 7)
assert check(words, 60, 6) == check(words, 60, 6)

# A whole dictionary, and then the most cubes that there can be.
check(random_words(rng, 20_000, 9), 100, 8, "--trials", "100000")
check(random_words(rng, 200, 65) + [["a"] * 64, ["a"] * 65], 20, 64, "--trials", "200000")
