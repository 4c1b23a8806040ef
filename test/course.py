"""Makes up a course of Luganda-like words. To print one: python3 test/course.py WORDS"""
import random
import sys

GROUPS = "ny ng' aa ee ii oo uu mb nd"
VOWELS = {"a": 34, "u": 15, "i": 15, "e": 13, "o": 13, "aa": 4, "ee": 2, "oo": 2, "ii": 1, "uu": 1}
CONSONANTS = {
    "k": 14, "m": 11, "b": 11, "l": 10, "n": 9, "g": 7, "t": 6, "s": 6, "w": 4, "y": 4, "z": 3,
    "r": 3, "d": 2, "mb": 2, "nd": 2, "ny": 1.5, "f": 1.2, "j": 1, "p": 0.8, "v": 0.6, "c": 0.4,
    "ng'": 0.3, "h": 0.2,
}
SIZES = {2: 3, 3: 6, 4: 20, 5: 22, 6: 22, 7: 16, 8: 7, 9: 4}


def course(word_count):
    rng = random.Random(word_count)

    def draw(weights):
        return rng.choices(list(weights), list(weights.values()))[0]

    # A word of an odd size begins with a vowel.
    words = {}
    while len(words) < word_count:
        units = [draw(VOWELS if left % 2 else CONSONANTS) for left in range(draw(SIZES), 0, -1)]
        words["".join(units)] = f"{rng.randint(1, 5)}{' required' if rng.random() < 1 / 60 else ''}"

    lines = [f"Groups: {GROUPS}"]
    for at, (word, details) in enumerate(words.items()):
        if at % 20 == 0:
            lines.append(f"\nLesson {at // 20 + 1}:")
        lines.append(f"{word} {details}")
    return "\n".join(lines)


if __name__ == "__main__":
    print(course(int(sys.argv[1])))
