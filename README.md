# Letter cubes
Chooses the letters to paint on a few wooden cubes, so that they spell as many lesson words as
possible. It prints a painting plan, up to four spelling games for each lesson, and the words left
out, each with the reason. Required words that it can't spell are named at the very top.

    stet build -o tmp/letter-cubes
    tmp/letter-cubes examples/luganda.txt --cubes 6

| Option | Default | Meaning |
|-|-|-|
| `-c`, `--cubes N` | 6 | How many cubes each child has, from 1 to 64 |
| `--trials N` | 20000000 | How many changes to try. More may find a better plan |
| `--seed N` | 1 | Another seed may find another plan |

Give `-` as the file to read standard input. The exit code is 0 if every required word is spelled,
1 if one isn't (the whole report is still printed), 2 for a mistake in the file or the options, and
3 if the report couldn't be written.

The same list and options give the same plan, but any change to the list may give quite another.
So keep the report that you painted from.

## The word list
It's plain text, saved as UTF-8.

    # Letters that are taught as one unit, and share one face
    Groups: ny ng' aa

    Lesson 1: Family
    maama 5 required
    taata 3
    nyabo
    ng'ombe 2

- Each line has one word. After it may come its importance, from 1 (the default) to 1000000, and
  `required`. Spaces, tabs or commas separate them. `#` begins a comment.
- Required words come first, then total importance, and then the number of words.
- Groups are found from the left, longest first. To choose for yourself, put `|` between two letters:
  with the groups `nn` and `ny`, `en|nyama` is `e n ny a m a`.
- Letters are kept as you wrote them, so `a`, `A` and `á` need different faces. An apostrophe or a
  hyphen that isn't in a group needs a face too.
- Likely slips, such as `Nyabo` when only `ny` is a group, are pointed out above the plan.

## How it works
Each unit has a bitmask of the cubes that it's on, and src/matching.stet matches a word's units to
different cubes. src/search.stet swaps and repaints faces by simulated annealing, on all cores. After
each trial, a tracker rechecks only the words that the changed faces could affect.

- src/lane_tracker.stet rechecks them 64 at a time, with one word in each lane of a vector. It counts
  cubes for short words (src/hall.stet), and matches longer ones greedily (src/greedy.stet).
- src/watch_tracker.stet rechecks them one at a time. It's used for more than 16 cubes or 62 different
  units, where a large list takes about ten times as long. It also takes short lists and lists of
  very long words on more than 8 cubes, since it's quicker for those.

The default 20 million trials take this long, on four cores with AVX-512, for the Luganda-like courses
that `python3 test/course.py WORDS` prints. With only AVX2 they take 2 to 4.5 times as long.

| Words | 6 cubes | 8 cubes | 10 cubes | Memory |
|-|-|-|-|-|
| 1,000 | 0.4 s | 0.8 s | 1.1 s | 3.4 MB |
| 2,000 | 0.3 s | 0.9 s | 1.5 s | 4.2 MB |
| 3,000 | 0.3 s | 0.8 s | 1.7 s | 4.7 MB |

The plan is the best that the search found, and a better one may exist.

## What's proved, checked and tested
**Checked on every run,** against the painted faces, and the program stops if a check fails:
- A word counts as spelled only if each unit has a different cube with that unit on it.
- A word is left out only if it's too long, or some of its units share too few cubes.

**Proved:**
- No verdict on a word gets past those checks, and a word that's left out for either reason can't be
  spelled by any arrangement of the cubes.
- Every word that the plan can't spell is on the list of words left out, and if it's required, on
  the list for the warning too. Printing those lists is only tested.
- The plan has as many cubes as were asked for. Its type allows at most six units on each.

**Only tested:** reading the list and keeping its groups and marks, that the games can be played,
the printed text, and how good the plans are. The matcher and both trackers are compared with a plain
version that tries every arrangement, and the vector code with the matcher. The search is compared
with a plain one that matches every word on every trial, and with trying every plan on two cubes. It
has to find a perfect plan for larger lists that are known to have one. test/real_size.py checks the
built program's report on up to 20,000 words, and on up to 64 cubes. test/same_reports.py checks that
the reports for the nine courses above haven't changed.
