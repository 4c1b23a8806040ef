# Letter cubes
Chooses the letters to paint on a few wooden cubes, so that they spell as many lesson words as
possible. It prints a painting plan, up to four spelling games for each lesson, and the words left
out, each with the reason. Required words that it can't spell are named at the very top.

    stet build -o tmp/letter-cubes
    tmp/letter-cubes examples/luganda.txt --cubes 6

| Option | Default | Meaning |
|-|-|-|
| `-c`, `--cubes N` | 6, or as many as are painted | How many cubes each child has, from 1 to 64 |
| `--trials N` | 20000000 | How many changes to try. More may find a better plan |
| `--seed N` | 1 | Another seed may find another plan |
| `--painted FILE` | | The cubes that you already have |
| `--repaint N` | 0 | How many of their faces may change, from 0 to 384. It needs `--painted` |
| `--short` | | Print a short report, to save paper |

Give `-` as one of the files to read standard input. The exit code is 0 if every required word is spelled,
1 if one isn't (the whole report is still printed), 2 for a mistake in a file or the options, and
3 if the report couldn't be written. A closed pipe, as after `| head`, ends it quietly with 141.

The same list and options give the same plan, but any change to the list may give quite another.
So keep the report that you painted from, and give it as `--painted` when the list grows.

## The word list
It's plain text, saved as UTF-8. Its lines may end in a line feed, a carriage return, or the two
together (CR LF).

    # Letters that are taught as one unit, and share one face
    Groups: ny ng' aa

    Lesson 1: Family
    maama 5 required
    taata 3
    nyabo
    ng'ombe 2

- Each line has one word. After it may come its importance, from 1 (the default) to 1000000, and
  `required`. Spaces, tabs, commas or semicolons separate them, and groups too. `#` begins a comment.
- You can save the list from a spreadsheet. Delete any top row of column names first, since it's read like
  any other line: `Word,Required` makes `Word` a required word. Empty cells before or after a heading aren't
  printed. What's between its cells is, so a heading that's spread over two may come out as `Lesson 1:;Family`.
- A quoted cell is read as if its quotes weren't there, so a comma or a `#` in it means what it always
  does. It opens with `"` at the line's start or right after a comma, semicolon or tab, and closes with
  `"` right before one of those or the end of the same line. Quotes inside it come in pairs, and each
  pair stands for one. Any other `"` is an ordinary character. So within a line, a space beside a quote
  stops it from quoting: `"ente" 5` keeps its quotes, which are pointed out, and `"ente", "5"` is refused.
- Required words come first, then total importance, and then the number of words.
- Groups are found from the left, longest first. To choose for yourself, put `|` between two letters:
  with the groups `nn` and `ny`, `en|nyama` is `e n ny a m a`.
- A group can't be written `(blank)`, since that stands for a blank face. Such a list is refused.
- Letters are kept as you wrote them, so `a`, `A` and `á` need different faces. An apostrophe, a full
  stop or a tone mark that stands beside its letter (`ˊ`) needs a face too, unless it's in a group. Each
  such face is pointed out above the plan. If you do want it, list it alone as a group: `Groups: ˊ`.
- Letters that are joined by a tie bar need a group, as in `Groups: k͡p`. Without one, the bar is painted with
  the first letter alone, and that isn't pointed out.
- Words on a heading's line are only its title, so `Lesson 1: maama taata` adds no words. Whatever
  stands between `Groups` and its colon is only a label, so `Groups ny: aa` lists just `aa`.
- Likely slips are pointed out above the plan, such as a heading with no word under it, a `Groups` line that
  lists none, a `required` that comes after a word's `#`, or `Nyabo` when only `ny` is a group. These remarks
  change neither the plan nor the exit code.

## Cubes that are already painted
    tmp/letter-cubes words.txt --painted last-term.txt --repaint 3

The file is an earlier report, or you can type it. Only lines like these count:

    Cube 1: m t (blank) ny
    Cube 2: a e i

- If the next line after a cube's begins with `Cube`, in any case and after any spaces, but is mistyped, as
  `Cube 3 m` is, the file is refused. Empty lines and comments between them don't count. All other lines are
  ignored, so a last cube is still lost if it's typed `Cub 3: m`, or mistyped under a line of other text.
- Number the cubes 1, 2, 3 and so on, up to 64. Each has up to six faces, written as a `Groups` line's
  groups are. `(blank)` is a blank face, as are any that are missing at the end.
- Type each face in the list's own case. If the list has `m`, a face typed `M` is no use to it, and may be
  painted over with no remark.
- A face may be repeated, or be in no word. One of several letters that isn't a listed group is pointed
  out, since no word can use it. One such as `7` or `-` that's in no word isn't.
- With no `--repaint`, you get the games for your cubes as they are. A larger `--cubes` adds new cubes
  after yours, and they don't count as repainting. A smaller one is refused.
- Plans are ranked as usual, and then by fewest changes. But a required word that your cubes spell is
  never given up, even for other required words. Other words may be.
- Painting a blank counts as a change. A cube's blanks are used, from the left, before any of its faces
  is covered, and no face is made blank. Undoing any one change would lose a word.
- Choosing differently which cube becomes which, new cubes included, never gives the same cubes in fewer
  changes.
- With `--repaint 1` and no new cubes, you get the best plan there is, whatever `--trials` says.

The report is about the cubes after repainting. FACES TO REPAINT, just above the plan, lists each change
and new cube, and the words gained and lost.

## A short report
    tmp/letter-cubes examples/luganda.txt --short

This prints PAINTING PLAN, and then each lesson with "Build it" as its only game, and any words left out of
it. It works with all the other options. What's kept reads as it does in the full report, with the same cubes
and rows, and the exit code and messages are the same too. You can give it back as `--painted`.

The rest is left out, except for three things that still come above the plan when they apply:
- The warning that names the required words that can't be spelled.
- All of CHECK THE WORD LIST BEFORE YOU PAINT.
- The line for each painted face that changes, and for each new cube, under FACES TO REPAINT.

The words that repainting gains and loses are only in the full report.

## How it works
Each unit has a bitmask of the cubes that it's on, and src/matching.stet matches a word's units to
different cubes. src/search.stet swaps and repaints faces by simulated annealing, on all cores. After
each trial, a tracker rechecks only the words that the changed faces could affect.

- src/lane_tracker.stet rechecks them 64 at a time, with one word in each lane of a vector. It counts
  cubes for short words (src/hall.stet), and matches longer ones greedily (src/greedy.stet).
- src/watch_tracker.stet rechecks them one at a time. It's used for more than 16 cubes or 62 different
  units, where a large list takes about ten times as long. It also takes short lists and lists of
  very long words on more than 8 cubes, since it's quicker for those.

The default 20 million trials take this long, on four cores with AVX-512, for the Luganda-like courses
that `python3 test/course.py WORDS` prints. With only AVX2 they take 2 to 4.5 times as long.

| Words | 6 cubes | 8 cubes | 10 cubes | Memory |
|-|-|-|-|-|
| 1,000 | 0.4 s | 0.8 s | 1.1 s | 3.4 MB |
| 2,000 | 0.3 s | 0.9 s | 1.5 s | 4.2 MB |
| 3,000 | 0.3 s | 0.8 s | 1.7 s | 4.7 MB |

Each marked letter and each capital is a unit of its own, so many marks and capitals on many cubes can take
minutes, with no sign of progress. A lower `--trials` is quicker.

For painted cubes, src/repaint_search.stet tries every single change, and then anneals with the same
trackers, within the limit on changes. One trial in a thousand paints all that a missing word lacks
(src/leaps.stet), which finds changes that only help together. Last, it chooses afresh which cube becomes
which, if that saves changes. For 3,000 words on 8 cubes all that takes about 2 s. On 64 cubes, a
dictionary or a list of very long words can take minutes, unless you lower `--trials`.

The plan is the best that the search found, and a better one may exist.

## What's proved, checked and tested
**Checked on every run,** and the program stops if a check fails:
- A word counts as spelled only if each unit has a different cube with that unit painted on it.
- A word is left out only if it's too long, or some of its units share too few of the painted cubes.
- No cube has more than six units.
- No more painted faces change than were allowed, and none is made blank.
- No other choice of which cube becomes which would give the plan's cubes in fewer changes.
- A repainted plan ranks no lower than the cubes as given, and spells every required word that they do.

**Proved,** for runs that get past those checks. These rules are about what the program works out.
Reading your files and options, and printing the report, are only tested.
- **Spelling.** A word counts as spelled exactly when some arrangement of the cubes spells it.
- **Words left out.** The words left out, overall and in each lesson, are exactly those that can't be
  spelled. The warning has exactly the required ones among them.
- **Reasons.** Each reason for leaving a word out is true, counts included, and shows that the word can't
  be spelled. That each cube that it names really has one of the units is only tested.
- **Games.** Every lesson gets a section, in order, and its "Build it" has exactly its spellable words.
  Every round of every game can be played with one set of the plan's cubes. A mix-up never already reads
  as its word, and "Change one" moves no other cube.
- **No word is dropped.** Each is in some lesson, is at least as important as its line says, and is
  required if its line says so.
- **No word is respelled.** Its text is as you wrote it, less any `|`, and its faces have the same letters
  and marks.
- **Wasted faces.** A unit of a word gets a remark if it doesn't begin with a letter and isn't one of your
  groups.
- **Warning and remarks.** A short report, like a full one, prepares the warning with every missing required
  word, and the section with every remark, before it comes to the plan. That it prints them is only tested.
- **The plan** has as many cubes as you asked for.
- **Repainting.** The changes listed are exactly the painted faces that differ, by cube and then by place.
  The words gained are exactly those that can be spelled only with the new plan, and the words lost only
  with the old.

**Proved of the search's parts,** if they're told rightly which cubes each unit is on:
- The matcher gives each unit a different one of its cubes, or else finds a true shortage: some units
  that have too few cubes between them.
- The vector code passes a word exactly when it has no shortage. For long words it may say that it's
  unsure instead. That a word with no shortage can be spelled is Hall's theorem, which isn't proved here.
- The search remembers the moves that it refused, so as to skip them. A refusal is never held against a
  move that makes a different plan, and clearing that memory leaves nothing in it.

The longer proofs are in src/proofs/.

**Only tested:**
- That a list means the same with any separators, quoting and line endings. src/spreadsheet.tests saves
  generated lists in all those ways.
- Whether a line is a word, a heading or a comment, and splitting it into its fields. That a word is in
  the lesson that it was written under, and is no more important or required than its lines say.
- Where one unit ends and the next begins, that a mark is never parted from its letter, that invisible
  characters are refused, and which other likely slips, such as empty lessons, are pointed out.
- That a wasted face is named just once, at its first line, that no other face is, and the remarks' order.
- That the games other than "Build it" get any rounds, and which words those use.
- All the printed text, including that the warning comes first, and the exit codes. src/printed.tests
  reads generated reports as a teacher would, plays every game, and checks every reason.
- Laying words out for the vector code, which words a tracker rechecks, its totals, and that a move is
  skipped only if its trial would refuse it. A slip there gives a worse plan, and not a false report.
  Both trackers are compared with rechecking every word, and the search with a plain one, on
  importances up to 1000000 and on each side of the limits on cubes and units.
- How good the plans are. The search is compared with trying every plan on two cubes, and has to find
  a perfect plan for larger lists that are known to have one.
- Reading painted cubes, including that this keeps the list's words, faces and remarks. That any report
  can be given back for the same cubes and games.
- That a short report is the full one cut down, with the same warning, remarks, cubes, "Build it" rows,
  exit code and messages. The two are compared on generated lists and options.
- That blanks are used first, that undoing a change loses a word, how new cubes are filled, and that one
  change is the best there is. One and two changes are compared with trying them all, on a few cubes, and
  so is the choice of which cube becomes which.

test/real_size.py checks the built program's report on up to 20,000 words, and on up to 64 cubes.
test/same_plans.py checks that its two trackers find the same plans, and test/same_reports.py that
the reports for the nine courses above haven't changed. test/repaint.py checks repainting, on up to
20,000 words and 64 cubes, and test/short.py the short report at those sizes.
